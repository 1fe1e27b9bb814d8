# Each line is one unit, and what it equals in the smallest unit of its kind. Only exact conversions
# belong here, so 175 C isn't 350 F, and 450 g isn't a pound. Spoons and cups are American.
[unit]
oz, ounce, ounces
lb, lbs, pound, pounds = 16 oz
g, gram, grams, gramme, grammes
kg, kgs, kilo, kilos, kilogram, kilograms = 1000 g

tsp, tsps, teaspoon, teaspoons
tbsp, tbsps, tbs, tablespoon, tablespoons = 3 tsp
fl oz, fl. oz, fluid ounce, fluid ounces = 6 tsp
cup, cups = 48 tsp
ml, milliliter, milliliters, millilitre, millilitres
l, liter, liters, litre, litres = 1000 ml

# These are larger in Britain, so they aren't converted.
pint, pints
quart, quarts, qt
gallon, gallons

min, mins, minute, minutes
hour, hours, hr, hrs = 60 min
day, days = 1440 min
week, weeks = 10080 min
month, months

f, °f, fahrenheit, degrees f, degrees fahrenheit, deg f
celsius, °c, centigrade, degrees c, degrees celsius, deg c
degrees, degree, deg, °

# This may be Celsius or cups.
c

inch, inches
cm, centimeter, centimeters, centimetre, centimetres
percent, per cent, %
dozen = 12
