# Ingredients that are never measured in a jug, so an ounce of one is a weight. Each line is the
# first name of a line in ingredients.txt.
turkey
turkey breast
chicken
chicken breast
duck
goose
ham
gammon
pork
salt pork
beef
ground beef
prime rib
brisket
lamb
bacon
sausage
giblets
salmon
shrimp
tofu

butter
salted butter
unsalted butter
margarine
lard
cheese
cream cheese
baking chocolate

potato
sweet potato
yam
onion
carrot
parsnip
brussels sprouts
green beans
mushroom
apple
