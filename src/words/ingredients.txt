# Each line is one ingredient, under all of its names. Only put names together if every cook means
# the same by them: "pepper" isn't "peppers", a yam isn't a sweet potato, and stuffing is cooked
# inside the bird while dressing isn't. An ingredient that's missing only matches its own spelling,
# unless its name starts with an action or a state, as "cooking oil" and "raw milk" do.
[ingredient]
turkey, turkeys
turkey breast, turkey breasts
chicken, chickens
chicken breast, chicken breasts
duck, ducks
goose, geese
ham, hams
gammon
pork
salt pork
beef
ground beef, minced beef, beef mince
prime rib, standing rib roast
brisket
lamb
bacon
sausage, sausages
giblets
burnt ends
salmon
shrimp, prawn, prawns
tofu
egg, eggs
egg white, egg whites
egg yolk, egg yolks, yolk, yolks

butter
salted butter
unsalted butter
peanut butter
margarine, marge
lard
shortening
oil
olive oil
cooking oil
frying oil
cooking spray
baking spray
canola oil, rapeseed oil
milk
whole milk, full fat milk
skim milk, skimmed milk
evaporated milk
condensed milk, sweetened condensed milk
coconut milk
raw milk
buttermilk
cream
heavy cream, heavy whipping cream
half and half, half & half
sour cream, soured cream
cooking cream
cream cheese
cheese
yogurt, yoghurt
frozen yogurt
frozen yoghurt
frozen custard

flour
all purpose flour, plain flour, ap flour
self rising flour, self raising flour
bread flour, strong flour
whole wheat flour, wholemeal flour
whole wheat
whole grain
cornstarch, corn starch
cornmeal, corn meal
baking soda, bicarbonate of soda, bicarb, sodium bicarbonate
baking powder
cream of tartar
yeast
gelatin, gelatine
sugar
brown sugar
raw sugar
powdered sugar, icing sugar, confectioners sugar, confectioner's sugar
superfine sugar, caster sugar, castor sugar
honey
raw honey
maple syrup
corn syrup
molasses
chocolate
baking chocolate
cooking chocolate
cocoa
cocoa powder
vanilla
almond, almonds
chestnut, chestnuts
peanut, peanuts
pecan, pecans
walnut, walnuts

salt
kosher salt
black pepper
cinnamon
nutmeg
sage
thyme
rosemary
cilantro, fresh coriander, coriander leaves
garlic
vinegar
wine
cooking wine
cooking sherry
stock
broth
water
vitamin a

potato, potatoes, spud, spuds
baking potato, baking potatoes
mashed potatoes, mashed potato
sweet potato, sweet potatoes
yam, yams
onion, onions
boiling onion, boiling onions
scallion, scallions, green onion, green onions, spring onion, spring onions
carrot, carrots
parsnip, parsnips
brussels sprouts, brussel sprouts, brussels sprout
butter bean, butter beans
green beans, string beans
eggplant, eggplants, aubergine, aubergines
zucchini, zucchinis, courgette, courgettes
rutabaga, swede
mushroom, mushrooms
tomato, tomatoes
jalapeno, jalapenos, jalapeño, jalapeños
chickpeas, chick peas, garbanzo beans
pumpkin, pumpkins
apple, apples
baking apple, baking apples
cooking apple, cooking apples
lemon, lemons
cranberry, cranberries
rice

gravy
stuffing
dressing
cranberry sauce
fry sauce
cream of mushroom
cream of chicken
bread
cornbread, corn bread
fry bread
dough
pie, pies
pie crust, pie crusts, piecrust, pie shell
pumpkin pie, pumpkin pies
pecan pie, pecan pies
apple pie, apple pies
cake, cakes
pound cake, pound cakes
cupcake, cupcakes, cup cake, cup cakes
cookie, cookies
latke, latkes
eggnog, egg nog
