import ./helpers { expect_all_different, expect_same, meaning_of }

test "different wordings of one question match" {
  expect_same([
    "How long do I roast a frozen turkey?",
    "Hi! Roasting time for frozen turkeys, please",
    "For how long should I be roasting my frozen turkey",
    "My turkey is frozen. How long does it take to roast?",
  ])
  expect_same(["Can I freeze aubergines?", "is it OK to freeze eggplant", "Freezing aubergine"])
  expect_same([
    "What's the best way to defrost prawns?",
    "How do I thaw shrimp?",
    "how to thaw shrimp",
  ])
  expect_same(["What can I use instead of icing sugar?", "Substitute for powdered sugar"])
  expect_same([
    "Can I make stuffing without eggs?",
    "make stuffing with no egg",
    "making stuffing w/o eggs",
  ])
  expect_same(["My gravy doesn’t thicken", "the gravy does not thicken!", "gravy isnt thickening"])
}

test "different ingredients don't match, whether or not they're in the lists" {
  expect_all_different([
    "freeze butter",
    "freeze peanut butter",
    "freeze peanuts, butter",
    "freeze unsalted butter",
    "freeze buttermilk",
    "freeze butter, milk",
    "freeze cream cheese",
    "freeze cream and cheese",
    "freeze yuzu",
    "freeze sudachi",
    "freeze yuzu juice",
    "freeze yuzu in juice",
    "freeze pepper",
    "freeze peppers",
    "freeze pumpkin",
    "freeze a can of pumpkin",
    "freeze 🦃",
    "freeze 🦆",
    "freeze 豆腐",
    "freeze 牛肉",
    "freeze",
  ])
}

test "near neighbors aren't synonyms" {
  expect_all_different(["boil ham", "boil gammon", "boil stock", "boil broth"])
  expect_all_different(["What is lard?", "Can I use lard?"])
}

test "a negation, and what it applies to, keeps questions apart" {
  expect_all_different([
    "is it safe to freeze gravy",
    "is it not safe to freeze gravy",
    "is it safe to not freeze gravy",
    "is it unsafe to freeze gravy",
    "is it never safe to freeze gravy",
  ])
  expect_all_different([
    "pie with sugar",
    "pie without sugar",
    "sugar pie",
    "sugar-free pie",
    "no sugar pie",
    "no, sugar pie",
    "pie with sugar without eggs",
    "pie with eggs without sugar",
  ])
  expect_all_different(["roast a stuffed turkey", "roast an unstuffed turkey", "roast a turkey"])
}

test "a food whose name starts with a negation isn't something to do without" {
  expect_all_different([
    "Can I make lasagna with no-boil noodles?",
    "Can I make lasagna without boiling the noodles?",
  ])
  expect_all_different(["pie with no bake crust", "pie without baking the crust"])
  expect_all_different(["soup with no-egg noodles", "soup without egg noodles"])
  expect_same(["pie with a no-bake crust", "pie with no bake crust"])
}

test "a pause or a link says where a negation or a number stops" {
  expect_all_different(["No, bake a pie", "no-bake pie"])
  expect_all_different(["If not, safe to freeze gravy?", "If not safe to freeze gravy?"])
  expect_all_different(["For 12, roast turkey", "12 roast turkey"])
  expect_all_different(["8 in baking potato", "8 baking potato"])
  expect_same(["is it safe not to freeze gravy", "is it safe to not freeze gravy"])
  expect_same(["How much turkey for 12?", "how much turkey for twelve"])
}

test "a small word says what part an ingredient, a quantity or a negation plays" {
  expect_all_different(["Is it safe in water?", "Is water safe?"])
  expect_all_different(["Turkey: how long to 165F?", "Turkey: how long at 165F?"])
  expect_all_different(["Is turkey safe for 2 days?", "Is turkey safe in 2 days?"])
  expect_all_different(["Is it safe after 2 days?", "Is it safe 2 days after?"])
  expect_all_different(["How long to boil in brine?", "How long to boil the brine?"])
  expect_all_different(["Should I not thaw and bake?", "Should I not thaw, bake?"])
  expect_all_different(["If gravy isn't safe, freeze it?", "If gravy isn't safe to freeze?"])
}

test "a negation or a comparison isn't moved as if it were an ingredient" {
  negation = each("wasn't", "couldn't", "hasn't", "nothing")
  expect_all_different(["It {negation} frozen. Safe?", "Frozen {negation} safe?"])
  comparison = each("under", "over", "below", "above", "less", "fewer", "more", "plus", "minus")
  expect_all_different(["Is 5 degrees {comparison} safe?", "Is {comparison} 5 degrees safe?"])
}

test "an ingredient isn't taken for the words in its name" {
  expect_all_different(["How much cooking wine?", "How much wine for cooking?"])
  expect_all_different(["How much baking chocolate?", "How much chocolate for baking?"])
  expect_all_different(["How much salt pork?", "How much do I salt the pork?"])
  expect_all_different(["What are butter beans?", "Should I butter the beans?"])
  expect_all_different(["What is cream of mushroom?", "Can I cream the mushrooms?"])
  expect_all_different(["How much vitamin A?", "How much vitamin?"])
}

test "a name that isn't listed doesn't match its words with something between them" {
  expect_all_different(["How long for brown rice?", "How long do I brown the rice?"])
  expect_all_different(["sugar peas", "sugar the peas"])
  expect_all_different(["Can I freeze turkey brine?", "Can I freeze turkey in brine?"])
  expect_all_different(["What is egg wash?", "Should I wash eggs?"])
  expect_all_different(["baking potatoes", "potatoes for baking"])
  expect_all_different(["How long for the rest of the turkey?", "How long do I rest the turkey?"])
  expect_all_different(["Is raw milk safe?", "Is uncooked milk safe?"])
  expect_all_different(["Can I roast a Hello Fresh turkey?", "Can I roast a fresh turkey?"])
}

test "order matters wherever it could change the meaning" {
  expect_all_different(["butter instead of oil", "oil instead of butter"])
  expect_all_different([
    "substitute butter for oil",
    "substitute butter with oil",
    "substitute oil for butter",
  ])
  expect_all_different(["freeze pie before baking", "bake pie before freezing"])
  expect_all_different(["cook a frozen turkey", "freeze a cooked turkey"])
  expect_all_different(["how long to boil milk", "how long to boil in milk"])
  expect_all_different(["rice, how much water", "how much rice, water"])
}

test "one quantity matches however it's written" {
  expect_same([
    "How long do I roast a 12 lb turkey?",
    "roasting time for a twelve-pound turkey",
    "How long does it take to roast 192oz of turkey",
    "My turkey is 12.0 lbs. How long to roast?",
  ])
  expect_same([
    "1.5 cups milk",
    "1 1/2 cups of milk",
    "1½ cup milk",
    "one and a half cups milk",
    "24 tbsp milk",
  ])
  expect_same(["half a cup", "a half cup", "1/2 of a cup", ".5 cups", "4 fl oz"])
  expect_same(["bake at 350°F", "bake at 350 degrees Fahrenheit", "bake at 350f"])
  expect_same(["boil a dozen eggs", "boil 12 eggs", "boil twelve eggs"])
  expect_same(["rest an hour", "rest 60 minutes"])
  expect_same(["twenty-five kilos", "25000 g"])
}

test "different quantities don't match" {
  expect_all_different([
    "turkey",
    "12 lb turkey",
    "14 lb turkey",
    "12 kg turkey",
    "12 oz turkey",
    "1.2 lb turkey",
    "1/2 lb turkey",
    "1-2 lb turkey",
    "1-32 oz turkey",
    "1,2 lb turkey",
    "12 turkeys",
    "turkey for 12",
    "2 12 lb turkeys",
    "12.01 lb turkey",
    "1234567890 lb turkey",
    "1234567891 lb turkey",
  ])
  expect_all_different([
    "1½ cups", "11/2 cups", "5.5 cups", "2 1/2 cups", "two half cups", "a cup", "cups",
  ])
  expect_all_different(["1 T salt", "1 t salt", "1 oz salt", "1 fl oz salt"])
  expect_all_different(["at 18C", "at -18C", "at 18F", "at 18 degrees", "at 18"])
  expect_all_different(["1.000 g", "1 g", "1,000 g"])
  expect_all_different(["00 flour", "0 flour", "80/20 beef", "4 beef"])
  expect_all_different(["a pound cake", "a pound of cake", "half and half", "half", "1"])
  expect_all_different(["roast at 165F", "roast to 165F"])
}

test "a quantity stays with its ingredient" {
  expect_all_different([
    "2 cups flour and 1 cup sugar",
    "1 cup flour and 2 cups sugar",
    "flour 2 cups, sugar",
    "flour, 2 cups sugar",
    "2 cups flour, sugar",
  ])
}

// What each is in teaspoons, from a cookbook and not from units.txt.
table Measure | teaspoons: Int {
  tsp         | 1
  tablespoons | 3
  cups        | 48
}

type Quarters = Int where 1 <= it <= 200

fn written(quarters: Quarters, is_decimal: Bool) -> Text {
  fraction = if is_decimal { ["", ".25", ".5", ".75"] } else { ["", " 1/4", "½", " and 3/4"] }
  "{quarters / 4}{fraction[quarters % 4]}"
}

test "two volumes match exactly when they're equal" (a: Quarters, b: Quarters, is_decimal: Bool) {
  for first in Measure.all {
    for second in Measure.all {
      one = meaning_of("{written(a, is_decimal)} {first.name} of milk")
      other = meaning_of("{written(b, true)} {second.name} milk")
      expect (one == other) == (a * first.teaspoons == b * second.teaspoons)
    }
  }
}

test "each number in words is the number that it names" {
  spelled = """
    zero one two three four five six seven eight nine ten eleven twelve thirteen fourteen fifteen
    sixteen seventeen eighteen nineteen twenty twenty-one thirty-two forty-three fifty-four
    sixty-five seventy-six eighty-seven ninety-eight
    """.words()
  values = List.filled_by(21, n => n) + [21, 32, 43, 54, 65, 76, 87, 98]
  expect spelled.map(word => meaning_of("{word} eggs")) == values.map(n => meaning_of("{n} eggs"))
}

test "each way to write a fraction is that fraction" {
  expect_same(["1/2 cup", "½ cup", "0.5 cup", "one half cup", "one-half cup", "24 tsp"])
  expect_same(["1/3 cup", "⅓ cup", "one third cup", "one-third cup", "a third of a cup", "16 tsp"])
  expect_same(["2/3 cup", "⅔ cup", "two thirds cup", "two-thirds of a cup", "32 tsp"])
  expect_same(["1/4 cup", "¼ cup", "quarter cup", "a quarter cup", "one-quarter cup", "12 tsp"])
  expect_same(["3/4 cup", "¾ cup", "three quarters of a cup", "three-quarters cup", "36 tsp"])
  expect_same(["2 1/3 cups", "two and a third cups", "112 tsp"])
  expect_same(["1.5 lb", "one-and-a-half-pound", "1½-lb", "24 oz"])
}

// 11/2 may be a slip for 1 1/2, and 21/25 is a size of shrimp.
test "a numeral that could be read two ways matches only its own spelling" {
  expect_all_different(["11/2 eggs", "5 1/2 eggs", "1 1/2 eggs"])
  expect_all_different(["21/25 shrimp", "0.84 shrimp"])
  expect_all_different(["3/2 eggs", "1.5 eggs", "1,5 eggs", "1.500 eggs", "1500 eggs"])
}

test "a hyphen says which words a number belongs to" {
  expect_all_different(["two-three pound hams", "two three-pound hams", "twenty-three pound hams"])
  expect_all_different(["twenty one-pound hams", "twenty-one pound hams", "twenty 1 lb hams"])
  expect_all_different([
    "three-quarter pound burgers",
    "three quarter-pound burgers",
    "3-1/4 pound burgers",
  ])
  expect_all_different(["2-pound cakes", "2 pound cakes"])
  expect_same(["a twenty-one-pound ham", "a twenty one pound ham", "a 21-lb ham"])
  expect_same(["half-a-cup of half-and-half", "a half-cup of half & half"])
}

test "a dash isn't a hyphen, and marks for feet and inches aren't quotes" {
  expect_all_different(["No—sugar pie", "no-sugar pie"])
  expect_all_different(["freeze peanut—butter", "freeze peanut-butter"])
  expect_all_different(["9'' pie", "9' pie", "9 \" pie", "9 pie"])
  expect_all_different(["nine\" pie", "nine pie"])
}

test "a dash before a number isn't taken for a minus sign" {
  expect_all_different(["My fridge is -5°C, safe?", "My fridge - 5°C, safe?"])
  expect_all_different(["Is it safe at -5°C?", "Is it safe—5°C?"])
  expect_all_different(["-five degrees safe?", "five degrees safe?"])
}

test "a number that may count, weigh or rank something isn't read as just one of those" {
  expect_all_different(["bake a 2 pound cake", "bake 2 pound cakes", "bake a 2 lb cake"])
  expect_all_different(["bake a two pound cake", "bake two pound cakes"])
  expect_all_different(["bake a 12 cup cake", "bake 12 cupcakes", "bake 12 cups of cake"])
  expect_all_different(["bake a half pound cake", "bake half a pound cake"])
  expect_all_different(["bake a 4 cheese pie", "bake 4 cheese pies"])
  expect_all_different(["add a third egg", "add a third of an egg"])
  expect_all_different(["add a third cup of flour", "add 1/3 cup of flour"])
  expect_all_different(["a dozen or 2 lb", "12 or 32 oz"])
  expect_same(["chop 3 green onions", "chop three scallions"])
}

test "a plural that says how much there is keeps questions apart" {
  expect_all_different(["Can turkey sit out for the day?", "Can turkey sit out for days?"])
  expect_all_different(["How much gram flour?", "How many grams flour?"])
  expect_all_different(["How much do I pound the chicken?", "How many pounds of chicken?"])
  expect_all_different(["bake a 1 lb potato", "bake 1 lb of potatoes"])
  expect_same(["How many minutes per pound?", "how many mins per lb"])
}

test "ounces of something that's poured may be fluid ounces" {
  expect_all_different(["16 oz of milk", "a pound of milk", "16 fl oz of milk"])
  expect_all_different(["8 oz honey", "half a pound of honey"])
  expect_same(["Can I freeze 8 oz of butter?", "freezing half a pound of butter"])
}

test "a bare C is Celsius only where it can't be cups" {
  expect_all_different(["add 4 c water", "add 4°C water", "add 4 cups water"])
  expect_all_different(["100 c water", "100°C water"])
  expect_same(["bake at 180C", "bake at 180°C", "bake at 180 degrees Celsius"])
}

test "numerals match only if they have the same value" {
  unit = each("eggs", "lb")
  var values = Map<Meaning, (Int, Int)>()
  for top in 0..=24 {
    var numerals: List<(Text, Int, Int)> = [("{top}", top, 1), ("{top}.05", top * 20 + 1, 20)]
    for bottom in 1..=20 {
      numerals.push(("{top}/{bottom}", top, bottom))
      numerals.push(("{top} 1/{bottom}", top * bottom + 1, bottom))
      numerals.push(("{top}.{bottom + 10}", top * 100 + bottom + 10, 100))
    }

    for (numeral, above, below) in numerals {
      first = values.get_or_insert(meaning_of("{numeral} {unit}"), (above, below))
      expect first.0 * below == above * first.1
    }
  }
}

test "the largest numbers don't overflow" {
  numeral =
    each("999999999 15/16", "9999.99999", ".999999999", "9".repeat(400), "0/1", "1/0", "0.0")
  expect read("{numeral} weeks") is not none
}

test "text with no question in it is refused" {
  expect read(each("", "?!", "Hi, can I please?")) is none
}

test "any text can be read, and spaces around it don't matter" (text: Text) {
  expect read(text)?.meaning == read(" {text} ")?.meaning
}

test "a meaning keeps all that was read" (text: Text) {
  expect read(text).map(wording => reading.unpack(wording.meaning.packed))
    == read_words(tokens.split(text))
}
