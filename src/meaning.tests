fn meaning_of(text: Str) -> Meaning { (read(text) else panic("{text} asks nothing")).meaning }

fn expect_same(texts: [Str]) {
  for text in texts { expect meaning_of(text) == meaning_of(texts[0]) }
}

fn expect_all_different(texts: [Str]) {
  for index, text in texts {
    for other in texts[..index] { expect meaning_of(text) != meaning_of(other) }
  }
}

test "different wordings of one question match" {
  expect_same([
    "How long do I roast a frozen turkey?",
    "Hi! Roasting time for frozen turkeys, please",
    "For how long should I be roasting my frozen turkey",
    "My turkey is frozen. How long does it take to roast?",
  ])
  expect_same(["Can I freeze aubergines?", "is it OK to freeze eggplant", "Freezing aubergine"])
  expect_same([
    "What's the best way to defrost prawns?",
    "How do I thaw shrimp?",
    "how to thaw shrimp",
  ])
  expect_same(["What can I use instead of icing sugar?", "Substitute for powdered sugar"])
  expect_same([
    "Can I make stuffing without eggs?",
    "make stuffing with no egg",
    "making stuffing w/o eggs",
  ])
  expect_same(["My gravy doesn’t thicken", "the gravy does not thicken!", "gravy isnt thickening"])
}

test "different ingredients don't match, whether or not they're in the lists" {
  expect_all_different([
    "freeze butter",
    "freeze peanut butter",
    "freeze peanuts, butter",
    "freeze unsalted butter",
    "freeze buttermilk",
    "freeze butter, milk",
    "freeze cream cheese",
    "freeze cream and cheese",
    "freeze yuzu",
    "freeze sudachi",
    "freeze yuzu juice",
    "freeze yuzu in juice",
    "freeze pepper",
    "freeze peppers",
    "freeze pumpkin",
    "freeze a can of pumpkin",
    "freeze 🦃",
    "freeze 🦆",
    "freeze 豆腐",
    "freeze 牛肉",
    "freeze",
  ])
}

test "a negation, and what it applies to, keeps questions apart" {
  expect_all_different([
    "is it safe to freeze gravy",
    "is it not safe to freeze gravy",
    "is it safe to not freeze gravy",
    "is it unsafe to freeze gravy",
    "is it never safe to freeze gravy",
  ])
  expect_all_different([
    "pie with sugar",
    "pie without sugar",
    "sugar pie",
    "sugar-free pie",
    "no sugar pie",
    "no, sugar pie",
    "pie with sugar without eggs",
    "pie with eggs without sugar",
  ])
  expect_all_different(["roast a stuffed turkey", "roast an unstuffed turkey", "roast a turkey"])
}

test "order matters wherever it could change the meaning" {
  expect_all_different(["butter instead of oil", "oil instead of butter"])
  expect_all_different([
    "substitute butter for oil",
    "substitute butter with oil",
    "substitute oil for butter",
  ])
  expect_all_different(["freeze pie before baking", "bake pie before freezing"])
  expect_all_different(["cook a frozen turkey", "freeze a cooked turkey"])
  expect_all_different(["how long to boil milk", "how long to boil in milk"])
  expect_all_different(["rice, how much water", "how much rice, water"])
}

test "text with no question in it is refused" {
  expect read(each("", "?!", "Hi, can I please?")) is none
}

test "any text can be read, and spaces around it don't matter" (text: Text) {
  expect read(text)?.meaning == read(" {text} ")?.meaning
}
