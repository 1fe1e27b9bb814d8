import random
import ./helpers { meaning_of, pick }
import ./vocabulary

// Whether an expert could teach one to the other. It has to be the same both ways round.
fn can_teach(one: Str, other: Str) -> Bool {
  verdict = agree(meaning_of(one), meaning_of(other))
  expect agree(meaning_of(other), meaning_of(one)) == verdict
  verdict
}

test "other words are for the expert to judge" {
  (one, other) = each(
    ("How do I thaw a turkey?", "how do you unthaw a turkey"),
    ("How long do I cook a 12 lb turkey?", "How long will a twelve-pound turkey take?"),
    ("Can I use butter instead of oil?", "Is butter ok in place of oil?"),
    ("thaw a frozen turkey", "roast a fresh turkey"),
    ("roast a turkey over 12 lb", "roast a turkey under 12 lb"),
    ("cook kohlrabi", "cook celeriac"),
    ("roast a 12 lb turkey", "my turkey weighs 12 lb, what now"),
    ("roast a 12 lb turkey", "turkey - 12 lb"),
    ("boil 6 eggs", "eggs: how long for 6"),
    ("boil a dozen eggs", "how long will 12 eggs take"),
    ("cook 2 lb of carrots", "how long will carrots take, 2 lb"),
    ("roast a 2-3 lb chicken", "roast a 2 to 3 lb chicken"),
    ("cook a 16 oz ham", "how long will a 16 oz ham take"),
    ("cook a 1 lb ham", "how long will a 16 oz ham take"),
    ("boil 16 oz of milk", "scald 16 oz of milk"),
    ("freeze at -18 celsius", "is minus 18°C cold enough"),
    ("Shouldn't I thaw the turkey?", "Is it OK not to thaw the turkey?"),
    ("Can I not thaw the turkey?", "Is it OK to not thaw the turkey?"),
    ("roast a12 lb turkey", "roast a 12 lb turkey"),
  )
  expect can_teach(one, other)
}

test "a different ingredient, quantity or negation is never the expert's to judge" {
  (one, other) = each(
    ("thaw a turkey", "thaw a ham"),
    ("thaw a turkey", "thaw a turkey breast"),
    ("thaw a turkey", "thaw the bird"),
    ("thaw a turkey", "thaw a turkey and a ham"),
    ("thaw a turkey", "thaw a 12 lb turkey"),
    ("thaw a turkey", "thaw 2 turkeys"),
    ("thaw a turkey", "How do I not thaw a turkey?"),
    ("never wash a turkey", "don't wash a turkey"),
    ("How long do I cook a 12 lb turkey?", "How long will a 14 lb turkey take?"),
    ("cook a 12 lb turkey", "cook a 12 kg turkey"),
    ("cook a 12 lb turkey", "cook turkey for 12"),
    ("bake 1,000 cookies", "bake 1,500 cookies"),
    ("boil 16 oz of milk", "scald 1 lb of milk"),
    ("brine turkey in 16 oz of kefir", "brine turkey in 1 lb of kefir"),
    ("bake 4 eggs", "bake a 4 egg frittata"),
    ("freeze at -18 celsius", "freeze at 18 celsius"),
    ("freeze at minus 18 celsius", "freeze at 18 celsius"),
    ("use a 9\" tin", "use a 9' tin"),
    ("use.5 cups", "use 5 cups"),
  )
  expect not can_teach(one, other)
}

test "order counts with two ingredients, two quantities or a negation" {
  (one, other) = each(
    ("Can I use butter instead of oil?", "Is oil ok in place of butter?"),
    ("halve 4 eggs to 2", "halve 2 eggs to 4"),
    ("2 cups flour, 1 cup sugar", "1 cup flour, 2 cups sugar"),
    ("2 cups flour and sugar", "flour and 2 cups sugar"),
    ("no turkey today", "turkey, no bones"),
    ("from -5 f up to 5 f", "from 5 f up to -5 f"),
  )
  expect not can_teach(one, other)
  expect can_teach(one, "{one} I wonder")
}

// ## Units

const numerals = "2|two|1.5|2 1/2|½|twenty-one|5,5|2.250|1,000|11/2|1234567890|a third|a fifth"
  + "|a dozen|two hundred|a thousand|a couple|１２|2-3"

test "a unit is part of a quantity just if it's at most one word after the number" (seed: u64) {
  var rng = random.new(seed)
  units = vocabulary.all_units()
  (one, other) = (units[rng.below(units.size)], units[rng.below(units.size)])
  start = pick(edit rng, "Is|Can I leave ham out|Don't add") + " " + pick(edit rng, numerals)
  end = pick(edit rng, "|?| of salt enough|, then 5 kg")
  near = pick(edit rng, " |-| more | heaped | of | (level) |, |+ | turkey | not ")
  far = pick(edit rng, " or so | people, how many |, how many | of the | in my | is it ")
  for spelling in one {
    expect can_teach("{start}{near}{spelling}{end}", "{start}{near}{other[0]}{end}")
      == (one == other)
    expect can_teach("{start}{far}{spelling}{end}", "{start}{far}{other[0]}{end}")
  }
}

// The wordings on one line have one quantity, and no two lines do.
fn expect_quantities(lines: [Text]) {
  for one in lines {
    for other in lines {
      for first in one.split('|') {
        for second in other.split('|') {
          expect can_teach("ham at {first}", "ham at {second}") == (one == other)
        }
      }
    }
  }
}

test "a word between a number and its unit doesn't change the quantity" {
  expect_quantities([
    "2 hours|2 more hours|another 2 hrs|two extra hours|120 more minutes|2+ hours",
    "12 hours|12 more hours|a dozen more hours",
    "2 days|2 more days|48 whole hrs",
    "2|2 more|2 years|2 more nights|2 or so hours",
    "2 thirds hour",
    "20 min|a third of hour|a third of an hour",
    "a third of day|8 hours",
    "an extra hour|a whole hr",
    "an extra day",
    "length|a few hours|a few days|a couple",
  ])
  expect can_teach("What temp for a ham, C or F?", "What temp for a ham?")
  expect not can_teach("freeze 2 oz cups", "freeze 2 oz pints")
}

test "the scale of a temperature is part of it, however its degrees are written" {
  scales =
    "°C| Celsius| deg. C| deg.C| degree C| degs C| degrees, C| degrees (C)| degC|ºC| º C|℃|˚C"
      + "|*C|° Celsius| degrees centigrade|Cº| more deg. C"
  fahrenheit =
    scales.replace("Celsius", "F").replace("centigrade", "F").replace("C", "F").replace("℃", "℉")
  number = each("60", "200", "-18", "60,5")
  lines = [scales + "|oC", fahrenheit, "°| degrees| deg."]
  expect_quantities(lines.map(line => line.split('|').map(end => "{number}{end}").join("|")))
}

// ## Drawn questions

// No two of these are the same, and none changes how the next is read.
table Detail | text: Str | is_food: Bool | is_quantity: Bool {
  turkey     | "turkey"  | true          | false
  milk       | "milk"    | true          | false
  pounds     | "12 lb"   | false         | true
  ounces     | "12 oz"   | false         | true
  count      | "3"       | false         | true
  negation   | "not"     | false         | false
}

table Padding | text: Str {
  bare        | ","
  action      | ", roast the"
  topic       | ", how long for"
  unlisted    | ", will take"
}

type Draft = List<(Padding, Detail)> where 1 <= it.size <= 3

fn spell(draft: Draft) -> Text {
  draft.map(((padding, detail)) => "{padding.text} {detail.text}").join(" ")
}

// The rule for `TEACH` in README.md, on what was meant and not on what was read.
fn is_teachable(one: [Detail], other: [Detail]) -> Bool {
  has_order = one.count(detail => detail.is_food) > 1
    or one.count(detail => detail.is_quantity) > 1
    or one.has(:negation)
  if has_order { return one == other }
  one.sorted_by(detail => Int(detail)) == other.sorted_by(detail => Int(detail))
}

test "two questions agree just when their details do, whatever words are between them" (
  draft: Draft,
  unrelated: Draft,
  padding: Padding,
) {
  other = match each(0..3) {
    0 => unrelated
    1 => Draft(draft.reversed())
    else => Draft(draft.map(((_, detail)) => (padding, detail)))
  }

  expect can_teach(spell(draft), spell(other))
    == is_teachable(draft.map(part => part.1), other.map(part => part.1))
}

test "any question can be compared, and agrees with itself" (text: Text) {
  if meaning.read(text) is some(wording) { expect agree(wording.meaning, wording.meaning) }
}
