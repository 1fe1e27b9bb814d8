// A second opinion on the lists in words/. An entry that makes two things the same, or makes a word
// vanish, has to be written down here too, so one slip in a list can't merge different questions.
// A new ingredient and its plural need nothing here.
import ./details
import ./helpers { meaning_of }

fn phrases_in(text: Str) -> List<List<Text>> {
  text.replace("\n", ",").split(',').map(phrase => tokens.split(phrase))
}

// The listed phrases, and those that ask for a limit.
pub fn all_phrases() -> List<List<Text>> {
  senses.keys() + limit_phrases().map(phrase => tokens.split(phrase))
}

fn listed(is_wanted: fn(Sense) -> Bool) -> List<List<Text>> {
  senses.keys().filter(phrase => is_wanted(senses[phrase]))
}

fn is_kind(sense: Sense, kind: Kind) -> Bool { sense is :term(term) and term.kind == kind }

// ## Synonyms

// Any of a line's phrases can stand for any other. Plurals, -ing forms and spacing are left out.
const interchangeable = """
  ground beef, minced beef, beef mince
  prime rib, standing rib roast
  shrimp, prawn
  goose, geese
  egg yolk, yolk
  margarine, marge
  canola oil, rapeseed oil
  whole milk, full fat milk
  skim milk, skimmed milk
  condensed milk, sweetened condensed milk
  heavy cream, heavy whipping cream
  half and half, half & half
  sour cream, soured cream
  yogurt, yoghurt
  all purpose flour, plain flour, ap flour
  self rising flour, self raising flour
  bread flour, strong flour
  whole wheat flour, wholemeal flour
  baking soda, bicarbonate of soda, bicarb, sodium bicarbonate
  powdered sugar, icing sugar, confectioners sugar
  superfine sugar, caster sugar, castor sugar
  cilantro, fresh coriander, coriander leaves
  potato, spud
  scallion, green onion, spring onion
  brussels sprouts, brussel sprouts
  green beans, string beans
  eggplant, aubergine
  zucchini, courgette
  rutabaga, swede
  jalapeno, jalapeño
  chickpeas, garbanzo beans
  pie crust, pie shell
  how long, for how long, how much time, time, how long do i need to, how long does it take
  temperature, temp, what temperature, what temp, how hot
  how, best way, what is the best way, what's the best way
  how much, how many
  safe, safely
  wash, rinse
  thaw, defrost, unfreeze
  refrigerate, chill
  reheat, warm up
  store, keep
  make, prepare
  fix, rescue
  raw, uncooked
  undercooked, underdone
  overcooked, overdone
  burnt, burned
  thawed, defrosted
  boneless, deboned
  canned, tinned
  runny, watery
  not, don't, doesn't, isn't, aren't, shouldn't
  cannot, can't
  won't, will not
  didn't, did not
  without, w/o, with no
  instead of, in place of, substitute for, sub for, replacement for, alternative to, replace, what can i use instead of
  must, do i need to, do i have to
  fridge, refrigerator
  stovetop, hob
  slow cooker, crockpot
  ahead, ahead of time, in advance, beforehand
  people, guests, persons
  with, w/
  per, each
  and, &
  at, @
  """

// What's left of a phrase without its spacing and its ending.
fn root(phrase: [Text]) -> Text {
  joined = phrase.join("").replace("'", "")
  stem = joined.trim_suffix("s").trim_suffix("ing").trim_suffix("e")
  if stem.strip_suffix("y") is some(start) { "{start}i" } else { Text(stem) }
}

test "two phrases are one term only if they're forms of one word, or known synonyms" {
  groups = interchangeable.lines().map(line => phrases_in(line).map(phrase => root(phrase)))
  var roots = Map<Term, Set<Text>>()
  for phrase, sense in senses {
    if sense is :term(term) { roots.get_or_insert(term, Set()).add(root(phrase)) }
  }

  unknown = roots.values().filter(found => {
    found.size > 1 and not groups.any(group => found.all(each => group.has(each)))
  })

  expect unknown == []
}

test "known synonyms are read alike" {
  for line in interchangeable.lines() {
    for phrase in line.split(',') {
      expect meaning_of("x {phrase} y") == meaning_of("x {line.cut(',').0} y")
    }
  }
}

test "words that only look like forms of one word stay apart" {
  (one, other) = each(
    ("pepper", "peppers"),
    ("green", "greens"),
    ("bitter", "bitters"),
    ("grit", "grits"),
    ("ice", "icing"),
    ("dress", "dressing"),
    ("stuff", "stuffing"),
    ("chili", "chill"),
    ("pat", "pate"),
  )
  expect meaning_of(one) != meaning_of(other)
}

// ## Words that can be dropped

test "only words that name no ingredient, quantity or negation are fillers" {
  harmless = phrases_in("""
    a, an, the, of, i, i'm, me, my, we, our, you, your, it, is, are, be, do, does, should
    can i, can we, can you, could i, is it ok, is it okay, is it possible, what is, what's, whats
    hi, hello, hey, please, pls, thanks, thank you, quick question
    """)
  expect listed(sense => sense is :filler(_)).sorted() == harmless.sorted()
}

// After "how long" or "how much time", these ask for the most that's allowed, and not what's best.
const permissions = "can i, can we, can you, could i, is it ok, is it okay, is it possible"

// Each of those after each way to ask how long.
fn limit_phrases() -> List<Text> {
  ["how long", "for how long", "how much time"].flat_map(start => {
    permissions.split(',').map(permission => "{start} {permission.trim()}")
  })
}

test "the ways to ask for a limit are read alike" {
  for phrase in limit_phrases() {
    expect meaning_of("x {phrase} y") == meaning_of("x how long can i y")
  }
}

test "a filler says nothing, unless it asks for a limit after how long, or comes before not" {
  rest = each("chill dough", "to leave turkey out", "not baste a 12 lb turkey")
  expect meaning_of("how long can i {rest}") != meaning_of("how long {rest}")
  topics = spelled(sense => is_kind(sense, :topic)) + limit_phrases()
  for topic in topics + ["how long,", "how long ahead", ""] {
    for filler in spelled(sense => sense is :filler(_)) {
      is_duration = topic.ends_with("how long") or topic == "how much time"
      is_permission = phrases_in(permissions).has(tokens.split(filler))
      start = if is_duration and is_permission { "how long can i" } else { topic }
      lead = if not is_permission or not rest.starts_with("not") {
        "it"
      } else if filler.starts_with("is it") {
        "it is it ok"
      } else {
        "it can i"
      }

      expect meaning_of("{topic} {filler} {rest}") == meaning_of("{start} {lead} {rest}")
    }
  }
}

test "only a few small words are links" {
  expect listed(sense => is_kind(sense, :link)).sorted()
    == phrases_in("and, &, at, @, for, in, on, to").sorted()
}

// ## Negations

const negations = """
  no, non, not, never, without, w/o, free, cannot, none, nothing, neither, nor, sans, except
  ain't, aren't, can't, couldn't, didn't, doesn't, don't, hadn't, hasn't, haven't, isn't, mustn't
  needn't, shouldn't, wasn't, weren't, won't, wouldn't
  """

test "each negation is read as one, with or without its apostrophe" {
  for phrase in phrases_in(negations) + phrases_in(negations.replace("'", "")) {
    expect senses.get(phrase) is some(sense) and is_kind(sense, :negation)
  }
}

test "a listed phrase is a negation exactly when it has one in it" {
  known = phrases_in(negations.replace("'", "")).map(phrase => " {phrase.join(" ")} ")
  for phrase, sense in senses {
    spaced = " {phrase.join(" ").replace("'", "")} "
    expect is_kind(sense, :negation) == known.any(negation => spaced.contains(negation))
  }
}

// ## Units

// The sizes are from a table of weights and measures, in other units than units.txt uses. Two
// measures can be converted only if they're on the same scale.
table Measure     | scale: Str    | size: Int | spellings: Str {
  ounce           | "drams"       | 16        | "oz, ounce, ounces"
  pound           | "drams"       | 256       | "lb, lbs, pound, pounds"
  gram            | "milligrams"  | 1000      | "g, gram, grams, gramme, grammes"
  kilogram        | "milligrams"  | 1_000_000 | "kg, kgs, kilo, kilos, kilogram, kilograms"
  teaspoon        | "minims"      | 80        | "tsp, tsps, teaspoon, teaspoons"
  tablespoon      | "minims"      | 240       | "tbsp, tbsps, tbs, tablespoon, tablespoons"
  fluid_ounce     | "minims"      | 480       | "fl oz, fl. oz, fluid ounce, fluid ounces"
  cup             | "minims"      | 3840      | "cup, cups"
  milliliter      | "microliters" | 1000      | "ml, milliliter, milliliters, millilitre, millilitres"
  liter           | "microliters" | 1_000_000 | "l, liter, liters, litre, litres"
  pint            | "pints"       | 1         | "pint, pints"
  quart           | "quarts"      | 1         | "qt, quart, quarts"
  gallon          | "gallons"     | 1         | "gallon, gallons"
  minute          | "seconds"     | 60        | "min, mins, minute, minutes"
  hour            | "seconds"     | 3600      | "hr, hrs, hour, hours"
  day             | "seconds"     | 86_400    | "day, days"
  week            | "seconds"     | 604_800   | "week, weeks"
  month           | "months"      | 1         | "month, months"
  fahrenheit      | "fahrenheit"  | 1         | "°f, f, fahrenheit, deg f, degrees f, degrees fahrenheit"
  celsius         | "celsius"     | 1         | "°c, celsius, centigrade, deg c, degrees c, degrees celsius"
  cups_or_celsius | "unclear"     | 1         | "c"
  degree          | "degrees"     | 1         | "°, deg, degree, degrees"
  inch            | "inches"      | 1         | "inch, inches"
  centimeter      | "centimeters" | 1         | "cm, centimeter, centimeters, centimetre, centimetres"
  percent         | "percent"     | 1         | "%, percent, per cent"
  dozen           | "things"      | 12        | "dozen"
}

fn Measure.symbol(self) -> Str { @spellings.cut(',').0 }

// The spellings of each unit. A dozen is a number.
pub fn all_units() -> List<List<Text>> {
  measures = Measure.all.filter(measure => measure != :dozen)
  measures.map(measure => measure.spellings.split(',').map(spelling => Text(spelling.trim())))
}

fn Measure.base(self) -> Text? {
  :unit(unit) = senses[tokens.split(@symbol())] else panic("{@name} isn't a unit")
  unit.base
}

test "the units that are listed are just these measures" {
  known = Measure.all.flat_map(measure => phrases_in(measure.spellings))
  expect listed(sense => sense is :unit(_)).sorted() == known.sorted()
}

test "each spelling of a measure is that measure" {
  for measure in Measure.all {
    for spelling in measure.spellings.split(',') {
      expect meaning_of("7 {spelling}") == meaning_of("7 {measure.symbol()}")
    }
  }
}

test "two measures are converted exactly, or not at all" {
  for one in Measure.all {
    for other in Measure.all {
      is_convertible = one.scale == other.scale
      expect (one.base() == other.base()) == is_convertible
      expect (meaning_of("{other.size} {one.symbol()}")
          == meaning_of("{one.size} {other.symbol()}"))
        == is_convertible
    }
  }

  expect meaning_of("7 dozen") == meaning_of("84")
}

// Units of time that units.txt doesn't have.
const other_times = "second, seconds, sec, secs, night, nights, wk, wks, year, years, yr, yrs"

test "after how many and any word, a filler counts just if it asks for the limit of a time" {
  (start, rest) = each(("how many", "brine ham"), ("Ham: for how many", "to leave it out"))
  times = phrases_in(other_times)
    + Measure.all
      .filter(measure => measure.scale is "seconds" | "months")
      .flat_map(measure => phrases_in(measure.spellings))
  for phrase in listed(sense => sense is :unit(_)) + phrases_in("{other_times}, eggs, times") {
    asked = "{start} {phrase.join(" ")}"
    (limit, best) = (meaning_of("{asked} can i {rest}"), meaning_of("{asked} should i {rest}"))
    expect (limit != best) == times.has(phrase)
    for filler in listed(sense => sense is :filler(_)) {
      expected = if phrases_in(permissions).has(filler) { limit } else { best }
      expect meaning_of("{asked} {filler.join(" ")} {rest}") == expected
    }
  }
}

fn in_every_order(parts: [Text]) -> List<Text> {
  if parts.size == 1 { return copy parts }
  parts.flat_map(first => {
    in_every_order(parts.filter(part => part != first)).map(rest => "{first} {rest}")
  })
}

// A time or a temperature may belong to any step, and where the answer is a quantity too, the one
// that's given may be what goes in or what comes out. Any other can only be the food's size.
test "word order counts just where a quantity could measure more than one thing" {
  topic = each("safe", "how long", "how much time", "how", "how much", "how many")
  for measure in Measure.all {
    is_of_a_step =
      measure.scale is "seconds" | "months" | "fahrenheit" | "celsius" | "degrees" | "unclear"
    has_order = is_of_a_step or measure == :dozen or topic is "how much" | "how many"
    texts = in_every_order([topic, "freeze", "cooked", "ham", "7 {measure.symbol()}"])
    meanings = Set.of(texts.map(text => meaning_of(text)))
    expect meanings.size == if has_order { texts.size } else { 1 }
  }
}

// Nobody measures these in a jug. Their plurals are left out.
const never_poured = """
  turkey, turkey breast, chicken, chicken breast, duck, goose, ham, gammon, pork, salt pork, beef
  ground beef, prime rib, brisket, lamb, bacon, sausage, giblets, salmon, shrimp, tofu
  butter, salted butter, unsalted butter, margarine, lard, cheese, cream cheese, baking chocolate
  potato, sweet potato, yam, onion, carrot, parsnip, brussels sprouts, green beans, mushroom, apple
  """

test "ounces match pounds only of what can't be poured" {
  known = phrases_in(never_poured).map(phrase => senses[phrase])
  for food in spelled(sense => is_kind(sense, :ingredient)) + ["yuzu juice", "turkey drippings"] {
    is_solid = senses.get(tokens.split(food)) is some(sense) and known.has(sense)
    expect (meaning_of("48 oz of {food}") == meaning_of("3 lb of {food}")) == is_solid
    expect meaning_of("48 oz of {food}") == meaning_of("48 ounces {food}")
    expect meaning_of("3 lb of {food}") == meaning_of("three pounds {food}")
  }
}

// ## Names of two words

fn spelled(is_wanted: fn(Sense) -> Bool) -> List<Text> {
  listed(is_wanted).map(phrase => phrase.join(" "))
}

const separators: List<Text> =
  spelled(sense => sense is :filler(_) or is_kind(sense, :link)) + [","]

// Side by side, the two words don't match any other way to have both in a question.
fn expect_a_name(first: Str, second: Str) {
  parted = separators.flat_map(word => ["{first} {word} {second}", "{second} {word} {first}"])
  for start in ["", "How long for", "Can I freeze"] {
    name = meaning_of("{start} {first} {second}")
    expect parted.filter(words => meaning_of("{start} {words}") == name) == []
  }
}

// There are too many names to list, so any two foods side by side may be one.
test "any food may be the start or the end of a name" {
  for food in spelled(sense => is_kind(sense, :ingredient)) {
    expect_a_name(food, "yuzu")
    expect_a_name("yuzu", food)
  }

  expect_a_name("yuzu", "juice")
  expect_a_name("milk", "chocolate")
}

const never_a_food = """
  cook, baste, carve, rest, freeze, thaw, defrost, unfreeze, refrigerate, chill, reheat, re heat
  warm up, store, keep, make, prepare, thicken, fix, rescue
  """

test "an action may be the end of a name, unless it's known to be just a verb" {
  for action in listed(sense => is_kind(sense, :action)) {
    if not phrases_in(never_a_food).has(action) and not action.join("").ends_with("ing") {
      for food in ["pasta", "egg"] { expect_a_name(food, action.join(" ")) }
    }
  }
}

// "Frozen turkey" has to match "my turkey is frozen", so these can only be known by listing them.
test "a food whose name starts with an action or a state is one thing" {
  names = phrases_in("""
    baking potatoes, baking apples, baking spray, baking paper, baking powder, boiling onions
    cooking oil, cooking spray, cooking cream, frying oil, fry bread, fry sauce
    frozen yogurt, frozen custard, raw milk, raw sugar, raw honey, whole wheat, whole grain
    burnt ends
    """)
  for name in names { expect_a_name(name[0], name[1]) }
}

// ## Endings

test "TEACH reads each ingredient and unit the same with 's after it, and matching doesn't" {
  (start, end) = each(("my", "frozen"), ("thaw a 16 oz", "giblets"), ("not 2", "breast, or ham"))
  for name in spelled(sense => is_kind(sense, :ingredient) or sense is :unit(_)) {
    if name[..] is "°" | "%" { continue }
    with_ending = meaning_of("{start} {name}'s {end}")
    expect meaning_of("{start} {name.upper_ascii()}’S {end}") == with_ending
    expect details.agree(with_ending, meaning_of("{start} {name} is {end}"))
    expect with_ending != meaning_of("{start} {name} is {end}")
    if is_kind(senses[tokens.split(name)], :ingredient) {
      expect not details.agree(with_ending, meaning_of("{start} yuzu's {end}"))
    }
  }
}

test "only the words before an 's say which ingredient it is" {
  expect details.agree(meaning_of("my yogurt's frozen"), meaning_of("thaw yogurt"))
  expect details.agree(meaning_of("my frozen yogurt's?"), meaning_of("thaw frozen yogurt"))
  expect meaning_of("my yogurt's frozen") != meaning_of("my frozen yogurt's?")
  expect meaning_of("my turkey's frozen") == meaning_of("my frozen turkey's?")
}

// ## Plurals

// The listed phrases whose plural is listed too, each with that plural.
fn with_plurals(is_wanted: fn(Sense) -> Bool) -> List<(Text, Text)> {
  phrases = spelled(is_wanted)
  phrases.flat_map(one => {
    many: List<Text> = ["{one}s", "{one}es", "{one.trim_suffix("y")}ies"]
    many.filter(plural => phrases.has(plural)).map(plural => (one, plural))
  })
}

test "with no number, one of a unit isn't several" {
  for (one, many) in with_plurals(sense => sense is :unit(_)) {
    expect meaning_of("leave it for the {one}") != meaning_of("leave it for {many}")
  }
}

test "after any quantity, one of an ingredient isn't several" {
  quantity = each("4", "half", "1 lb", "2 kg", "9 inch", "2 quart")
  for (one, many) in with_plurals(sense => is_kind(sense, :ingredient)) {
    expect meaning_of("bake {quantity} {one}") != meaning_of("bake {quantity} {many}")
  }
}

// ## Names that start with a negation

test "having the kind that needs no step, or has none of something, isn't going without" {
  without = each("without", "w/o")
  for action in spelled(sense => is_kind(sense, :action)) {
    for no in ["no ", "no-"] {
      expect meaning_of("pie with {no}{action} crust") != meaning_of("pie {without} {action} crust")
    }
  }

  for food in spelled(sense => is_kind(sense, :ingredient)) + ["yuzu"] {
    kind = meaning_of("pie with no-{food} crust")
    expect kind != meaning_of("pie {without} {food} crust")
    expect kind != meaning_of("pie with no {food} crust")
  }
}
