// Tries rule 1 of NOTES.md on drawn questions. What a question says is known from how it was made,
// so none of this depends on how it's read.
import random
import ./helpers { expect_all_different, expect_same, meaning_of, pick }
import ./meaning
import ./vocabulary

// ## Questions that are made from facts

// Many of these have another's name in their own.
const foods: List<Text> = [
  "butter",
  "peanut butter",
  "peanut",
  "buttermilk",
  "milk",
  "cream",
  "cream cheese",
  "sour cream",
  "half and half|half & half|half-and-half",
  "pound cake",
  "cake",
  "baking powder",
  "baking soda|bicarb|bicarbonate of soda",
  "potato|spud",
  "sweet potato",
  "eggplant|aubergine",
  "egg",
  "egg white",
  "yuzu",
  "yuzu juice",
  "🦃",
]

// The spellings on one line are one quantity, and no two lines are.
const quantities: List<Text> = bare_numbers + measures
const bare_numbers: List<Text> = ["2|two", "12|twelve", "1/2|½|half a", "2-3 lb of|2 - 3 pounds of"]

const measures: List<Text> = [
  "",
  "2 lb of|two pounds of",
  "2 oz of|two ounces of",
  "1/2 lb of|half a pound of|0.5 lbs of",
  "2 kg of|2000 g of|two kilos of",
  "2 g of|0.002 kg of",
  "2 cups of|32 tbsp of|16 fl oz of",
  "2 1/2 cups of|two and a half cups of|2.5 cups of",
  "2 tsp of|2/3 tbsp of",
  "2 l of|2000 ml of",
  "2 pints of",
]

const negations: List<Text> = ["", "no", "not", "non", "never", "without|w/o"]

const times: List<Text> = [
  "2 min", "2 hours|120 min", "2 days|48 hrs", "2 weeks|14 days", "2 months",
]

// Positions in the lists above.
data Portion { negation: Int, quantity: Int, food: Int }
data Facts { first: Portion, second: Portion, time: Int }

// Each is a way to ask about a first and a second portion, and a time.
const frames: List<Text> = [
  "How long to boil <first>, <second>, <time>?|time for boiling <first>; <second>; <time>",
  "<first> instead of <second> for <time>|Can I please <first> in place of <second> for <time>?",
  "Hi! Is it OK to freeze <first> and <second> in <time>?|freezing <first> & <second> in <time>",
]

fn draw_portion(edit rng: random.Rng) -> Portion {
  Portion {
    negation: rng.below(negations.size),
    quantity: rng.below(quantities.size),
    food: rng.below(foods.size),
  }
}

fn Portion.worded(self, edit rng: random.Rng) -> Text {
  negation = pick(edit rng, negations[@negation])
  quantity = pick(edit rng, quantities[@quantity])
  "{negation} {quantity} {pick(edit rng, foods[@food])}"
}

fn Facts.worded(self, frame: Str, edit rng: random.Rng) -> Text {
  first = @first.worded(edit rng)
  second = @second.worded(edit rng)
  time = pick(edit rng, times[@time])
  pick(edit rng, frame)
    .replace("<first>", first)
    .replace("<second>", second)
    .replace("<time>", time)
}

// Each has one fact drawn again, or has one moved to the other portion.
fn Facts.near_misses(self, edit rng: random.Rng) -> List<Facts> {
  drawn = draw_portion(edit rng)
  [
    Facts { ..self, first: Portion { ..@first, food: drawn.food } },
    Facts { ..self, first: Portion { ..@first, quantity: drawn.quantity } },
    Facts { ..self, first: Portion { ..@first, negation: drawn.negation } },
    Facts { ..self, second: Portion { ..@second, food: drawn.food } },
    Facts { ..self, second: Portion { ..@second, quantity: drawn.quantity } },
    Facts { ..self, second: Portion { ..@second, negation: drawn.negation } },
    Facts { ..self, time: rng.below(times.size) },
    Facts { ..self, first: @second, second: @first },
    Facts {
      ..self,
      first: Portion { ..@first, quantity: @second.quantity },
      second: Portion { ..@second, quantity: @first.quantity },
    },
    Facts {
      ..self,
      first: Portion { ..@first, negation: @second.negation },
      second: Portion { ..@second, negation: @first.negation },
    },
  ]
}

// A question with a bare number has no units converted, so its rewordings needn't match.
fn Facts.has_bare_number(self) -> Bool {
  [@first, @second].any(portion => portion.quantity < bare_numbers.size)
}

test "drawn questions match if their facts are the same, and never otherwise" (seed: u64) {
  var rng = random.new(seed)
  for frame in frames {
    first = draw_portion(edit rng)
    second = draw_portion(edit rng)
    facts = Facts { first, second, time: rng.below(times.size) }
    asked = facts.worded(frame, edit rng)
    for other in facts.near_misses(edit rng) + [facts] {
      reworded = other.worded(frame, edit rng)
      if other != facts {
        expect meaning_of(reworded) != meaning_of(asked)
      } else if not facts.has_bare_number() {
        expect meaning_of(reworded) == meaning_of(asked)
      }
    }
  }
}

// ## Small words

// A phrase of each kind, to go on either side of a small word.
const samples: List<Text> = [
  "how long", "safe", "freeze", "brine", "frozen", "water", "yuzu", "use", "2 days", "7", "under",
  "never",
]

test "wherever it is, a word that says where, or that joins two things, changes the question" {
  for first in samples + [""] {
    for second in samples {
      expect_all_different(["", "in", "on", "and"].map(word => "{first} {word} {second}"))
    }
  }
}

test "wherever it is, reaching a quantity isn't being at it" {
  for first in samples + [""] {
    for quantity in ["165F", "165"] {
      expect_all_different(["at", "to", "in"].map(word => "{first} {word} {quantity}"))
    }
  }
}

test "a word that bounds a quantity stays on its side of it" {
  for word in ["before", "after", "within", "until", "past", "beyond", "under", "over"] {
    expect_all_different(["safe {word} 2 days", "safe 2 days {word}"])
  }
}

test "however far on it is, a pause says where a negation stops" {
  for first in samples {
    for second in samples {
      for word in ["", "to", "for"] {
        expect_all_different(["not {first}, {second}", "not {first} {word} {second}"])
      }
    }
  }
}

// ## What a yes would mean

// Before "not", a yes to the first line says to do it, and to the second that it can be left
// undone. A yes to the third could be taken either way.
const leads: List<Text> = [
  "|should i|do i|do you|are we|is it|please",
  "is it ok|is it OK|Is it okay|is it possible",
  "can i|Can we|can you|could I",
]

test "questions about not doing something match just when a yes means the same to them" (
  seed: u64,
) {
  var rng = random.new(seed)
  start = pick(edit rng, "|hi,|turkey:|gravy|if it's frozen,|when|why|how|how many days")
  rest = "{pick(edit rng, "not|not to|to not")} {samples[rng.below(samples.size)]} ham"
  for one in leads {
    for other in leads {
      first = meaning_of("{start} {pick(edit rng, one)} {rest}")
      second = meaning_of("{start} {pick(edit rng, other)} {rest}")
      expect (first == second) == (one == other)
    }
  }
}

test "each of two negations has its own lead" {
  ways = leads.map(line => Text(line.cut('|').0))
  expect_all_different(
    ways.flat_map(one => ways.map(other => "{one} not thaw ham, or {other} not bake it?"))
  )
}

test "asking for a limit doesn't hide a negation's lead" {
  start = each("how long", "for how long", "how much time")
  expect_all_different(leads.map(line => "{start} {line.cut('|').0} not baste ham"))
}

// ## Small words with nothing after them

const endings: List<Text> = [
  "", "?", " please", ", please?", "? Thanks", " pls, thank you!", "...", "? Is it ok?",
]

test "a closing in, on or to counts, however the question is signed off" {
  for first in samples {
    for second in samples {
      closed = ["", "in", "on", "to"].map(word => "{first} {second} {word}")
      expect_all_different(closed)
      for text in closed { expect_same(endings.map(ending => text + ending)) }
    }
  }
}

test "a closing word doesn't stop the rest of a question from being reworded" {
  word = each("in", "on", "to")
  expect_same([
    "How long do I roast a turkey {word}?",
    "How long do I roast a turkey {word} for?",
    "Turkey: how long should I roast it {word}?",
  ])
  expect meaning.read("{word}, please") is none
}

test "a small word isn't closing if it has an object, or is part of a phrase" {
  for object in ["in it", "on it", "to it", "to me", "to be", "to do"] {
    expect_same(["how much salt {object}?", "how much salt?"])
  }

  expect_same(["roast chicken bone in", "roast bone-in chicken"])
}

// ## Temperatures

const temperatures: List<Text> = [
  "what temperature",
  "what temp",
  "which temperature",
  "what internal temperature",
  "how hot",
  "what safe minimum internal temp",
  "what temperatures",
  "how many degrees",
  "what degree",
  "what °F",
  "what heat",
  "temperature",
  "temp",
  "a safe temperature",
  "the right temperature",
  "room temperature",
  "internal temp",
  "frying temperature",
  "about 165F",
  "over 74C",
]

// The places where the word that tells the two apart can stand.
const temperature_frames: List<Text> = [
  "<word> <temperature> do I <cook> <food>?",
  "Hi! <word> <temperature> should <food> be cooked?",
  "<food>: <word> <temperature> do I <cook> it?",
  "<cook> <food> <word> <temperature>?",
  "<cook> <word> <temperature>, <food>?",
  "<food>: how long <word> <temperature>?",
  "Is <food> safe <word> <temperature>?",
  "<temperature> do I <cook> <food> <word>?",
  "<temperature> to <cook> <food> <word>, thanks",
  "<temperature> do I <cook> <food> <word> in the oven?",
  "<temperature> do I <cook> <food> <word> for carving?",
  "<temperature> do I <cook> <food> <word> to be safe?",
  "<temperature> do I <cook> <food> <word> safely?",
  "<temperature> do I <cook> <food> <word>? I'm roasting it",
  "<temperature> do I <cook> <food> <word> please how long",
  "<temperature> do I <cook> <food> <word> how long",
  "<temperature> do I <cook> <food> <word> should I rest it",
  "What do I <cook> <food> <word>, <temperature>?",
]

fn temperature_questions(word: Str, cook: Str, food: Str) -> List<Text> {
  temperature_frames.flat_map(frame => temperatures.map(temperature => {
    frame
      .replace("<word>", word)
      .replace("<temperature>", temperature)
      .replace("<cook>", cook)
      .replace("<food>", food)
  }))
}

test "no way to ask about a temperature to reach matches a way to ask about one to cook at" {
  cook = each("cook", "roast", "grill")
  food = each("turkey", "a 12 lb ham", "yuzu")
  cooking_at = Set.of(temperature_questions("at", cook, food).map(text => meaning_of(text)))
  reaching = temperature_questions("to", cook, food)
  expect reaching.filter(text => cooking_at.has(meaning_of(text))) == []
}

test "a to belongs to one of two temperatures, or to one that isn't named" {
  expect_all_different([
    "Roast turkey to what temp, ham at what temp?",
    "Roast turkey at what temp, ham to what temp?",
    "Roast turkey to what temp, ham to what temp?",
    "Roast turkey at what temp, ham at what temp?",
  ])
  expect_all_different(["To what do I cook turkey?", "At what do I cook turkey?"])
  expect_all_different(["To what is turkey cooked?", "At what is turkey cooked?"])
}

test "a to still leads up to a temperature across how long can I" {
  expect_all_different([
    "the limit to how long can I heat ham",
    "the limit how long can I heat ham",
  ])
}

test "the ways to ask about a temperature to reach match one another" {
  temperature = each("what temp", "what internal temperature", "how many degrees")
  food = each("ham", "a 12 lb turkey", "ham with glaze")
  expect_same([
    "To {temperature} do I reheat {food}?",
    "{temperature} do I reheat {food} to?",
    "{temperature} to reheat {food} to, please?",
    "To {temperature} should I reheat {food} to?",
  ])
  expect_same(["Bring {food} to proper temperature", "Bring {food} to the proper temperature"])
}

test "a to that's about something else doesn't make a temperature one to reach" {
  cook = each("cook", "grill", "safely cook", "be roasting", "salt", "serve", "not burn")
  expect_same([
    "What temperature to {cook} turkey?",
    "What temperature to {cook} turkey at?",
    "What temperature do I {cook} turkey at?",
    "At what temperature should I {cook} turkey?",
  ])
  expect_same(["To {cook} turkey, what temperature?", "{cook} turkey, what temperature?"])
  expect_same(["How to {cook} turkey at room temp", "How do I {cook} turkey at room temp"])
  expect_same(["How to check the temperature", "How do I check temperature?"])
  expect_same(["How to temp steak", "How do I temp steak?"])
  expect_same(["How long to temp a turkey", "How long do I temp a turkey?"])
  expect_same(["How long to heat ham", "How long do I heat ham?"])
  expect_same(["What temp do I add water to the roast?", "What temp do I add water to roast?"])
  expect_same(["What temp does oil need to be?", "At what temp does oil need to be?"])
  expect_same(["To what thickness do I roll dough?", "What thickness do I roll dough?"])
}

// ## Signs

test "a number below zero matches none that may be above it" {
  start = each("", "safe", "fridge", "fridge at", "freeze turkey")
  for number in ["5", "18", ".5", "½", "five", "twenty"] {
    below = meaning_of("{start} -{number}°C")
    expect meaning_of("{start} {number}°C") != below
    for dash in ["-", "–", "—", "--"] {
      expect meaning_of("{start} {dash} {number}°C") != below
      expect meaning_of("{start}{dash} {number}°C") != below
      if start != "" { expect meaning_of("{start}{dash}{number}°C") != below }
    }
  }
}

// ## Any words at all

const numerals = "a|half|third|quarter|one|two|twenty|2|12|1/2|1.5|11/2|1,000|00|-|,|.|'|\"|T|t"

// Listed phrases and numerals in any order, so that they run into each other.
fn draw_words(edit rng: random.Rng) -> List<Text> {
  phrases = vocabulary.all_phrases()
  var words = List<Text>()
  for _ in 0..rng.below(6) {
    if rng.below(3) == 0 {
      words.push(pick(edit rng, numerals))
    } else {
      words.extend(phrases[rng.below(phrases.size)])
    }
  }

  words
}

test "wherever an ingredient, a quantity or a negation is put in, it changes the question" (
  seed: u64,
) {
  var rng = random.new(seed)
  words = draw_words(edit rng)
  for at in 0..=words.size {
    before = words[..at].join(" ")
    after = pick(edit rng, " | |-") + words[at..].join(" ")
    details = ["duck", "goose", "yuzu", "7", "8", "7 lb", "7 kg", "never", "non"]
    meanings = details.map(detail => meaning_of("{before} {detail}{after}"))
    expect meanings.all(each => each != meaning.read(words.join(" "))?.meaning)
    expect Set.of(meanings).size == meanings.size
  }
}

test "wherever it is, a letter that's joined to a digit after it is part of a name" (seed: u64) {
  var rng = random.new(seed)
  (before, after) = (draw_words(edit rng).join(" "), draw_words(edit rng).join(" "))
  number = pick(edit rng, "2|1|12 lb|1.5|1/2 cup|1,000|20 min")
  names = ["a", "b", "e", "x"].map(letter => "{letter}{number}") + [number, "a {number}"]
  meanings = names.map(name => meaning_of("{before} {name} {after}"))
  for at in 0..4 { expect meanings.count(each => each == meanings[at]) == 1 }

  expect meaning_of("{before} A{number} {after}") == meanings[0]
}

test "a name that starts with a letter and a digit doesn't hide the word before it" {
  for first in samples + [""] {
    expect_all_different(["", "to", "in"].map(word => "{first} {word} A2 milk"))
  }
}
