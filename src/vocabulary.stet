// The word lists in words/. They're read when the program is built, so a mistake in one stops the
// build.
import ./terms { Kind, Term }
import ./tokens

// One of this unit is `factor` of the unit named `base`. A dozen has no base.
pub data Unit { name: Text, factor: Int, base: Text? }

// The fillers that ask what's allowed. "Is it OK not to" asks to leave something undone, while "can
// I not" may ask that or its opposite.
pub type Permission = is_it_ok | can_i

// What a phrase stands for. A filler is dropped from the question.
pub type Sense = term(Term) | unit(Unit) | filler(Permission?)

// A phrase that was found, and how many tokens it has.
pub data Phrase { sense: Sense, size: Size }

const ingredients: [u8] = embed "words/ingredients.txt"
const synonyms: [u8] = embed "words/synonyms.txt"
const units: [u8] = embed "words/units.txt"
const senses: Map<List<Text>, Sense> = read_lists([ingredients, synonyms, units])
const longest_phrase: Size = senses.keys().map(phrase => phrase.size).max() else 0
const longest_from: Map<Text, Size> = longest_by_first_word()

const solids_list: [u8] = embed "words/solids.txt"
const solids: Set<Text> = Set.of(entries(solids_list))

pub fn is_solid(ingredient: Str) -> Bool { solids.has(ingredient) }

// Finds the longest listed phrase that `words` begins with, so "peanut butter" isn't butter.
pub fn phrase_at(words: [Text]) -> Phrase? {
  longest = try longest_from.get(try words.first())
  for size in reverse 1..=min(longest, words.size) {
    if senses.get(words[..size]) is some(sense) { return Phrase { sense, size } }
  }

  none
}

// Returns none unless these words are the whole of one.
pub fn permission(words: [Text]) -> Permission? {
  if senses.get(words) is some(:filler(kind)) { kind } else { none }
}

// Whether `word` is a listed one, by itself or with the last few words before it.
pub fn ends_ingredient_or_unit(before: [Text], word: Text) -> Bool {
  for size in 0..longest_phrase {
    sense = senses.get(before.last_items(size) + [word]) else continue
    if sense is :unit(_) | :term(Term { kind: :ingredient, .. }) { return true }
  }

  false
}

// These actions are also things to eat, as in "pot roast" and "liquid smoke".
pub fn can_end_name(action: Str) -> Bool {
  action is "bake" | "boil" | "brine" | "fry" | "rinse" | "roast" | "smoke" | "wash"
}

pub fn is_time(unit: Str) -> Bool { unit is "min" | "hour" | "day" | "week" | "month" }

// Any spelling of a unit of time, including a few that are never converted, and so aren't listed.
pub fn is_time_word(word: Text) -> Bool {
  (senses.get([word]) is some(:unit(unit)) and is_time(unit.name))
    or word.trim_suffix("s") is "second" | "sec" | "night" | "wk" | "year" | "yr"
}

// A bare C may be Celsius.
pub fn is_temperature(unit: Str) -> Bool { unit is "f" | "celsius" | "degrees" | "c" }

fn read_lists(lists: [[u8]]) -> Map<List<Text>, Sense> {
  var found = Map<List<Text>, Sense>()
  for list in lists {
    var section = ""
    for line in entries(list) {
      if line.starts_with("[") {
        section = Text(line.trim_chars(ascii_set("[]")))
        continue
      }

      (names, definition) = line.cut('=')
      phrases = names.split(',').list()
      sense = sense_in(section, phrases[0].trim(), definition)
      for phrase in phrases {
        if found.put(tokens.split(phrase), sense) is not none { panic("{phrase} is listed twice") }
      }
    }
  }

  found
}

// Most words start no long phrase, so this saves looking for one.
fn longest_by_first_word() -> Map<Text, Size> {
  var found = Map<Text, Size>()
  for phrase, _ in senses {
    found[phrase[0]] = max(phrase.size, found.get(phrase[0]) else 0)
  }

  found
}

fn entries(list: [u8]) -> List<Text> {
  lines = (list.utf8() else panic("a word list isn't UTF-8")).lines()
  lines.filter(line => not line.is_blank() and not line.starts_with("#")).map(line => Text(line))
}

fn sense_in(section: Str, name: Str, definition: Str?) -> Sense {
  if section == "filler" { return :filler(none) }
  if Permission.from_name(section) is some(kind) { return :filler(kind) }
  if section == "unit" { return :unit(read_unit(name, definition)) }
  :term(Term { kind: Kind.from_name(section) else panic("no section is named {section}"), name })
}

fn read_unit(name: Str, definition: Str?) -> Unit {
  (digits, base) = (definition else return Unit { name, factor: 1, base: name }).trim().cut(' ')
  Unit { name, factor: digits.to_int() else panic("{name} has no factor"), base }
}
