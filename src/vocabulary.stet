// The word lists in words/. They're read when the program is built, so a mistake in one stops the
// build.
import ./terms { Kind, Term }
import ./tokens

// What a phrase stands for. A filler is dropped from the question.
pub type Sense = term(Term) | filler

// A phrase that was found, and how many tokens it has.
pub data Phrase { sense: Sense, size: Size }

const ingredients: [u8] = embed "words/ingredients.txt"
const synonyms: [u8] = embed "words/synonyms.txt"
const senses: Map<List<Text>, Sense> = read_lists([ingredients, synonyms])
const longest_phrase: Size = senses.keys().map(phrase => phrase.size).max() else 0

// Finds the longest listed phrase that `words` begins with, so "peanut butter" isn't butter.
pub fn phrase_at(words: [Text]) -> Phrase? {
  for size in reverse 1..=min(longest_phrase, words.size) {
    if senses.get(words[..size]) is some(sense) { return Phrase { sense, size } }
  }

  none
}

fn read_lists(lists: [[u8]]) -> Map<List<Text>, Sense> {
  var found = Map<List<Text>, Sense>()
  for list in lists {
    var section = ""
    for line in (list.utf8() else panic("a word list isn't UTF-8")).lines() {
      if line.is_blank() or line.starts_with("#") { continue }
      if line.starts_with("[") {
        section = Text(line.trim_chars(ascii_set("[]")))
        continue
      }

      phrases = line.split(',').list()
      sense = sense_in(section, phrases[0])
      for phrase in phrases {
        if found.put(tokens.split(phrase), sense) is not none { panic("{phrase} is listed twice") }
      }
    }
  }

  found
}

fn sense_in(section: Str, name: Str) -> Sense {
  if section == "filler" { return :filler }
  :term(Term { kind: Kind.from_name(section) else panic("no section is named {section}"), name })
}
