// Respells a question for `TEACH`, which finds more in it than matching does. A missed detail only
// keeps two questions from matching, but it would let an expert teach one to the other.
import unicode
import ./amounts { Amount }
import ./numbers
import ./tokens
import ./vocabulary { Unit }

// A unit that was found, and which tokens it has.
data UnitSpan { unit: Unit, start: Size, end: Size }

pub fn respell(take words: List<Text>) -> List<Text> {
  for at in reverse 0..words.size {
    drop_ending(edit words, at)
    respell_scale(edit words, at)
  }

  var at = 0
  while at < words.size { at = attach_unit(edit words, at) }

  words
}

fn splice(edit words: List<Text>, start: Size, end: Size, take replacement: List<Text>) {
  rest = words.split_off(end)
  words.truncate(start)
  words.append(replacement + rest)
}

// The "'s" of an ingredient or a unit becomes a pause, so "turkey's breast" is still just turkey.
fn drop_ending(edit words: List<Text>, at: Size) {
  stem = Text(words[at].strip_suffix("'s") else return)
  if vocabulary.ends_ingredient_or_unit(words[..at], stem) {
    splice(edit words, at, at + 1, [stem, tokens.pause])
  }
}

// ## Temperatures

const degree_signs: List<Text> = ["°", "º", "˚", "o", "*", "deg", "degs", "degree", "degrees"]
const scales: List<Text> = ["c", "celsius", "centigrade", "f", "fahrenheit"]

// The tokens that have both a sign and a scale, such as "ºc". "Of" isn't one.
const joined_scales: Map<Text, Text> = Map.of_pairs(
  degree_signs
      .flat_map(sign => scales.map(scale => ("{sign}{scale}", scale)))
      .filter(((word, _)) => word != "of")
    + [("℃", "c"), ("℉", "f"), ("cº", "c"), ("fº", "f")]
)

// "Deg. C", "ºC" and their like become "°C".
fn respell_scale(edit words: List<Text>, at: Size) {
  if joined_scales.get(words[at]) is some(scale) {
    return splice(edit words, at, at + 1, ["°", scale.first_bytes(1)])
  }

  if not degree_signs.has(words[at]) { return }
  next = at + 1 + (words[at + 1..].find_where(word => word != tokens.pause) else return)
  if scales.has(words[next]) {
    splice(edit words, at, next + 1, ["°", words[next].first_bytes(1)])
  }
}

// ## Units

// If a number starts here, makes any unit that's at most one word after it part of it. Returns
// where the next number may start.
fn attach_unit(edit words: List<Text>, at: Size) -> Size {
  amount = amounts.amount_at(words[at..]) else {
    if unit_of_unread_number(words, at) is some(span) { mark(edit words, span) }
    return at + 1
  }

  end = at + amount.size
  if amount.unit?.base is not none {
    // Its own unit is the one word, as in "2 oz cups".
    if find_unit(words, end, 0) is some(span) { mark(edit words, span) }
    return end
  }

  // "2 more hours" becomes "2 hours, more", and "a dozen more hours" becomes "12 hours, more".
  span = find_unit(words, end, 1) else return end
  quantity = as_numeral(amount, words[at..end]) + words[span.start..span.end]
  aside = [tokens.pause] + words[end..span.start] + [tokens.pause]
  next = at + quantity.size
  splice(edit words, at, span.end, quantity + aside)
  next
}

// Words for a count that a unit can follow. They're its own if those are a numeral by themselves,
// as "a dozen" and "a third" aren't, and otherwise it's written in digits.
fn as_numeral(count: Amount, own: [Text]) -> List<Text> {
  if numbers.numeral_at(own)?.size == own.size { copy own } else { ["{count.in_base_units()}"] }
}

// "An extra hour" is one of them, but "a few hours" and "a ham, C or F?" aren't.
fn unit_of_unread_number(words: [Text], at: Size) -> UnitSpan? {
  if numbers.may_be_number(words[at]) { return find_unit(words, at + 1, 1) }
  if words[at][..] is not "a" | "an" { return none }
  span = try find_unit(words, at + 1, 1)
  is_one =
    span.start == at + 2 and is_word(words[at + 1]) and not words[span.end - 1].ends_with("s")
  if is_one { span } else { none }
}

// Looks past punctuation and up to `most_words` words, but not past another number.
fn find_unit(words: [Text], from: Size, most_words: Int) -> UnitSpan? {
  var passed = 0
  for start in from..words.size {
    if numbers.may_be_number(words[start]) or amounts.amount_at(words[start..]) is not none {
      break
    }

    if vocabulary.phrase_at(words[start..]) is some(phrase) and phrase.sense is :unit(unit) {
      return UnitSpan { unit, start, end: start + phrase.size }
    }

    if is_word(words[start]) { passed += 1 }
    if passed > most_words { break }
  }

  none
}

// This is for a unit that can't be made part of an amount, such as the one in "5,5 kg".
fn mark(edit words: List<Text>, span: UnitSpan) {
  splice(edit words, span.start, span.end, [tokens.mark_unit(span.unit.name)])
}

fn is_word(token: Str) -> Bool { token.chars.any(char => unicode.is_letter(char)) }
