// Finds the small words that count even where a link would be dropped: a closing "in", "on" or
// "to", and the "to" of a temperature to reach. English moves these about, so they're kept beside
// the other terms, and "to what temp do I cook it" is "what temp do I cook it to".
import ./fillers
import ./terms { Kind }
import ./tokens
import ./vocabulary { Phrase }

// In a question with several temperatures, the count says which one the word goes with.
pub data Preposition { word: Text, temperatures_after: Size }

// A listed phrase, or any other word. A filler has no kind.
data Piece { first_word: Str, name: Text, kind: Kind? }

// The result is in a standard order.
pub fn find(words: [Text]) -> List<Preposition> {
  if not words.any(word => can_count(word)) { return [] }
  pieces = split(words)
  var found = List<Preposition>()
  for at, piece in pieces {
    if piece.kind != :link or not can_count(piece.name) { continue }
    rest = rest_after(pieces[..at], piece.name, pieces[at + 1..]) else continue
    temperatures_after = rest.count(later => later.name == "temperature")
    found.push_unique(Preposition { word: piece.name, temperatures_after })
  }

  found.sorted_by(each => (each.word[..], each.temperatures_after))
}

fn can_count(word: Str) -> Bool { word is "in" | "on" | "to" }

fn split(words: [Text]) -> List<Piece> {
  var pieces = List<Piece>(), rest = words, is_after_how_long = false
  while rest.first() is some(first_word) {
    phrase = vocabulary.phrase_at(rest)
    size = phrase?.size else 1

    // "How long can I" is one piece.
    if not (is_after_how_long and phrase?.sense is some(:filler(some(_)))) {
      pieces.push(piece_for(first_word, phrase))
    }

    is_after_how_long = fillers.is_how_long(rest[..size])
    rest = rest[size..]
  }

  pieces
}

fn piece_for(first_word: Str, phrase: Phrase?) -> Piece {
  from first_word

  match phrase?.sense {
    some(:term(term)) => Piece { first_word, name: term.name, kind: term.kind }
    some(:unit(unit)) => Piece { first_word, name: unit.name, kind: :word }
    some(:filler(_)) => Piece { first_word, name: "", kind: none }
    none if first_word == tokens.pause => Piece { first_word, name: first_word, kind: :link }
    none => Piece { first_word, name: first_word, kind: :word }
  }
}

// What follows the word and any temperature that it leads up to, or none if the word doesn't count.
fn rest_after(before: [Piece], word: Str, after: [Piece]) -> [Piece]? {
  if is_stranded(after) and not after.any(is_significant) { return after }
  if word != "to" { return none }
  if temperature_size(before, after) is some(size) { return after[size..] }

  // "What temperature do I cook it to for carving?"
  is_about_temperature = before.any(is_temperature) or after.any(is_temperature)
  if is_about_temperature and is_stranded(after) { after } else { none }
}

// Whether the word before these has no object or verb of its own, as it has in "to it" and "to be".
fn is_stranded(after: [Piece]) -> Bool {
  next = after.first_where(piece => piece.first_word != "safely") else return true
  match next.kind {
    none => not is_article(next) and next.first_word is not "it" | "me" | "you" | "be" | "do"
    some(:topic) => next.first_word is "how" | "for" | "what" | "what's"
    some(kind) => kind is :link
  }
}

// If a "to" is followed by a temperature and not by a verb, returns how many pieces that has.
fn temperature_size(before: [Piece], after: [Piece]) -> Size? {
  // "To what do I cook it?" leaves the temperature unsaid.
  if asks_what(after) { return 0 }

  end = try after.find_where(piece => is_temperature(piece) or ends_phrase(piece))
  if not is_temperature(after[end]) or starts_with_verb(before, after) { return none }

  // An article rules out a verb too, but that only helps where the link would be dropped. Elsewhere
  // "bring it to the proper temp" has to match "bring it to proper temp".
  previous = before.last_where(is_significant)
  has_article = is_article(after[0]) and previous?.kind is none | some(:topic)
  head = try after.first_where(piece => not is_article(piece))
  if has_article or starts_temperature(head) { end + 1 } else { none }
}

fn asks_what(after: [Piece]) -> Bool {
  match after {
    [first, ..] if first.kind is none => first.first_word is "what" | "what's" | "whats"
    [first, second, ..] => first.name == "what" and second.kind is none
    else => false
  }
}

fn ends_phrase(piece: Piece) -> Bool {
  piece.kind == :link or (piece.kind is none and not is_article(piece) and piece.first_word != "of")
}

// Two words for a temperature are also verbs, as in "how to temp a turkey".
fn starts_with_verb(before: [Piece], after: [Piece]) -> Bool {
  if after[0].first_word != "temp" { return after[0].first_word == "heat" }
  has_object = after.get(1) is some(next)
    and (next.kind == :ingredient or is_article(next) or next.first_word == "it")
  has_object or before.last()?.name is some("how" | "where" | "when")
}

fn starts_temperature(piece: Piece) -> Bool {
  is_temperature(piece)
    or piece.first_word is "what" | "which" | "how" | "safe" | "internal" | "core" | "room"
    or piece.first_word is "about" | "around" | "roughly" | "approximately"
    or piece.kind == :comparison
    or (piece.kind == :action and piece.first_word.ends_with("ing"))
}

fn is_temperature(piece: Piece) -> Bool {
  piece.name is "temperature" | "temperatures" | "temps" | "heat" | "degrees" | "f" | "celsius"
    | "c"
}

fn is_article(piece: Piece) -> Bool {
  piece.first_word is "a" | "an" | "the" | "my" | "our" | "your"
}

fn is_significant(piece: Piece) -> Bool { piece.kind is some(kind) and kind is not :link }
