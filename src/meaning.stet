// Reduces a question to its meaning. Two questions match exactly when their meanings are equal.
//
// There's no score for being close. A missed match costs an expert one MERGE, while a wrong one
// could send a cook the roasting time for someone else's bird.
import ./amounts { Amount }
import ./fillers
import ./numbers
import ./prepositions
import ./reading { Reading }
import ./respelling
import ./terms { Kind, Term }
import ./tokens
import ./vocabulary { Phrase }

// A packed Reading. What `TEACH` finds is part of it, so wordings that match always get the same
// verdict from `TEACH`, and one that it would refuse can't reach an answer by way of another.
pub type Meaning { packed: List<u8> }

// What a filler says is left out, since that's for the expert to judge.
pub fn Meaning.terms_for_teach(self) -> List<Term> {
  found = reading.unpack(@packed)
  (found.respelled else found.terms).map(term => Term { ..term, note: none })
}

// A question as a cook typed it.
pub type Wording { pub readonly text: Text, pub readonly meaning: Meaning }

// Returns none if the text asks nothing.
pub fn read(text: Str) -> Frozen<Wording>? {
  found = try read_words(tokens.split(text))
  Frozen.of(Wording { text, meaning: Meaning { packed: found.pack() } })
}

fn read_words(words: [Text]) -> Reading? {
  found = find_terms(words)
  arranged = terms.arrange(found)
  if arranged.is_empty() { return none }
  Reading {
    terms: arranged,
    prepositions: prepositions.find(words),
    respelled: respelled_terms(words, found),
  }
}

// What `TEACH` reads, or none if that's just what was found for matching.
fn respelled_terms(words: [Text], found: [Term]) -> List<Term>? {
  respelled = respelling.respell(copy words)
  if respelled == words { return none }
  others = find_terms(respelled)
  if others == found { return none }
  terms.arrange(others.filter(term => term.kind is not :link))
}

// A bare number may share the unit of a later one, and "1 to 2 lb" isn't "1 to 32 oz". So units are
// converted only in a question that has no such number. "A dozen" becomes one when it's converted.
fn find_terms(words: [Text]) -> List<Term> {
  written = read_terms(words, Amount.as_written)
  if has_kind(written, :number) or not has_kind(written, :amount) { return written }
  is_weighed = is_solid(written)
  converted = read_terms(words, amount => amount.converted(is_weighed))
  if has_kind(converted, :number) and has_kind(converted, :amount) { written } else { converted }
}

// Whether everything that may be a food is one that's weighed.
pub fn is_solid(found: [Term]) -> Bool {
  found.all(term => not may_be_food(term) or vocabulary.is_solid(term.name))
}

fn has_kind(found: [Term], kind: Kind) -> Bool { found.any(term => term.kind == kind) }

fn read_terms(words: [Text], amount_term: fn(Amount) -> Term) -> List<Term> {
  var found = List<Term>(), rest = words, is_after_filler = false
  while rest.first() is some(word) {
    before = words[..words.size - rest.size]
    phrase = phrase_at(rest) else unlisted(word)

    // The longer reading wins, so "a cup" is an amount, and "half and half" is an ingredient.
    if amounts.amount_at(rest) is some(amount) and amount.size >= phrase.size {
      note = fillers.note_for(before, rest[..amount.size], rest[amount.size..])
      found.push(Term { ..amount_term(amount), note })
      rest = rest[amount.size..]
      continue
    }

    last_word = rest[phrase.size - 1]
    note = fillers.note_for(before, rest[..phrase.size], rest[phrase.size..])
    term: Term? = match phrase.sense {
      :term(listed) => Term {
        ..listed,
        is_plural: is_counted(listed, found) and is_plural(last_word),
        note,
      }
      :unit(unit) => Term { kind: :word, name: unit.name, is_plural: is_plural(last_word), note }
      :filler(_) => none
    }

    if take term is some(next) { add(edit found, next, last_word, is_after_filler) }

    is_after_filler = phrase.sense is :filler(_)
    rest = rest[phrase.size..]
  }

  found
}

// In "with no-boil noodles", the "no" is part of a name, so it isn't "without". Before an action,
// it's that with or without its hyphen.
fn phrase_at(words: [Text]) -> Phrase? {
  match words {
    ["with", "no", next, ..] if next == tokens.hyphen or is_action_at(words[2..]) => {
      vocabulary.phrase_at(words[..1])
    }
    ["no", next, ..] if next == tokens.hyphen and is_action_at(words[2..]) => {
      Phrase { ..try vocabulary.phrase_at(words), size: 2 }
    }
    [first, ..] if first == tokens.joint => Phrase { sense: :filler(none), size: 1 }
    else => vocabulary.phrase_at(words)
  }
}

fn is_action_at(words: [Text]) -> Bool {
  vocabulary.phrase_at(words)?.sense is some(:term(term)) and term.kind is :action
}

// A food and the word right after it may be one name that isn't listed. So "brown the rice" keeps a
// link where its filler was, and the "wash" in "egg wash" isn't an action.
fn add(edit found: List<Term>, take term: Term, last_word: Str, is_after_filler: Bool) {
  if found.last() is some(last) and may_be_food(last) {
    if is_after_filler and may_be_food(term) { found.push(Term { kind: :link, name: "the" }) }
    if not is_after_filler and term.kind is :action and vocabulary.can_end_name(last_word) {
      term.kind = :word
    }
  }

  found.push(term)
}

fn may_be_food(term: Term) -> Bool { term.kind is :ingredient | :word }

// Only the plural tells "4 cheese pies" from "a 4 cheese pie", and "for days" from "for the day".
fn is_plural(word: Str) -> Bool { word.ends_with("s") and word != "celsius" }

fn is_counted(term: Term, earlier: [Term]) -> Bool {
  term.kind is :ingredient and earlier.any(each => each.kind is :number | :amount)
}

fn unlisted(word: Str) -> Phrase {
  term = if word == tokens.pause {
    Term { kind: :link, name: word }
  } else if numbers.is_numeral(word) {
    Term { kind: :number, name: word }
  } else if tokens.marked_unit(word) is some(name) {
    Term { kind: :word, name, is_marked_unit: true }
  } else {
    Term { kind: :word, name: word }
  }

  Phrase { sense: :term(term), size: 1 }
}
