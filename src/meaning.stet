// Reduces a question to its meaning. Two questions match exactly when their meanings are equal.
//
// There's no score for being close. A missed match costs an expert one MERGE, while a wrong one
// could send a cook the roasting time for someone else's bird.
import ./terms { Term }
import ./tokens
import ./vocabulary

pub data Meaning { terms: List<Term> }

// A question as a cook typed it.
pub type Wording { pub readonly text: Text, pub readonly meaning: Meaning }

// Returns none if the text asks nothing.
pub fn read(text: Str) -> Frozen<Wording>? {
  arranged = terms.arrange(find_terms(tokens.split(text)))
  if arranged.is_empty() { return none }
  Frozen.of(Wording { text, meaning: Meaning { terms: arranged } })
}

fn find_terms(words: [Text]) -> List<Term> {
  var found = List<Term>(), rest = words
  while rest.first() is some(word) {
    if vocabulary.phrase_at(rest) is some(phrase) {
      if phrase.sense is :term(term) { found.push(term) }
      rest = rest[phrase.size..]
    } else {
      found.push(Term { kind: if word == tokens.pause { :link } else { :word }, name: word })
      rest = rest[1..]
    }
  }

  found
}
