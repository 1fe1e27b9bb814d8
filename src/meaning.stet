// Reduces a question to its meaning. Two questions match exactly when their meanings are equal.
import ./tokens

pub data Meaning { terms: List<Text> }

// A question as a cook typed it.
pub type Wording { pub readonly text: Text, pub readonly meaning: Meaning }

// Returns none if the text asks nothing.
pub fn read(text: Str) -> Frozen<Wording>? {
  terms = tokens.split(text).filter(token => token != tokens.pause)
  if terms.is_empty() { return none }
  Frozen.of(Wording { text, meaning: Meaning { terms } })
}
