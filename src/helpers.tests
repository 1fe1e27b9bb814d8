// What the tests of reading a question share.
import random
import ./meaning { Meaning }

pub fn meaning_of(text: Str) -> Meaning {
  (meaning.read(text) else panic("{text} asks nothing")).meaning
}

pub fn expect_same(texts: [Text]) {
  expect texts.filter(text => meaning_of(text) != meaning_of(texts[0])) == []
}

pub fn expect_all_different(texts: [Text]) {
  for index, text in texts {
    expect texts[..index].filter(other => meaning_of(other) == meaning_of(text)) == []
  }
}

// Draws one of the choices, which have a "|" between them.
pub fn pick(edit rng: random.Rng, choices: Str) -> Text {
  options = choices.split('|').list()
  Text(options[rng.below(options.size)])
}
