// One question, and the cooks who follow it.
must only panic explicitly

import ./details
import ./meaning { Wording }

pub type CookId = distinct Int
pub type QuestionId = distinct Int

// A place in line. Tickets count up, so a lower one was asked earlier.
pub type Ticket = distinct Int

// How an ask came to be with its question. It's matched with an open one or answered by a standing
// one automatically, and merged by an expert.
pub type Origin = opened | matched | answered | merged

// What one cook asked, in their own words. It's apart once they've rejected a question with the
// same meaning, since their words must then say something that the meaning leaves out.
pub data Ask { ticket: Ticket, wording: Frozen<Wording>, origin: Origin, is_apart: Bool }

// The first answer is version 1, and each correction adds one. Every cook's copy shares the text.
pub data Answer { version: Int, text: Frozen<Text> }

pub fn Answer.corrected(self, text: Frozen<Text>) -> Answer {
  var next = Answer { ..self, text }
  next.version += 1
  next
}

pub type Question {
  pub readonly wording: Frozen<Wording>,
  // It was opened for an ask that is apart, so nothing joins it automatically.
  pub readonly is_apart: Bool,
  pub readonly followers: Map<CookId, List<Ask>> = Map(),
  pub readonly answer: Answer? = none,
}
  // **Matching.** Every ask means just what its question means, unless an expert merged it or
  // taught its wording. Even a taught one has the same ingredients, quantities and negations. An
  // opener's ask, which is the only kind that can't be rejected, is in the question's very words.
  claim every _, asks in @followers {
    every ask in asks { @admits(ask) }
  }

  // Nobody is counted as waiting without an ask of their own.
  claim @answer is not none or every _, asks in @followers { asks.size > 0 }

pub spec fn Question.admits(self, ask: Ask) -> Bool {
  match ask.origin {
    :opened => ask.wording == @wording
    :matched => ask.wording.meaning == @wording.meaning
    :answered => @answer is not none and details.are_alike(ask.wording.meaning, @wording.meaning)
    :merged => true
  }
}

pub spec fn Question.asks_of(self, cook: CookId) -> [Ask] { @followers.get(cook) else [] }

pub fn Question.new(wording: Frozen<Wording>, is_apart: Bool) -> Question {
  Question { wording, is_apart }
}

pub fn Question.add(edit self, cook: CookId, asks: [Ask]) {
  proved require asks.size > 0 and every ask in asks { @admits(ask) }
  claim @asks_of(cook) == (old self).asks_of(cook) + asks
  claim every other: CookId {
    other == cook or @followers.get(other) == (old @followers).get(other)
  }

  // Most cooks have just one ask here, and a list that's extended has room for several.
  if @followers.has(cook) { @followers[cook].extend(asks) } else { @followers[cook] = copy asks }
}

// The cook stays a follower, so on an open question this can't be their only ask.
pub fn Question.remove_ask(edit self, cook: CookId, index: Size) {
  proved require index < @asks_of(cook).size and (@answer is not none or @asks_of(cook).size > 1)

  _ = @followers[cook].remove(index)
}

pub fn Question.remove_follower(edit self, cook: CookId) { @followers.swap_remove(cook) }

pub fn Question.is_open(self) -> Bool { @answer is none }

pub fn Question.set_answer(edit self, answer: Answer) { @answer = answer }
