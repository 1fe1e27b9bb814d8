// Which questions are standing, and the wordings that lead to each.
must only panic explicitly

import ./details
import ./meaning { Meaning, Wording }
import ./question { Answer, QuestionId }

// A question's first wording, and those that it has been taught, oldest first.
pub data Entry { wording: Frozen<Wording>, taught: List<Frozen<Wording>> = [] }

// All of a standing question that survives a restart.
pub data Kept {
  id: QuestionId,
  wording: Frozen<Wording>,
  taught: List<Frozen<Wording>>,
  answer: Answer,
}

pub type Book {
  pub readonly entries: Map<QuestionId, Entry> = Map(),
  by_meaning: Map<Meaning, QuestionId> = Map(),
}

pub fn Book.new() -> Book { Book {} }

pub fn Book.has(self, id: QuestionId) -> Bool { @entries.has(id) }

// The standing question that an ask with this meaning leads to.
pub fn Book.find(self, meaning: Meaning) -> QuestionId? { copy @by_meaning.get(meaning) }

pub fn Book.add(edit self, id: QuestionId, wording: Frozen<Wording>) {
  proved require not @has(id) and @find(wording.meaning) is none

  @entries[id] = Entry { wording }
  @by_meaning[wording.meaning] = id
}

pub fn Book.teach(edit self, id: QuestionId, wording: Frozen<Wording>) {
  proved require @has(id) and @find(wording.meaning) is none
  proved require details.agree(wording.meaning, @entries[id].wording.meaning)

  @entries[id].taught.push(wording)
  @by_meaning[wording.meaning] = id
}

pub fn Book.remove(edit self, id: QuestionId) {
  entry = @entries.swap_remove(id) else return
  @by_meaning.swap_remove(entry.wording.meaning)
  for wording in entry.taught { @by_meaning.swap_remove(wording.meaning) }
}
