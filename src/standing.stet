// Which questions are standing, and the wordings that lead to each.
must only panic explicitly

import ./details
import ./meaning { Meaning, Wording }
import ./question { Answer, QuestionId }

// A question's first wording, and those that it has been taught, oldest first.
pub data Entry { wording: Frozen<Wording>, taught: List<Frozen<Wording>> = [] }

// All of a standing question that survives a restart.
pub data Record {
  id: QuestionId,
  wording: Frozen<Wording>,
  taught: List<Frozen<Wording>>,
  answer: Answer,
}

pub type Book {
  pub readonly entries: Map<QuestionId, Entry> = Map(),
  by_meaning: Map<Meaning, QuestionId> = Map(),
}
  // **One question.** An ask is led by the wordings and nothing else, and never to two questions.
  claim every meaning: Meaning, id: QuestionId {
    (@by_meaning.get(meaning) == id) == @leads_to(meaning, id)
  }

  // **Details.** What it's led to has the same ingredients, quantities and negations.
  claim every meaning, id in @by_meaning {
    @entries.has(id) and details.are_alike(meaning, @entries[id].wording.meaning)
  }

// The question's first wording or a taught one has this meaning.
pub spec fn Book.leads_to(self, meaning: Meaning, id: QuestionId) -> Bool {
  @entries.has(id)
    and (@entries[id].wording.meaning == meaning
      or any wording in @entries[id].taught { wording.meaning == meaning })
}

pub spec fn keeps_others(before: Book, after: Book, id: QuestionId) -> Bool {
  every other: QuestionId {
    other == id or after.entries.get(other) == before.entries.get(other)
  }
}

pub fn Book.new() -> Book { Book {} }

pub fn Book.has(self, id: QuestionId) -> Bool { @entries.has(id) }

// The standing question that an ask with this meaning leads to.
pub fn Book.find(self, meaning: Meaning) -> QuestionId? {
  claim every id: QuestionId { (result == id) == @leads_to(meaning, id) }

  copy @by_meaning.get(meaning)
}

pub fn Book.add(edit self, id: QuestionId, wording: Frozen<Wording>) {
  proved require not @has(id) and @find(wording.meaning) is none
  claim @entries.get(id) == Entry { wording } and keeps_others(old self, self, id)

  @entries[id] = Entry { wording }
  @by_meaning[wording.meaning] = id
}

pub fn Book.teach(edit self, id: QuestionId, wording: Frozen<Wording>) {
  proved require @has(id) and @find(wording.meaning) is none
  proved require details.agree(wording.meaning, @entries[id].wording.meaning)
  claim @has(id) and keeps_others(old self, self, id)
  claim @entries[id].wording == (old @entries)[id].wording
  claim @entries[id].taught == (old @entries)[id].taught + [wording]

  @entries[id].taught.push(wording)
  @by_meaning[wording.meaning] = id
}

pub fn Book.remove(edit self, id: QuestionId) {
  claim not @has(id) and keeps_others(old self, self, id)

  entry = @entries.swap_remove(id) else return
  @by_meaning.swap_remove(entry.wording.meaning)
  for at, wording in entry.taught {
    invariant every meaning: Meaning {
      is_done =
        meaning == entry.wording.meaning or entry.taught[..at].any(each => each.meaning == meaning)
      @by_meaning.get(meaning) == if is_done { none } else { (old @by_meaning).get(meaning) }
    }

    @by_meaning.swap_remove(wording.meaning)
  }
}
