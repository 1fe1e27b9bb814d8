// What each cook has yet to be sent. Only a cook's own task writes to their socket, so a slow
// reader holds up nobody else.
must only panic explicitly

import ./meaning { Wording }
import ./question { Answer, CookId, QuestionId }

// A cook who falls further behind than this is disconnected, so nobody stays connected with a
// notice missing.
pub const max_notices = 1000

// A merge into a question that has been answered carries its latest answer.
pub data Merge { from: QuestionId, into: QuestionId, wording: Frozen<Wording>, answer: Answer? }

pub type Notice = answer(QuestionId, Answer) | correction(QuestionId, Answer) | merged(Merge)

pub data Outbox { notices: List<Notice> = [], is_overflowed: Bool = false }

pub type Mail { outboxes: Map<CookId, Outbox> = Map() }
  // A cook has an outbox only while there's something in it.
  claim every _, outbox in @outboxes { outbox.notices.size > 0 }

pub fn Mail.new() -> Mail { Mail {} }

pub spec fn Mail.outbox(self, cook: CookId) -> Outbox { @outboxes.get(cook) else Outbox {} }

// The outbox gained the notice, once and at its end, unless it was full.
pub spec fn is_sent(before: Outbox, after: Outbox, notice: Notice) -> Bool {
  if before.notices.size < max_notices {
    after.notices == before.notices + [notice] and after.is_overflowed == before.is_overflowed
  } else {
    after.notices == before.notices and after.is_overflowed
  }
}

pub fn Mail.send(edit self, cooks: [CookId], notice: Notice) {
  proved require cooks.all_distinct(cook => cook)
  claim every cook: CookId {
    if cooks.has(cook) {
      is_sent((old self).outbox(cook), @outbox(cook), notice)
    } else {
      @outbox(cook) == (old self).outbox(cook)
    }
  }

  for at, cook in cooks {
    invariant every each: CookId {
      if cooks[..at].has(each) {
        is_sent((old self).outbox(each), @outbox(each), notice)
      } else {
        @outbox(each) == (old self).outbox(each)
      }
    }

    edit outbox = @outboxes.get_or_insert(cook, Outbox {})
    if outbox.notices.size < max_notices {
      outbox.notices.push(notice)
    } else {
      outbox.is_overflowed = true
    }
  }
}

pub fn Mail.has_any(self, cook: CookId) -> Bool {
  claim result == (@outbox(cook).notices.size > 0)

  @outboxes.has(cook)
}

pub fn Mail.collect(edit self, cook: CookId) -> Outbox {
  claim result == (old self).outbox(cook) and @outbox(cook) == Outbox {}
  claim every other: CookId { other == cook or @outbox(other) == (old self).outbox(other) }

  @outboxes.swap_remove(cook) else Outbox {}
}
