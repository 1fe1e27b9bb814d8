// The spec functions that the claims of the desk, the board and the broker are written in.
part of desk

pub spec fn Desk.follows(self, cook: CookId, id: QuestionId) -> Bool {
  @questions.has(id) and @questions[id].followers.has(cook)
}

pub spec fn Desk.is_open(self, id: QuestionId) -> Bool {
  @questions.has(id) and @questions[id].answer is none
}

pub spec fn Desk.is_match(self, id: QuestionId, meaning: Meaning) -> Bool {
  @is_open(id) and not @questions[id].is_apart and @questions[id].wording.meaning == meaning
}

pub spec fn Desk.asks(self, cook: CookId, id: QuestionId) -> [Ask] {
  if @questions.has(id) { @questions[id].asks_of(cook) } else { [] }
}

pub spec fn Desk.waiting_asks(self, cook: CookId) -> Int {
  (@cooks.get(cook)?.keys() else []).sum(id => if @is_open(id) { @asks(cook, id).size } else { 0 })
}

// The cook is waiting at this place, with its ticket, for an ask with this meaning.
pub spec fn Desk.holds(self, cook: CookId, place: Place, meaning: Meaning) -> Bool {
  @is_open(place.question) and @has_place(cook, place, meaning)
}

// The place has the cook's ticket for an ask with this meaning, and its question's latest answer.
pub spec fn Desk.has_place(self, cook: CookId, place: Place, meaning: Meaning) -> Bool {
  @follows(cook, place.question)
    and place.answer == @questions[place.question].answer
    and place.waiting == @cooks_following(place.question).size
    and place.wording == @questions[place.question].wording
    and any ask in @asks(cook, place.question) {
      ask.ticket == place.ticket and ask.origin == place.origin and ask.wording.meaning == meaning
    }
}

// The standing question that would answer the cook's new ask with this meaning.
pub spec fn Desk.offers(self, cook: CookId, meaning: Meaning, id: QuestionId) -> Bool {
  @standing.leads_to(meaning, id) and @rejection(cook, id) is none
}

pub spec fn Desk.has_offer(self, cook: CookId, meaning: Meaning) -> Bool {
  @standing.find(meaning) is some(id) and @offers(cook, meaning, id)
}

pub spec fn Desk.is_at_a_limit(self, cook: CookId, meaning: Meaning) -> Bool {
  if @has_offer(cook, meaning) {
    @standing_asks_of(cook) >= max_standing_asks_per_cook
  } else {
    @waiting_asks(cook) >= max_waiting_per_cook
  }
}

pub spec fn Desk.is_answered(self, id: QuestionId) -> Bool {
  @questions.has(id) and @questions[id].answer is not none
}

pub spec fn Desk.has_received(self, cook: CookId, id: QuestionId) -> Bool {
  @follows(cook, id) and @is_answered(id)
}

pub spec fn Desk.answer_for(self, cook: CookId, id: QuestionId) -> Answer? {
  if @follows(cook, id) { @questions[id].answer } else { none }
}

// The connected cooks who follow a question. Each is there once, since they're a Map's keys.
pub spec fn Desk.cooks_following(self, id: QuestionId) -> [CookId] {
  @cooks.keys().filter(cook => @follows(cook, id))
}

// Whatever one cook does, every other cook has just the questions and asks that they had before.
pub spec fn affects_only(cook: CookId, before: Desk, after: Desk) -> Bool {
  every other: CookId, id: QuestionId {
    other == cook
      or (after.follows(other, id) == before.follows(other, id)
        and after.asks(other, id) == before.asks(other, id))
  }
}

pub spec fn Desk.has_ticket(
  self,
  cook: CookId,
  id: QuestionId,
  ticket: Ticket,
  wording: Frozen<Wording>,
) -> Bool {
  any ask in @asks(cook, id) { ask.ticket == ticket and ask.wording == wording }
}

pub spec fn Desk.is_waiting_on(self, cook: CookId, wording: Frozen<Wording>) -> Bool {
  any id: QuestionId {
    @is_open(id) and any ask in @asks(cook, id) { ask.wording == wording }
  }
}

pub spec fn keeps_cooks(before: Desk, after: Desk) -> Bool {
  every cook: CookId {
    if before.cooks.has(cook) { after.cooks.has(cook) }
  }
}

pub spec fn keeps_tickets(before: Desk, after: Desk) -> Bool {
  every cook: CookId, id: QuestionId, ticket: Ticket, wording: Frozen<Wording> {
    if before.has_ticket(cook, id, ticket, wording) and after.cooks.has(cook) {
      any now: QuestionId { after.has_ticket(cook, now, ticket, wording) }
    }
  }
}

pub spec fn only_matches(before: Desk, after: Desk) -> Bool {
  every cook: CookId, id: QuestionId {
    every ask in after.asks(cook, id) {
      before.asks(cook, id).has(ask)
        or (ask.wording.meaning == after.questions[id].wording.meaning
          and after.rejection(cook, id) != :same_meaning)
        or before.offers(cook, ask.wording.meaning, id)
    }
  }
}

// The place is at the standing question that the ask leads to, which the cook has never rejected,
// and whose ingredients, quantities and negations are the ask's.
pub spec fn is_answered_by_standing(
  before: Desk,
  after: Desk,
  cook: CookId,
  place: Place,
  meaning: Meaning,
) -> Bool {
  before.offers(cook, meaning, place.question)
    and details.are_alike(meaning, place.wording.meaning)
    and after.has_place(cook, place, meaning)
    and place.origin is :answered
    and place.answer is not none
    and after.standing_asks_of(cook) == before.standing_asks_of(cook) + 1
}

// Nobody's answer has appeared or changed, except the cook's at this place.
pub spec fn answers_only(before: Desk, after: Desk, cook: CookId, place: Place) -> Bool {
  every each: CookId, id: QuestionId {
    after.answer_for(each, id)
      == if each == cook and id == place.question {
        place.answer
      } else {
        before.answer_for(each, id)
      }
  }
}

// Unless the cook has rejected a question that matches, theirs is the one that matches from now on.
pub spec fn is_joined(
  before: Desk,
  after: Desk,
  cook: CookId,
  joined: QuestionId,
  meaning: Meaning,
) -> Bool {
  (any id: QuestionId {
    before.is_match(id, meaning) and before.rejection(cook, id) == :same_meaning
  })
    or (after.is_match(joined, meaning)
      and every id: QuestionId { id == joined or not before.is_match(id, meaning) })
}

pub spec fn is_merged(before: Desk, after: Desk, from: QuestionId, into: QuestionId) -> Bool {
  every cook: CookId {
    not after.follows(cook, from)
      and after.follows(cook, into) == (before.follows(cook, into) or before.follows(cook, from))
  }
}

spec fn as_merged(asks: [Ask]) -> [Ask] { asks.map(ask => Ask { ..ask, origin: :merged }) }

// The cook's ask with this place's ticket has left its question, and waits at another that means
// what it does. If the one that it left means that too, the rejection is remembered.
pub spec fn is_moved(before: Desk, after: Desk, cook: CookId, place: Place) -> Bool {
  after.holds(cook, place, place.wording.meaning)
    and after.rejection(cook, place.question) != :same_meaning
    and any id: QuestionId {
      id != place.question
        and after.rejection(cook, id) is not none
        and after.asks(cook, id).size == before.asks(cook, id).size - 1
        and (after.rejection(cook, id) == :same_meaning
          or not before.is_match(id, place.wording.meaning))
        and any ask in before.asks(cook, id) {
          ask.ticket == place.ticket and ask.wording.meaning == place.wording.meaning
        }
    }
}

// The cook has the ticket, and not as the one who opened its question.
pub spec fn Desk.can_reject(self, cook: CookId, ticket: Ticket) -> Bool {
  (any id: QuestionId {
    any ask in @asks(cook, id) { ask.ticket == ticket }
  })
    and every id: QuestionId {
      every ask in @asks(cook, id) { ask.ticket != ticket or ask.origin is not :opened }
    }
}

spec fn keeps_questions(before: Desk, after: Desk) -> Bool {
  every id, question in after.questions {
    before.questions.has(id)
      and question.answer == before.questions[id].answer
      and identical(question.wording, before.questions[id].wording)
  }
}

spec fn keeps_other_asks(before: Desk, after: Desk, cook: CookId, id: QuestionId) -> Bool {
  every each: CookId, question: QuestionId {
    (each == cook and question == id) or after.asks(each, question) == before.asks(each, question)
  }
}
