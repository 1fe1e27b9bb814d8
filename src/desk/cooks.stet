// Cooks connecting, asking and leaving.
part of desk

pub fn Desk.connect(edit self) -> CookId {
  claim @cooks.has(result) and not (old @cooks).has(result)

  @last_cook += 1
  cook = CookId(@last_cook)
  @cooks[cook] = Set()
  cook
}

// Does nothing if the cook has already gone.
pub fn Desk.disconnect(edit self, cook: CookId) {
  claim every each: CookId {
    @cooks.has(each) == ((old @cooks).has(each) and each != cook)
  }

  claim affects_only(cook, old self, self)

  if not @cooks.has(cook) { return }
  while not @cooks[cook].is_empty() {
    invariant @cooks.has(cook) and affects_only(cook, old self, self)
    invariant every other: CookId, id: QuestionId {
      other == cook or @answer_for(other, id) == (old self).answer_for(other, id)
    }

    @unfollow(cook, @cooks[cook].key_at(0))
  }

  @rejections.swap_remove(cook)
  @standing_asks.swap_remove(cook)
  @cooks.swap_remove(cook)
}

// A cook who is already waiting on the very same words keeps the place that they have. Any other
// wording gets a ticket of its own, so that its match can be rejected.
pub fn Desk.ask(edit self, cook: CookId, wording: Frozen<Wording>) -> Place fails Refusal {
  proved require @cooks.has(cook)

  // **Standing answers.** A new ask gets one just when it reads as a standing question does, and
  // the cook hasn't rejected that question. Any other waits at an open question.
  spec is_offered =
    (old self).has_offer(cook, wording.meaning) and not (old self).is_waiting_on(cook, wording)

  claim if succeeds and is_offered {
    is_answered_by_standing(old self, self, cook, result, wording.meaning)
  }

  claim if succeeds and not is_offered { @holds(cook, result, wording.meaning) }
  claim if succeeds { answers_only(old self, self, cook, result) }
  claim every each: CookId {
    @standing_asks_of(each) == (old self).standing_asks_of(each) or (is_offered and each == cook)
  }

  // **Asks.** The question means what was asked, unless an expert had already merged that ask.
  claim if succeeds and not is_offered {
    result.wording.meaning == wording.meaning
      or (result.origin is :merged and identical(self, old self))
  }

  // **Own words.** The ticket is for the words that were asked, so no wording is ever swallowed.
  claim if succeeds { @has_ticket(cook, result.question, result.ticket, wording) }

  // **Repeats.** A cook who is waiting on these words gets that ticket back, even at their limit.
  claim if (old self).is_waiting_on(cook, wording) { succeeds and identical(self, old self) }

  // **Joining.** A new ask joins the question that matches it, or opens one that others can join.
  claim if succeeds and not is_offered and not identical(self, old self) {
    is_joined(old self, self, cook, result.question, wording.meaning)
  }

  // A cook is refused only at their limit, and that changes nothing. They never ask past it.
  claim if fails {
    (old self).is_at_a_limit(cook, wording.meaning) and identical(self, old self)
  }

  claim if not identical(self, old self) { not (old self).is_at_a_limit(cook, wording.meaning) }

  // A new ticket is behind all the others.
  claim if succeeds and not identical(self, old self) {
    every other: CookId, id: QuestionId {
      every ask in (old self).asks(other, id) { Int(ask.ticket) < Int(result.ticket) }
    }
  }

  // No ask moves, not even another of the cook's own.
  claim affects_only(cook, old self, self)
  claim every id: QuestionId {
    every ask in (old self).asks(cook, id) { @asks(cook, id).has(ask) }
  }

  if @find_waiting(cook, wording) is some(place) { return place }
  if @standing.find(wording.meaning) is some(id) and @rejection(cook, id) is none {
    return @join_standing(cook, id, wording)
  }

  if @is_at_limit(cook) { fail Refusal.too_many }
  @last_ticket += 1
  @match_or_open(cook, Ticket(@last_ticket), wording, false)
}

fn Desk.join_standing(edit self, cook: CookId, id: QuestionId, wording: Frozen<Wording>) -> Place
    fails Refusal {
  proved require @cooks.has(cook) and @offers(cook, wording.meaning, id)
  claim fails == ((old self).standing_asks_of(cook) >= max_standing_asks_per_cook)
  claim if fails { identical(self, old self) }
  claim if succeeds {
    is_answered_by_standing(old self, self, cook, result, wording.meaning)
      and answers_only(old self, self, cook, result)
      and @has_ticket(cook, result.question, result.ticket, wording)
      and Int(result.ticket) > old @last_ticket
  }

  claim keeps_other_asks(old self, self, cook, id) and affects_only(cook, old self, self)
  claim every ask in (old self).asks(cook, id) { @asks(cook, id).has(ask) }

  if @standing_asks_of(cook) >= max_standing_asks_per_cook { fail Refusal.too_many }
  @standing_asks.increment(cook)
  @last_ticket += 1
  ask = Ask { ticket: Ticket(@last_ticket), wording, origin: :answered, is_apart: false }
  @follow(cook, id, [ask])
  @place_of(id, ask)
}

fn Desk.find_waiting(self, cook: CookId, wording: Frozen<Wording>) -> Place? {
  proved require @cooks.has(cook)
  claim if result is none { not @is_waiting_on(cook, wording) }
  claim if result is some(place) {
    @holds(cook, place, wording.meaning)
      and @is_waiting_on(cook, wording)
      and @has_ticket(cook, place.question, place.ticket, wording)
      and (place.wording.meaning == wording.meaning or place.origin is :merged)
  }

  for id in @cooks[cook] {
    if not @questions[id].is_open() { continue }
    if @questions[id].followers[cook].first_where(ask => ask.wording == wording) is some(ask) {
      return @place_of(id, ask)
    }
  }

  none
}

fn Desk.is_at_limit(self, cook: CookId) -> Bool {
  proved require @cooks.has(cook)
  claim result == (@waiting_asks(cook) >= max_waiting_per_cook)

  spec ids = @cooks[cook].keys()
  var count = 0
  for at, id in @cooks[cook] {
    invariant count
      == ids[..at].sum(each => if @is_open(each) { @asks(cook, each).size } else { 0 })
    invariant count < max_waiting_per_cook

    if @questions[id].is_open() { count += @questions[id].followers[cook].size }
    if count >= max_waiting_per_cook { return true }
  }

  false
}
