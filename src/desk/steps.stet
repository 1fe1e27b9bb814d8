// The steps that the commands share.
part of desk

fn Desk.place_of(self, id: QuestionId, ask: Ask) -> Place {
  proved require @questions.has(id)

  Place {
    ticket: ask.ticket,
    origin: ask.origin,
    question: id,
    waiting: @waiting(id),
    wording: @questions[id].wording,
    answer: @questions[id].answer,
  }
}

// Finds an open question for an ask that has none.
fn Desk.match_or_open(
  edit self,
  cook: CookId,
  ticket: Ticket,
  wording: Frozen<Wording>,
  stays_apart: Bool,
) -> Place {
  proved require @cooks.has(cook) and Int(ticket) <= @last_ticket
  claim @has_ticket(cook, result.question, ticket, wording)
  claim keeps_other_asks(old self, self, cook, result.question)
  claim every ask in (old self).asks(cook, result.question) {
    @asks(cook, result.question).has(ask)
  }

  claim result.ticket == ticket
    and @holds(cook, result, wording.meaning)
    and affects_only(cook, old self, self)
  claim @questions[result.question].wording.meaning == wording.meaning
  claim Int(result.question) > old @last_question
    or (not stays_apart and (old self).is_match(result.question, wording.meaning))
  claim @rejection(cook, result.question) != :same_meaning
  claim every each: CookId, id: QuestionId {
    @answer_for(each, id) == (old self).answer_for(each, id)
  }

  // A new question is opened only if there's none to join.
  claim stays_apart or is_joined(old self, self, cook, result.question, wording.meaning)

  prove every id: QuestionId {
    if @is_match(id, wording.meaning) { @by_meaning.get(wording.meaning) == id }
  }

  matching = copy @by_meaning.get(wording.meaning)
  is_apart = stays_apart or (matching is some(found) and @rejection(cook, found) == :same_meaning)
  existing = if is_apart { none } else { matching }
  ask = Ask { ticket, wording, origin: if existing is none { :opened } else { :matched }, is_apart }
  id = existing else @open(wording, is_apart)
  @follow(cook, id, [ask])
  prove @questions[id].asks_of(cook).last() == ask
  @place_of(id, ask)
}

fn Desk.open(edit self, wording: Frozen<Wording>, is_apart: Bool) -> QuestionId {
  proved require is_apart or not @by_meaning.has(wording.meaning)

  @last_question += 1
  id = QuestionId(@last_question)
  @questions[id] = Question(wording, is_apart)
  if not is_apart { @by_meaning[wording.meaning] = id }
  id
}

fn Desk.follow(edit self, cook: CookId, id: QuestionId, asks: [Ask]) {
  proved require @cooks.has(cook) and @questions.has(id)
  proved require asks.size > 0 and every ask in asks { @questions[id].admits(ask) }
  proved require every ask in asks { Int(ask.ticket) <= @last_ticket }
  claim every each: CookId, question: QuestionId {
    @follows(each, question)
      == ((old self).follows(each, question) or (each == cook and question == id))
  }

  claim every each: CookId { @cooks.has(each) == (old @cooks).has(each) }
  claim every each: QuestionId { @questions.has(each) == (old @questions).has(each) }
  claim @questions[id].asks_of(cook) == (old @questions)[id].asks_of(cook) + asks
  claim keeps_questions(old self, self) and keeps_other_asks(old self, self, cook, id)

  @questions[id].add(cook, asks)
  @cooks[cook].add(id)
}

// A question is forgotten when its last follower goes, unless it's standing.
fn Desk.unfollow(edit self, cook: CookId, id: QuestionId) {
  proved require @follows(cook, id)
  claim every each: CookId, question: QuestionId {
    @follows(each, question)
      == ((old self).follows(each, question) and (each != cook or question != id))
  }

  claim every each: CookId { @cooks.has(each) == (old @cooks).has(each) }
  claim every each: QuestionId {
    each == id or @questions.has(each) == (old @questions).has(each)
  }

  claim keeps_questions(old self, self) and keeps_other_asks(old self, self, cook, id)

  @cooks[cook].swap_remove(id)
  @questions[id].remove_follower(cook)
  if @questions[id].followers.is_empty() and not @standing.has(id) {
    stop_matching(edit @by_meaning, id, @questions[id].wording.meaning)
    @questions.swap_remove(id)
  }
}

// Another question may have the same meaning, and that one goes on matching.
fn stop_matching(edit by_meaning: Map<Meaning, QuestionId>, id: QuestionId, meaning: Meaning) {
  if by_meaning.get(meaning) == id { by_meaning.swap_remove(meaning) }
}
