// A cook rejecting a match.
part of desk

// Takes an ask out of the question that it was matched or merged with. It keeps its ticket.
pub fn Desk.reject(edit self, cook: CookId, ticket: Ticket) -> Place fails Refusal {
  proved require @cooks.has(cook)
  claim if succeeds {
    result.ticket == ticket and is_moved(old self, self, cook, result)
  }

  // A match or a merge can always be rejected, and a refusal changes nothing.
  claim if (old self).can_reject(cook, ticket) { succeeds }
  claim if fails { identical(self, old self) }

  claim affects_only(cook, old self, self)

  (id, index) = @find_ticket(cook, ticket) else fail Refusal.no_such_ticket
  if @questions[id].followers[cook][index].origin is :opened { fail Refusal.not_a_match }
  @split_off(cook, id, index)
}

// Returns the question that has the cook's ticket, and its position among their asks there.
fn Desk.find_ticket(self, cook: CookId, ticket: Ticket) -> (QuestionId, Size)? {
  proved require @cooks.has(cook)
  claim if result is some((id, index)) {
    @follows(cook, id) and @questions[id].followers[cook].get(index)?.ticket == ticket
  }

  claim if result is none {
    every id: QuestionId {
      every ask in @asks(cook, id) { ask.ticket != ticket }
    }
  }

  for id in @cooks[cook] {
    if @questions[id].followers[cook].find_where(ask => ask.ticket == ticket) is some(index) {
      return (id, index)
    }
  }

  none
}

// Cooks who reject an expert's merge get back together with those who asked the same as they did.
fn Desk.split_off(edit self, cook: CookId, id: QuestionId, index: Size) -> Place {
  proved require @follows(cook, id) and index < @questions[id].asks_of(cook).size

  // **Rejections.** The ask keeps its ticket, and waits at another question, with its own meaning.
  spec rejected = (old @questions)[id].asks_of(cook)[index]

  claim result.ticket == rejected.ticket and @holds(cook, result, rejected.wording.meaning)
  claim @rejection(cook, result.question) != :same_meaning and @rejection(cook, id) is not none
  claim @asks(cook, id).size == (old self).asks(cook, id).size - 1
  claim @rejection(cook, id) == :same_meaning
    or not (old self).is_match(id, rejected.wording.meaning)
  claim result.question != id and affects_only(cook, old self, self)
  claim @questions[result.question].wording.meaning == rejected.wording.meaning

  ask = copy @questions[id].followers[cook][index]
  is_same = ask.wording.meaning == @questions[id].wording.meaning
  @remember_rejection(cook, id, is_same)
  @remove_ask(cook, id, index)
  @match_or_open(cook, ask.ticket, ask.wording, ask.is_apart or is_same)
}

// A cook who has had the answer stays a follower, to get its corrections.
fn Desk.remove_ask(edit self, cook: CookId, id: QuestionId, index: Size) {
  proved require @follows(cook, id) and index < @asks(cook, id).size
  claim @asks(cook, id).size == (old self).asks(cook, id).size - 1
  claim every ask in @asks(cook, id) { (old self).asks(cook, id).has(ask) }
  claim every ask in (old self).asks(cook, id) {
    ask == (old self).asks(cook, id)[index] or @asks(cook, id).has(ask)
  }

  claim keeps_questions(old self, self) and keeps_other_asks(old self, self, cook, id)
  claim affects_only(cook, old self, self)

  if @questions[id].is_open() and @questions[id].followers[cook].size == 1 {
    @unfollow(cook, id)
  } else {
    @questions[id].remove_ask(cook, index)
  }
}

fn Desk.remember_rejection(edit self, cook: CookId, id: QuestionId, is_same: Bool) {
  proved require @follows(cook, id)
  claim identical(self, Desk { ..old self, rejections: @rejections })
  claim @rejection(cook, id)
    == if is_same { :same_meaning } else { (old self).rejection(cook, id) else :other_meaning }
  claim every each: CookId, question: QuestionId {
    (each == cook and question == id)
      or @rejection(each, question) == (old self).rejection(each, question)
  }

  edit rejection = @rejections.get_or_insert(cook, Map()).get_or_insert(id, :other_meaning)
  if is_same { rejection = :same_meaning }
}
