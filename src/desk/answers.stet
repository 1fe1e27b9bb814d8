// Experts answering, correcting and merging questions.
part of desk

// The cooks stay with the question, which is kept for as long as any of them is connected.
pub fn Desk.answer(edit self, id: QuestionId, text: Frozen<Text>) -> Answer fails Refusal {
  claim succeeds == (old self).is_open(id)
  claim if succeeds { @is_answered(id) and result == Answer { version: 1, text } }

  claim every cook: CookId { @follows(cook, id) == (old self).follows(cook, id) }

  if not @questions.has(id) { fail Refusal.no_such_question }
  if not @questions[id].is_open() { fail Refusal.already_answered }
  stop_matching(edit @by_meaning, id, @questions[id].wording.meaning)
  answer = Answer { version: 1, text }
  @questions[id].set_answer(answer)
  answer
}

pub fn Desk.correct(edit self, id: QuestionId, text: Frozen<Text>) -> Answer fails Refusal {
  claim succeeds == (old self).is_answered(id)
  claim if succeeds {
    @is_answered(id) and @questions[id].answer == result and result.text == text
  }

  claim if succeeds and (old @questions)[id].answer is some(last) {
    result.version == last.version + 1
  }

  claim every cook: CookId { @follows(cook, id) == (old self).follows(cook, id) }

  if not @questions.has(id) { fail Refusal.no_such_question }
  answer = (@questions[id].answer else fail Refusal.not_answered).corrected(text)
  @questions[id].set_answer(answer)
  answer
}

// Moves an open question's cooks to another question, which may have been answered. Returns those
// cooks.
pub fn Desk.merge(edit self, from: QuestionId, into: QuestionId) -> List<CookId> fails Refusal {
  claim succeeds == ((old self).is_open(from) and (old @questions).has(into) and from != into)
  claim if succeeds {
    @questions.has(into) and @questions[into].answer == old @questions[into].answer
  }

  claim if succeeds {
    result.all_distinct(cook => cook)
      and every cook: CookId { result.has(cook) == (old self).follows(cook, from) }
  }

  // **Merges.** Nobody is lost or left behind, and nobody else is brought in.
  claim if succeeds { is_merged(old self, self, from, into) }

  claim every cook: CookId, id: QuestionId {
    @answer_for(cook, id) == (old self).answer_for(cook, id) or (succeeds and id == into)
  }

  // Every ask moves with its ticket and its words, and no other ask changes.
  claim if succeeds {
    every cook: CookId, id: QuestionId {
      if id == into {
        @asks(cook, id) == (old self).asks(cook, into) + as_merged((old self).asks(cook, from))
      } else {
        id == from or @asks(cook, id) == (old self).asks(cook, id)
      }
    }
  }

  @check_merge(from, into)
  cooks = @questions[from].followers.keys()
  for at, cook in cooks {
    invariant not @is_answered(from)
    invariant every each: CookId {
      @follows(each, from) == ((old self).follows(each, from) and not cooks[..at].has(each))
        and @follows(each, into) == ((old self).follows(each, into) or cooks[..at].has(each))
    }

    invariant every each: CookId, id: QuestionId {
      if not cooks[..at].has(each) or (id != from and id != into) {
        @asks(each, id) == (old self).asks(each, id)
      } else {
        id == from
          or @asks(each, id) == (old self).asks(each, into) + as_merged((old self).asks(each, from))
      }
    }

    // Each cook is listed once, so this one hasn't been moved yet.
    prove not cooks[..at].has(cook) and @follows(cook, from)
    @move_follower(cook, from, into)
  }

  cooks
}

fn Desk.check_merge(self, from: QuestionId, into: QuestionId) fails Refusal {
  if not @questions.has(from) or not @questions.has(into) { fail Refusal.no_such_question }
  if from == into { fail Refusal.same_question }
  if not @questions[from].is_open() { fail Refusal.already_answered }
}

fn Desk.move_follower(edit self, cook: CookId, from: QuestionId, into: QuestionId) {
  proved require @follows(cook, from) and @is_open(from) and @questions.has(into) and from != into
  claim @questions.has(into) and @questions[into].answer == old @questions[into].answer
  claim not @is_answered(from)
  claim every each: CookId {
    @follows(each, from) == ((old self).follows(each, from) and each != cook)
      and @follows(each, into) == ((old self).follows(each, into) or each == cook)
  }

  claim @asks(cook, into) == (old self).asks(cook, into) + as_merged((old self).asks(cook, from))
  claim every each: CookId, id: QuestionId {
    (each == cook and (id == from or id == into)) or @asks(each, id) == (old self).asks(each, id)
  }

  claim every each: CookId, id: QuestionId {
    id == into or @answer_for(each, id) == (old self).answer_for(each, id)
  }

  asks = @questions[from].followers[cook].map(ask => Ask { ..ask, origin: :merged })
  @follow(cook, into, asks)
  @unfollow(cook, from)
}
