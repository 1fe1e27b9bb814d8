// The help desk: who is connected, what they asked, and which question each of them follows.
//
// This file has the state, and the claims that hold whatever is done to it. The commands are in
// desk/, and desk/specs.stet has the spec functions that the claims use.
must only panic explicitly

import ./details
import ./meaning { Meaning, Wording }
import ./question { Answer, Ask, CookId, Origin, Question, QuestionId, Ticket }
import ./standing { Book, Record }

part desk/cooks, desk/rejections, desk/answers, desk/keeping, desk/steps, desk/specs

pub const max_waiting_per_cook = 20
pub const max_standing_asks_per_cook = 100

pub type Refusal =
  | too_many
  | no_such_question
  | already_answered
  | not_answered
  | same_question
  | no_such_ticket
  | not_a_match
  | not_standing
  | apart
  | differs
  | conflict
  | not_saved

// Where a cook's ask is. The wording is the question's, which may be another cook's. Only a
// standing question has an answer here.
pub data Place {
  ticket: Ticket,
  origin: Origin,
  question: QuestionId,
  waiting: Size,
  wording: Frozen<Wording>,
  answer: Answer?,
}

// What a rejected question meant, beside the cook's ask. A cook gets no standing answer from either
// kind, but only the first is closed to them while it's open.
pub type Rejection = same_meaning | other_meaning

pub type Desk {
  // Each connected cook, and the questions that they follow.
  pub readonly cooks: Map<CookId, Set<QuestionId>> = Map(),
  pub readonly questions: Map<QuestionId, Question> = Map(),
  pub readonly standing: Book = Book.new(),
  // The open question that a new ask with each meaning joins.
  by_meaning: Map<Meaning, QuestionId> = Map(),
  rejections: Map<CookId, Map<QuestionId, Rejection>> = Map(),
  // How many of each cook's asks have been given a standing answer.
  standing_asks: Map<CookId, Int> = Map(),
  last_cook: Int = 0,
  last_question: Int = 0,
  last_ticket: Int = 0,
}
  // Only connected cooks follow questions, and the two tables agree on who follows what.
  claim every cook: CookId, id: QuestionId {
    @follows(cook, id) == (@cooks.has(cook) and @cooks[cook].has(id))
  }
  claim every meaning, id in @by_meaning { @is_match(id, meaning) }
  claim every id, question in @questions {
    question.answer is not none
      or question.is_apart
      or @by_meaning.get(question.wording.meaning) == id
  }

  // A standing question is on the desk, with an answer, whether or not anyone follows it.
  claim every id, entry in @standing.entries {
    @is_answered(id) and @questions[id].wording == entry.wording
  }

  // **Standing questions.** Only an expert's keeping, teaching or dropping changes what's standing.
  claim every method except [keep, teach, drop] { identical(@standing, old @standing) }

  // Only a correction changes a standing answer, so the one that's given is always the latest.
  claim every method except [correct] {
    every id: QuestionId {
      if (old @standing).has(id) and @standing.has(id) {
        @questions.get(id)?.answer == (old @questions).get(id)?.answer
      }
    }
  }

  // **Connections.** The claims below are about cooks who stay connected, and nothing else drops
  // one.
  claim every method except [disconnect] { keeps_cooks(old self, self) }

  // **Recipients.** A cook who has had an answer stays with its question until they disconnect.
  // `unfollow` is one step of a command, and the commands that use it are covered.
  claim every method except [unfollow] {
    every cook: CookId, id: QuestionId {
      if (old self).has_received(cook, id) and @cooks.has(cook) { @has_received(cook, id) }
    }
  }

  // Only an expert's command changes a cook's answer. One is given by that, or in an ask's reply.
  claim every method except [answer, correct, merge, move_follower, follow, ask, join_standing] {
    every cook: CookId, id: QuestionId {
      @answer_for(cook, id) is none or @answer_for(cook, id) == (old self).answer_for(cook, id)
    }
  }

  // **Tickets.** Whatever anyone does, a connected cook keeps each ticket, for the same words.
  // `remove_ask` is one step of a rejection, too.
  claim every method except [unfollow, remove_ask] { keeps_tickets(old self, self) }

  // **Automatic matches.** Only an expert's merge can put a cook with a question that means
  // something else, or that they've rejected, except that a standing question takes the asks that
  // it has been taught. `follow` is one step of a command.
  claim every method except [merge, move_follower, follow] { only_matches(old self, self) }

  // A cook's rejections are remembered until they disconnect, and no longer. One can only be
  // replaced by a rejection with the same meaning.
  claim every method {
    every cook: CookId, id: QuestionId {
      if (old self).rejection(cook, id) is some(earlier) and @cooks.has(cook) {
        @rejection(cook, id) == earlier or @rejection(cook, id) == :same_meaning
      }
    }
  }
  claim every cook: CookId, id: QuestionId {
    @rejection(cook, id) is none or (@cooks.has(cook) and Int(id) <= @last_question)
  }

  // Only an ask adds to a cook's count of standing answers, and nothing takes from it.
  claim every method except [ask, join_standing] {
    every cook: CookId {
      if @cooks.has(cook) { @standing_asks_of(cook) == (old self).standing_asks_of(cook) }
    }
  }

  // No id is given out twice.
  claim every cook, _ in @cooks { Int(cook) <= @last_cook }
  claim every id, _ in @questions { Int(id) <= @last_question }
  claim every cook: CookId, id: QuestionId {
    every ask in @asks(cook, id) { Int(ask.ticket) <= @last_ticket }
  }

pub fn Desk.new() -> Desk { Desk {} }

pub fn Desk.rejection(self, cook: CookId, id: QuestionId) -> Rejection? {
  copy (try @rejections.get(cook)).get(id)
}

pub fn Desk.standing_asks_of(self, cook: CookId) -> Int { @standing_asks.get(cook) else 0 }

// Every waiting count that a client sees comes from here.
pub fn Desk.waiting(self, id: QuestionId) -> Size {
  proved require @questions.has(id)
  claim result == @cooks_following(id).size

  spec followers = @questions[id].followers.keys()
  proof pigeonhole(followers, cook => cook, @cooks_following(id))
  proof pigeonhole(@cooks_following(id), cook => cook, followers)
  @questions[id].followers.size
}
