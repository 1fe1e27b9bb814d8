// The help desk: who is connected, what they asked, and which question each of them follows.
must only panic explicitly

import ./details
import ./meaning { Meaning, Wording }
import ./question { Answer, Ask, CookId, Origin, Question, QuestionId, Ticket }
import ./standing { Book, Kept }

pub const max_waiting_per_cook = 20
pub const max_standing_asks_per_cook = 100

pub type Refusal =
  | too_many
  | no_such_question
  | already_answered
  | not_answered
  | same_question
  | no_such_ticket
  | not_a_match
  | not_standing
  | apart
  | differs
  | conflict
  | not_saved

// Where a cook's ask is. The wording is the question's, which may be another cook's. Only a
// standing question has an answer here.
pub data Place {
  ticket: Ticket,
  origin: Origin,
  question: QuestionId,
  waiting: Size,
  wording: Frozen<Wording>,
  answer: Answer?,
}

// What a rejected question meant, beside the cook's ask. A cook gets no standing answer from either
// kind, but only the first is closed to them while it's open.
pub type Rejection = same_meaning | other_meaning

pub type Desk {
  // Each connected cook, and the questions that they follow.
  pub readonly cooks: Map<CookId, Set<QuestionId>> = Map(),
  pub readonly questions: Map<QuestionId, Question> = Map(),
  pub readonly standing: Book = Book.new(),
  // The open question that a new ask with each meaning joins.
  by_meaning: Map<Meaning, QuestionId> = Map(),
  rejections: Map<CookId, Map<QuestionId, Rejection>> = Map(),
  // How many of each cook's asks have been given a standing answer.
  standing_asks: Map<CookId, Int> = Map(),
  last_cook: Int = 0,
  last_question: Int = 0,
  last_ticket: Int = 0,
}
  // Only connected cooks follow questions, and the two tables agree on who follows what.
  claim every cook: CookId, id: QuestionId {
    @follows(cook, id) == (@cooks.has(cook) and @cooks[cook].has(id))
  }
  claim every meaning, id in @by_meaning { @is_match(id, meaning) }
  claim every id, question in @questions {
    question.answer is not none
      or question.is_apart
      or @by_meaning.get(question.wording.meaning) == id
  }

  // A standing question is on the desk, with an answer, whether or not anyone follows it.
  claim every id, entry in @standing.entries {
    @is_answered(id) and @questions[id].wording == entry.wording
  }

  // **Standing questions.** Only an expert's keeping, teaching or dropping changes what's standing.
  claim every method except [keep, teach, drop] { identical(@standing, old @standing) }

  // Only a correction changes a standing answer, so the one that's given is always the latest.
  claim every method except [correct] {
    every id: QuestionId {
      if (old @standing).has(id) and @standing.has(id) {
        @questions.get(id)?.answer == (old @questions).get(id)?.answer
      }
    }
  }

  // **Connections.** The claims below are about cooks who stay connected, and nothing else drops
  // one.
  claim every method except [disconnect] { keeps_cooks(old self, self) }

  // **Recipients.** A cook who has had an answer stays with its question until they disconnect.
  // `unfollow` is one step of a command, and the commands that use it are covered.
  claim every method except [unfollow] {
    every cook: CookId, id: QuestionId {
      if (old self).has_received(cook, id) and @cooks.has(cook) { @has_received(cook, id) }
    }
  }

  // Only an expert's command changes a cook's answer. One is given by that, or in an ask's reply.
  claim every method except [answer, correct, merge, move_follower, follow, ask, join_standing] {
    every cook: CookId, id: QuestionId {
      @answer_for(cook, id) is none or @answer_for(cook, id) == (old self).answer_for(cook, id)
    }
  }

  // **Tickets.** Whatever anyone does, a connected cook keeps each ticket, for the same words.
  // `remove_ask` is one step of a rejection, too.
  claim every method except [unfollow, remove_ask] { keeps_tickets(old self, self) }

  // **Automatic matches.** Only an expert's merge can put a cook with a question that means
  // something else, or that they've rejected, except that a standing question takes the asks that
  // it has been taught. `follow` is one step of a command.
  claim every method except [merge, move_follower, follow] { only_matches(old self, self) }

  // A cook's rejections are remembered until they disconnect, and no longer. One can only be
  // replaced by a rejection with the same meaning.
  claim every method {
    every cook: CookId, id: QuestionId {
      if (old self).rejection(cook, id) is some(earlier) and @cooks.has(cook) {
        @rejection(cook, id) == earlier or @rejection(cook, id) == :same_meaning
      }
    }
  }
  claim every cook: CookId, id: QuestionId {
    @rejection(cook, id) is none or (@cooks.has(cook) and Int(id) <= @last_question)
  }

  // Only an ask adds to a cook's count of standing answers, and nothing takes from it.
  claim every method except [ask, join_standing] {
    every cook: CookId {
      if @cooks.has(cook) { @standing_asks_of(cook) == (old self).standing_asks_of(cook) }
    }
  }

  // No id is given out twice.
  claim every cook, _ in @cooks { Int(cook) <= @last_cook }
  claim every id, _ in @questions { Int(id) <= @last_question }
  claim every cook: CookId, id: QuestionId {
    every ask in @asks(cook, id) { Int(ask.ticket) <= @last_ticket }
  }

pub spec fn Desk.follows(self, cook: CookId, id: QuestionId) -> Bool {
  @questions.has(id) and @questions[id].followers.has(cook)
}

pub spec fn Desk.is_open(self, id: QuestionId) -> Bool {
  @questions.has(id) and @questions[id].answer is none
}

pub spec fn Desk.is_match(self, id: QuestionId, meaning: Meaning) -> Bool {
  @is_open(id) and not @questions[id].is_apart and @questions[id].wording.meaning == meaning
}

pub spec fn Desk.asks(self, cook: CookId, id: QuestionId) -> [Ask] {
  if @questions.has(id) { @questions[id].asks_of(cook) } else { [] }
}

pub spec fn Desk.waiting_asks(self, cook: CookId) -> Int {
  (@cooks.get(cook)?.keys() else []).sum(id => if @is_open(id) { @asks(cook, id).size } else { 0 })
}

// The cook is waiting at this place, with its ticket, for an ask with this meaning.
pub spec fn Desk.holds(self, cook: CookId, place: Place, meaning: Meaning) -> Bool {
  @is_open(place.question) and @has_place(cook, place, meaning)
}

// The place has the cook's ticket for an ask with this meaning, and its question's latest answer.
pub spec fn Desk.has_place(self, cook: CookId, place: Place, meaning: Meaning) -> Bool {
  @follows(cook, place.question)
    and place.answer == @questions[place.question].answer
    and place.waiting == @cooks_following(place.question).size
    and place.wording == @questions[place.question].wording
    and any ask in @asks(cook, place.question) {
      ask.ticket == place.ticket and ask.origin == place.origin and ask.wording.meaning == meaning
    }
}

// The standing question that would answer the cook's new ask with this meaning.
pub spec fn Desk.offers(self, cook: CookId, meaning: Meaning, id: QuestionId) -> Bool {
  @standing.leads_to(meaning, id) and @rejection(cook, id) is none
}

pub spec fn Desk.has_offer(self, cook: CookId, meaning: Meaning) -> Bool {
  @standing.find(meaning) is some(id) and @offers(cook, meaning, id)
}

pub spec fn Desk.is_at_a_limit(self, cook: CookId, meaning: Meaning) -> Bool {
  if @has_offer(cook, meaning) {
    @standing_asks_of(cook) >= max_standing_asks_per_cook
  } else {
    @waiting_asks(cook) >= max_waiting_per_cook
  }
}

pub spec fn Desk.is_answered(self, id: QuestionId) -> Bool {
  @questions.has(id) and @questions[id].answer is not none
}

pub spec fn Desk.has_received(self, cook: CookId, id: QuestionId) -> Bool {
  @follows(cook, id) and @is_answered(id)
}

pub spec fn Desk.answer_for(self, cook: CookId, id: QuestionId) -> Answer? {
  if @follows(cook, id) { @questions[id].answer } else { none }
}

pub fn Desk.rejection(self, cook: CookId, id: QuestionId) -> Rejection? {
  copy (try @rejections.get(cook)).get(id)
}

pub fn Desk.standing_asks_of(self, cook: CookId) -> Int { @standing_asks.get(cook) else 0 }

// The connected cooks who follow a question. Each is there once, since they're a Map's keys.
pub spec fn Desk.cooks_following(self, id: QuestionId) -> [CookId] {
  @cooks.keys().filter(cook => @follows(cook, id))
}

// Whatever one cook does, every other cook has just the questions and asks that they had before.
pub spec fn affects_only(cook: CookId, before: Desk, after: Desk) -> Bool {
  every other: CookId, id: QuestionId {
    other == cook
      or (after.follows(other, id) == before.follows(other, id)
        and after.asks(other, id) == before.asks(other, id))
  }
}

pub spec fn Desk.has_ticket(
  self,
  cook: CookId,
  id: QuestionId,
  ticket: Ticket,
  wording: Frozen<Wording>,
) -> Bool {
  any ask in @asks(cook, id) { ask.ticket == ticket and ask.wording == wording }
}

pub spec fn Desk.is_waiting_on(self, cook: CookId, wording: Frozen<Wording>) -> Bool {
  any id: QuestionId {
    @is_open(id) and any ask in @asks(cook, id) { ask.wording == wording }
  }
}

pub spec fn keeps_cooks(before: Desk, after: Desk) -> Bool {
  every cook: CookId {
    if before.cooks.has(cook) { after.cooks.has(cook) }
  }
}

pub spec fn keeps_tickets(before: Desk, after: Desk) -> Bool {
  every cook: CookId, id: QuestionId, ticket: Ticket, wording: Frozen<Wording> {
    if before.has_ticket(cook, id, ticket, wording) and after.cooks.has(cook) {
      any now: QuestionId { after.has_ticket(cook, now, ticket, wording) }
    }
  }
}

pub spec fn only_matches(before: Desk, after: Desk) -> Bool {
  every cook: CookId, id: QuestionId {
    every ask in after.asks(cook, id) {
      before.asks(cook, id).has(ask)
        or (ask.wording.meaning == after.questions[id].wording.meaning
          and after.rejection(cook, id) != :same_meaning)
        or before.offers(cook, ask.wording.meaning, id)
    }
  }
}

// The place is at the standing question that the ask leads to, which the cook has never rejected,
// and whose ingredients, quantities and negations are the ask's.
pub spec fn is_answered_by_standing(
  before: Desk,
  after: Desk,
  cook: CookId,
  place: Place,
  meaning: Meaning,
) -> Bool {
  before.offers(cook, meaning, place.question)
    and details.are_alike(meaning, place.wording.meaning)
    and after.has_place(cook, place, meaning)
    and place.origin is :answered
    and place.answer is not none
    and after.standing_asks_of(cook) == before.standing_asks_of(cook) + 1
}

// Nobody's answer has appeared or changed, except the cook's at this place.
pub spec fn answers_only(before: Desk, after: Desk, cook: CookId, place: Place) -> Bool {
  every each: CookId, id: QuestionId {
    after.answer_for(each, id)
      == if each == cook and id == place.question {
        place.answer
      } else {
        before.answer_for(each, id)
      }
  }
}

// Unless the cook has rejected a question that matches, theirs is the one that matches from now on.
pub spec fn is_joined(
  before: Desk,
  after: Desk,
  cook: CookId,
  joined: QuestionId,
  meaning: Meaning,
) -> Bool {
  (any id: QuestionId {
    before.is_match(id, meaning) and before.rejection(cook, id) == :same_meaning
  })
    or (after.is_match(joined, meaning)
      and every id: QuestionId { id == joined or not before.is_match(id, meaning) })
}

pub spec fn is_merged(before: Desk, after: Desk, from: QuestionId, into: QuestionId) -> Bool {
  every cook: CookId {
    not after.follows(cook, from)
      and after.follows(cook, into) == (before.follows(cook, into) or before.follows(cook, from))
  }
}

spec fn as_merged(asks: [Ask]) -> [Ask] { asks.map(ask => Ask { ..ask, origin: :merged }) }

// The cook's ask with this place's ticket has left its question, and waits at another that means
// what it does. If the one that it left means that too, the rejection is remembered.
pub spec fn is_moved(before: Desk, after: Desk, cook: CookId, place: Place) -> Bool {
  after.holds(cook, place, place.wording.meaning)
    and after.rejection(cook, place.question) != :same_meaning
    and any id: QuestionId {
      id != place.question
        and after.rejection(cook, id) is not none
        and after.asks(cook, id).size == before.asks(cook, id).size - 1
        and (after.rejection(cook, id) == :same_meaning
          or not before.is_match(id, place.wording.meaning))
        and any ask in before.asks(cook, id) {
          ask.ticket == place.ticket and ask.wording.meaning == place.wording.meaning
        }
    }
}

// The cook has the ticket, and not as the one who opened its question.
pub spec fn Desk.can_reject(self, cook: CookId, ticket: Ticket) -> Bool {
  (any id: QuestionId {
    any ask in @asks(cook, id) { ask.ticket == ticket }
  })
    and every id: QuestionId {
      every ask in @asks(cook, id) { ask.ticket != ticket or ask.origin is not :opened }
    }
}

pub fn Desk.new() -> Desk { Desk {} }

// Every waiting count that a client sees comes from here.
pub fn Desk.waiting(self, id: QuestionId) -> Size {
  proved require @questions.has(id)
  claim result == @cooks_following(id).size

  spec followers = @questions[id].followers.keys()
  proof pigeonhole(followers, cook => cook, @cooks_following(id))
  proof pigeonhole(@cooks_following(id), cook => cook, followers)
  @questions[id].followers.size
}

// ## Cooks

pub fn Desk.connect(edit self) -> CookId {
  claim @cooks.has(result) and not (old @cooks).has(result)

  @last_cook += 1
  cook = CookId(@last_cook)
  @cooks[cook] = Set()
  cook
}

// Does nothing if the cook has already gone.
pub fn Desk.disconnect(edit self, cook: CookId) {
  claim every each: CookId {
    @cooks.has(each) == ((old @cooks).has(each) and each != cook)
  }

  claim affects_only(cook, old self, self)

  if not @cooks.has(cook) { return }
  while not @cooks[cook].is_empty() {
    invariant @cooks.has(cook) and affects_only(cook, old self, self)
    invariant every other: CookId, id: QuestionId {
      other == cook or @answer_for(other, id) == (old self).answer_for(other, id)
    }

    @unfollow(cook, @cooks[cook].key_at(0))
  }

  @rejections.swap_remove(cook)
  @standing_asks.swap_remove(cook)
  @cooks.swap_remove(cook)
}

// A cook who is already waiting on the very same words keeps the place that they have. Any other
// wording gets a ticket of its own, so that its match can be rejected.
pub fn Desk.ask(edit self, cook: CookId, wording: Frozen<Wording>) -> Place fails Refusal {
  proved require @cooks.has(cook)

  // **Standing answers.** A new ask gets one just when it reads as a standing question does, and
  // the cook hasn't rejected that question. Any other waits at an open question.
  spec is_offered =
    (old self).has_offer(cook, wording.meaning) and not (old self).is_waiting_on(cook, wording)

  claim if succeeds and is_offered {
    is_answered_by_standing(old self, self, cook, result, wording.meaning)
  }

  claim if succeeds and not is_offered { @holds(cook, result, wording.meaning) }
  claim if succeeds { answers_only(old self, self, cook, result) }
  claim every each: CookId {
    @standing_asks_of(each) == (old self).standing_asks_of(each) or (is_offered and each == cook)
  }

  // **Asks.** The question means what was asked, unless an expert had already merged that ask.
  claim if succeeds and not is_offered {
    result.wording.meaning == wording.meaning
      or (result.origin is :merged and identical(self, old self))
  }

  // **Own words.** The ticket is for the words that were asked, so no wording is ever swallowed.
  claim if succeeds { @has_ticket(cook, result.question, result.ticket, wording) }

  // **Repeats.** A cook who is waiting on these words gets that ticket back, even at their limit.
  claim if (old self).is_waiting_on(cook, wording) { succeeds and identical(self, old self) }

  // **Joining.** A new ask joins the question that matches it, or opens one that others can join.
  claim if succeeds and not is_offered and not identical(self, old self) {
    is_joined(old self, self, cook, result.question, wording.meaning)
  }

  // A cook is refused only at their limit, and that changes nothing. They never ask past it.
  claim if fails {
    (old self).is_at_a_limit(cook, wording.meaning) and identical(self, old self)
  }

  claim if not identical(self, old self) { not (old self).is_at_a_limit(cook, wording.meaning) }

  // A new ticket is behind all the others.
  claim if succeeds and not identical(self, old self) {
    every other: CookId, id: QuestionId {
      every ask in (old self).asks(other, id) { Int(ask.ticket) < Int(result.ticket) }
    }
  }

  // No ask moves, not even another of the cook's own.
  claim affects_only(cook, old self, self)
  claim every id: QuestionId {
    every ask in (old self).asks(cook, id) { @asks(cook, id).has(ask) }
  }

  if @find_waiting(cook, wording) is some(place) { return place }
  if @standing.find(wording.meaning) is some(id) and @rejection(cook, id) is none {
    return @join_standing(cook, id, wording)
  }

  if @is_at_limit(cook) { fail Refusal.too_many }
  @last_ticket += 1
  @match_or_open(cook, Ticket(@last_ticket), wording, false)
}

fn Desk.join_standing(edit self, cook: CookId, id: QuestionId, wording: Frozen<Wording>) -> Place
    fails Refusal {
  proved require @cooks.has(cook) and @offers(cook, wording.meaning, id)
  claim fails == ((old self).standing_asks_of(cook) >= max_standing_asks_per_cook)
  claim if fails { identical(self, old self) }
  claim if succeeds {
    is_answered_by_standing(old self, self, cook, result, wording.meaning)
      and answers_only(old self, self, cook, result)
      and @has_ticket(cook, result.question, result.ticket, wording)
      and Int(result.ticket) > old @last_ticket
  }

  claim keeps_other_asks(old self, self, cook, id) and affects_only(cook, old self, self)
  claim every ask in (old self).asks(cook, id) { @asks(cook, id).has(ask) }

  if @standing_asks_of(cook) >= max_standing_asks_per_cook { fail Refusal.too_many }
  @standing_asks.increment(cook)
  @last_ticket += 1
  ask = Ask { ticket: Ticket(@last_ticket), wording, origin: :answered, is_apart: false }
  @follow(cook, id, [ask])
  @place_of(id, ask)
}

fn Desk.find_waiting(self, cook: CookId, wording: Frozen<Wording>) -> Place? {
  proved require @cooks.has(cook)
  claim if result is none { not @is_waiting_on(cook, wording) }
  claim if result is some(place) {
    @holds(cook, place, wording.meaning)
      and @is_waiting_on(cook, wording)
      and @has_ticket(cook, place.question, place.ticket, wording)
      and (place.wording.meaning == wording.meaning or place.origin is :merged)
  }

  for id in @cooks[cook] {
    if not @questions[id].is_open() { continue }
    if @questions[id].followers[cook].first_where(ask => ask.wording == wording) is some(ask) {
      return @place_of(id, ask)
    }
  }

  none
}

fn Desk.is_at_limit(self, cook: CookId) -> Bool {
  proved require @cooks.has(cook)
  claim result == (@waiting_asks(cook) >= max_waiting_per_cook)

  spec ids = @cooks[cook].keys()
  var count = 0
  for at, id in @cooks[cook] {
    invariant count
      == ids[..at].sum(each => if @is_open(each) { @asks(cook, each).size } else { 0 })
    invariant count < max_waiting_per_cook

    if @questions[id].is_open() { count += @questions[id].followers[cook].size }
    if count >= max_waiting_per_cook { return true }
  }

  false
}

// Takes an ask out of the question that it was matched or merged with. It keeps its ticket.
pub fn Desk.reject(edit self, cook: CookId, ticket: Ticket) -> Place fails Refusal {
  proved require @cooks.has(cook)
  claim if succeeds {
    result.ticket == ticket and is_moved(old self, self, cook, result)
  }

  // A match or a merge can always be rejected, and a refusal changes nothing.
  claim if (old self).can_reject(cook, ticket) { succeeds }
  claim if fails { identical(self, old self) }

  claim affects_only(cook, old self, self)

  (id, index) = @find_ticket(cook, ticket) else fail Refusal.no_such_ticket
  if @questions[id].followers[cook][index].origin is :opened { fail Refusal.not_a_match }
  @split_off(cook, id, index)
}

// Returns the question that has the cook's ticket, and its position among their asks there.
fn Desk.find_ticket(self, cook: CookId, ticket: Ticket) -> (QuestionId, Size)? {
  proved require @cooks.has(cook)
  claim if result is some((id, index)) {
    @follows(cook, id) and @questions[id].followers[cook].get(index)?.ticket == ticket
  }

  claim if result is none {
    every id: QuestionId {
      every ask in @asks(cook, id) { ask.ticket != ticket }
    }
  }

  for id in @cooks[cook] {
    if @questions[id].followers[cook].find_where(ask => ask.ticket == ticket) is some(index) {
      return (id, index)
    }
  }

  none
}

// Cooks who reject an expert's merge get back together with those who asked the same as they did.
fn Desk.split_off(edit self, cook: CookId, id: QuestionId, index: Size) -> Place {
  proved require @follows(cook, id) and index < @questions[id].asks_of(cook).size

  // **Rejections.** The ask keeps its ticket, and waits at another question, with its own meaning.
  spec rejected = (old @questions)[id].asks_of(cook)[index]

  claim result.ticket == rejected.ticket and @holds(cook, result, rejected.wording.meaning)
  claim @rejection(cook, result.question) != :same_meaning and @rejection(cook, id) is not none
  claim @asks(cook, id).size == (old self).asks(cook, id).size - 1
  claim @rejection(cook, id) == :same_meaning
    or not (old self).is_match(id, rejected.wording.meaning)
  claim result.question != id and affects_only(cook, old self, self)
  claim @questions[result.question].wording.meaning == rejected.wording.meaning

  ask = copy @questions[id].followers[cook][index]
  is_same = ask.wording.meaning == @questions[id].wording.meaning
  @remember_rejection(cook, id, is_same)
  @remove_ask(cook, id, index)
  @match_or_open(cook, ask.ticket, ask.wording, ask.is_apart or is_same)
}

// A cook who has had the answer stays a follower, to get its corrections.
fn Desk.remove_ask(edit self, cook: CookId, id: QuestionId, index: Size) {
  proved require @follows(cook, id) and index < @asks(cook, id).size
  claim @asks(cook, id).size == (old self).asks(cook, id).size - 1
  claim every ask in @asks(cook, id) { (old self).asks(cook, id).has(ask) }
  claim every ask in (old self).asks(cook, id) {
    ask == (old self).asks(cook, id)[index] or @asks(cook, id).has(ask)
  }

  claim keeps_questions(old self, self) and keeps_other_asks(old self, self, cook, id)
  claim affects_only(cook, old self, self)

  if @questions[id].is_open() and @questions[id].followers[cook].size == 1 {
    @unfollow(cook, id)
  } else {
    @questions[id].remove_ask(cook, index)
  }
}

fn Desk.remember_rejection(edit self, cook: CookId, id: QuestionId, is_same: Bool) {
  proved require @follows(cook, id)
  claim identical(self, Desk { ..old self, rejections: @rejections })
  claim @rejection(cook, id)
    == if is_same { :same_meaning } else { (old self).rejection(cook, id) else :other_meaning }
  claim every each: CookId, question: QuestionId {
    (each == cook and question == id)
      or @rejection(each, question) == (old self).rejection(each, question)
  }

  edit rejection = @rejections.get_or_insert(cook, Map()).get_or_insert(id, :other_meaning)
  if is_same { rejection = :same_meaning }
}

// ## Experts

// The cooks stay with the question, which is kept for as long as any of them is connected.
pub fn Desk.answer(edit self, id: QuestionId, text: Frozen<Text>) -> Answer fails Refusal {
  claim succeeds == (old self).is_open(id)
  claim if succeeds { @is_answered(id) and result == Answer { version: 1, text } }

  claim every cook: CookId { @follows(cook, id) == (old self).follows(cook, id) }

  if not @questions.has(id) { fail Refusal.no_such_question }
  if not @questions[id].is_open() { fail Refusal.already_answered }
  stop_matching(edit @by_meaning, id, @questions[id].wording.meaning)
  answer = Answer { version: 1, text }
  @questions[id].set_answer(answer)
  answer
}

pub fn Desk.correct(edit self, id: QuestionId, text: Frozen<Text>) -> Answer fails Refusal {
  claim succeeds == (old self).is_answered(id)
  claim if succeeds {
    @is_answered(id) and @questions[id].answer == result and result.text == text
  }

  claim if succeeds and (old @questions)[id].answer is some(last) {
    result.version == last.version + 1
  }

  claim every cook: CookId { @follows(cook, id) == (old self).follows(cook, id) }

  if not @questions.has(id) { fail Refusal.no_such_question }
  answer = (@questions[id].answer else fail Refusal.not_answered).corrected(text)
  @questions[id].set_answer(answer)
  answer
}

// Moves an open question's cooks to another question, which may have been answered. Returns those
// cooks.
pub fn Desk.merge(edit self, from: QuestionId, into: QuestionId) -> List<CookId> fails Refusal {
  claim succeeds == ((old self).is_open(from) and (old @questions).has(into) and from != into)
  claim if succeeds {
    @questions.has(into) and @questions[into].answer == old @questions[into].answer
  }

  claim if succeeds {
    result.all_distinct(cook => cook)
      and every cook: CookId { result.has(cook) == (old self).follows(cook, from) }
  }

  // **Merges.** Nobody is lost or left behind, and nobody else is brought in.
  claim if succeeds { is_merged(old self, self, from, into) }

  claim every cook: CookId, id: QuestionId {
    @answer_for(cook, id) == (old self).answer_for(cook, id) or (succeeds and id == into)
  }

  // Every ask moves with its ticket and its words, and no other ask changes.
  claim if succeeds {
    every cook: CookId, id: QuestionId {
      if id == into {
        @asks(cook, id) == (old self).asks(cook, into) + as_merged((old self).asks(cook, from))
      } else {
        id == from or @asks(cook, id) == (old self).asks(cook, id)
      }
    }
  }

  @check_merge(from, into)
  cooks = @questions[from].followers.keys()
  for at, cook in cooks {
    invariant @questions.has(into) and @questions[into].answer == old @questions[into].answer
    invariant not @is_answered(from)
    invariant every each: CookId {
      @follows(each, from) == ((old self).follows(each, from) and not cooks[..at].has(each))
        and @follows(each, into) == ((old self).follows(each, into) or cooks[..at].has(each))
    }

    invariant every each: CookId, id: QuestionId {
      if not cooks[..at].has(each) or (id != from and id != into) {
        @asks(each, id) == (old self).asks(each, id)
      } else {
        id == from
          or @asks(each, id) == (old self).asks(each, into) + as_merged((old self).asks(each, from))
      }
    }

    invariant keeps_tickets(old self, self)

    @move_follower(cook, from, into)
  }

  cooks
}

fn Desk.check_merge(self, from: QuestionId, into: QuestionId) fails Refusal {
  if not @questions.has(from) or not @questions.has(into) { fail Refusal.no_such_question }
  if from == into { fail Refusal.same_question }
  if not @questions[from].is_open() { fail Refusal.already_answered }
}

fn Desk.move_follower(edit self, cook: CookId, from: QuestionId, into: QuestionId) {
  proved require @follows(cook, from) and @is_open(from) and @questions.has(into) and from != into
  claim @questions.has(into) and @questions[into].answer == old @questions[into].answer
  claim not @is_answered(from)
  claim every each: CookId {
    @follows(each, from) == ((old self).follows(each, from) and each != cook)
      and @follows(each, into) == ((old self).follows(each, into) or each == cook)
  }

  claim @asks(cook, into) == (old self).asks(cook, into) + as_merged((old self).asks(cook, from))
  claim every each: CookId, id: QuestionId {
    (each == cook and (id == from or id == into)) or @asks(each, id) == (old self).asks(each, id)
  }

  claim every each: CookId, id: QuestionId {
    id == into or @answer_for(each, id) == (old self).answer_for(each, id)
  }

  asks = @questions[from].followers[cook].map(ask => Ask { ..ask, origin: :merged })
  @follow(cook, into, asks)
  @unfollow(cook, from)
}

// ## Standing questions

// Returns none unless the question is standing.
pub fn Desk.record(self, id: QuestionId) -> Kept? {
  entry = try @standing.entries.get(id)
  Kept { id, wording: entry.wording, taught: entry.taught, answer: try @questions[id].answer }
}

// What a question's record would be if it were kept.
pub fn Desk.record_to_keep(self, id: QuestionId) -> Kept fails Refusal {
  if @record(id) is some(kept) { return kept }
  question = @questions.get(id) else fail Refusal.no_such_question
  @first_record(id, question, question.answer else fail Refusal.not_answered)
}

// What an open question's record would be if it were given this answer and kept.
pub fn Desk.record_to_answer(self, id: QuestionId, text: Frozen<Text>) -> Kept fails Refusal {
  question = @questions.get(id) else fail Refusal.no_such_question
  if not question.is_open() { fail Refusal.already_answered }
  @first_record(id, question, Answer { version: 1, text })
}

fn Desk.first_record(self, id: QuestionId, question: Question, answer: Answer) -> Kept
    fails Refusal {
  if question.is_apart { fail Refusal.apart }
  if @standing.find(question.wording.meaning) is not none { fail Refusal.conflict }
  Kept { id, wording: question.wording, taught: [], answer }
}

// Makes an answered question standing, so that it outlasts its cooks and answers later ones. If it
// has been forgotten since its record was made, it's brought back, with nothing taught.
pub fn Desk.keep(edit self, kept: Kept) fails Refusal {
  claim if succeeds {
    @standing.has(kept.id) and standing.keeps_others(old @standing, @standing, kept.id)
  }

  claim if fails { identical(self, old self) }

  if @standing.has(kept.id) { return }
  if @questions.has(kept.id) {
    return @standing.add(kept.id, @record_to_keep(kept.id).wording)
  }

  if @standing.find(kept.wording.meaning) is not none { fail Refusal.conflict }
  var question = Question(kept.wording, false)
  question.set_answer(kept.answer)
  @questions[kept.id] = question
  @last_question = max(@last_question, Int(kept.id))
  @standing.add(kept.id, kept.wording)
}

// The wording that `into` would learn if `from` were taught to it, or none if it has one that reads
// the same.
pub fn Desk.lesson(self, from: QuestionId, into: QuestionId) -> Frozen<Wording>? fails Refusal {
  @check_merge(from, into)
  if not @standing.has(into) { fail Refusal.not_standing }
  if @questions[from].is_apart { fail Refusal.apart }
  wording = @questions[from].wording
  if @can_learn(into, wording) { wording } else { none }
}

// Leads later asks that read as `wording` does to a standing question.
pub fn Desk.teach(edit self, id: QuestionId, wording: Frozen<Wording>) fails Refusal {
  claim if succeeds {
    @standing.leads_to(wording.meaning, id) and standing.keeps_others(old @standing, @standing, id)
  }

  claim if fails { identical(self, old self) }

  if @can_learn(id, wording) { @standing.teach(id, wording) }
}

// Returns false if the question already has a wording that reads the same.
fn Desk.can_learn(self, id: QuestionId, wording: Frozen<Wording>) -> Bool fails Refusal {
  entry = @standing.entries.get(id) else fail Refusal.not_standing
  if not details.agree(wording.meaning, entry.wording.meaning) { fail Refusal.differs }
  known_to = @standing.find(wording.meaning) else return true
  if known_to != id { fail Refusal.conflict }
  false
}

// Makes a standing question an ordinary answered one. Its cooks still get its corrections.
pub fn Desk.drop(edit self, id: QuestionId) fails Refusal {
  claim succeeds == (old @standing).has(id)
  claim not @standing.has(id) and standing.keeps_others(old @standing, @standing, id)
  claim if fails { identical(self, old self) }

  if not @questions.has(id) { fail Refusal.no_such_question }
  if not @standing.has(id) { fail Refusal.not_standing }
  @standing.remove(id)
  if @questions[id].followers.is_empty() { @questions.swap_remove(id) }
}

// ## Steps that the commands share

spec fn keeps_questions(before: Desk, after: Desk) -> Bool {
  every id, question in after.questions {
    before.questions.has(id)
      and question.answer == before.questions[id].answer
      and identical(question.wording, before.questions[id].wording)
  }
}

spec fn keeps_other_asks(before: Desk, after: Desk, cook: CookId, id: QuestionId) -> Bool {
  every each: CookId, question: QuestionId {
    (each == cook and question == id) or after.asks(each, question) == before.asks(each, question)
  }
}

fn Desk.place_of(self, id: QuestionId, ask: Ask) -> Place {
  proved require @questions.has(id)

  Place {
    ticket: ask.ticket,
    origin: ask.origin,
    question: id,
    waiting: @waiting(id),
    wording: @questions[id].wording,
    answer: @questions[id].answer,
  }
}

// Finds an open question for an ask that has none.
fn Desk.match_or_open(
  edit self,
  cook: CookId,
  ticket: Ticket,
  wording: Frozen<Wording>,
  stays_apart: Bool,
) -> Place {
  proved require @cooks.has(cook) and Int(ticket) <= @last_ticket
  claim @has_ticket(cook, result.question, ticket, wording)
  claim keeps_other_asks(old self, self, cook, result.question)
  claim every ask in (old self).asks(cook, result.question) {
    @asks(cook, result.question).has(ask)
  }

  claim result.ticket == ticket
    and @holds(cook, result, wording.meaning)
    and affects_only(cook, old self, self)
  claim @questions[result.question].wording.meaning == wording.meaning
  claim Int(result.question) > old @last_question
    or (not stays_apart and (old self).is_match(result.question, wording.meaning))
  claim @rejection(cook, result.question) != :same_meaning
  claim every each: CookId, id: QuestionId {
    @answer_for(each, id) == (old self).answer_for(each, id)
  }

  // A new question is opened only if there's none to join.
  claim stays_apart or is_joined(old self, self, cook, result.question, wording.meaning)

  prove every id: QuestionId {
    if @is_match(id, wording.meaning) { @by_meaning.get(wording.meaning) == id }
  }

  matching = copy @by_meaning.get(wording.meaning)
  is_apart = stays_apart or (matching is some(found) and @rejection(cook, found) == :same_meaning)
  existing = if is_apart { none } else { matching }
  ask = Ask { ticket, wording, origin: if existing is none { :opened } else { :matched }, is_apart }
  id = existing else @open(wording, is_apart)
  @follow(cook, id, [ask])
  prove @questions[id].asks_of(cook).last() == ask
  @place_of(id, ask)
}

fn Desk.open(edit self, wording: Frozen<Wording>, is_apart: Bool) -> QuestionId {
  proved require is_apart or not @by_meaning.has(wording.meaning)

  @last_question += 1
  id = QuestionId(@last_question)
  @questions[id] = Question(wording, is_apart)
  if not is_apart { @by_meaning[wording.meaning] = id }
  id
}

fn Desk.follow(edit self, cook: CookId, id: QuestionId, asks: [Ask]) {
  proved require @cooks.has(cook) and @questions.has(id)
  proved require asks.size > 0 and every ask in asks { @questions[id].admits(ask) }
  proved require every ask in asks { Int(ask.ticket) <= @last_ticket }
  claim every each: CookId, question: QuestionId {
    @follows(each, question)
      == ((old self).follows(each, question) or (each == cook and question == id))
  }

  claim every each: CookId { @cooks.has(each) == (old @cooks).has(each) }
  claim every each: QuestionId { @questions.has(each) == (old @questions).has(each) }
  claim @questions[id].asks_of(cook) == (old @questions)[id].asks_of(cook) + asks
  claim keeps_questions(old self, self) and keeps_other_asks(old self, self, cook, id)

  @questions[id].add(cook, asks)
  @cooks[cook].add(id)
}

// A question is forgotten when its last follower goes, unless it's standing.
fn Desk.unfollow(edit self, cook: CookId, id: QuestionId) {
  proved require @follows(cook, id)
  claim every each: CookId, question: QuestionId {
    @follows(each, question)
      == ((old self).follows(each, question) and (each != cook or question != id))
  }

  claim every each: CookId { @cooks.has(each) == (old @cooks).has(each) }
  claim every each: QuestionId {
    each == id or @questions.has(each) == (old @questions).has(each)
  }

  claim keeps_questions(old self, self) and keeps_other_asks(old self, self, cook, id)

  @cooks[cook].swap_remove(id)
  @questions[id].remove_follower(cook)
  if @questions[id].followers.is_empty() and not @standing.has(id) {
    stop_matching(edit @by_meaning, id, @questions[id].wording.meaning)
    @questions.swap_remove(id)
  }
}

// Another question may have the same meaning, and that one goes on matching.
fn stop_matching(edit by_meaning: Map<Meaning, QuestionId>, id: QuestionId, meaning: Meaning) {
  if by_meaning.get(meaning) == id { by_meaning.swap_remove(meaning) }
}
