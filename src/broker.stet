// The state that all connections share.
//
// It's edited in place, since a draft would copy all of a popular question's followers for each new
// one. A panic during an edit would end the whole server, so this module and the ones that it edits
// have every guard proved, and don't call `panic`.
must only panic explicitly

import tasks
import ./board { AnsweredRow, Detail, Row }
import ./desk { Desk, Place, Refusal }
import ./mail { Mail, Merge, Notice, Outbox }
import ./meaning { Wording }
import ./question { Answer, CookId, QuestionId, Ticket }
import ./standing { Record }

pub shared port Hub = Broker {
  connect,
  disconnect,
  cook_count,
  ask,
  reject,
  has_mail,
  collect_mail,
  top,
  answered,
  kept,
  detail,
  answer,
  correct,
  merge,
  record,
  record_to_keep,
  record_to_answer,
  keep,
  lesson,
  teach,
  drop,
}

const mail_sent = tasks.Notify.new()

// What a cook's task waits on.
pub fn doorbell(cook: CookId) -> tasks.Notify { mail_sent.derive(Int(cook)) }

pub type Broker { desk: Desk = Desk.new(), mail: Mail = Mail.new() }
  // **Connections.** A cook is connected until their own connection ends.
  claim every method except [disconnect] { desk.keeps_cooks(old @desk, @desk) }

  // **Tickets and matches.** The desk's rules hold across each whole command.
  claim every method { desk.keeps_tickets(old @desk, @desk) }
  claim every method except [merge] { desk.only_matches(old @desk, @desk) }

  // **No silent answers.** If the answer to a cook's question appears or changes, it's sent to
  // them. An ask's is in its reply.
  claim every method except [ask] {
    every cook: CookId, id: QuestionId {
      if @desk.answer_for(cook, id) is some(answer) and (old @desk).answer_for(cook, id) != answer {
        @mail.outbox(cook).is_overflowed
          or (@mail.outbox(cook).notices.last() is some(notice) and carries(notice, id, answer))
      }
    }
  }

  // **No stray mail.** Only an expert's command sends anything.
  claim every method except [answer, correct, merge, tell] {
    every cook: CookId {
      @mail.outbox(cook) == (old @mail).outbox(cook) or @mail.outbox(cook) == Outbox {}
    }
  }

  // **No lost mail.** What's queued for a connected cook stays, in order, until they collect it.
  claim every method except [collect_mail] {
    every cook: CookId {
      if @desk.cooks.has(cook) { keeps_mail((old @mail).outbox(cook), @mail.outbox(cook)) }
    }
  }

pub fn Broker.new() -> Broker { Broker {} }

// ## Cooks

pub fn Broker.connect(edit self) -> CookId { @desk.connect() }

pub fn Broker.disconnect(edit self, cook: CookId) {
  claim desk.affects_only(cook, old @desk, @desk)
  claim every each: CookId {
    @desk.cooks.has(each) == ((old @desk).cooks.has(each) and each != cook)
  }

  @desk.disconnect(cook)
  _ = @mail.collect(cook)
}

pub fn Broker.cook_count(self) -> Size { @desk.cooks.size }

// Returns none if the cook isn't connected.
pub fn Broker.ask(edit self, cook: CookId, wording: Frozen<Wording>) -> Place? fails Refusal {
  claim if succeeds { (result is not none) == (old @desk).cooks.has(cook) }

  spec is_offered =
    (old @desk).has_offer(cook, wording.meaning) and not (old @desk).is_waiting_on(cook, wording)

  claim if succeeds and result is some(place) and is_offered {
    desk.is_answered_by_standing(old @desk, @desk, cook, place, wording.meaning)
  }

  claim if succeeds and result is some(place) {
    desk.answers_only(old @desk, @desk, cook, place)
  } else {
    identical(@desk, old @desk)
  }

  claim if succeeds
      and result is some(place)
      and not is_offered
      and not identical(@desk, old @desk) {
    desk.is_joined(old @desk, @desk, cook, place.question, wording.meaning)
  }

  claim if succeeds and result is some(place) {
    @desk.has_ticket(cook, place.question, place.ticket, wording)
  }

  claim if (old @desk).is_waiting_on(cook, wording) { succeeds and identical(@desk, old @desk) }
  claim if fails { (old @desk).is_at_a_limit(cook, wording.meaning) }
  claim desk.affects_only(cook, old @desk, @desk)
  claim if succeeds and result is some(place) and not is_offered {
    @desk.holds(cook, place, wording.meaning)
      and (place.wording.meaning == wording.meaning
        or (place.origin is :merged and identical(@desk, old @desk)))
  }

  if @desk.cooks.has(cook) { @desk.ask(cook, wording) } else { none }
}

// Returns none if the cook isn't connected.
pub fn Broker.reject(edit self, cook: CookId, ticket: Ticket) -> Place? fails Refusal {
  claim if succeeds { (result is not none) == (old @desk).cooks.has(cook) }
  claim if (old @desk).can_reject(cook, ticket) { succeeds }
  claim desk.affects_only(cook, old @desk, @desk)
  claim if succeeds and result is some(place) {
    place.ticket == ticket and desk.is_moved(old @desk, @desk, cook, place)
  }

  if @desk.cooks.has(cook) { @desk.reject(cook, ticket) } else { none }
}

pub fn Broker.has_mail(self, cook: CookId) -> Bool {
  claim result == (@mail.outbox(cook).notices.size > 0)

  @mail.has_any(cook)
}

pub fn Broker.collect_mail(edit self, cook: CookId) -> Outbox {
  // Each notice is handed over once, and only to its own cook.
  claim result == (old @mail).outbox(cook) and @mail.outbox(cook) == Outbox {}
  claim every other: CookId {
    other == cook or @mail.outbox(other) == (old @mail).outbox(other)
  }

  @mail.collect(cook)
}

// ## What experts see
// `top`, `answered` and `kept` give the rows for the commands of those names.

pub fn Broker.top(self, limit: Size) -> List<Row> {
  claim board.is_board(result, @desk, limit)

  board.top(@desk, limit)
}

pub fn Broker.answered(self, limit: Size) -> List<AnsweredRow> {
  board.answered(@desk, limit, _ => true)
}

pub fn Broker.kept(self, limit: Size) -> List<AnsweredRow> {
  board.answered(@desk, limit, id => @desk.standing.has(id))
}

pub fn Broker.detail(self, id: QuestionId) -> Detail fails Refusal { board.detail(@desk, id) }

// ## What experts do
// A change that cooks are told of returns how many they were.

pub fn Broker.answer(edit self, id: QuestionId, text: Frozen<Text>) -> Size fails Refusal {
  // **Answers.** An open question can be answered, and the answer goes to its cooks and no others.
  claim succeeds == (old @desk).is_open(id)
  claim if fails { identical(@mail, old @mail) }
  claim if succeeds {
    tells_followers(old self, self, id, :answer(id, Answer { version: 1, text }))
  }

  answer = @desk.answer(id, text)
  @tell(@desk.questions[id].followers.keys(), :answer(id, answer))
}

pub fn Broker.correct(edit self, id: QuestionId, text: Frozen<Text>) -> Size fails Refusal {
  // **Corrections.** An answer can be corrected, and that goes to its recipients and no others.
  claim succeeds == (old @desk).is_answered(id)
  claim if fails { identical(@mail, old @mail) }
  claim if succeeds {
    @desk.questions[id].answer is some(answer)
      and answer.text == text
      and tells_followers(old self, self, id, :correction(id, answer))
  }

  answer = @desk.correct(id, text)
  @tell(@desk.questions[id].followers.keys(), :correction(id, answer))
}

pub fn Broker.merge(edit self, from: QuestionId, into: QuestionId) -> Size fails Refusal {
  // **Merges.** An open question can be merged into any other, and its cooks all go with it.
  claim succeeds == ((old @desk).is_open(from) and (old @desk).questions.has(into) and from != into)
  claim if succeeds { desk.is_merged(old @desk, @desk, from, into) }

  // Each cook who is moved is told, and gets the answer if there is one.
  claim if fails { identical(@mail, old @mail) }
  claim if succeeds {
    tells_followers(old self, self, from, :merged(@merge_notice(from, into)))
  }

  moved = @desk.merge(from, into)
  prove every cook: CookId { moved.has(cook) == (old @desk).follows(cook, from) }
  @tell(moved, :merged(@merge_notice(from, into)))
}

pub fn Broker.record(self, id: QuestionId) -> Record? { @desk.record(id) }

pub fn Broker.record_to_keep(self, id: QuestionId) -> Record fails Refusal {
  claim if succeeds { result.id == id }

  @desk.record_to_keep(id)
}

pub fn Broker.record_to_answer(self, id: QuestionId, text: Frozen<Text>) -> Record fails Refusal {
  claim succeeds
    == (@desk.is_open(id)
      and not @desk.questions[id].is_apart
      and @desk.standing.find(@desk.questions[id].wording.meaning) is none)
  claim if succeeds {
    result == Record {
      id,
      wording: @desk.questions[id].wording,
      taught: [],
      answer: Answer { version: 1, text },
    }
  }

  @desk.record_to_answer(id, text)
}

pub fn Broker.keep(edit self, record: Record) fails Refusal {
  // **Keeping.** The question is standing, even if it had been forgotten.
  claim if succeeds { @desk.standing.has(record.id) }

  @desk.keep(record)
}

pub fn Broker.lesson(self, from: QuestionId, into: QuestionId) -> Frozen<Wording>? fails Refusal {
  @desk.lesson(from, into)
}

pub fn Broker.teach(edit self, id: QuestionId, wording: Frozen<Wording>) fails Refusal {
  @desk.teach(id, wording)
}

pub fn Broker.drop(edit self, id: QuestionId) fails Refusal { @desk.drop(id) }

fn Broker.merge_notice(self, from: QuestionId, into: QuestionId) -> Merge {
  proved require @desk.questions.has(into)
  claim result.answer == @desk.questions[into].answer

  question = @desk.questions[into]
  Merge { from, into, wording: question.wording, answer: question.answer }
}

// ## Sending

// Each cook who followed the question has been sent the notice, and nobody else was sent anything.
spec fn tells_followers(before: Broker, after: Broker, id: QuestionId, notice: Notice) -> Bool {
  every cook: CookId {
    if before.desk.follows(cook, id) {
      mail.is_sent(before.mail.outbox(cook), after.mail.outbox(cook), notice)
    } else {
      after.mail.outbox(cook) == before.mail.outbox(cook)
    }
  }
}

spec fn carries(notice: Notice, id: QuestionId, answer: Answer) -> Bool {
  match notice {
    :answer(about, sent) | :correction(about, sent) => about == id and sent == answer
    :merged(merge) => merge.into == id and merge.answer == answer
  }
}

spec fn keeps_mail(before: Outbox, after: Outbox) -> Bool {
  before.notices.size <= after.notices.size
    and after.notices[..before.notices.size] == before.notices
    and (after.is_overflowed or not before.is_overflowed)
}

fn Broker.tell(edit self, cooks: [CookId], notice: Notice) -> Size {
  proved require cooks.all_distinct(cook => cook)
  claim identical(@desk, old @desk)
  claim every cook: CookId {
    if cooks.has(cook) {
      mail.is_sent((old @mail).outbox(cook), @mail.outbox(cook), notice)
    } else {
      @mail.outbox(cook) == (old @mail).outbox(cook)
    }
  }

  @mail.send(cooks, notice)
  for cook in cooks { doorbell(cook).wake_all() }

  cooks.size
}
