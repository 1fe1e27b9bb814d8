// What experts see of the desk.
import ./desk { Desk, Refusal }
import ./meaning { Wording }
import ./question { Answer, Question, QuestionId, Ticket }

const max_wordings_shown = 100

pub data Row {
  id: QuestionId,
  waiting: Size,
  oldest: Ticket,
  is_apart: Bool,
  wording: Frozen<Wording>,
}

pub data AnsweredRow { id: QuestionId, recipients: Size, version: Int, wording: Frozen<Wording> }

// One question in full. `asked` has the cooks' own words, and how many asks used each.
pub data Detail {
  wording: Frozen<Wording>,
  answer: Answer?,
  asked: List<(Text, Int)>,
  taught: List<Frozen<Wording>>,
}

// The first `limit` open questions, with the most cooks first, and the oldest ticket first among
// equals.
pub fn top(desk: Desk, limit: Size) -> List<Row> {
  claim is_board(result, desk, limit)

  var rows = open_rows(desk)
  rows.sort_by(row => (-row.waiting, Int(row.oldest)))

  prove every i in 0..rows.size {
    every j in i..rows.size { not is_ahead(rows[j], rows[i]) }
  }

  rows.truncate(limit)
  rows
}

pub spec fn is_board(rows: [Row], desk: Desk, limit: Size) -> Bool {
  // **Counts.** Each count is the number of connected cooks who follow that question.
  (every row in rows { row.waiting == desk.cooks_following(row.id).size })
    and (every row in rows { describes(row, desk) })
    and rows.all_distinct(row => row.id)
    and (every i in 1..rows.size { not is_ahead(rows[i], rows[i - 1]) })
    and rows.size <= limit
    // An open question is left off only if the board is full, and it's ahead of none of the rows.
    and every id: QuestionId {
      if desk.is_open(id) and not rows.any(row => row.id == id) {
        rows.size == limit and every row in rows { not is_passed_over(desk, id, row) }
      }
    }
}

spec fn is_passed_over(desk: Desk, id: QuestionId, row: Row) -> Bool {
  waiting = desk.cooks_following(id).size
  waiting > row.waiting
    or (waiting == row.waiting and any _, asks in desk.questions[id].followers {
      any ask in asks { Int(ask.ticket) < Int(row.oldest) }
    })
}

fn open_rows(desk: Desk) -> List<Row> {
  claim every row in result { row.waiting == desk.cooks_following(row.id).size }
  claim every row in result { describes(row, desk) }
  claim result.all_distinct(row => row.id)
  claim every id: QuestionId {
    if desk.is_open(id) { result.any(row => row.id == id) }
  }

  var rows = List<Row>()
  for id, question in desk.questions {
    if not question.is_open() { continue }
    rows.push(Row {
      id,
      waiting: desk.waiting(id),
      oldest: oldest_ticket(question),
      is_apart: question.is_apart,
      wording: question.wording,
    })
  }

  rows
}

spec fn describes(row: Row, desk: Desk) -> Bool {
  opaque
  desk.is_open(row.id)
    and row.wording == desk.questions[row.id].wording
    and row.is_apart == desk.questions[row.id].is_apart
    and is_oldest(row.oldest, desk.questions[row.id])
}

spec fn is_ahead(row: Row, other: Row) -> Bool {
  row.waiting > other.waiting
    or (row.waiting == other.waiting and Int(row.oldest) < Int(other.oldest))
}

spec fn is_oldest(ticket: Ticket, question: Question) -> Bool {
  (any _, asks in question.followers {
    any ask in asks { ask.ticket == ticket }
  })
    and every _, asks in question.followers {
      every ask in asks { Int(ticket) <= Int(ask.ticket) }
    }
}

// The newest `limit` of the wanted questions whose answers can still be corrected.
pub fn answered(desk: Desk, limit: Size, is_wanted: fn(QuestionId) -> Bool) -> List<AnsweredRow> {
  var rows = desk.questions.filter_map((id, question) => {
    version = (try question.answer).version
    if not is_wanted(id) { return none }
    AnsweredRow { id, recipients: question.followers.size, version, wording: question.wording }
  })

  rows.sort_by(row => -Int(row.id))
  rows.truncate(limit)
  rows
}

// The commonest wordings come first.
pub fn detail(desk: Desk, id: QuestionId) -> Detail fails Refusal {
  question = desk.questions.get(id) else fail Refusal.no_such_question
  var counts = Map<Str, Int>()
  for _, asks in question.followers {
    for ask in asks { counts.increment(ask.wording.text) }
  }

  commonest = counts.into_list().sorted_by(((text, count)) => (-count, text))
  asked = commonest.first_items(max_wordings_shown).map(((text, count)) => (Text(text), count))
  taught = desk.standing.entries.get(id)?.taught else []
  Detail { wording: question.wording, answer: question.answer, asked, taught }
}

fn oldest_ticket(question: Question) -> Ticket {
  claim is_oldest(result, question)

  tickets = question.followers.filter_map((_, asks) => asks.map(ask => Int(ask.ticket)).min())
  Ticket(tickets.min() else panic("an open question has someone waiting"))
}
