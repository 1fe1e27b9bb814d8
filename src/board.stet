// What experts see of the desk. They need it most when memory is nearly full, so nothing here makes
// a list of everything on the desk.
import crc
import ./desk { Desk, Refusal }
import ./meaning { Wording }
import ./question { Answer, Question, QuestionId, Ticket }

const max_wordings_shown = 100

// A question's wordings are counted a share at a time, which takes a pass through its asks for
// each.
const asks_per_share = 4096
const max_shares = 16

pub data Row {
  id: QuestionId,
  waiting: Size,
  oldest: Ticket,
  is_apart: Bool,
  wording: Frozen<Wording>,
}

pub data AnsweredRow { id: QuestionId, recipients: Size, version: Int, wording: Frozen<Wording> }

// One question in full. `asked` has the cooks' own words, and how many asks used each.
pub data Detail {
  wording: Frozen<Wording>,
  answer: Answer?,
  asked: List<(Text, Int)>,
  taught: List<Frozen<Wording>>,
}

// The first `limit` open questions, with the most cooks first, and the oldest ticket first among
// equals.
pub fn top(desk: Desk, limit: Size) -> List<Row> {
  claim is_board(result, desk, limit)

  var rows = List<Row>()
  for id, question in desk.questions {
    invariant every row in rows { row.waiting == desk.cooks_following(row.id).size }
    invariant every row in rows { describes(row, desk) and not _rest.has(row.id) }
    invariant rows.all_distinct(row => row.id) and is_in_order(rows) and rows.size <= limit
    invariant every seen: QuestionId {
      if desk.is_open(seen) and not _rest.has(seen) and not rows.any(row => row.id == seen) {
        rows.size == limit and every row in rows { not is_passed_over(desk, seen, row) }
      }
    }

    if not question.is_open() { continue }
    rank(edit rows, open_row(desk, id), limit, (one, other) => {
      (other.waiting, Int(one.oldest)) < (one.waiting, Int(other.oldest))
    })
  }

  rows
}

// Puts an item in its place, unless `limit` others would come before it.
fn rank<T>(edit ranked: List<T>, take item: T, limit: Size, comes_before: fn(T, T) -> Bool) {
  at = ranked.partition_point(other => not comes_before(item, other))
  ranked.insert(at, item)
  ranked.truncate(limit)
}

pub spec fn is_board(rows: [Row], desk: Desk, limit: Size) -> Bool {
  // **Counts.** Each count is the number of connected cooks who follow that question.
  (every row in rows { row.waiting == desk.cooks_following(row.id).size })
    and (every row in rows { describes(row, desk) })
    and rows.all_distinct(row => row.id)
    and (every i in 1..rows.size { not is_ahead(rows[i], rows[i - 1]) })
    and rows.size <= limit
    // An open question is left off only if the board is full, and it's ahead of none of the rows.
    and every id: QuestionId {
      if desk.is_open(id) and not rows.any(row => row.id == id) {
        rows.size == limit and every row in rows { not is_passed_over(desk, id, row) }
      }
    }
}

spec fn is_in_order(rows: [Row]) -> Bool {
  every i in 0..rows.size {
    every j in i..rows.size { not is_ahead(rows[j], rows[i]) }
  }
}

spec fn is_passed_over(desk: Desk, id: QuestionId, row: Row) -> Bool {
  waiting = desk.cooks_following(id).size
  waiting > row.waiting
    or (waiting == row.waiting and any _, asks in desk.questions[id].followers {
      any ask in asks { Int(ask.ticket) < Int(row.oldest) }
    })
}

fn open_row(desk: Desk, id: QuestionId) -> Row {
  proved require desk.is_open(id)
  claim result.id == id and result.waiting == desk.cooks_following(id).size
  claim describes(result, desk)

  question = desk.questions[id]
  Row {
    id,
    waiting: desk.waiting(id),
    oldest: oldest_ticket(question),
    is_apart: question.is_apart,
    wording: question.wording,
  }
}

spec fn describes(row: Row, desk: Desk) -> Bool {
  opaque
  desk.is_open(row.id)
    and row.wording == desk.questions[row.id].wording
    and row.is_apart == desk.questions[row.id].is_apart
    and is_oldest(row.oldest, desk.questions[row.id])
}

spec fn is_ahead(row: Row, other: Row) -> Bool {
  row.waiting > other.waiting
    or (row.waiting == other.waiting and Int(row.oldest) < Int(other.oldest))
}

spec fn is_oldest(ticket: Ticket, question: Question) -> Bool {
  (any _, asks in question.followers {
    any ask in asks { ask.ticket == ticket }
  })
    and every _, asks in question.followers {
      every ask in asks { Int(ticket) <= Int(ask.ticket) }
    }
}

// The newest `limit` of the wanted questions whose answers can still be corrected.
pub fn answered(desk: Desk, limit: Size, is_wanted: fn(QuestionId) -> Bool) -> List<AnsweredRow> {
  var rows = List<AnsweredRow>()

  // The newest are mostly last, and starting with them saves moving rows down.
  for at in reverse 0..desk.questions.size {
    id = desk.questions.key_at(at)
    question = desk.questions.value_at(at)
    version = (question.answer else continue).version
    if not is_wanted(id) { continue }
    row = AnsweredRow {
      id,
      recipients: question.followers.size,
      version,
      wording: question.wording,
    }

    rank(edit rows, row, limit, (one, other) => Int(one.id) > Int(other.id))
  }

  rows
}

pub fn detail(desk: Desk, id: QuestionId) -> Detail fails Refusal {
  question = desk.questions.get(id) else fail Refusal.no_such_question
  asked = commonest_wordings(question)
  taught = desk.standing.entries.get(id)?.taught else []
  Detail { wording: question.wording, answer: question.answer, asked, taught }
}

// The commonest come first. After many merges, one question may have most of the desk's asks.
fn commonest_wordings(question: Question) -> List<(Text, Int)> {
  ask_count = question.followers.map((_, asks) => asks.size).sum()
  shares = min(ask_count.ceil_div(asks_per_share), max_shares)
  var commonest = List<(Str, Int)>(), counts = Map<Str, Int>()
  for share in 0..shares {
    for _, asks in question.followers {
      for ask in asks {
        text = ask.wording.text[..]
        if Int(crc.crc32c(0, text)) % shares == share { counts.increment(text) }
      }
    }

    for text, count in counts {
      rank(edit commonest, (text, count), max_wordings_shown, (a, b) => (-a.1, a.0) < (-b.1, b.0))
    }

    counts.clear()
  }

  commonest.map(((text, count)) => (Text(text), count))
}

fn oldest_ticket(question: Question) -> Ticket {
  claim is_oldest(result, question)

  tickets = question.followers.filter_map((_, asks) => asks.map(ask => Int(ask.ticket)).min())
  Ticket(tickets.min() else panic("an open question has someone waiting"))
}
