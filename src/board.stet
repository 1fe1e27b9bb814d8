// What experts see: the open questions with the most cooks waiting.
import ./desk { Desk }
import ./meaning { Wording }
import ./question { Question, QuestionId, Ticket }

pub data Row {
  id: QuestionId,
  waiting: Size,
  oldest: Ticket,
  is_apart: Bool,
  wording: Frozen<Wording>,
}

// The first `limit` questions, with the most cooks first, and the oldest ticket first among equals.
pub fn top(desk: Desk, limit: Size) -> List<Row> {
  // **Counts.** Each count is the number of connected cooks who follow that question.
  claim every row in result { row.waiting == desk.cooks_following(row.id).size }
  claim every i in 1..result.size { result[i - 1].waiting >= result[i].waiting }

  var rows = List<Row>()
  for id, question in desk.questions {
    invariant every row in rows { row.waiting == desk.cooks_following(row.id).size }

    if not question.is_open() { continue }
    rows.push(Row {
      id,
      waiting: desk.waiting(id),
      oldest: oldest_ticket(question),
      is_apart: question.is_apart,
      wording: question.wording,
    })
  }

  rows.sort_by(row => (-row.waiting, Int(row.oldest)))
  rows.truncate(limit)
  rows
}

fn oldest_ticket(question: Question) -> Ticket {
  tickets = question.followers.filter_map((_, asks) => asks.map(ask => Int(ask.ticket)).min())
  Ticket(tickets.min() else panic("an open question has someone waiting"))
}
