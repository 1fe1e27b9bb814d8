// The lines that clients send, and the lines that they're sent. README.md describes both.
import ./board { AnsweredRow, Detail, Row }
import ./desk { Place }
import ./mail { Notice }
import ./meaning { Wording }
import ./question { Answer, QuestionId, Ticket }

pub const max_question_size = 500
pub const max_answer_size = 2000
pub const max_line_size = max_answer_size + 100
const default_rows = 10

pub type RowLimit = Int where 1 <= it <= 1000

// Why a line wasn't accepted.
pub type BadLine = bad_command | bad_text | too_long | no_question

pub type Greeting = cook | expert(token: Text)
pub type CookCommand = ask(Frozen<Wording>) | reject(Ticket) | quit

pub type ExpertCommand =
  | top(RowLimit)
  | watch(RowLimit)
  | unwatch
  | answered(RowLimit)
  | kept(RowLimit)
  | show(QuestionId)
  | answer(QuestionId, Frozen<Text>)
  | correct(QuestionId, Frozen<Text>)
  | merge(from: QuestionId, into: QuestionId)
  | keep(QuestionId)
  | answer_and_keep(QuestionId, Frozen<Text>)
  | teach(from: QuestionId, into: QuestionId)
  | drop(QuestionId)
  | quit

// What an expert is sent.
pub type Reply =
  | ok(word: Text)
  | told(cooks: Size)
  | kept_and_told(cooks: Size)
  | error(reason: Text)
  | top(List<Row>)
  | board(List<Row>)
  | answered(List<AnsweredRow>)
  | detail(Detail)

// ## Reading

pub fn parse_greeting(line: [u8]) -> Greeting {
  match split_command(line) {
    ("COOK", "") => :cook
    ("EXPERT", token) => :expert(token)
    else => fail BadLine.bad_command
  }
}

pub fn parse_cook_command(line: [u8]) -> CookCommand {
  match split_command(line) {
    ("ASK", text) => {
      if text.size > max_question_size { fail BadLine.too_long }
      :ask(meaning.read(text) else fail BadLine.no_question)
    }
    ("REJECT", ticket) => :reject(parse_ticket(ticket))
    ("QUIT", "") => :quit
    else => fail BadLine.bad_command
  }
}

pub fn parse_expert_command(line: [u8]) -> ExpertCommand {
  match split_command(line) {
    ("TOP", limit) => :top(parse_limit(limit))
    ("WATCH", limit) => :watch(parse_limit(limit))
    ("UNWATCH", "") => :unwatch
    ("ANSWERED", limit) => :answered(parse_limit(limit))
    ("KEPT", limit) => :kept(parse_limit(limit))
    ("SHOW", id) => :show(parse_id(id))
    ("ANSWER", rest) => {
      (id, text) = parse_answer(rest)
      :answer(id, text)
    }
    ("CORRECT", rest) => {
      (id, text) = parse_answer(rest)
      :correct(id, text)
    }
    ("MERGE", rest) => {
      (from, into) = parse_two_ids(rest)
      :merge(from, into)
    }
    ("KEEP", rest) if rest.has(' ') => {
      (id, text) = parse_answer(rest)
      :answer_and_keep(id, text)
    }
    ("KEEP", id) => :keep(parse_id(id))
    ("TEACH", rest) => {
      (from, into) = parse_two_ids(rest)
      :teach(from, into)
    }
    ("DROP", id) => :drop(parse_id(id))
    ("QUIT", "") => :quit
    else => fail BadLine.bad_command
  }
}

fn parse_answer(arguments: Str) -> (QuestionId, Frozen<Text>) {
  (id, rest) = arguments.cut(' ')
  text = (rest else fail BadLine.bad_command).trim()
  if text.size > max_answer_size { fail BadLine.too_long }
  (parse_id(id), Frozen.of(Text(text)))
}

fn parse_two_ids(arguments: Str) -> (QuestionId, QuestionId) {
  [from, into] = arguments.words().list() else fail BadLine.bad_command
  (parse_id(from), parse_id(into))
}

fn parse_id(word: Str) -> QuestionId {
  QuestionId(word.strip_prefix("q")?.to_int() else fail BadLine.bad_command)
}

fn parse_ticket(word: Str) -> Ticket {
  Ticket(word.strip_prefix("t")?.to_int() else fail BadLine.bad_command)
}

fn parse_limit(word: Str) -> RowLimit {
  if word.is_empty() { return default_rows }
  RowLimit.of(word.to_int() else fail BadLine.bad_command) else fail BadLine.bad_command
}

// Returns the first word in capitals, and the rest of the line. What one client types is shown to
// others, so it can't have a character that could forge a line or take over a terminal.
fn split_command(line: [u8]) -> (Text, Text) {
  text = (line.utf8() else fail BadLine.bad_text).replace("\t", " ")
  if text.chars.any(char => char.is_unsafe_to_print()) { fail BadLine.bad_text }
  (verb, rest) = text.trim().cut(' ')
  (verb.upper_ascii(), Text((rest else "").trim()))
}

// ## Writing

pub fn error_line(reason: Str) -> Text { "ERR {reason.replace("_", "-")}\n" }

pub fn place_lines(place: Place) -> Text {
  ids = "{show_ticket(place.ticket)} {show_id(place.question)}"
  line = "OK {place.origin.name} {ids} {place.waiting} {place.wording.text}\n"
  answer = place.answer else return line
  line + answer_line(place.question, answer)
}

pub fn notice_line(notice: Notice) -> Text {
  match notice {
    :answer(id, answer) => answer_line(id, answer)
    :correction(id, answer) => "CORRECTION {show_id(id)} {show_answer(answer)}\n"
    :merged(merge) => {
      line = "MERGED {show_id(merge.from)} {show_id(merge.into)} {merge.wording.text}\n"
      answer = merge.answer else return line
      line + answer_line(merge.into, answer)
    }
  }
}

fn answer_line(id: QuestionId, answer: Answer) -> Text {
  "ANSWER {show_id(id)} {show_answer(answer)}\n"
}

// Passes a reply to `write` a line or so at a time. There may be no room to hold all of a listing.
pub fn write_reply<E>(reply: Reply, write: fn(Str) fails E) {
  match reply {
    :ok(word) => write("OK {word}\n")
    :told(cooks) => write("OK {cooks}\n")
    :kept_and_told(cooks) => write("OK kept {cooks}\n")
    :error(reason) => write(error_line(reason))
    :top(rows) => write_listing("OK", rows, row_line, write)
    :board(rows) => write_listing("BOARD", rows, row_line, write)
    :answered(rows) => write_listing("OK", rows, answered_line, write)
    :detail(detail) => write_detail(detail, write)
  }
}

fn write_listing<T, E>(heading: Str, rows: [T], line: fn(T) -> Text, write: fn(Str) fails E) {
  write("{heading} {rows.size}\n")
  for row in rows { write(line(row)) }
}

fn row_line(row: Row) -> Text {
  status = if row.is_apart { "apart" } else { "open" }
  "{show_id(row.id)} {row.waiting} {show_ticket(row.oldest)} {status} {row.wording.text}\n"
}

fn answered_line(row: AnsweredRow) -> Text {
  "{show_id(row.id)} {row.recipients} v{row.version} {row.wording.text}\n"
}

// Only the taught wordings have no limit, so the lines before them go together.
fn write_detail<E>(detail: Detail, write: fn(Str) fails E) {
  var lines: List<Text> = ["question {detail.wording.text}\n"]
  if detail.answer is some(answer) { lines.push("answer {show_answer(answer)}\n") }
  lines += detail.asked.map(((text, count)) => "asked {count} {text}\n")
  write("OK {lines.size + detail.taught.size}\n" + lines.join(""))
  for wording in detail.taught { write("taught {wording.text}\n") }
}

fn show_answer(answer: Answer) -> Text { "v{answer.version} {answer.text.value}" }

fn show_ticket(ticket: Ticket) -> Text { "t{Int(ticket)}" }

fn show_id(id: QuestionId) -> Text { "q{Int(id)}" }
