// Runs the broker beside a slow model that's written from NOTES.md, and compares every reply, every
// notice and the whole board after each step.
import random

table Dish      | text: Str              | details: Str {
  small_turkey  | "roast a 12 lb turkey" | "12 turkey"
  large_turkey  | "roast a 14 lb turkey" | "14 turkey"
  duck          | "roast a 12 lb duck"   | "12 duck"
  smoked_turkey | "smoke a 12 lb turkey" | "12 turkey"
  fried_turkey  | "fry a 12 lb turkey"   | "12 turkey"
}

// How many question marks an ask ends with, which changes its words and not its meaning.
type Marks = Int where 0 <= it <= 2

type Seat = Int where 0 <= it <= 3

// Chooses among the last few tickets or questions, which may be gone by now.
type Recent = Int where 0 <= it <= 5

type Step =
  | ask(Seat, Dish, Marks)
  | reject(Seat, Recent)
  | reconnect(Seat)
  | answer(Recent)
  | correct(Recent)
  | merge(Recent, Recent)
  | keep(Recent)
  | answer_and_keep(Recent)
  | teach(Recent, Recent)
  | drop(Recent)

// ## The model

data Entry {
  seat: Int,
  ticket: Int,
  dish: Dish,
  text: Text,
  question: Int,
  is_opener: Bool,
  is_apart: Bool,
}

// A version of 0 means that it hasn't been answered.
data Thread {
  dish: Dish,
  is_apart: Bool,
  version: Int = 0,
  recipients: Set<Int> = Set(),
  // While it's standing, its own dish and then those that it has been taught.
  stands_for: List<Dish> = [],
}

// Question n is threads[n - 1].
data Model {
  entries: List<Entry> = [],
  threads: List<Thread> = [],
  tickets: Int = 0,
  // Each seat, and a question for the same dish that its cook rejected.
  rejected: List<(Int, Int)> = [],
  // The same, for any dish.
  turned_down: List<(Int, Int)> = [],
  mail: List<List<Text>> = [[], [], [], []],
}

fn Model.seats_at(self, question: Int) -> Set<Int> {
  Set.of(@entries.filter(entry => entry.question == question).map(entry => entry.seat))
}

fn Model.is_open(self, question: Int) -> Bool {
  @threads.get(question - 1)?.version == 0 and not @seats_at(question).is_empty()
}

fn Model.is_answered(self, question: Int) -> Bool {
  @is_standing(question)
    or (@threads.get(question - 1) is some(thread) and not thread.recipients.is_empty())
}

fn Model.is_standing(self, question: Int) -> Bool {
  @threads.get(question - 1) is some(thread) and not thread.stands_for.is_empty()
}

fn Model.exists(self, question: Int) -> Bool { @is_open(question) or @is_answered(question) }

fn Model.standing_for(self, dish: Dish) -> Int? {
  (try @threads.find_where(thread => thread.stands_for.has(dish))) + 1
}

fn Model.open_questions(self) -> List<Int> {
  List.filled_by(@threads.size, index => index + 1).filter(question => @is_open(question))
}

fn Model.enter(
  edit self,
  seat: Int,
  ticket: Int,
  dish: Dish,
  text: Str,
  was_apart: Bool,
) -> (Int, Int) {
  matching = @open_questions().filter(question => {
    not @threads[question - 1].is_apart and @threads[question - 1].dish == dish
  })

  is_apart = was_apart or matching.any(question => @rejected.has((seat, question)))
  joinable = if is_apart { [] } else { matching }
  if joinable.is_empty() { @threads.push(Thread { dish, is_apart }) }
  question = joinable.first() else @threads.size
  @entries.push(Entry {
    seat,
    ticket,
    dish,
    text,
    question,
    is_opener: joinable.is_empty(),
    is_apart,
  })

  (ticket, question)
}

// Returns each ticket and question that would be a right reply.
fn Model.ask(edit self, seat: Int, dish: Dish, text: Str) -> List<(Int, Int)> {
  waiting = @entries.filter(entry => entry.seat == seat and @is_open(entry.question))
  repeated = waiting.filter(entry => entry.text == text)
  if not repeated.is_empty() { return repeated.map(entry => (entry.ticket, entry.question)) }
  @tickets += 1
  if @standing_for(dish) is some(question) and not @turned_down.has((seat, question)) {
    ticket = @tickets
    @entries.push(Entry { seat, ticket, dish, text, question, is_opener: false, is_apart: false })
    @threads[question - 1].recipients.add(seat)
    return [(ticket, question)]
  }

  [@enter(seat, @tickets, dish, text, false)]
}

fn Model.reject(edit self, seat: Int, ticket: Int) -> (Int, Int)? {
  index = try @entries.find_where(
    entry => entry.seat == seat and entry.ticket == ticket and not entry.is_opener
  )
  entry = @entries.remove(index)
  is_same = entry.dish == @threads[entry.question - 1].dish
  if is_same { @rejected.push((seat, entry.question)) }
  @turned_down.push((seat, entry.question))
  @enter(seat, ticket, entry.dish, entry.text, entry.is_apart or is_same)
}

fn Model.leave(edit self, seat: Int) {
  @entries.retain(entry => entry.seat != seat)
  @rejected.retain(rejection => rejection.0 != seat)
  @turned_down.retain(rejection => rejection.0 != seat)
  for edit thread in @threads { thread.recipients.swap_remove(seat) }
}

fn Model.send_answer(edit self, seats: Set<Int>, question: Int, heading: Str) -> Int {
  for seat in seats {
    @mail[seat].push("{heading} {question} v{@threads[question - 1].version}")
    if @threads[question - 1].version > 0 { @threads[question - 1].recipients.add(seat) }
  }

  seats.size
}

fn Model.answer(edit self, question: Int) -> Int? {
  if not @is_open(question) { return none }
  @threads[question - 1].version = 1
  @send_answer(@seats_at(question), question, "answer")
}

fn Model.correct(edit self, question: Int) -> Int? {
  if not @is_answered(question) { return none }
  @threads[question - 1].version += 1
  @send_answer(@threads[question - 1].recipients, question, "correction")
}

fn Model.merge(edit self, from: Int, into: Int) -> Int? {
  if from == into or not @is_open(from) or not @exists(into) { return none }
  seats = @seats_at(from)
  for edit entry in @entries {
    if entry.question == from { entry = Entry { ..entry, question: into, is_opener: false } }
  }

  @send_answer(seats, into, "merged {from}")
}

fn Model.keep(edit self, question: Int) -> Refusal? {
  if not @exists(question) { return :no_such_question }
  if @is_open(question) { return :not_answered }
  if @is_standing(question) { return none }
  Thread { dish, is_apart, .. } = @threads[question - 1]
  if is_apart { return :apart }
  if @standing_for(dish) is not none { return :conflict }
  @threads[question - 1].stands_for = [dish]
  none
}

// Returns the number of cooks who were told, or why none was.
fn Model.answer_and_keep(edit self, question: Int) -> (Int?, Refusal?) {
  if not @exists(question) { return (none, :no_such_question) }
  if not @is_open(question) { return (none, :already_answered) }
  Thread { dish, is_apart, .. } = @threads[question - 1]
  if is_apart { return (none, :apart) }
  if @standing_for(dish) is not none { return (none, :conflict) }
  @threads[question - 1].stands_for = [dish]
  (@answer(question), none)
}

fn Model.teach(edit self, from: Int, into: Int) -> Refusal? {
  if not @exists(from) or not @exists(into) { return :no_such_question }
  if from == into { return :same_question }
  if not @is_open(from) { return :already_answered }
  if not @is_standing(into) { return :not_standing }
  Thread { dish, is_apart, .. } = @threads[from - 1]
  if is_apart { return :apart }
  if dish.details != @threads[into - 1].dish.details { return :differs }
  if @standing_for(dish) is some(other) and other != into { return :conflict }
  @threads[into - 1].stands_for.push_unique(dish)
  _ = @merge(from, into)
  none
}

fn Model.drop(edit self, question: Int) -> Refusal? {
  if not @exists(question) { return :no_such_question }
  if not @is_standing(question) { return :not_standing }
  @threads[question - 1].stands_for = []
  none
}

// Each standing question's id, recipients, version and taught dishes, newest first.
fn Model.kept(self) -> List<(Int, Int, Int, List<Text>)> {
  var rows = List<(Int, Int, Int, List<Text>)>()
  for index, thread in reverse @threads {
    if thread.stands_for.is_empty() { continue }
    taught = thread.stands_for[1..].map(dish => Text(dish.text))
    rows.push((index + 1, thread.recipients.size, thread.version, taught))
  }

  rows
}

// Each open question's count, oldest ticket and id.
fn Model.board(self) -> List<(Int, Int, Int)> {
  rows = @open_questions().map(question => {
    tickets = @entries.filter(entry => entry.question == question).map(entry => entry.ticket)
    (Int(@seats_at(question).size), tickets.sorted()[0], question)
  })

  rows.sorted_by(((count, oldest, _)) => (-count, oldest))
}

// ## The comparison

fn describe(notice: Notice) -> Text {
  match notice {
    :answer(id, answer) => "answer {Int(id)} v{answer.version}"
    :correction(id, answer) => "correction {Int(id)} v{answer.version}"
    :merged(merge) => "merged {Int(merge.from)} {Int(merge.into)} v{merge.answer?.version else 0}"
  }
}

fn numbers(place: Place) -> (Int, Int) { (Int(place.ticket), Int(place.question)) }

fn told(change: fn() -> Size fails Refusal) -> Int? {
  change() catch _ { none }
}

fn refusal(change: fn() fails Refusal) -> Refusal? {
  change() catch Refusal(why) { return why }
  none
}

fn kept_rows(broker: Broker) -> List<(Int, Int, Int, List<Text>)> {
  broker.kept(1000).map(row => {
    taught = broker.detail(row.id).taught.map(wording => wording.text.replace("?", ""))
    (Int(row.id), Int(row.recipients), row.version, taught)
  })
}

fn compare(steps: [Step]) {
  var broker = Broker(), model = Model {}
  var cooks = List.filled_by(4, _ => broker.connect())
  text = Frozen.of(Text("An answer."))
  for step in steps {
    newest = model.threads.size
    match step {
      :ask(seat, dish, marks) => {
        asked = "{dish.text}{"?".repeat(marks)}"
        wording = meaning.read(asked) else panic("each dish is a question")
        place = broker.ask(cooks[seat], wording) else panic("each seat has a cook")
        expect model.ask(seat, dish, asked).has(numbers(place))
        expect (place.answer?.version else 0) == model.threads[Int(place.question) - 1].version
      }
      :reject(seat, recent) => {
        ticket = model.tickets - recent
        place = broker.reject(cooks[seat], Ticket(ticket)) catch _ { none }
        expect place.map(numbers) == model.reject(seat, ticket)
      }
      :reconnect(seat) => {
        broker.disconnect(cooks[seat])
        cooks[seat] = broker.connect()
        model.leave(seat)
      }
      :answer(recent) => {
        expect told(() => broker.answer(QuestionId(newest - recent), text))
          == model.answer(newest - recent)
      }
      :correct(recent) => {
        expect told(() => broker.correct(QuestionId(newest - recent), text))
          == model.correct(newest - recent)
      }
      :merge(from, into) => {
        count = told(() => broker.merge(QuestionId(newest - from), QuestionId(newest - into)))
        expect count == model.merge(newest - from, newest - into)
      }
      :keep(recent) => {
        expect refusal(() => broker.keep(broker.record_to_keep(QuestionId(newest - recent))))
          == model.keep(newest - recent)
      }
      :answer_and_keep(recent) => {
        id = QuestionId(newest - recent)
        var count: Int? = none
        why = refusal(() => {
          record = broker.record_to_answer(id, text)
          count = broker.answer(id, text)
          broker.keep(record)
          expect broker.record(id) == record
        })

        expect (count, why) == model.answer_and_keep(newest - recent)
      }
      :teach(from, into) => {
        (open, kept) = (QuestionId(newest - from), QuestionId(newest - into))
        why = refusal(() => {
          if broker.lesson(open, kept) is some(wording) { broker.teach(kept, wording) }
          _ = broker.merge(open, kept)
        })

        expect why == model.teach(newest - from, newest - into)
      }
      :drop(recent) => {
        expect refusal(() => broker.drop(QuestionId(newest - recent)))
          == model.drop(newest - recent)
      }
    }

    expect broker.top(1000).map(row => (Int(row.waiting), Int(row.oldest), Int(row.id)))
      == model.board()
    expect kept_rows(broker) == model.kept()
    for limit in 1..=3 {
      expect broker.top(limit) == broker.top(1000).first_items(limit)
      expect broker.kept(limit) == broker.kept(1000).first_items(limit)
    }

    for seat, cook in cooks {
      expect broker.collect_mail(cook).notices.map(describe) == replace(edit model.mail[seat], [])
    }
  }

  // Nothing outlives the cooks but what's standing.
  for cook in cooks { broker.disconnect(cook) }

  for row in model.kept() { broker.drop(QuestionId(row.0)) }

  expect broker.desk.standing == standing.Book.new()
  expect broker.desk.questions.is_empty() and broker.desk.cooks.is_empty()
}

test "the broker agrees with the model" (steps: List<Step>) { compare(steps) }

fn random_step(edit rng: random.Rng) -> Step {
  seat = Seat(rng.below(4))
  recent = Recent(rng.below(6))
  match rng.below(12) {
    0..=3 => :ask(seat, Dish.all[rng.below(3)], Marks(rng.below(3)))
    4..=6 => :reject(seat, recent)
    7..=8 => :merge(recent, Recent(rng.below(6)))
    9 => :answer(recent)
    10 => :correct(recent)
    else => :reconnect(seat)
  }
}

// Generated lists are mostly too short to reject a merge of a question that was itself rejected.
test "the broker agrees with the model through a long day" {
  var rng = random.new(each(0..100))
  compare(List.filled_by(200, _ => random_step(edit rng)))
}

fn random_standing_step(edit rng: random.Rng) -> Step {
  recent = Recent(rng.below(6))
  match rng.below(17) {
    0..=2 => :ask(Seat(rng.below(4)), Dish.all[rng.below(5)], 0)
    3 => :answer(recent)
    4..=5 => :keep(recent)
    6..=9 => :teach(Recent(rng.below(2)), recent)
    10 => :drop(recent)
    11 => :answer_and_keep(recent)
    else => random_step(edit rng)
  }
}

test "the broker agrees with the model through a long day with standing answers" {
  var rng = random.new(each(0..200))
  compare(List.filled_by(200, _ => random_standing_step(edit rng)))
}
