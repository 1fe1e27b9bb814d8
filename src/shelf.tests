import system { FakeDisk }

with Fs, Disk, FileInfo, FileControl = FakeDisk.new()

fn read(text: Str) -> Frozen<Wording> { meaning.read(text) else panic("no question") }

fn standing_question(number: Int, wording: Str, taught: [Str] = []) -> Record {
  Record {
    id: QuestionId(number),
    wording: read(wording),
    taught: taught.map(read),
    answer: Answer { version: 3, text: Frozen.of(Text("Below 4°C.")) },
  }
}

fn save_all(all: [Record]) {
  io.make_folders("data")
  for record in all { write("data", record.id, record) }
}

fn load_error() -> Text {
  _ = load("data") catch e { return "{e}" }
  ""
}

test "what's saved is loaded as it was, and new questions are numbered above it" {
  all = [
    standing_question(10, "How do I thaw a turkey?", ["unthaw turkey", "de-ice turkey"]),
    standing_question(9, "thaw ham"),
  ]
  save_all(all + [standing_question(2, "thaw duck")])
  write("data", QuestionId(2), none)
  io.save("data/notes.txt", "Other files are left alone.")

  var loaded = load("data")
  expect loaded.kept(10).map(row => loaded.record(row.id) else panic("it's listed")) == all
  cook = loaded.connect()
  expect loaded.ask(cook, read("Unthaw turkey, please"))?.question == QuestionId(10)
  expect loaded.ask(cook, read("thaw duck"))?.question == QuestionId(11)
}

test "a file with any byte changed, or cut short anywhere, is damaged" {
  save_all([standing_question(1, "thaw turkey", ["unthaw turkey"])])
  whole = io.read("data/q1.standing")
  for at in 0..whole.size {
    var changed = copy whole
    changed[at] ^= 1
    for contents in [changed, copy whole[..at]] {
      io.save("data/q1.standing", contents)
      expect load_error().ends_with("is damaged")
    }
  }
}

test "a file under another question's name isn't loaded" {
  save_all([standing_question(1, "thaw turkey")])
  io.rename("data/q1.standing", "data/q2.standing")
  expect load_error().ends_with("holds another question")
}

// Only a change to the word lists, or a mix of two folders, could leave these.
test "saved wordings can't lead to two questions" {
  second = each(
    standing_question(2, "defrost turkey"),
    standing_question(2, "roast turkey", ["defrost turkey"]),
  )
  save_all([standing_question(1, "thaw turkey"), second])
  expect load_error().ends_with("conflict")
}

test "a saved wording that differs from its question is left out, and the rest is loaded" {
  save_all([standing_question(1, "thaw ham", ["unthaw ham", "thaw gammon", "de-ice ham"])])
  var loaded = load("data")
  expect loaded.record(QuestionId(1))
    == standing_question(1, "thaw ham", ["unthaw ham", "de-ice ham"])
  expect loaded.ask(loaded.connect(), read("thaw gammon"))?.question == QuestionId(2)
}

test "a wording that's left out doesn't conflict with a question that has it now" {
  (was, now) = each((1, 2), (2, 1))
  save_all([
    standing_question(was, "thaw ham", ["thaw gammon"]),
    standing_question(now, "thaw gammon"),
  ])
  var loaded = load("data")
  expect loaded.ask(loaded.connect(), read("thaw gammon"))?.question == QuestionId(now)
}
