// The folder where standing questions are saved. Each has a file of its own, so a change costs the
// same however many there are. A file is replaced whole, so any damage to one is an error, and
// never just the trace of a crash.
import bytes { Bytes }
import crc
import error
import io
import ./broker { Broker }
import ./desk { Refusal }
import ./meaning { Wording }
import ./question { Answer, QuestionId }
import ./standing { Record }

const extension = ".standing"

// A file is a checksum and then this. It has words and not meanings, since the word lists change.
data Saved { number: Int, wording: Text, taught: List<Text>, version: Int, answer: Text }
Saved is Bytes { is_saved = true }

// Creates the folder if it's missing, and keeps other servers out until the lock is dropped. One
// that's shutting down has gone within the wait.
pub fn lock(folder: Path) -> io.Lock {
  io.make_folders(folder)
  io.lock("{folder}/", 5s)
}

// Saves a question, or removes it if `record` is none.
pub fn write(folder: Path, id: QuestionId, record: Record?) {
  path: Path = "{folder}/{file_name(id)}"
  if record is some(each) { return io.save(path, encode(each)) }

  // A removal succeeds even if the whole folder is away, and the file would come back with it.
  if not io.exists(folder) { fail io.error(folder, :missing) }
  io.remove(path)
}

// Like `write`, but needs no room on the disk if the file is right already.
pub fn put_back(folder: Path, id: QuestionId, record: Record?) {
  path: Path = "{folder}/{file_name(id)}"
  is_right = record is some(each) and io.exists(path) and io.read(path) == encode(each)
  if is_right { io.sync(folder) } else { write(folder, id, record) }
}

// A broker with the folder's standing questions.
pub fn load(folder: Path) -> Broker {
  // The last run may have been killed before it had synced what this one is about to tell cooks.
  io.sync(folder)

  var loaded = Broker()
  for name in io.list_names(folder) {
    if not name.ends_with(extension) { continue }
    path: Path = "{folder}/{name}"
    record = decode(io.read(path)) else fail error.other("{path} is damaged")
    if name != file_name(record.id) { fail error.other("{path} holds another question") }
    restore(edit loaded, record) catch Refusal(why) {
      fail error.other("{path} has a wording that's now refused: {why.name}")
    }
  }

  loaded
}

// `TEACH` may be stricter than it was when a wording was saved. One that's left out stays in the
// file until its question is next saved.
fn restore(edit loaded: Broker, record: Record) {
  loaded.keep(record)
  for wording in record.taught {
    loaded.teach(record.id, wording) catch :differs {
      Log.line("q{Int(record.id)}: left out a taught wording that now differs: {wording.text}")
    }
  }
}

fn file_name(id: QuestionId) -> Text { "q{Int(id)}{extension}" }

fn encode(record: Record) -> List<u8> {
  body = bytes.encode(Saved {
    number: Int(record.id),
    wording: record.wording.text,
    taught: record.taught.map(wording => wording.text),
    version: record.answer.version,
    answer: record.answer.text.value,
  })

  concat([crc.crc32c(0, body).be_bytes(), body])
}

fn decode(file: [u8]) -> Record? {
  checksum = try file.be32(0)
  if checksum != crc.crc32c(0, file[4..]) { return none }
  saved = try bytes.try_decode<Saved>(file[4..])
  var taught = List<Frozen<Wording>>()
  for text in saved.taught { taught.push(try meaning.read(text)) }

  Record {
    id: QuestionId(saved.number),
    wording: try meaning.read(saved.wording),
    taught,
    answer: Answer { version: saved.version, text: Frozen.of(saved.answer) },
  }
}
