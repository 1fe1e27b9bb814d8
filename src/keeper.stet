// Makes the experts' changes. One to a standing question is checked, then saved, and only then
// made, so nobody hears of a change that a crash could lose.
//
// Those changes take turns, so nothing that was checked can change during a save, except that cooks
// may leave. Cooks never wait for a save, and nor do experts who are busy with other questions.
import cores
import semaphore
import tasks
import ./broker { Hub }
import ./desk { Refusal }
import ./question { QuestionId }
import ./shelf
import ./standing { Record }

const repair_interval = 1s

pub shared port Turns = semaphore.Semaphore

pub shared port Saves = Progress { is_subject, set_subject, unsure_question, set_unsure_question }

pub type Progress {
  // The question that the latest turn was about, which needn't be standing.
  subject: QuestionId? = none,
  // The one question whose file may not hold its record.
  unsure: QuestionId? = none,
}

pub fn Progress.new() -> Progress { Progress {} }

fn Progress.is_subject(self, id: QuestionId) -> Bool { @subject == id }

fn Progress.set_subject(edit self, id: QuestionId) { @subject = id }

fn Progress.unsure_question(self) -> QuestionId? { @unsure }

fn Progress.set_unsure_question(edit self, id: QuestionId?) { @unsure = id }

// ## Changes

pub fn answer(id: QuestionId, text: Frozen<Text>) -> Size fails Refusal {
  if can_skip_turn([id]) { return Hub.answer(id, text) }
  in_turn(id, () => Hub.answer(id, text))
}

pub fn merge(from: QuestionId, into: QuestionId) -> Size fails Refusal {
  if can_skip_turn([from, into]) { return Hub.merge(from, into) }
  in_turn(from, () => Hub.merge(from, into))
}

pub fn correct(folder: Path?, id: QuestionId, text: Frozen<Text>) -> Size fails Refusal {
  claim before Hub.correct(_, _) {
    last Hub.record(id) returned none or save(folder, id, _) returned _
  }

  // A correction has to be saved only if its question is standing.
  if can_skip_turn([id]) and Hub.record(id) is none { return Hub.correct(id, text) }
  in_turn(id, () => {
    if Hub.record(id) is some(record) {
      save(folder, id, Record { ..record, answer: record.answer.corrected(text) })
    }

    Hub.correct(id, text)
  })
}

pub fn keep(folder: Path?, id: QuestionId) fails Refusal {
  claim before Hub.keep(record) { save(folder, id, record) returned _ }
  claim if succeeds {
    last Hub.record_to_keep(id) returned record and Hub.keep(record) returned _
  }

  in_turn(id, () => {
    record = Hub.record_to_keep(id)
    save(folder, id, record)
    Hub.keep(record)
  })
}

// The answer is given only once it's saved, so a refusal leaves the question open.
pub fn answer_and_keep(folder: Path?, id: QuestionId, text: Frozen<Text>) -> Size fails Refusal {
  // No cook hears of an answer that hasn't been saved.
  claim before Hub.answer(answered, given) {
    answered == id
      and given == text
      and last Hub.record_to_answer(id, text) returned record
      and save(folder, id, record) returned _
  }

  claim before Hub.keep(record) { save(folder, id, record) returned _ and Hub.answer called }

  // It's been kept, whatever its cooks did meanwhile.
  claim if succeeds {
    last Hub.record_to_answer(id, text) returned record and Hub.keep(record) returned _
  }

  in_turn(id, () => {
    record = Hub.record_to_answer(id, text)
    save(folder, id, record)

    // All of its cooks may have left during the save, and then keeping it brings it back.
    told = Hub.answer(id, text) catch :no_such_question { 0 }
    Hub.keep(record)
    told
  })
}

pub fn teach(folder: Path?, from: QuestionId, into: QuestionId) -> Size fails Refusal {
  claim before Hub.teach(_, _) { save(folder, into, _) returned _ }
  claim before Hub.merge(_, _) { Hub.lesson(from, into) returned none or Hub.teach returned _ }

  in_turn(from, () => {
    if Hub.lesson(from, into) is some(wording) {
      record = Hub.record(into) else panic("only a standing question has a lesson")
      save(folder, into, Record { ..record, taught: record.taught + [wording] })
      Hub.teach(into, wording)
    }

    // All of its cooks may have left during the save.
    Hub.merge(from, into) catch :no_such_question { 0 }
  })
}

pub fn drop(folder: Path?, id: QuestionId) fails Refusal {
  claim before Hub.drop(_) {
    Hub.record(id) returned none or save(folder, id, none) returned _
  }

  in_turn(id, () => {
    if Hub.record(id) is not none { save(folder, id, none) }
    Hub.drop(id)
  })
}

// ## Turns

// Whether a change that saves nothing can be made to these questions at once, even during a save.
//
// A turn relies only on its subject and on the records of standing questions, and such a change
// alters no record. So it can't undo what a turn has checked, unless it's to the subject. No turn
// can begin before the change is made, as long as the caller doesn't wait in between.
fn can_skip_turn(questions: [QuestionId]) -> Bool { not questions.any(id => Saves.is_subject(id)) }

fn in_turn<R>(subject: QuestionId, change: fn() -> R fails Refusal) -> R fails Refusal {
  semaphore.with_permit(Turns, () => {
    Saves.set_subject(subject)
    change()
  }) catch tasks.CancelReason(_) {
    fail Refusal.not_saved
  }
}

// ## Saving

// Saves what a question's record is about to be. With no folder, nothing is saved.
fn save(folder: Path?, id: QuestionId, record: Record?) fails Refusal {
  claim if succeeds and folder is not none {
    shelf.write(_, id, record) returned _ or Hub.record(id) returned record
  }

  path = folder else return
  if record == Hub.record(id) and Saves.unsure_question() != id { return }
  {
    undo_failed_save(path)
    Saves.set_unsure_question(id)
    cores.without_blocking(() => shelf.write(path, id, record))
    Saves.set_unsure_question(none)
  } catch e {
    Log.line("couldn't save: {e}")
    undo_failed_save(path) catch _ {}  // It's tried again until it works.
    fail Refusal.not_saved
  }
}

// A save can fail after it has changed its file. Nothing else is saved until that's put back, or
// the folder could come to hold two questions that conflict.
fn undo_failed_save(folder: Path) {
  id = Saves.unsure_question() else return
  record = Hub.record(id)
  as_cleanup(() => cores.without_blocking(() => shelf.put_back(folder, id, record)))
  Saves.set_unsure_question(none)
}

// Puts the folder right once the disk works again, even if no expert makes another change.
pub fn run_repairs(folder: Path?) {
  path = folder else return
  while tasks.sleep(repair_interval) is :woke {
    id = Saves.unsure_question() else continue
    in_turn(id, () => undo_failed_save(path) catch _ {}) catch Refusal(_) { return }
  }
}
