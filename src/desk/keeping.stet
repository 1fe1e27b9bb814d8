// Experts keeping, teaching and dropping standing questions.
part of desk

// Returns none unless the question is standing.
pub fn Desk.record(self, id: QuestionId) -> Record? {
  entry = try @standing.entries.get(id)
  Record { id, wording: entry.wording, taught: entry.taught, answer: try @questions[id].answer }
}

// What a question's record would be if it were kept.
pub fn Desk.record_to_keep(self, id: QuestionId) -> Record fails Refusal {
  if @record(id) is some(record) { return record }
  question = @questions.get(id) else fail Refusal.no_such_question
  @first_record(id, question, question.answer else fail Refusal.not_answered)
}

// What an open question's record would be if it were given this answer and kept.
pub fn Desk.record_to_answer(self, id: QuestionId, text: Frozen<Text>) -> Record fails Refusal {
  question = @questions.get(id) else fail Refusal.no_such_question
  if not question.is_open() { fail Refusal.already_answered }
  @first_record(id, question, Answer { version: 1, text })
}

fn Desk.first_record(self, id: QuestionId, question: Question, answer: Answer) -> Record
    fails Refusal {
  if question.is_apart { fail Refusal.apart }
  if @standing.find(question.wording.meaning) is not none { fail Refusal.conflict }
  Record { id, wording: question.wording, taught: [], answer }
}

// Makes an answered question standing, so that it outlasts its cooks and answers later ones. If it
// has been forgotten since its record was made, it's brought back, with nothing taught.
pub fn Desk.keep(edit self, record: Record) fails Refusal {
  claim if succeeds {
    @standing.has(record.id) and standing.keeps_others(old @standing, @standing, record.id)
  }

  claim if fails { identical(self, old self) }

  if @standing.has(record.id) { return }
  if @questions.has(record.id) {
    return @standing.add(record.id, @record_to_keep(record.id).wording)
  }

  if @standing.find(record.wording.meaning) is not none { fail Refusal.conflict }
  var question = Question(record.wording, false)
  question.set_answer(record.answer)
  @questions[record.id] = question
  @last_question = max(@last_question, Int(record.id))
  @standing.add(record.id, record.wording)
}

// The wording that `into` would learn if `from` were taught to it, or none if it has one that reads
// the same.
pub fn Desk.lesson(self, from: QuestionId, into: QuestionId) -> Frozen<Wording>? fails Refusal {
  @check_merge(from, into)
  if not @standing.has(into) { fail Refusal.not_standing }
  if @questions[from].is_apart { fail Refusal.apart }
  wording = @questions[from].wording
  if @can_learn(into, wording) { wording } else { none }
}

// Leads later asks that read as `wording` does to a standing question.
pub fn Desk.teach(edit self, id: QuestionId, wording: Frozen<Wording>) fails Refusal {
  claim if succeeds {
    @standing.leads_to(wording.meaning, id) and standing.keeps_others(old @standing, @standing, id)
  }

  claim if fails { identical(self, old self) }

  if @can_learn(id, wording) { @standing.teach(id, wording) }
}

// Returns false if the question already has a wording that reads the same.
fn Desk.can_learn(self, id: QuestionId, wording: Frozen<Wording>) -> Bool fails Refusal {
  entry = @standing.entries.get(id) else fail Refusal.not_standing
  if not details.agree(wording.meaning, entry.wording.meaning) { fail Refusal.differs }
  known_to = @standing.find(wording.meaning) else return true
  if known_to != id { fail Refusal.conflict }
  false
}

// Makes a standing question an ordinary answered one. Its cooks still get its corrections.
pub fn Desk.drop(edit self, id: QuestionId) fails Refusal {
  claim succeeds == (old @standing).has(id)
  claim not @standing.has(id) and standing.keeps_others(old @standing, @standing, id)
  claim if fails { identical(self, old self) }

  if not @questions.has(id) { fail Refusal.no_such_question }
  if not @standing.has(id) { fail Refusal.not_standing }
  @standing.remove(id)
  if @questions[id].followers.is_empty() { @questions.swap_remove(id) }
}
