// The few places where a filler says something. It's still dropped, and the term beside it gets a
// note. So a note can keep two questions apart, but never changes how the rest of one is read.
import ./terms { Note }
import ./tokens
import ./vocabulary { Permission }

// The note for the term that has the words `own`.
pub fn note_for(before: [Text], own: [Text], after: [Text]) -> Note? {
  if before.last() == tokens.joint { return :after_a }
  if own is ["not"] { return permission_before_not(before).map(note_before_not) }

  // "How long can I" and "how many days can I" ask for the most that's allowed.
  is_duration = is_how_long(own) or is_how_many_days(before, own)
  if is_duration and starts_with_permission(after) { :limit } else { none }
}

fn permission_before_not(before: [Text]) -> Permission? {
  lead = if before.last() == "to" { before[..before.size - 1] } else { before }
  vocabulary.permission(lead.last_items(2)) else vocabulary.permission(lead.last_items(3))
}

table note_before_not(permission: Permission) -> Note {
  :is_it_ok => :is_it_ok
  :can_i    => :can_i
}

// Only these of its synonyms can start a question about a limit.
pub fn is_how_long(words: [Text]) -> Bool {
  words is ["how", "long"] | ["for", "how", "long"] | ["how", "much", "time"]
}

// Any unit of time will do.
fn is_how_many_days(before: [Text], own: [Text]) -> Bool {
  before.last_items(2) is ["how", "many" | "much"] and vocabulary.is_time_word(own[0])
}

fn starts_with_permission(words: [Text]) -> Bool {
  [2, 3].any(size => vocabulary.permission(words.first_items(size)) is not none)
}
