// The few places where a filler says something. It's still dropped, and the term beside it gets a
// note. So a note can keep two questions apart, but never changes how the rest of one is read.
import ./terms { Note }
import ./tokens
import ./vocabulary

// The phrases that ask what's allowed. "Is it OK not to" asks to leave something undone, while
// "can I not" may ask that or its opposite.
type Permission = is_it_ok | can_i

// The note for a term. `rest` begins with its own words, and `before` has those that come earlier.
pub fn note_for(before: [Text], rest: [Text]) -> Note? {
  if before.last() == tokens.joint { return :after_a }
  if rest[0] != "not" {
    return if asks_for_limit(before, rest) { :limit } else { none }
  }

  match try permission_before_not(before) {
    :is_it_ok => :is_it_ok
    :can_i => :can_i
  }
}

fn permission_before_not(before: [Text]) -> Permission? {
  lead = if before.last() == "to" { before[..before.size - 1] } else { before }
  permission(lead.last_items(2)) else permission(lead.last_items(3))
}

// "How many days can I" asks for the most that's allowed. "How long can I" is in the word lists.
fn asks_for_limit(before: [Text], rest: [Text]) -> Bool {
  before.last_items(2) is ["how", "many" | "much"]
    and vocabulary.is_time_word(rest[0])
    and [2, 3].any(size => permission(rest[1..].first_items(size)) is not none)
}

fn permission(words: [Text]) -> Permission? {
  match words {
    ["is", "it", "ok" | "okay" | "possible"] => :is_it_ok
    ["can", "i" | "we" | "you"] | ["could", "i"] => :can_i
    else => none
  }
}
