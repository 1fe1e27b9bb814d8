// All that's read from a question, and how that's packed into bytes. One is kept for every ask, and
// a list of Terms is many times larger.
import cursor { Cursor }
import leb128
import ./numbers
import ./prepositions { Preposition }
import ./terms { Kind, Note, Term }

pub data Reading {
  terms: List<Term>,
  prepositions: List<Preposition>,
  // The terms that `TEACH` finds, unless they're just those above.
  respelled: List<Term>?,
}

// Two readings have the same bytes just when they're equal.
pub fn Reading.pack(self) -> List<u8> {
  var out = List<u8>()
  put_terms(edit out, @terms)
  put_int(edit out, @prepositions.size)
  for each in @prepositions {
    cursor.put_length_prefixed(edit out, each.word)
    put_int(edit out, each.temperatures_after)
  }

  if @respelled is some(others) { put_terms(edit out, others) }
  copy out[..]  // This leaves any spare room behind.
}

pub fn unpack(packed: [u8]) -> Reading {
  read_reading(packed) catch _ { panic("these bytes came from Reading.pack") }
}

fn read_reading(packed: [u8]) -> Reading {
  var input = cursor.new(packed), found = List<Preposition>()
  first = read_terms(edit input)
  for _ in 0..read_int(edit input) {
    found.push(Preposition {
      word: read_text(edit input),
      temperatures_after: read_int(edit input),
    })
  }

  respelled = if input.is_at_end() { none } else { some(read_terms(edit input)) }
  Reading { terms: first, prepositions: found, respelled }
}

// ## Terms
// Each starts with a header, which is its kind plus whichever of these bits it has. The commonest
// come first, so that most headers take one byte.

const kind_bits = 15
const has_value = 1 << 4
const is_plural = 1 << 5
const may_be_fluid = 1 << 6
const is_marked_unit = 1 << 7
const has_note = 1 << 8

claim every kind: Kind { Int(kind) <= kind_bits }

fn header_for(term: Term) -> Int {
  var header = Int(term.kind)
  if term.value is not none { header += has_value }
  if term.is_plural { header += is_plural }
  if term.may_be_fluid { header += may_be_fluid }
  if term.is_marked_unit { header += is_marked_unit }
  if term.note is not none { header += has_note }
  header
}

fn put_terms(edit out: List<u8>, all: [Term]) {
  put_int(edit out, all.size)
  for term in all {
    put_int(edit out, header_for(term))
    cursor.put_length_prefixed(edit out, term.name)
    if term.value is some(value) { value.pack_onto(edit out) }
    if term.note is some(note) { put_int(edit out, Int(note)) }
  }
}

fn read_terms(edit input: Cursor) -> List<Term> {
  var all = List<Term>()
  for _ in 0..read_int(edit input) {
    header = read_int(edit input)
    all.push(Term {
      kind: Kind.all[header & kind_bits],
      name: read_text(edit input),
      value: if (header & has_value) != 0 { numbers.unpack(edit input) } else { none },
      is_plural: (header & is_plural) != 0,
      may_be_fluid: (header & may_be_fluid) != 0,
      is_marked_unit: (header & is_marked_unit) != 0,
      note: if (header & has_note) != 0 { Note.all[read_int(edit input)] } else { none },
    })
  }

  all
}

// ## Counts and text

// One that's under 128 takes a byte.
fn put_int(edit out: List<u8>, value: Int) { leb128.put(edit out, u64(value)) }

fn read_int(edit input: Cursor) -> Int { Int(input.varint()) }

fn read_text(edit input: Cursor) -> Text { input.length_prefixed().utf8_lossy() }
