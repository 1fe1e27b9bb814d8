// Splits text into lower-case words, numbers and symbols. A character is dropped only where it
// can't change the meaning, so "-18" isn't "18", and an emoji or a "%" is a token like any other.
import unicode
import ./numbers

// Stands for any punctuation that only separates words.
pub const pause = ","

// A hyphen after a number or "no". It tells "two three-pound hams" from "two-three pound hams", and
// "no-egg noodles" from "no egg noodles".
pub const hyphen = "-#"

// A hyphen that's typed against the front of a number. Any other dash there may be just a pause.
pub const minus = "\u{2212}"

// Follows an "a" that's typed against a digit, as in "A2 milk".
pub const joint = "a#"

const unit_mark = "unit#"

// A token that can only be read as this unit. `split` never gives one, but respelling does.
pub fn mark_unit(name: Str) -> Text { "{unit_mark}{name}" }

pub fn marked_unit(token: Str) -> Str? { token.strip_prefix(unit_mark) }

pub fn split(text: Str) -> List<Text> {
  chars = unicode.nfc(text).char_list().map(plain_form)
  var tokens = List<Text>(), start = 0
  while start < chars.size {
    end = token_end(chars, start)
    if token_at(chars, start, end, tokens.last() else "") is some(token) { tokens.push(token) }
    if chars[start..end] is ['a' | 'A'] and is_digit_at(chars, end) { tokens.push(joint) }
    start = end
  }

  tokens
}

// Phones and word processors replace these as people type.
table plain_form(char: Char) -> Char {
  '‘' or '’' => '\''
  '“' or '”' => '"'
  '‑' or '–' => '-'
  '\u{2044}' => '/'
  else       => char
}

fn token_end(chars: [Char], start: Int) -> Int {
  var end = start + 1
  if is_letter_at(chars, start) {
    while is_letter_at(chars, end) or (chars.get(end) == '\'' and is_letter_at(chars, end + 1)) {
      end += 1
    }
  } else if starts_number(chars, start) {
    while is_digit_at(chars, end)
        or (chars.get(end) is some('.' | ',' | '/') and is_digit_at(chars, end + 1)) {
      end += 1
    }
  }

  end
}

fn token_at(chars: [Char], start: Int, end: Int, previous: Str) -> Text? {
  text = text_of(chars[start..end])
  if starts_number(chars, start) { return text }

  // In a recipe, T is a tablespoon and t is a teaspoon.
  if is_letter_at(chars, start) {
    return if text == "T" { text } else { unicode.lower(text) }
  }

  match chars[start] {
    char if char.is_space() => none

    // A token of its own, so that "1½" isn't read as "11/2".
    char if is_fraction(char) => unicode.nfkd(text).replace("\u{2044}", "/")

    // After a number, these are feet and inches. So are two apostrophes.
    '\'' | '"' => if numbers.is_numeral(previous) or previous == "'" { text } else { none }

    // A minus sign, a range or a dash before a number, a hyphen, or any other dash.
    '-' if is_minus(chars, start) => minus
    '-' | '—' if is_before_number(chars, end) => "-"
    '-' if start > 0 and not chars[start - 1].is_space() and is_letter_at(chars, end) => {
      // "One-and-a-half" and "half-a-cup" can only be read one way.
      is_after_number =
        numbers.is_numeral(previous) and word_at(chars, end)[..] is not "and" | "a" | "an"
      if is_after_number or previous == "no" { hyphen } else { none }
    }

    // This may be part of the number, as in a ratio of 2:1, so it's marked to tell it from a pause.
    '.' | ',' | ':' if is_digit_at(chars, end) => "{text}#"
    '-' | '—' | '.' | ',' | ':' | ';' | '?' | '!' | '(' | ')' | '…' => pause
    else => text
  }
}

fn text_of(chars: [Char]) -> Text {
  var text = ""
  for char in chars { text.push_char(char) }

  text
}

// In "use.5 cups", there's no telling whether the point belongs to the number.
fn starts_number(chars: [Char], at: Int) -> Bool {
  is_after_gap = at == 0 or chars[at - 1].is_space() or chars[at - 1] is '(' | '-' | '—'
  is_digit_at(chars, at) or (is_after_gap and chars[at] == '.' and is_digit_at(chars, at + 1))
}

fn is_minus(chars: [Char], at: Int) -> Bool {
  is_after_gap = at == 0 or chars[at - 1].is_space() or chars[at - 1] == '('
  if not is_after_gap or at + 1 == chars.size { return false }
  is_numeral_at(chars, at + 1) or numbers.is_numeral(word_at(chars, at + 1))
}

fn word_at(chars: [Char], start: Int) -> Text {
  text_of(chars[start..token_end(chars, start)]).lower_ascii()
}

fn is_before_number(chars: [Char], at: Int) -> Bool {
  next = chars[at..].find_where(char => not char.is_space() and char != '.') else return false
  is_numeral_at(chars, at + next)
}

fn is_letter_at(chars: [Char], at: Int) -> Bool {
  chars.get(at) is some(char) and unicode.is_letter(char)
}

fn is_digit_at(chars: [Char], at: Int) -> Bool { chars.get(at) is some('0'..='9') }

fn is_numeral_at(chars: [Char], at: Int) -> Bool {
  is_digit_at(chars, at) or (chars.get(at) is some(char) and is_fraction(char))
}

fn is_fraction(char: Char) -> Bool { char is '¼'..='¾' | '⅐'..='⅞' }
