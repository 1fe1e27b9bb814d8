// Reads numbers exactly, whether they're written as 1.5, 1 1/2 or one and a half.
import cursor { Cursor }
import leb128
import unicode
import ./tokens

// It's in lowest terms, so equal numbers are equal values.
pub type Number { top: Int, bottom: Int } where top >= 0 and bottom > 0

// A number that was found, and how many tokens it has.
pub data Numeral { number: Number, size: Size }

// A longer numeral isn't read as a number, so it only matches its own spelling.
const max_digits = 9

pub fn Number.new(top: Int, bottom: Int = 1) -> Number {
  // Nothing is rounded.
  claim result.top * bottom == top * result.bottom

  divisor = top.gcd(bottom)
  Number { top: top / divisor, bottom: bottom / divisor }
}

pub fn Number.times(self, factor: Int) -> Number {
  claim result.top * @bottom == @top * factor * result.bottom

  Number(@top * factor, @bottom)
}

pub fn Number.is_fraction(self) -> Bool { @top < @bottom }

pub fn Number.is_over(self, limit: Int) -> Bool { @top > limit * @bottom }

pub Number is Shown {
  fn text(self) -> Text {
    if @bottom == 1 { "{@top}" } else { "{@top}/{@bottom}" }
  }
}

pub fn Number.pack_onto(self, edit out: List<u8>) {
  leb128.put(edit out, u64(@top))
  leb128.put(edit out, u64(@bottom))
}

pub fn unpack(edit input: Cursor) -> Number {
  Number { top: Int(input.varint()), bottom: Int(input.varint()) }
}

// Finds the longest number that `words` begins with.
pub fn numeral_at(words: [Text]) -> Numeral? {
  // "A third egg" may be egg number three.
  if words is ["a", "third", ..] and words.get(2) != "of" { return none }
  if fraction_at(words) is some(fraction) { return fraction }
  if decimal(try words.first()) is some(number) { return Numeral { number, size: 1 } }

  (whole, whole_size) = try whole_at(words)
  has_and = words.get(whole_size) == "and"
  fraction_start = whole_size + if has_and { 1 } else { 0 }

  // Without "and", "two half cups" is two of them, and not two and a half.
  if fraction_at(words[fraction_start..]) is some(fraction)
      and (has_and or (is_in_digits(words[0]) and is_in_digits(words[fraction_start]))) {
    Number { top, bottom } = fraction.number
    number = Number(whole * bottom + top, bottom)
    return Numeral { number, size: fraction_start + fraction.size }
  }

  Numeral { number: Number(whole), size: whole_size }
}

pub fn is_numeral(word: Str) -> Bool { is_in_digits(word) or number_words.has(word) }

// For `TEACH`, this also includes the numbers that matching takes for words.
pub fn may_be_number(word: Str) -> Bool {
  is_numeral(word)
    or word.chars.all(char => unicode.is_digit(char))
    or unread_number_words.has(word.trim_suffix("s"))
}

fn is_in_digits(word: Str) -> Bool { word.bytes.any(byte => byte.is_digit()) }

// Where the next word is, past any hyphen.
pub fn skip_hyphen(words: [Text], at: Size) -> Size {
  if words.get(at) == tokens.hyphen { at + 1 } else { at }
}

fn whole_at(words: [Text]) -> (Int, Size)? {
  first = try words.first()
  if digits(first) is some(whole) { return (whole, 1) }
  if small_numbers.find(first) is some(whole) { return (whole, 1) }

  tens = 20 + 10 * try multiples_of_ten.find(first)
  at = skip_hyphen(words, 1)
  if words.get(at) is some(next) and small_numbers.find(next) is some(ones) and 1 <= ones <= 9 {
    // "Twenty one-pound hams" may be twenty of them.
    if at == 1 and words.get(2) == tokens.hyphen { return none }
    return (tens + ones, at + 1)
  }

  (tens, 1)
}

fn fraction_at(words: [Text]) -> Numeral? {
  first = try words.first()
  at = skip_hyphen(words, 1)
  (number, size) = match (first[..], words.get(at) else "") {
    ("half", _) => (Number(1, 2), 1)
    ("quarter", _) => (Number(1, 4), 1)
    ("a" | "one", "half") => (Number(1, 2), at + 1)
    ("a" | "one", "third") => (Number(1, 3), at + 1)
    ("a" | "one", "quarter") => (Number(1, 4), at + 1)
    ("two", "thirds") => (Number(2, 3), at + 1)
    ("three", "quarters") => (Number(3, 4), at + 1)
    else => (try slashed(first), 1)
  }

  Numeral { number, size }
}

// Only a fraction that a recipe would use counts, since 80/20 beef and 16/20 shrimp aren't sums.
fn slashed(word: Str) -> Number? {
  (above, below) = word.cut('/')
  top = try digits(above)
  bottom = try digits(try below)
  if top < bottom <= 16 and top.gcd(bottom) == 1 { Number(top, bottom) } else { none }
}

fn decimal(word: Str) -> Number? {
  (before, after) = word.cut('.')
  places = try after
  whole = if before.is_empty() { 0 } else { try digits(before) }

  // In much of Europe, 1.500 is fifteen hundred.
  if (whole > 0 and places.size == 3) or before.size + places.size > max_digits { return none }
  scale = 10.pow(places.size)
  Number(whole * scale + Int(try places.parse_digits(10)), scale)
}

// A leading zero makes it a name, as in 00 flour.
fn digits(word: Str) -> Int? {
  if word.size > max_digits or (word.size > 1 and word.starts_with("0")) { return none }
  Int(try word.parse_digits(10))
}

const small_numbers: List<Text> = """
  zero one two three four five six seven eight nine ten eleven twelve thirteen fourteen fifteen
  sixteen seventeen eighteen nineteen
  """.words()
  .map(word => Text(word))

const multiples_of_ten: List<Text> = [
  "twenty", "thirty", "forty", "fifty", "sixty", "seventy", "eighty", "ninety",
]

const number_words: Set<Text> =
  Set.of(small_numbers + multiples_of_ten + ["half", "third", "quarter"])

// `TEACH` takes these for numbers too, with or without an "s".
const unread_number_words: List<Text> = [
  "couple", "hundred", "thousand", "million", "halve", "third", "quarter", "fourth", "fifth",
  "sixth", "eighth", "tenth", "sixteenth",
]
