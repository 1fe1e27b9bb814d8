// Reads numbers exactly, whether they're written as 1.5, 1 1/2 or one and a half.

// It's in lowest terms, so equal numbers are equal values.
pub type Number { top: Int, bottom: Int } where top >= 0 and bottom > 0

// A number that was found, and how many tokens it has.
pub data Numeral { number: Number, size: Size }

// A longer numeral isn't read as a number, so it only matches its own spelling.
const max_digits = 9

pub fn Number.new(top: Int, bottom: Int = 1) -> Number {
  divisor = top.gcd(bottom)
  Number { top: top / divisor, bottom: bottom / divisor }
}

pub fn Number.times(self, factor: Int) -> Number { Number(@top * factor, @bottom) }

pub fn Number.is_fraction(self) -> Bool { @top < @bottom }

pub Number is Shown {
  fn text(self) -> Text {
    if @bottom == 1 { "{@top}" } else { "{@top}/{@bottom}" }
  }
}

// Finds the longest number that `words` begins with.
pub fn numeral_at(words: [Text]) -> Numeral? {
  if fraction_at(words) is some(fraction) { return fraction }
  if decimal(try words.first()) is some(number) { return Numeral { number, size: 1 } }

  (whole, whole_size) = try whole_at(words)
  has_and = words.get(whole_size) == "and"
  fraction_start = whole_size + if has_and { 1 } else { 0 }

  // Without "and", "two half cups" is two of them, and not two and a half.
  if fraction_at(words[fraction_start..]) is some(fraction)
      and (has_and or (is_in_digits(words[0]) and is_in_digits(words[fraction_start]))) {
    Number { top, bottom } = fraction.number
    number = Number(whole * bottom + top, bottom)
    return Numeral { number, size: fraction_start + fraction.size }
  }

  Numeral { number: Number(whole), size: whole_size }
}

pub fn is_in_digits(word: Str) -> Bool { word.bytes.any(byte => byte.is_digit()) }

fn whole_at(words: [Text]) -> (Int, Size)? {
  first = try words.first()
  if digits(first) is some(whole) { return (whole, 1) }
  if small_numbers.find(first) is some(whole) { return (whole, 1) }

  tens = 20 + 10 * try multiples_of_ten.find(first)
  if words.get(1) is some(next) and small_numbers.find(next) is some(ones) and 1 <= ones <= 9 {
    return (tens + ones, 2)
  }

  (tens, 1)
}

fn fraction_at(words: [Text]) -> Numeral? {
  match words {
    ["half", ..] => Numeral { number: Number(1, 2), size: 1 }
    ["quarter", ..] => Numeral { number: Number(1, 4), size: 1 }
    ["a" | "one", "half", ..] => Numeral { number: Number(1, 2), size: 2 }
    ["a" | "one", "third", ..] => Numeral { number: Number(1, 3), size: 2 }
    ["a" | "one", "quarter", ..] => Numeral { number: Number(1, 4), size: 2 }
    ["two", "thirds", ..] => Numeral { number: Number(2, 3), size: 2 }
    ["three", "quarters", ..] => Numeral { number: Number(3, 4), size: 2 }
    else => Numeral { number: try slashed(try words.first()), size: 1 }
  }
}

// Only a fraction that a recipe would use counts, since 80/20 beef and 16/20 shrimp aren't sums.
fn slashed(word: Str) -> Number? {
  (above, below) = word.cut('/')
  top = try digits(above)
  bottom = try digits(try below)
  if top < bottom <= 16 and top.gcd(bottom) == 1 { Number(top, bottom) } else { none }
}

fn decimal(word: Str) -> Number? {
  (before, after) = word.cut('.')
  places = try after
  whole = if before.is_empty() { 0 } else { try digits(before) }

  // In much of Europe, 1.500 is fifteen hundred.
  if (whole > 0 and places.size == 3) or before.size + places.size > max_digits { return none }
  scale = 10.pow(places.size)
  Number(whole * scale + Int(try places.parse_digits(10)), scale)
}

// A leading zero makes it a name, as in 00 flour.
fn digits(word: Str) -> Int? {
  if word.size > max_digits or (word.size > 1 and word.starts_with("0")) { return none }
  Int(try word.parse_digits(10))
}

const small_numbers: List<Text> = """
  zero one two three four five six seven eight nine ten eleven twelve thirteen fourteen fifteen
  sixteen seventeen eighteen nineteen
  """.words()
  .map(word => Text(word))

const multiples_of_ten: List<Text> = [
  "twenty", "thirty", "forty", "fifty", "sixty", "seventy", "eighty", "ninety",
]
