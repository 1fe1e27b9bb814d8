// Reads quantities, such as "12-lb", "half a cup" and "2".
import ./numbers { Number, Numeral }
import ./terms { Term }
import ./vocabulary { Unit }

// A bare C is short for both cups and Celsius. Above this, it's an oven and not a measuring cup.
const most_cups = 100

// An amount that was found, and how many tokens it has.
pub data Amount { number: Number, unit: Unit?, size: Size }

// Finds the amount that `words` begins with.
pub fn amount_at(words: [Text]) -> Amount? {
  numeral = numbers.numeral_at(words) else {
    // "A cup" is one cup, but "an egg" is just eggs.
    if words.first() is not some("a" | "an") { return none }
    return with_unit(Number(1), words, 1)
  }

  // "Half a cup" and "3/4 of a cup".
  gap = match words[numeral.size..] {
    ["of", "a" | "an", ..] if numeral.number.is_fraction() => 2
    ["a" | "an", ..] if numeral.number.is_fraction() => 1
    else => 0
  }

  unit_start = numbers.skip_hyphen(words, numeral.size + gap)
  if with_unit(numeral.number, words, unit_start) is some(amount) { return amount }

  // There's no telling whether "a half pound cake" is weighed or counted.
  if vocabulary.phrase_at(words[numeral.size..].first_items(1))?.sense is some(:unit(_)) {
    return none
  }

  Amount { number: numeral.number, unit: none, size: numeral.size }
}

fn with_unit(number: Number, words: [Text], unit_start: Size) -> Amount? {
  phrase = try vocabulary.phrase_at(words[unit_start..])
  :unit(unit) = phrase.sense else return none
  Amount { number, unit, size: unit_start + phrase.size }
}

pub fn Amount.as_written(self) -> Term { term_for(@number, @unit?.name) }

// How many it is of the smallest unit of its kind, so 24 for "2 dozen".
pub fn Amount.in_base_units(self) -> Number { @number.times(@unit?.factor else 1) }

// The same amount in the smallest unit of its kind. Cooks say "oz" for fluid ounces too, so it's a
// weight only if the food is solid.
pub fn Amount.converted(self, is_solid: Bool) -> Term {
  unit = @unit else return @as_written()
  if unit.name == "oz" and not is_solid { return Term { ..@as_written(), may_be_fluid: true } }
  term_for(@in_base_units(), unit.base)
}

fn term_for(value: Number, unit: Text?) -> Term {
  match unit {
    some("c") if value.is_over(most_cups) => Term { kind: :amount, name: "celsius", value }
    some(name) => Term { kind: :amount, name, value }
    none => Term { kind: :number, name: "", value }
  }
}
