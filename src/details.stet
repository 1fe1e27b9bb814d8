// Compares just the details of two questions: their listed ingredients, quantities and negations.
// An expert may teach one wording to another only if these agree.
must only panic explicitly

import ./meaning { Meaning }
import ./terms { Term }
import ./tokens

pub spec fn are_alike(one: Meaning, other: Meaning) -> Bool { one == other or agree(one, other) }

pub fn agree(one: Meaning, other: Meaning) -> Bool {
  (ours, theirs) = (one.terms_for_teach(), other.terms_for_teach())

  // Other words can make "16 oz" unclear in just one of them, as "take" does.
  is_solid = meaning.is_solid(ours) or meaning.is_solid(theirs)
  (left, right) = (find(ours, is_solid), find(theirs, is_solid))
  if is_ordered(left) or (starts_with_count(left) and starts_with_count(right)) {
    left == right
  } else {
    in_any_order(left) == in_any_order(right)
  }
}

fn find(all: [Term], is_solid: Bool) -> List<Term> {
  all.filter_map(term => match term.kind {
    :ingredient | :number | :negation => term
    :amount => Term { ..term, may_be_fluid: term.may_be_fluid and not is_solid }
    :word | :comparison => quantity_mark(term)
    :topic | :action | :state | :common | :link => none
  })
}

// These aren't read with the number that they change, but -18°C isn't 18°C, 9" isn't 9, and 5,5 kg
// isn't 5,5 lb.
fn quantity_mark(term: Term) -> Term? {
  if term.name == "minus" { return Term { kind: :word, name: tokens.minus } }
  is_mark = term.name == tokens.minus or term.name[..] is "'" | "\"" | ".#"
  if is_mark or term.is_marked_unit { term } else { none }
}

fn is_ordered(found: [Term]) -> Bool {
  found.count(term => term.kind is :ingredient) > 1
    or found.count(term => term.kind is :amount | :number) > 1
    or found.any(term => term.kind is :negation)
}

// After a bare number, only the plural tells "4 eggs" from "a 4 egg cake".
fn starts_with_count(found: [Term]) -> Bool { found.first()?.kind == :number }

// A plural is only marked after a quantity, so it's part of the order.
fn in_any_order(found: [Term]) -> List<Term> {
  singular = found.map(term => Term { ..term, is_plural: false })
  singular.sorted_by(term => (Int(term.kind), term.name[..]))
}
