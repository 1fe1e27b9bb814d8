// The parts of a question that carry its meaning, and which differences in their order matter.
import ./numbers { Number }
import ./tokens
import ./vocabulary

pub type Kind =
  | topic   // what the cook wants to know, such as "how long"
  | action  // something that's done to food
  | state   // a condition that food is in, such as "frozen"
  | ingredient
  | amount      // a number with a unit
  | number      // a number without one
  | comparison  // a word such as "under", which bounds an amount or is measured by one
  | negation
  | common  // a word such as "with" or "use", which is never part of a food's name
  | word    // anything else. It may be an ingredient that isn't in the lists.
  | link    // a pause or a word such as "in", which only matters between two things

// What a filler beside a term says about it.
pub type Note =
  | after_a   // the number in "A2 milk"
  | limit     // the "how long" in "how long can I", or the "days" in "how many days can I"
  | is_it_ok  // the "not" in "is it OK not to"
  | can_i     // the "not" in "can I not"

// All the synonyms of a term are equal.
pub data Term {
  kind: Kind,
  // The first spelling of a listed phrase or unit, or else a token as it was typed. An amount is
  // named by its unit, and a number that has a value has no name.
  name: Text,
  // Only an amount or a number has one, and not if it could be read two ways, as 1,000 could.
  value: Number? = none,
  // It's only set where a plural counts.
  is_plural: Bool = false,
  // It's an amount in ounces, of something that may be poured.
  may_be_fluid: Bool = false,
  // It's a word that `TEACH` takes for a unit, as it does the "kg" in "5,5 kg".
  is_marked_unit: Bool = false,
  note: Note? = none,
}

pub spec fn without_links(terms: [Term]) -> [Term] { terms.filter(term => term.kind is not :link) }

spec fn is_food(term: Term) -> Bool { term.kind is :ingredient | :word }

// Puts terms in a standard form, so that lists that ask the same thing become equal.
pub fn arrange(terms: [Term]) -> List<Term> {
  // **Details.** Nothing but a link is ever dropped, and nothing is added.
  claim is_permutation(without_links(result), without_links(terms))

  // **Negations.** In a question with a negation, every term stays in its order.
  claim if terms.any(term => term.kind is :negation) {
    without_links(result) == without_links(terms)
  }

  // **Quantities.** So it does if an amount or an ingredient could be taken for another's.
  claim if without_links(terms).count(is_food) > 1
      or without_links(terms).count(term => term.kind is :amount) > 1
      or terms.any(term => term.kind is :number | :comparison) {
    without_links(result) == without_links(terms)
  }

  // And so it does if a lone amount could measure more than one thing.
  claim if terms.any(is_time_or_temperature)
      or (terms.any(asks_how_much) and terms.any(term => term.kind is :amount)) {
    without_links(result) == without_links(terms)
  }

  var kept = without_idle_links(terms)
  if has_unclear_amount(terms) or not can_reorder(kept) { return kept }
  kept.sort_by(term => Int(term.kind))
  kept
}

fn without_idle_links(terms: [Term]) -> List<Term> {
  claim without_links(result) == without_links(terms)

  var kept = List<Term>(), links = List<Term>()
  for term in terms {
    invariant without_links(links).size == 0

    if term.kind is :link {
      links.push(term)
      continue
    }

    if links.any(link => link_matters(kept, link.name, term.kind)) { kept.extend(links) }
    links.clear()
    kept.push(term)
  }

  kept
}

// "Fry in butter" isn't "fry butter", but "how long to fry" is "how long do I fry". A link also
// says where a number or a negation stops, as in "for 12, roast turkey" and "no, bake it".
fn link_matters(earlier: [Term], link: Str, after: Kind) -> Bool {
  is_weak = match link {
    "for" | "at" => true
    "to" => after is not :amount | :number
    else => link == tokens.pause and not earlier.any(term => term.kind is :negation)
  }

  before = earlier.last()?.kind else return not is_weak
  not is_weak or before is :number or (before is not :topic and after is not :topic | :action)
}

// Only its place says which step a time or a temperature belongs to, as in "cooked 20 minutes" and
// "safe for 20 minutes". With "how much", it says whether any amount goes in or comes out.
fn has_unclear_amount(terms: [Term]) -> Bool {
  terms.any(is_time_or_temperature)
    or (terms.any(asks_how_much) and terms.any(term => term.kind is :amount))
}

fn is_time_or_temperature(term: Term) -> Bool {
  term.kind is :amount and (vocabulary.is_time(term.name) or vocabulary.is_temperature(term.name))
}

fn asks_how_much(term: Term) -> Bool { term.kind is :topic and term.name == "how much" }

// Order is what tells "butter instead of oil" from "oil instead of butter", and "not safe to
// freeze" from "safe not to freeze". It can only be ignored when there's at most one term in each
// role, so that there's just one way to put them together.
fn can_reorder(terms: [Term]) -> Bool {
  claim if result {
    terms.all(term => term.kind is not :negation | :number | :comparison | :link)
  }

  claim if result {
    terms.count(is_food) <= 1 and terms.count(term => term.kind is :amount) <= 1
  }

  var roles = Set<Kind>()
  for at, term in terms {
    invariant terms[..at].count(is_food) == if roles.has(:ingredient) { 1 } else { 0 }
    invariant terms[..at].count(each => each.kind is :amount)
      == if roles.has(:amount) { 1 } else { 0 }

    role: Kind = match term.kind {
      :negation | :number | :comparison | :common | :link => return false
      :ingredient | :word => :ingredient
      :topic | :action | :state | :amount => term.kind
    }

    if not roles.add(role) { return false }
  }

  true
}
