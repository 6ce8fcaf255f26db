// Expressions as a pupil writes them, such as 3a + a + 12.
import ./fraction { Fraction }
import ./labels { Notation }

// A multiple of a letter, or a plain number if there's no letter.
pub data Term { times: Fraction, letter: Text? = none }

// Like terms stay apart until they're collected, so that the working can show both forms.
pub type Expression = List<Term>

pub fn letter_term(letter: Str) -> Term { Term { times: Fraction.from_int(1), letter } }

pub fn multiplied(terms: [Term], factor: Fraction) -> Expression {
  terms.map(term => Term { ..term, times: term.times.mul(factor) })
}

pub fn negated(terms: [Term]) -> Expression { multiplied(terms, Fraction.from_int(-1)) }

// Adds like terms together. Those that are added come before those that are taken away, and then
// letters come before the number.
pub fn collected(terms: [Term]) -> Expression {
  var sums = Map<Text?, Fraction>()
  for term in terms {
    edit sum = sums.get_or_insert(term.letter, Fraction.from_int(0))
    sum = sum.add(term.times)
  }

  sums
    .map((letter, times) => Term { times, letter })
    .filter(term => term.times.sign() != 0)
    .sorted_by(term => (term.times.sign() < 0, term.letter is none, term.letter else ""))
}

// Writes the terms, with any `values` in place of their letters, as in 3 × 27 + 2(b + 12).
pub fn write(terms: [Term], notation: Notation, values: Map<Text, Expression> = Map()) -> Text {
  if terms.is_empty() { return "0" }
  var text = ""
  for at, term in terms {
    text.add(sign_text(at == 0, term.times.sign() < 0))
    size = term.times.abs()
    if term.value_in(values) is some(value) {
      is_alone = terms.size == 1 and term.times == Fraction.from_int(1)
      text.add(if is_alone { write(value, notation) } else { value_text(size, value, notation) })
    } else if term.letter is some(letter) {
      text.add(multiple_text(size, letter))
    } else {
      text.add(notation.number(size))
    }
  }

  text
}

fn value_text(times: Fraction, value: [Term], notation: Notation) -> Text {
  text = write(value, notation)
  if number_of(value) is none or text.has('-') or text.has('/') {
    return multiple_text(times, "({text})")
  }

  multiple_text(times, if times.numerator.to_int() == 1 { text } else { " × {text}" })
}

table sign_text(is_first: Bool, is_negative: Bool) -> Str {
  true  | false => ""
  true  | true  => "-"
  false | false => " + "
  false | true  => " - "
}

// Writes "a", "3a", "a/2" or "3a/2".
fn multiple_text(times: Fraction, factor: Str) -> Text {
  before = if times.numerator.to_int() == 1 { "" } else { "{times.numerator}" }
  after = if times.is_whole() { "" } else { "/{times.denominator}" }
  "{before}{factor}{after}"
}

// Replaces each letter that has a value.
pub fn substituted(terms: [Term], values: Map<Text, Expression>) -> Expression {
  terms.flat_map(term => if term.value_in(values) is some(value) {
    multiplied(value, term.times)
  } else {
    [term]
  })
}

fn Term.value_in(self, values: Map<Text, Expression>) -> Expression? { try values.get(try @letter) }

// Returns the number that collected terms come to, or none if they have a letter.
pub fn number_of(terms: [Term]) -> Fraction? {
  match terms {
    [] => Fraction.from_int(0)
    [only] if only.letter is none => only.times
    else => none
  }
}
