// Expressions as a pupil writes them, such as 3a + a + 12.
import ./fraction { Fraction }
import ./labels { Notation }

// A multiple of a letter, or a plain number if there's no letter.
pub data Term { times: Fraction, letter: Text? = none }

// Like terms stay apart until they're collected, so that the working can show both forms.
pub type Expression = List<Term>

pub fn letter_term(letter: Str) -> Term { Term { times: Fraction.from_int(1), letter } }

pub fn multiplied(terms: [Term], factor: Fraction) -> Expression {
  terms.map(term => Term { ..term, times: term.times.mul(factor) })
}

pub fn negated(terms: [Term]) -> Expression { multiplied(terms, Fraction.from_int(-1)) }

// Adds like terms together. Those that are added come before those that are taken away, and then
// letters come before the number.
pub fn collected(terms: [Term]) -> Expression {
  var sums = Map<Text?, Fraction>()
  for term in terms {
    edit sum = sums.get_or_insert(term.letter, Fraction.from_int(0))
    sum = sum.add(term.times)
  }

  sums
    .map((letter, times) => Term { times, letter })
    .filter(term => term.times.sign() != 0)
    .sorted_by(term => (term.times.sign() < 0, term.letter is none, term.letter else ""))
}

pub fn write(terms: [Term], notation: Notation) -> Text {
  if terms.is_empty() { return "0" }
  var text = ""
  for at, term in terms {
    text.add(sign_text(at == 0, term.times.sign() < 0))
    size = term.times.abs()
    text.add(
      if term.letter is some(letter) { multiple_text(size, letter) } else { notation.number(size) }
    )
  }

  text
}

table sign_text(is_first: Bool, is_negative: Bool) -> Str {
  true  | false => ""
  true  | true  => "-"
  false | false => " + "
  false | true  => " - "
}

// Writes "a", "3a", "a/2" or "3a/2".
fn multiple_text(times: Fraction, factor: Str) -> Text {
  before = if times.numerator.to_int() == 1 { "" } else { "{times.numerator}" }
  after = if times.is_whole() { "" } else { "/{times.denominator}" }
  "{before}{factor}{after}"
}
