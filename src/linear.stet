// Systems of linear equations, solved exactly by Gauss-Jordan elimination.
//
// Everything here is a whole number. An equation has no constant, but uses the unknown `one` in its
// place, so a solution in fractions is a solution in whole numbers where `one` is their
// denominator.
import big { Integer }
import ./fraction { Fraction, divide_exactly, gcd }

// Elimination takes the later kinds first, so equations about amounts come out free of edges.
pub type Unknown = one | amount(Size) | edge(Size)

fn Unknown.rank(self) -> (Int, Int) {
  match self {
    :one => (0, 0)
    :amount(index) => (1, index)
    :edge(index) => (2, index)
  }
}

// An equation is a list of terms that add up to 0.
pub data Term { unknown: Unknown, times: Integer }

// A value for each unknown.
pub data Values { one: Integer, amounts: List<Integer>, edges: List<Integer> }

pub spec fn Values.of(self, unknown: Unknown) -> Int {
  match unknown {
    :one => @one.value()
    :amount(index) => if index < @amounts.size { @amounts[index].value() } else { 1 }
    :edge(index) => if index < @edges.size { @edges[index].value() } else { 0 }
  }
}

pub spec fn Term.value(self, values: Values) -> Int { @times.value() * values.of(@unknown) }

pub spec fn total(terms: [Term], values: Values) -> Int { terms.sum(term => term.value(values)) }

pub fn term(times: Int, unknown: Unknown) -> Term {
  Term { unknown, times: Integer.from_int(times) }
}

fn times_of(terms: [Term], unknown: Unknown) -> Integer? {
  (try terms.first_where(term => term.unknown == unknown)).times
}

// Puts the terms in order, adds like ones together, and drops those that come to nothing.
fn collected(terms: [Term]) -> List<Term> {
  claim every values: Values { total(result, values) == total(terms, values) }

  sorted = terms.sorted_by(term => term.unknown.rank())
  var sums = List<Term>()
  for at, next in sorted {
    invariant every values: Values { total(sums, values) == total(sorted[..at], values) }

    var times = next.times
    if sums.last() is some(last) and last.unknown == next.unknown {
      times = times.add(last.times)
      _ = sums.pop()
    }

    if not times.is_zero() { sums.push(Term { unknown: next.unknown, times }) }
  }

  sums
}

fn multiplied(terms: [Term], factor: Integer) -> List<Term> {
  claim is_multiple(result, factor.value(), terms)

  terms.map(term => Term { unknown: term.unknown, times: term.times.mul(factor) })
}

fn divided(terms: [Term], divisor: Integer) -> List<Term> {
  claim is_multiple(terms, divisor.value(), result)

  terms.map(term => Term { unknown: term.unknown, times: divide_exactly(term.times, divisor) })
}

spec fn is_multiple(terms: [Term], factor: Int, base: [Term]) -> Bool {
  terms.size == base.size and every i in 0..terms.size {
    terms[i].unknown == base[i].unknown and terms[i].times.value() == factor * base[i].times.value()
  }
}

proof fn total_of_multiple(terms: [Term], factor: Int, base: [Term], values: Values) {
  about is_multiple(terms, factor, base), total(base, values)

  require is_multiple(terms, factor, base)

  claim total(terms, values) == factor * total(base, values)

  if terms.size > 0 {
    last = terms.size - 1
    total_of_multiple(terms[..last], factor, base[..last], values)
    prove terms[last].value(values) == factor * base[last].value(values)
  }
}

// An equation that is used to work out `subject`. Its terms are collected and in their lowest
// terms, and the subject's is positive.
type Row { subject: Unknown, terms: List<Term> }

spec fn Row.holds(self, values: Values) -> Bool { total(@terms, values) == 0 }

fn Row.of(subject: Unknown, terms: [Term]) -> Row {
  claim every values: Values { result.holds(values) == (total(terms, values) == 0) }

  times = times_of(terms, subject) else panic("a row's subject is one of its terms")
  var common = times
  for term in terms { common = gcd(common, term.times) }
  if common.is_zero() { panic("collected terms aren't 0") }
  Row { subject, terms: divided(terms, if times.sign() < 0 { common.neg() } else { common }) }
}

fn Row.subject_times(self) -> Integer {
  times_of(@terms, @subject) else panic("a row's subject is one of its terms")
}

// Uses the row to take its subject out of another equation. Returns none if it isn't there.
fn Row.eliminate_from(self, terms: [Term]) -> List<Term>? {
  claim if result is some(rest) {
    every values: Values {
      if @holds(values) and total(terms, values) == 0 { total(rest, values) == 0 }
    }
  }

  times = try times_of(terms, @subject)
  collected(multiplied(terms, @subject_times()) + multiplied(@terms, times.neg()))
}

// A row's subject is in no other row. The unknowns that are no row's subject are *free*: they can
// be given any values, and the subjects then follow from them.
pub type System { rows: List<Row> }

pub spec fn System.holds(self, values: Values) -> Bool {
  every row in @rows { row.holds(values) }
}

pub fn System.new() -> System { System { rows: [] } }

pub fn System.add(edit self, equation: [Term]) {
  // No solution is ever lost.
  claim every values: Values {
    if (old self).holds(values) and total(equation, values) == 0 { @holds(values) }
  }

  terms = @reduced(equation)
  if terms.last() is some(last) { @put_row(Row.of(last.unknown, terms)) }
}

// Rewrites an equation so that it only has free unknowns.
fn System.reduced(self, equation: [Term]) -> List<Term> {
  claim every values: Values {
    if @holds(values) and total(equation, values) == 0 { total(result, values) == 0 }
  }

  var terms = collected(equation)
  for row in @rows {
    if row.eliminate_from(terms) is some(rest) { terms = rest }
  }

  terms
}

fn System.put_row(edit self, take added: Row) {
  claim every values: Values {
    if (old self).holds(values) and (old added).holds(values) { @holds(values) }
  }

  for edit row in @rows {
    if added.eliminate_from(row.terms) is some(rest) { row = Row.of(row.subject, rest) }
  }

  @rows.push(added)
}

// Returns true if the equations can only hold when `one` is 0.
pub fn System.is_contradictory(self) -> Bool {
  claim if result {
    every values: Values {
      if @holds(values) { values.one.value() == 0 }
    }
  }

  @rows.any(row => row.terms is [only] and only.unknown is :one and not only.times.is_zero())
}

// Returns the amount's value if the equations leave it only one.
pub fn System.fixed_value(self, amount: Size) -> Fraction? {
  claim if result is some(fixed) {
    every values: Values {
      if @holds(values) { values.has_value(amount, fixed) }
    }
  }

  row = try @rows.first_where(row => row.subject == :amount(amount))
  match row.terms {
    [own] if own.unknown == row.subject and not own.times.is_zero() => Fraction.from_int(0)
    [constant, own] if constant.unknown is :one and own.unknown == row.subject =>
      Fraction.of(constant.times.neg(), own.times)
    else => none
  }
}

pub spec fn Values.has_value(self, amount: Size, number: Fraction) -> Bool {
  @of(:amount(amount)) * number.denominator.value() == number.numerator.value() * @one.value()
}
