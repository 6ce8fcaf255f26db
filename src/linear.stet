// Systems of linear equations, solved exactly by Gauss-Jordan elimination.
//
// Everything here is a whole number. An equation has no constant, but uses the unknown `one` in its
// place, so a solution in fractions is a solution in whole numbers where `one` is their
// denominator.
import big { Integer }
import ./fraction { Fraction, divide_exactly, gcd, lcm }

// Elimination takes the later kinds first, so equations about amounts come out free of edges.
pub type Unknown = one | amount(Size) | edge(Size)

fn Unknown.rank(self) -> (Int, Int) {
  match self {
    :one => (0, 0)
    :amount(index) => (1, index)
    :edge(index) => (2, index)
  }
}

// An equation is a list of terms that add up to 0.
pub data Term { unknown: Unknown, times: Integer }

// A value for each unknown.
pub data Values { one: Integer, amounts: List<Integer>, edges: List<Integer> }

pub spec fn Values.of(self, unknown: Unknown) -> Int {
  match unknown {
    :one => @one.value()
    :amount(index) => if index < @amounts.size { @amounts[index].value() } else { 1 }
    :edge(index) => if index < @edges.size { @edges[index].value() } else { 0 }
  }
}

pub spec fn Term.value(self, values: Values) -> Int { @times.value() * values.of(@unknown) }

pub spec fn total(terms: [Term], values: Values) -> Int { terms.sum(term => term.value(values)) }

pub fn term(times: Int, unknown: Unknown) -> Term {
  Term { unknown, times: Integer.from_int(times) }
}

fn times_of(terms: [Term], unknown: Unknown) -> Integer? {
  (try terms.first_where(term => term.unknown == unknown)).times
}

// Puts the terms in order, adds like ones together, and drops those that come to nothing.
fn collected(terms: [Term]) -> List<Term> {
  claim every values: Values { total(result, values) == total(terms, values) }

  sorted = terms.sorted_by(term => term.unknown.rank())
  var sums = List<Term>()
  for at, next in sorted {
    invariant every values: Values { total(sums, values) == total(sorted[..at], values) }

    var times = next.times
    if sums.last() is some(last) and last.unknown == next.unknown {
      times = times.add(last.times)
      _ = sums.pop()
    }

    if not times.is_zero() { sums.push(Term { unknown: next.unknown, times }) }
  }

  sums
}

fn multiplied(terms: [Term], factor: Integer) -> List<Term> {
  claim is_multiple(result, factor.value(), terms)

  terms.map(term => Term { unknown: term.unknown, times: term.times.mul(factor) })
}

fn divided(terms: [Term], divisor: Integer) -> List<Term> {
  claim is_multiple(terms, divisor.value(), result)

  terms.map(term => Term { unknown: term.unknown, times: divide_exactly(term.times, divisor) })
}

spec fn is_multiple(terms: [Term], factor: Int, base: [Term]) -> Bool {
  terms.size == base.size and every i in 0..terms.size {
    terms[i].unknown == base[i].unknown and terms[i].times.value() == factor * base[i].times.value()
  }
}

proof fn total_of_multiple(terms: [Term], factor: Int, base: [Term], values: Values) {
  about is_multiple(terms, factor, base), total(base, values)

  require is_multiple(terms, factor, base)

  claim total(terms, values) == factor * total(base, values)

  if terms.size > 0 {
    last = terms.size - 1
    total_of_multiple(terms[..last], factor, base[..last], values)
    prove terms[last].value(values) == factor * base[last].value(values)
  }
}

// An equation that is used to work out `subject`. Its terms are collected and in their lowest
// terms, and the subject's is positive.
type Row { subject: Unknown, terms: List<Term> }

spec fn Row.holds(self, values: Values) -> Bool { total(@terms, values) == 0 }

fn Row.of(subject: Unknown, terms: [Term]) -> Row {
  claim every values: Values { result.holds(values) == (total(terms, values) == 0) }

  times = times_of(terms, subject) else panic("a row's subject is one of its terms")
  var common = times
  for term in terms { common = gcd(common, term.times) }
  if common.is_zero() { panic("collected terms aren't 0") }
  Row { subject, terms: divided(terms, if times.sign() < 0 { common.neg() } else { common }) }
}

fn Row.subject_times(self) -> Integer {
  claim result.value() != 0

  times = times_of(@terms, @subject) else panic("a row's subject is one of its terms")
  if times.is_zero() { panic("collected terms aren't 0") }
  times
}

// Uses the row to take its subject out of another equation. Returns none if it isn't there.
fn Row.eliminate_from(self, terms: [Term]) -> List<Term>? {
  claim if result is some(rest) {
    every values: Values {
      if @holds(values) { (total(rest, values) == 0) == (total(terms, values) == 0) }
    }
  }

  times = try times_of(terms, @subject)
  collected(multiplied(terms, @subject_times()) + multiplied(@terms, times.neg()))
}

// A row's subject is in no other row. The unknowns that are no row's subject are *free*: they can
// be given any values, and the subjects then follow from them.
pub type System { rows: List<Row> }

pub spec fn System.holds(self, values: Values) -> Bool {
  every row in @rows { row.holds(values) }
}

pub fn System.new() -> System { System { rows: [] } }

pub fn System.add(edit self, equation: [Term]) {
  // No solution is ever lost.
  claim every values: Values {
    if (old self).holds(values) and total(equation, values) == 0 { @holds(values) }
  }

  terms = @reduced(equation)
  if terms.last() is some(last) { @put_row(Row.of(last.unknown, terms)) }
}

// Rewrites an equation so that it only has free unknowns.
fn System.reduced(self, equation: [Term]) -> List<Term> {
  claim every values: Values {
    if @holds(values) {
      (total(result, values) == 0) == (total(equation, values) == 0)
    }
  }

  var terms = collected(equation)
  for row in @rows {
    if row.eliminate_from(terms) is some(rest) { terms = rest }
  }

  terms
}

fn System.put_row(edit self, take added: Row) {
  claim every values: Values {
    if (old self).holds(values) and (old added).holds(values) { @holds(values) }
  }

  for edit row in @rows {
    if added.eliminate_from(row.terms) is some(rest) { row = Row.of(row.subject, rest) }
  }

  @rows.push(added)
}

// Returns true if the equation follows from those in the system.
pub fn System.implies(self, equation: [Term]) -> Bool {
  claim if result {
    every values: Values {
      if @holds(values) { total(equation, values) == 0 }
    }
  }

  @reduced(equation).is_empty()
}

// Returns true if the equations can only hold when `one` is 0.
pub fn System.is_contradictory(self) -> Bool {
  claim if result {
    every values: Values {
      if @holds(values) { values.one.value() == 0 }
    }
  }

  @rows.any(row => row.terms is [only] and only.unknown is :one and not only.times.is_zero())
}

// Returns the amount's value if the equations leave it only one. Ask this before `make_positive`,
// which can hide such a value by making the amount free and `one` a subject.
pub fn System.fixed_value(self, amount: Size) -> Fraction? {
  claim if result is some(fixed) {
    every values: Values {
      if @holds(values) { values.has_value(amount, fixed) }
    }
  }

  row = try @rows.first_where(row => row.subject == :amount(amount))
  match row.terms {
    [own] if own.unknown == row.subject and not own.times.is_zero() => Fraction.from_int(0)
    [constant, own] if constant.unknown is :one and own.unknown == row.subject =>
      Fraction.of(constant.times.neg(), own.times)
    else => none
  }
}

pub spec fn Values.has_value(self, amount: Size, number: Fraction) -> Bool {
  @of(:amount(amount)) * number.denominator.value() == number.numerator.value() * @one.value()
}

pub fn Values.is_smaller(self, amount: Size, other: Size) -> Bool {
  @amounts[amount].compare(@amounts[other]) < 0
}

// Returns true if each of these amounts is more than the one before it.
pub fn Values.rise(self, order: [Size]) -> Bool {
  for at in 1..order.size {
    if not @is_smaller(order[at - 1], order[at]) { return false }
  }

  true
}

pub spec fn Values.is_positive(self) -> Bool {
  @one.value() > 0 and every amount in @amounts { amount.value() > 0 }
}

// Rearranges the system so that `one` and all of the amounts are positive when each free unknown is
// at its `floor_of`. If that can't be done, this returns the amounts of an equation which shows it.
//
// This is the simplex method with nothing to optimize. Always taking the least unknown is Bland's
// rule, which keeps it from going round in circles.
pub fn System.make_positive(edit self, floor: Integer) -> List<Size>? {
  claim every values: Values {
    if (old self).holds(values) {
      @holds(values) and (result is none or not values.is_positive())
    }
  }

  loop {
    low = @rows.filter(row => row.is_below(floor)).min_by(row => row.subject.rank())
      else return none
    if low.terms.first_where(term => term.times.sign() < 0) is some(helper) {
      @change_subject(low.subject, helper.unknown)
    } else {
      // Positive multiples of positive things can't add up to 0.
      if not is_positive_sum(low.terms) { panic("only an edge's row has edges, and no term is 0") }
      return low.terms.filter_map(term => if term.unknown is :amount(index) { index } else { none })
    }
  }
}

pub fn floor_of(unknown: Unknown, floor: Integer) -> Integer {
  match unknown {
    :one => Integer.from_int(1)
    :amount(_) => floor
    :edge(_) => Integer.from_int(0)
  }
}

// Returns true if the subject is below its floor when the free unknowns are at theirs.
fn Row.is_below(self, floor: Integer) -> Bool {
  @subject is not :edge(_) and sum_of(@terms, unknown => floor_of(unknown, floor)).sign() > 0
}

fn sum_of(terms: [Term], value_of: fn(Unknown) -> Integer) -> Integer {
  var sum = Integer.from_int(0)
  for term in terms { sum = sum.add(term.times.mul(value_of(term.unknown))) }
  sum
}

fn is_positive_sum(terms: [Term]) -> Bool {
  claim if result {
    every values: Values {
      if values.is_positive() { total(terms, values) > 0 }
    }
  }

  terms.size > 0 and terms.all(term => term.times.sign() > 0 and term.unknown is not :edge(_))
}

// Rearranges the system so that `cost`, a positive sum of amounts, is as low as it can be with no
// amount below 0. It has to have been made positive with a floor of 0, and it stays so.
//
// This is the rest of the simplex method, again with Bland's rule.
pub fn System.minimize(edit self, cost: [Term]) {
  var prices = @reduced(cost)
  loop {
    saving = prices.first_where(it => it.unknown is :amount(_) and it.times.sign() < 0) else return
    var limits = @rows.filter_map(row => (try row.limit_on(saving.unknown), row.subject))
    limits.sort_by(((_, subject)) => subject.rank())
    limits.sort_with((a, b) => a.0.compare(b.0) < 0)
    @change_subject(limits[0].1, saving.unknown)
    prices = @reduced(prices)
  }
}

// Returns how far a free unknown can rise from 0 before it brings this row's amount down to 0.
fn Row.limit_on(self, free: Unknown) -> Fraction? {
  times = try times_of(@terms, free)
  if @subject is :edge(_) or times.sign() < 0 { return none }
  Fraction.of((times_of(@terms, :one) else Integer.from_int(0)).neg(), times)
}

// Frees `subject`, and uses its row for `next`, which has to be in that row.
fn System.change_subject(edit self, subject: Unknown, next: Unknown) {
  claim every values: Values {
    if (old self).holds(values) { @holds(values) }
  }

  at = @rows.find_where(row => row.subject == subject) else panic("a subject has a row")
  @put_row(Row.of(next, @rows.remove(at).terms))
}

// Makes the smallest amounts the free ones, so that the others tend to be their sums and not their
// differences. Each exchange makes a free amount smaller, so this ends.
pub fn System.free_smallest(edit self, is_smaller: fn(Size, Size) -> Bool) {
  while @rows.filter_map(row => row.exchange(is_smaller)).first() is some((subject, next)) {
    @change_subject(subject, next)
  }
}

// Returns the subject and a larger amount that could take its place.
fn Row.exchange(self, is_smaller: fn(Size, Size) -> Bool) -> (Unknown, Unknown)? {
  :amount(own) = @subject else return none
  larger = try @terms.first_where(it => it.unknown is :amount(other) and is_smaller(own, other))
  (@subject, larger.unknown)
}

// Makes `amount` free, in place of the largest free amount that it depends on. It mustn't be fixed.
pub fn System.free(edit self, amount: Size, is_smaller: fn(Size, Size) -> Bool) {
  if @is_free(amount) { return }

  var others = @formula(:amount(amount)).terms.filter_map(term => {
    if term.unknown is :amount(index) { index } else { none }
  })

  others.sort_with((a, b) => is_smaller(b, a))
  @change_subject(:amount(amount), :amount(others[0]))
}

pub fn System.is_free(self, amount: Size) -> Bool {
  @rows.all(row => row.subject != :amount(amount))
}

// An unknown as the total of some free ones' terms, over a positive `divisor`. Two unknowns have
// the same formula just if the system makes them equal.
pub data Formula { terms: List<Term>, divisor: Integer }

pub fn Formula.times_of(self, unknown: Unknown) -> Integer? { times_of(@terms, unknown) }

pub fn System.formula(self, unknown: Unknown) -> Formula {
  row = @rows.first_where(row => row.subject == unknown)
    else return Formula { terms: [term(1, unknown)], divisor: Integer.from_int(1) }
  others = row.terms.filter(term => term.unknown != row.subject)
  Formula { terms: multiplied(others, Integer.from_int(-1)), divisor: row.subject_times() }
}

// If each free unknown is a multiple of its step, then every subject is a whole number.
pub fn System.step_of(self, free: Unknown) -> Integer {
  var step = Integer.from_int(1)
  for row in @rows {
    times = times_of(row.terms, free) else continue
    step = lcm(step, Fraction.of(times, row.subject_times()).denominator)
  }

  step
}

// Returns the solution in which the free unknowns are `free_value`, or the least multiple of that
// solution which is whole.
pub fn System.solution(
  self,
  amount_count: Size,
  edge_count: Size,
  free_value: fn(Unknown) -> Integer,
) -> Values {
  var subjects = Map<Unknown, Fraction>(), scale = Integer.from_int(1)
  for row in @rows {
    rest = sum_of(row.terms.filter(term => term.unknown != row.subject), free_value)
    value = Fraction.of(rest.neg(), row.subject_times())
    scale = lcm(scale, value.denominator)
    subjects[row.subject] = value
  }

  Values {
    one: scaled(subjects.get(:one), free_value(:one), scale),
    amounts: List.filled_by(
      amount_count,
      i => scaled(subjects.get(:amount(i)), free_value(:amount(i)), scale),
    ),
    edges: List.filled_by(
      edge_count,
      i => scaled(subjects.get(:edge(i)), free_value(:edge(i)), scale),
    ),
  }
}

fn scaled(as_subject: Fraction?, if_free: Integer, scale: Integer) -> Integer {
  value = as_subject else Fraction.whole(if_free)
  value.numerator.mul(divide_exactly(scale, value.denominator))
}
