// Decides whether a picture determines one positive answer.
import big { Integer }
import ./fraction { Fraction }
import ./linear { System, Term, Values, floor_of, term, total }
import ./meaning {
  check_fit, distance, edges_agree, fills_agree, fits, fits_shape, length, value_of,
}
import ./picture { Picture, Place, Span }

// `example` is one way to give every amount a size. It's the only one if `is_all_fixed`.
pub data Solution { answer: Fraction, example: Values, is_all_fixed: Bool }

// Two ways to fit the picture that give different answers. `would_settle` has the amounts for which
// one more label would be enough.
pub data Doubt { first: Values, second: Values, would_settle: List<Size> }

pub type Verdict =
  | one_answer(Solution)
  | too_little(Doubt)
  | contradictory
  | forced_too_low(amount: Size, value: Fraction)
  | not_all_positive(amounts: List<Size>)

// The answer fits the picture, and nothing else does.
pub spec fn is_only_answer(picture: Picture, solution: Solution) -> Bool {
  fits(picture, solution.example) and every values: Values {
    if fits(picture, values) { values.has_value(picture.question, solution.answer) }
  }
}

pub spec fn answers_differ(picture: Picture, first: Values, second: Values) -> Bool {
  first.of(:amount(picture.question)) * second.one.value()
    != second.of(:amount(picture.question)) * first.one.value()
}

pub fn solve(picture: Picture) -> Verdict {
  claim match result {
    :one_answer(solution) => is_only_answer(picture, solution)
    :too_little(doubt) => fits(picture, doubt.first)
      and fits(picture, doubt.second)
      and answers_differ(picture, doubt.first, doubt.second)
    :contradictory | :forced_too_low(_, _) | :not_all_positive(_) => every values: Values {
      not fits(picture, values)
    }
  }

  // A picture with too little information is never given an answer.
  claim every first: Values {
    every second: Values {
      if fits(picture, first) and fits(picture, second) and answers_differ(picture, first, second) {
        result is not :one_answer(_)
      }
    }
  }

  system = labeled_system(picture)
  if system.is_contradictory() { return :contradictory }

  for amount in 0..picture.amounts.size {
    if system.fixed_value(amount) is some(value) and value.sign() <= 0 {
      return :forced_too_low(amount, value)
    }
  }

  var positive = copy system
  if positive.make_positive(floor_for(picture)) is some(amounts) {
    return :not_all_positive(amounts.filter(amount => system.fixed_value(amount) is none))
  }

  example = example_from(picture, positive)
  if system.fixed_value(picture.question) is some(answer) {
    fixed = List.filled_by(picture.amounts.size, amount => system.fixed_value(amount) is not none)
    return :one_answer(Solution { answer, example, is_all_fixed: not fixed.has(false) })
  }

  :too_little(find_doubt(picture, system, value_of(example, picture.question)))
}

// Whichever labels are held, there's the same one answer, or the same doubt, or no way to fit.
pub proof fn holding_changes_no_answer(plain: Picture, marked: Picture) {
  require identical(marked, Picture { ..plain, held: marked.held })

  claim if solve(plain) returns first and solve(marked) returns second {
    match (first, second) {
      (:one_answer(a), :one_answer(b)) => a.answer.numerator.value() * b.answer.denominator.value()
        == b.answer.numerator.value() * a.answer.denominator.value()
      (:too_little(_), :too_little(_)) => true
      (:one_answer(_) | :too_little(_), _) | (_, :one_answer(_) | :too_little(_)) => false
      else => true
    }
  }

  // The verdict is about what fits, and that doesn't depend on what is held.
  prove every values: Values { fits(plain, values) == fits(marked, values) }
}

// Returns the equations that stay true when the picture is given new numbers.
pub fn shape_system(picture: Picture) -> System {
  claim every values: Values {
    if fits_shape(picture, values) { result.holds(values) }
  }

  var system = unlabeled_system(picture)
  for i, amount in picture.amounts {
    if amount.number is none { continue }
    if picture.amounts[..i].find_where(earlier => earlier.number == amount.number) is some(first) {
      system.add([term(1, :amount(i)), term(-1, :amount(first))])
    }
  }

  system
}

// Returns the equations that every variant satisfies. No drawing uses them, since edges that meet
// only because of held numbers are kept apart like any others.
pub fn held_system(picture: Picture) -> System {
  var system = shape_system(picture)
  for i, amount in picture.amounts {
    if amount.number is some(number) and picture.holds(number) {
      system.add(label_terms(i, number))
    }
  }

  system
}

fn unlabeled_system(picture: Picture) -> System {
  claim every values: Values {
    if edges_agree(picture, values) and fills_agree(picture, values) { result.holds(values) }
  }

  var system = System.new()
  for i, amount in picture.amounts {
    system.add(length_terms(amount.place) + [term(-1, :amount(i))])
    if amount.fill is none { continue }
    if picture.amounts[..i].find_where(earlier => earlier.fill == amount.fill) is some(first) {
      system.add([term(1, :amount(i)), term(-1, :amount(first))])
    }
  }

  system
}

fn length_terms(place: Place) -> List<Term> {
  claim every values: Values { total(result, values) == length(place, values) }

  match place {
    :part(span) | :brace(span) => distance_terms(span)
    :total(bars) => {
      var terms = List<Term>()
      for at, bar in bars {
        invariant every values: Values {
          total(terms, values) == bars[..at].sum(done => distance(done.span, values))
        }

        terms.append(distance_terms(bar.span))
      }

      terms
    }
  }
}

pub fn distance_terms(span: Span) -> List<Term> {
  claim every values: Values { total(result, values) == distance(span, values) }

  [term(1, :edge(span.to)), term(-1, :edge(span.from))]
}

fn labeled_system(picture: Picture) -> System {
  claim every values: Values {
    if fits(picture, values) { result.holds(values) }
  }

  var system = unlabeled_system(picture)
  for i, amount in picture.amounts {
    if amount.number is some(number) { system.add(label_terms(i, number)) }
  }

  system
}

fn label_terms(amount: Size, number: Fraction) -> List<Term> {
  claim every values: Values {
    (total(result, values) == 0) == values.has_value(amount, number)
  }

  [
    Term { unknown: :amount(amount), times: number.denominator },
    Term { unknown: :one, times: number.numerator.neg() },
  ]
}

// Any positive floor gives the same verdict. With the largest label as the floor, a part that the
// picture leaves open comes out about as big as the smallest known one, which draws well.
fn floor_for(picture: Picture) -> Integer {
  var floor = Integer.from_int(1)
  for amount in picture.amounts {
    label = (amount.number else continue).rounded(:ceiling)
    if label.compare(floor) > 0 { floor = label }
  }

  floor
}

// `system` has been made positive.
fn example_from(picture: Picture, system: System) -> Values {
  claim fits(picture, result)

  floor = floor_for(picture)
  example =
    system.solution(picture.amounts.size, picture.edge_count, unknown => floor_of(unknown, floor))
  if not check_fit(picture, example) {
    panic("a solution of the equations doesn't fit the picture")
  }

  example
}

// Tries round numbers near one possible answer, with more decimal places until two of them fit.
// That has to happen, because the possible answers are an open interval.
fn find_doubt(picture: Picture, system: System, possible: Fraction) -> Doubt {
  claim fits(picture, result.first) and fits(picture, result.second)
  claim answers_differ(picture, result.first, result.second)

  var first: Values? = none, steps = Integer.from_int(1)
  loop {
    middle = possible.mul(Fraction.whole(steps)).rounded(:half_up)
    for offset in [0, 1, -1] {
      guess = Fraction.of(middle.add_int(offset), steps)
      second = example_with_answer(picture, system, guess) else continue
      if first is some(other) and have_different_answers(picture, other, second) {
        return Doubt { first: other, second, would_settle: would_settle(picture, system, guess) }
      }

      first = second
    }

    steps = steps.mul_int(10)
  }
}

fn have_different_answers(picture: Picture, first: Values, second: Values) -> Bool {
  claim result == answers_differ(picture, first, second)

  question = picture.question
  first.amounts[question].mul(second.one).compare(second.amounts[question].mul(first.one)) != 0
}

fn with_answer(picture: Picture, take system: System, answer: Fraction) -> System {
  system.add(label_terms(picture.question, answer))
  system
}

fn example_with_answer(picture: Picture, system: System, answer: Fraction) -> Values? {
  claim if result is some(example) { fits(picture, example) }

  var answered = with_answer(picture, system, answer)
  if answered.make_positive(floor_for(picture)) is not none { return none }
  example_from(picture, answered)
}

// If knowing the answer would fix an amount, then knowing that amount would fix the answer.
fn would_settle(picture: Picture, system: System, answer: Fraction) -> List<Size> {
  answered = with_answer(picture, system, answer)
  var amounts = List<Size>()
  for amount in 0..picture.amounts.size {
    if amount == picture.question or system.fixed_value(amount) is not none { continue }
    if answered.fixed_value(amount) is not none { amounts.push(amount) }
  }

  amounts
}
