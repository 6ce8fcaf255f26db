// Gives a picture new numbers. One of two searches, unheld or holding, chooses new sizes for its
// parts. The labels are read off those, and then the drawing is read back and solved like any other
// picture.
import big { Integer }
import ./drawing { Drawing }
import ./even
import ./fraction { Fraction }
import ./holding
import ./likeness { adds_no_alignment, has_the_same_answers }
import ./linear { Values }
import ./meaning { can_be, fits_shape, value_of }
import ./picture { Amount, Picture }
import ./solver { Solution, Verdict, is_only_answer, solve }
import ./unheld

// `renumbered` is the original with its new labels, from which `drawing` was made.
pub type Variant {
  renumbered: Picture,
  pub readonly drawing: Drawing,
  pub readonly solution: Solution,
}
  claim @drawing.shows(@renumbered)
  claim is_only_answer(@drawing.picture, @solution)
  claim @solution.answer.denominator.value() == 1 and @solution.answer.numerator.value() > 0

pub spec fn Variant.is_variant_of(self, original: Picture) -> Bool {
  has_new_numbers(original, @renumbered)
}

// Returns what has taken the place of one of the original's labels.
pub fn Variant.number_for(self, original: Picture, label: Fraction) -> Fraction {
  // It's the number that the drawing has in each place where the original had that label.
  claim if @is_variant_of(original) {
    every i, amount in original.amounts {
      if amount.number == label {
        @drawing.picture.amounts[@drawing.pairing.amounts[i]].number == result
      }
    }
  }

  claim if @is_variant_of(original) and original.held.has(label) { result == label }

  at = original.amounts.find_where(amount => amount.number == label) else panic("it's a label")
  @renumbered.amounts[at].number else panic("a variant keeps every label")
}

// A pupil sees each held number where the original had it.
pub proof fn held_numbers_stay(original: Picture, variant: Variant) {
  require variant.is_variant_of(original)

  claim every i, amount in original.amounts {
    if amount.number is some(number) and original.held.has(number) {
      variant.drawing.picture.amounts[variant.drawing.pairing.amounts[i]].number == number
    }
  }
}

// Words such as "fewer" stay true: of two labels that a pupil sees, held or not, the lesser is the
// one that was the lesser in the original.
pub proof fn labels_keep_their_order(original: Picture, variant: Variant, i: Size, j: Size) {
  require variant.is_variant_of(original), i < original.amounts.size, j < original.amounts.size

  claim {
    drawn = variant.drawing.picture.amounts
    places = variant.drawing.pairing.amounts
    is_less(drawn[places[i]], drawn[places[j]]) == is_less(original.amounts[i], original.amounts[j])
  }
}

spec fn is_less(a: Amount, b: Amount) -> Bool {
  a.number is some(first) and b.number is some(second) and first.is_less_than(second)
}

// Only the numbers differ. Each one does unless it's held, and two are equal just where they were
// equal before, and otherwise in the same order.
spec fn has_new_numbers(original: Picture, renumbered: Picture) -> Bool {
  identical(renumbered, Picture { ..original, amounts: renumbered.amounts })
    and renumbered.amounts.size == original.amounts.size
    and (every i, before in original.amounts {
      after = renumbered.amounts[i]
      identical(after, Amount { ..before, number: after.number })
    })
    and are_new_labels(original.amounts, renumbered.amounts, original.held)
}

spec fn are_new_labels(before: [Amount], after: [Amount], held: [Fraction]) -> Bool {
  before.size == after.size and every i in 0..before.size {
    (after[i].number is none) == (before[i].number is none)
      and (before[i].number is not some(label) or (after[i].number == label) == held.has(label))
      and every j in 0..i {
        (after[i].number == after[j].number) == (before[i].number == before[j].number)
          and is_less(after[i], after[j]) == is_less(before[i], before[j])
          and is_less(after[j], after[i]) == is_less(before[j], before[i])
      }
  }
}

fn check_new_labels(before: [Amount], after: [Amount], held: [Fraction]) -> Bool {
  claim if result { are_new_labels(before, after, held) }

  if before.size != after.size { return false }
  for i, amount in before {
    label = after[i].number
    if (label is none) != (amount.number is none) { return false }
    number = amount.number else continue
    if (label == number) != held.has(number) { return false }
    for j in 0..i {
      if (label == after[j].number) != (amount.number == before[j].number) { return false }
      if label is some(new)
          and after[j].number is some(new_other)
          and before[j].number is some(other) {
        if new.compare(new_other).sign() != number.compare(other).sign() { return false }
      }
    }
  }

  true
}

fn Variant.of(original: Picture, values: Values, is_even: Bool) -> Variant {
  claim result.is_variant_of(original)
  claim adds_no_alignment(original, result.drawing.pairing)
  claim identical(result.renumbered, relabeled(original, values))
  claim if is_even {
    result.drawing.columns == even.columns(original, drawing.label_widths(result.renumbered))
  }

  claim if is_even { result.drawing.has_even_fills() }

  renumbered = relabeled(original, values)
  if not check_new_labels(original.amounts, renumbered.amounts, original.held) {
    panic("a variant's labels don't follow the original's")
  }

  prove every sizes: Values { fits_shape(renumbered, sizes) == fits_shape(original, sizes) }

  drawn = if is_even {
    drawing.draw_evenly(renumbered, original)
  } else {
    drawing.draw(renumbered, values)
  }

  :one_answer(solution) = solve(drawn.picture) else panic("a variant has no single answer")
  if not solution.answer.is_whole() { panic("a variant's answer isn't whole") }
  Variant { renumbered, drawing: drawn, solution }
}

// A picture with no single positive answer has none.
pub fn for_verdict(
  picture: Picture,
  verdict: Verdict,
  count: Size,
  seed: Int,
  is_even: Bool = false,
) -> List<Variant> {
  claim if verdict is :one_answer(solution) {
    identical(result, make(picture, solution, count, seed, is_even))
  } else {
    result.is_empty()
  }

  if verdict is :one_answer(solution) { make(picture, solution, count, seed, is_even) } else { [] }
}

// The same seed gives the same variants. Held labels may leave fewer than `count`. They're
// drawn to scale unless `is_even`.
pub fn make(
  picture: Picture,
  solution: Solution,
  count: Size,
  seed: Int,
  is_even: Bool = false,
) -> List<Variant> {
  claim result.size == count or (result.size < count and not picture.held.is_empty())
  claim every variant in result { variant.is_variant_of(picture) }

  // New numbers never hand a pupil an alignment that the original didn't already force.
  claim every variant in result { adds_no_alignment(picture, variant.drawing.pairing) }

  // The numbers are chosen with no regard to how they'll be drawn.
  claim {
    chosen = new_values(picture, solution, count, seed)
    result.size == chosen.size and every at, variant in result {
      identical(variant.renumbered, relabeled(picture, chosen[at]))
    }
  }

  // An even variant's columns follow from the original and the lengths of its own labels.
  claim every variant in result {
    if is_even {
      variant.drawing.columns == even.columns(picture, drawing.label_widths(variant.renumbered))
    }
  }

  // Its equal parts look equal.
  claim every variant in result { not is_even or variant.drawing.has_even_fills() }

  new_values(picture, solution, count, seed).map(values => Variant.of(picture, values, is_even))
}

// Two even variants whose labels are equally long are drawn at the same columns, whatever their
// numbers and their seeds are.
pub proof fn even_widths_tell_nothing(
  picture: Picture,
  solution: Solution,
  count: Size,
  seed: Int,
  other_seed: Int,
) {
  claim every a in make(picture, solution, count, seed, is_even: true) {
    every b in make(picture, solution, count, other_seed, is_even: true) {
      if drawing.label_widths(a.renumbered) == drawing.label_widths(b.renumbered) {
        a.drawing.columns == b.drawing.columns
      }
    }
  }
}

// Even parts leave as many variants, with the same numbers and the same answers.
pub proof fn even_changes_no_number(picture: Picture, solution: Solution, count: Size, seed: Int) {
  claim if make(picture, solution, count, seed, is_even: false) returns scaled
      and make(picture, solution, count, seed, is_even: true) returns evened {
    scaled.size == evened.size and every at, variant in scaled {
      identical(variant.renumbered, evened[at].renumbered)
        and variant.solution.answer.numerator.value()
          == evened[at].solution.answer.numerator.value()
    }
  }

  prove every a: Variant {
    every b: Variant {
      if identical(a.renumbered, b.renumbered) {
        a.solution.answer.numerator.value() == b.solution.answer.numerator.value()
      }
    }
  } by {
    numbers_decide_the_answer(a, b)
  }
}

proof fn numbers_decide_the_answer(a: Variant, b: Variant) {
  require identical(a.renumbered, b.renumbered)

  claim a.solution.answer.numerator.value() == b.solution.answer.numerator.value()

  has_the_same_answers(a.renumbered, a.drawing.picture, a.drawing.pairing, a.solution.answer)

  // So the first answer fits the numbers, and with them the second drawing, which has only one.
  prove can_be(b.drawing.picture, a.solution.answer)
}

fn new_values(picture: Picture, solution: Solution, count: Size, seed: Int) -> List<Values> {
  grain = grain_of(picture, solution.answer)
  if picture.held.is_empty() {
    unheld.find(picture, solution, grain, count, seed)
  } else {
    holding.find(picture, solution, grain, count, seed)
  }
}

fn relabeled(picture: Picture, values: Values) -> Picture {
  var changed = copy picture
  for index, edit amount in changed.amounts {
    if amount.number is not none { amount.number = value_of(values, index) }
  }

  changed
}

// Returns a power of ten that divides all of the numbers, so that round numbers stay round. The
// answer is left at least five grains, or there would be too few others near it.
fn grain_of(picture: Picture, answer: Fraction) -> Integer {
  labels = picture.amounts.filter_map(amount => amount.number)
  var grain = Integer.from_int(1)
  loop {
    larger = Fraction.whole(grain.mul_int(10))
    grains = answer.div(larger)
    is_round = grains.is_whole() and labels.all(label => label.div(larger).is_whole())
    if not is_round or grains.numerator.compare(Integer.from_int(5)) < 0 { return grain }
    grain = grain.mul_int(10)
  }
}
