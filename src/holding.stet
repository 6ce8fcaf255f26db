// Searches for new sizes for a picture that has held labels, which can't just be scaled up.
//
// The held labels leave some amounts free, and each of the others is a sum of those. The answer is
// chosen first, so that none repeats, and then each free amount in turn, going back on a dead end.
//
// Once that puts labels out of order, the search starts again on a ladder. Its rungs are the least
// label and the step from each label to the next. They're amounts too, so they have to be positive.
import big { Integer }
import random
import ./fraction { Fraction, gcd }
import ./guesses { Guesses, Neighborhood }
import ./linear { Formula, System, Term, Values, term }
import ./meaning { value_of }
import ./picture { Picture }
import ./solver { Solution, held_system }

// A miss is a size that was tried and led to no variant. Two free amounts of up to 360 have to be
// searched to the end, which can take 360 misses for each of 360 answers.
const max_misses = 200_000
const max_misses_per_answer = 1_000

// How far from the original's an amount may be, and still be near it.
const near_percent = 30

// What choosing a free amount does to one sum: it adds `times` the size to `sums[at - 1]`, which
// gives `sums[at]`. Unless that's a multiple of `step`, and no less than `least`, the later choices
// can't make the sum's amount whole and positive. If this is its last term, the amount is the sum
// divided by `step`, and `label` is any label that the original had there.
data Effect { at: Size, times: Integer, step: Integer, least: Integer?, label: Fraction? }

data Choice { amount: Size, near: Neighborhood, effects: List<Effect> = [] }

// `labels` has the held numbers, and then the new labels that have been settled so far. `sizes` has
// the latest choice for each amount that is free, and `favorites` what to try first for each
// choice.
type Search {
  system: System,
  choices: List<Choice>,
  sums: List<Integer> = [],
  labels: List<Integer>,
  sizes: List<Integer>,
  favorites: List<List<Integer>> = [],
  misses: Int = 0,
}

// Returns up to `count` ways to fit the picture's shape, with whole parts, labels in the
// original's order and different answers. Sizes tend to be multiples of `grain`.
pub fn find(
  picture: Picture,
  solution: Solution,
  grain: Integer,
  count: Size,
  seed: Int,
) -> List<Values> {
  claim result.size <= count

  var found = List<Values>(), rng = random.new(seed)
  held = held_system(picture)
  if rules_out_variants(picture, held) { return found }

  // A ladder changes which numbers a seed gives, so it isn't used until it's needed.
  order = picture.labels_by_size()
  var used_answers = Set.of([solution.answer])
  for ladder in [order[..0], order[..]] {
    var search = Search.new(picture, held, solution.example, grain, ladder), is_in_order = true
    search.draw_favorites(edit rng)

    var answers = search.guesses(0)
    while found.size < count and search.misses < max_misses {
      answer = answers.next() else break
      if used_answers.has(Fraction.whole(answer)) { continue }
      search.labels.truncate(picture.held.size)
      if not search.attempt(0, answer, search.misses + max_misses_per_answer) { continue }

      values = search.values(picture)
      is_in_order = values.rise(order)
      if not is_in_order { break }
      found.push(values)
      used_answers.add(Fraction.whole(answer))
      search.draw_favorites(edit rng)
    }

    if is_in_order { break }
  }

  found
}

// Returns true if the held labels fix the answer, another label, or a part that isn't whole.
fn rules_out_variants(picture: Picture, system: System) -> Bool {
  for index, amount in picture.amounts {
    value = system.fixed_value(index) else continue
    is_stuck = amount.number is some(number) and not picture.holds(number)
    if index == picture.question or is_stuck or not value.is_whole() { return true }
  }

  false
}

// `ladder` has the labels that are to be kept in order, from the least.
fn Search.new(
  picture: Picture,
  take system: System,
  example: Values,
  grain: Integer,
  ladder: [Size],
) -> Search {
  var ranks = copy example
  var nears =
    List.filled_by(example.amounts.size, it => Neighborhood.new(value_of(example, it), grain))

  // The rungs follow the picture's amounts. They're the first to be made free, from the lowest, so
  // that each choice settles the next label and the greatest takes what is left.
  for at, label in ladder {
    (equation, size) = rung(nears.size, label, ladder[..at].last(), example)
    system.add(equation)
    nears.push(nears[label].moved_to(size))
    ranks.amounts.push(Integer.from_int(at - ladder.size))
  }

  system.free_smallest(ranks)
  system.free(picture.question, ranks)

  amounts = List.filled_by(nears.size, amount => Size(amount))
  free = amounts.filter(amount => system.is_free(amount)).sorted_by(it => it != picture.question)
  var search = Search {
    system,
    choices: free.map(amount => Choice { amount, near: nears[amount] }),
    labels: picture.held.map(number => number.numerator),
    sizes: List.filled(amounts.size, Integer.from_int(0)),
  }

  // Equal parts share a sum, as do equal labels.
  var seen = Set<(Formula, Fraction?)>()
  for index in amounts {
    formula = search.system.formula(:amount(index))
    label = picture.amounts.get(index)?.number
    if seen.has((formula, label)) { continue }
    seen.add((formula, label))
    is_rung = index >= picture.amounts.size
    search.add_sum(formula, label, if is_rung { none } else { value_of(example, index) })
  }

  search
}

// Returns the equation that makes `amount` the step up to `label`, and that step in the original.
fn rung(amount: Size, label: Size, below: Size?, example: Values) -> (List<Term>, Fraction) {
  equation: List<Term> = [term(1, :amount(amount)), term(-1, :amount(label))]
  size = value_of(example, label)
  lesser = below else return (equation, size)
  (equation + [term(1, :amount(lesser))], size.add(value_of(example, lesser).neg()))
}

// `label` and `size` are the original's. A rung has no size to stay near.
fn Search.add_sum(edit self, formula: Formula, label: Fraction?, size: Fraction?) {
  var terms = List<(Size, Integer)>()
  for level, choice in @choices {
    if formula.times_of(:amount(choice.amount)) is some(times) { terms.push((level, times)) }
  }

  first = @sums.size
  @sums.grow_by(terms.size + 1, formula.times_of(:one) else Integer.from_int(0))

  var step = formula.divisor, least: Integer? = formula.divisor
  for index, (level, times) in reverse terms {
    edit choice = @choices[level]
    settled = if index == terms.size - 1 { label } else { none }
    choice.effects.push(Effect { at: first + index + 1, times, step, least, label: settled })

    // The terms get equal shares of the distance that the amount may move.
    share = Fraction.of(formula.divisor.mul_int(near_percent), times.mul_int(100 * terms.size))
    if size is some(original) { choice.near.narrow(original.mul(share.abs())) }

    // A free amount is at least 1, and may be as large as it needs to be.
    step = gcd(step, times)
    least = if times.sign() < 0 { least.map(sum => sum.sub(times)) } else { none }
  }
}

fn Search.draw_favorites(edit self, edit rng: random.Rng) {
  @favorites = @choices.map(choice => choice.near.draw(edit rng))
}

// Leaves out the sizes with which, after the earlier choices, some amount couldn't be positive.
fn Search.guesses(self, level: Size) -> Guesses {
  var low = Integer.from_int(1), high: Integer? = none
  for effect in @choices[level].effects {
    bound = Fraction.of((effect.least else continue).sub(@sums[effect.at - 1]), effect.times)
    if effect.times.sign() > 0 {
      size = bound.rounded(:ceiling)
      if size.compare(low) > 0 { low = size }
    } else {
      size = bound.rounded(:floor)
      if high is not some(other) or size.compare(other) < 0 { high = size }
    }
  }

  Guesses.new(@favorites[level], @choices[level].near.middle(), low, high)
}

// Returns true if this choice, and some later ones, make a variant.
fn Search.attempt(edit self, level: Size, size: Integer, miss_limit: Int) -> Bool {
  label_count = @labels.size
  if @choose(level, size) {
    if level + 1 == @choices.size { return true }

    var later = @guesses(level + 1)
    while @misses < miss_limit and later.next() is some(guess) {
      if @attempt(level + 1, guess, miss_limit) { return true }
    }
  }

  @labels.truncate(label_count)
  @misses += 1
  false
}

// Returns false if some amount can't be whole, or a label is as it was or the same as another.
fn Search.choose(edit self, level: Size, size: Integer) -> Bool {
  @sizes[@choices[level].amount] = size
  for effect in @choices[level].effects {
    sum = @sums[effect.at - 1].add(effect.times.mul(size))
    steps = sum.div_rem_truncated(effect.step) else panic("a step is positive")
    if not steps.remainder.is_zero() { return false }
    if effect.label is some(original) {
      if Fraction.whole(steps.quotient) == original or @labels.has(steps.quotient) { return false }
      @labels.push(steps.quotient)
    }

    @sums[effect.at] = sum
  }

  true
}

fn Search.values(self, picture: Picture) -> Values {
  @system.solution(picture.amounts.size, picture.edge_count, unknown => match unknown {
    :one => Integer.from_int(1)
    :amount(index) => copy @sizes[index]
    :edge(_) => Integer.from_int(0)
  })
}
