// Gives whole, positive sizes to the quantities of a space.
//
// Some quantities are free, and each of the others is a sum of those. The answer is chosen first,
// so that none repeats, and then each free quantity in turn, going back on a dead end.
import big { Integer }
import random
import ../fraction { Fraction, gcd }
import ../linear { Formula, Values }
import ../meaning { value_of }
import ../picture { Picture }
import ./guesses { Guesses, Neighborhood }
import ./space { Space }

// A miss is a size that was tried and led to no variant. Two free quantities of up to 360 have to
// be searched to the end, which can take 360 misses for each of 360 answers.
const max_misses = 200_000
const max_misses_per_answer = 1_000

// How far from the original's an amount may be, and still be near it.
const near_percent = 30

// What choosing a free quantity does to one sum: it adds `times` the size to `sums[at - 1]`, which
// gives `sums[at]`. Unless that's a multiple of `step`, and no less than `least`, the later choices
// can't make the sum's quantity whole and positive. If this is its last term, the quantity is the
// sum divided by `step`, and `label` is any label that the original had there.
data Effect { at: Size, times: Integer, step: Integer, least: Integer?, label: Fraction? }

data Choice { quantity: Size, near: Neighborhood, effects: List<Effect> = [] }

// `labels` has the held numbers, and then the new labels that have been settled so far. `sizes` has
// the latest choice for each quantity that is free, and `favorites` what to try first for each
// choice.
pub type Search {
  space: Space,
  choices: List<Choice>,
  sums: List<Integer> = [],
  labels: List<Integer>,
  sizes: List<Integer>,
  favorites: List<List<Integer>> = [],
  misses: Int = 0,
}

pub fn Search.new(picture: Picture, take space: Space) -> Search {
  free = space.choose_free(picture.question)
  var search = Search {
    choices: free.map(at => Choice { quantity: at, near: space.nears[at] }),
    labels: picture.held.map(number => number.numerator),
    sizes: List.filled(space.quantities.size, Integer.from_int(0)),
    space,
  }

  search.add_sums(picture)
  search
}

// Equal parts share a sum, as do equal labels. A rung has no label, and no size to stay near.
fn Search.add_sums(edit self, picture: Picture) {
  var seen = Set<(Formula, Fraction?)>()
  for at in 0..@space.quantities.size {
    quantity = @space.quantities[at]
    formula = @space.system.formula(:amount(at))
    label = if quantity is :amount(index) { picture.amounts[index].number } else { none }
    if seen.has((formula, label)) { continue }
    seen.add((formula, label))
    size = if quantity is :amount(index) { value_of(@space.example, index) } else { none }
    @add_sum(formula, label, size)
  }
}

// `label` and `size` are the original's.
fn Search.add_sum(edit self, formula: Formula, label: Fraction?, size: Fraction?) {
  var terms = List<(Size, Integer)>()
  for level, choice in @choices {
    if formula.times_of(:amount(choice.quantity)) is some(times) { terms.push((level, times)) }
  }

  first = @sums.size
  @sums.grow_by(terms.size + 1, formula.times_of(:one) else Integer.from_int(0))

  var step = formula.divisor, least: Integer? = formula.divisor
  for index, (level, times) in reverse terms {
    edit choice = @choices[level]
    settled = if index == terms.size - 1 { label } else { none }
    choice.effects.push(Effect { at: first + index + 1, times, step, least, label: settled })

    // The terms get equal shares of the distance that the quantity may move.
    share = Fraction.of(formula.divisor.mul_int(near_percent), times.mul_int(100 * terms.size))
    if size is some(original) { choice.near.narrow(original.mul(share.abs())) }

    // A free quantity is at least 1, and may be as large as it needs to be.
    step = gcd(step, times)
    least = if times.sign() < 0 { least.map(sum => sum.sub(times)) } else { none }
  }
}

pub fn Search.draw_favorites(edit self, edit rng: random.Rng) {
  @favorites = @choices.map(choice => choice.near.draw(edit rng))
}

// Returns the answers to try, in order.
pub fn Search.answers(self) -> Guesses { @guesses(0) }

pub fn Search.has_given_up(self) -> Bool { @misses >= max_misses }

// Returns sizes for the whole picture that give this answer, if some are found in time.
pub fn Search.values_with(edit self, answer: Integer, picture: Picture) -> Values? {
  @labels.truncate(picture.held.size)
  if not @attempt(0, answer, @misses + max_misses_per_answer) { return none }

  @space.system.solution(picture.amounts.size, picture.edge_count, unknown => match unknown {
    :one => Integer.from_int(1)
    :amount(index) => copy @sizes[index]
    :edge(_) => Integer.from_int(0)
  })
}

// Leaves out the sizes with which, after the earlier choices, some quantity couldn't be positive.
fn Search.guesses(self, level: Size) -> Guesses {
  var low = Integer.from_int(1), high: Integer? = none
  for effect in @choices[level].effects {
    bound = Fraction.of((effect.least else continue).sub(@sums[effect.at - 1]), effect.times)
    if effect.times.sign() > 0 {
      size = bound.rounded(:ceiling)
      if size.compare(low) > 0 { low = size }
    } else {
      size = bound.rounded(:floor)
      if high is not some(other) or size.compare(other) < 0 { high = size }
    }
  }

  Guesses.new(@favorites[level], @choices[level].near.middle(), low, high)
}

// Returns true if this choice, and some later ones, make a variant.
fn Search.attempt(edit self, level: Size, size: Integer, miss_limit: Int) -> Bool {
  label_count = @labels.size
  if @choose(level, size) {
    if level + 1 == @choices.size { return true }

    var later = @guesses(level + 1)
    while @misses < miss_limit and later.next() is some(guess) {
      if @attempt(level + 1, guess, miss_limit) { return true }
    }
  }

  @labels.truncate(label_count)
  @misses += 1
  false
}

// Returns false if some quantity can't be whole, or a label is as it was or the same as another.
fn Search.choose(edit self, level: Size, size: Integer) -> Bool {
  @sizes[@choices[level].quantity] = size
  for effect in @choices[level].effects {
    sum = @sums[effect.at - 1].add(effect.times.mul(size))
    steps = sum.div_rem_truncated(effect.step) else panic("a step is positive")
    if not steps.remainder.is_zero() { return false }
    if effect.label is some(original) {
      if Fraction.whole(steps.quotient) == original or @labels.has(steps.quotient) { return false }
      @labels.push(steps.quotient)
    }

    @sums[effect.at] = sum
  }

  true
}
