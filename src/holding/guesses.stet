// The order in which whole sizes are tried for one amount: some at random that are near the
// original's, and then all of the others, working outward.
import big { Integer }
import random
import ../fraction { Fraction, divide_exactly }

const draws = 50

// However small an amount is, this many sizes on each side are near it, so that seeds differ.
const least_reach = 2

// The sizes within `reach` of the original's. `grain` is a power of ten.
pub type Neighborhood { original: Fraction, reach: Integer, grain: Integer }

pub fn Neighborhood.new(original: Fraction, grain: Integer) -> Neighborhood {
  Neighborhood { original, reach: original.rounded(:ceiling), grain }
}

pub fn Neighborhood.moved_to(self, original: Fraction) -> Neighborhood {
  Neighborhood { ..self, original }
}

pub fn Neighborhood.middle(self) -> Integer { @original.rounded(:half_up) }

// Lowers the reach to `limit`, and then the grain until there are some round sizes within it.
pub fn Neighborhood.narrow(edit self, limit: Fraction) {
  reach = limit.rounded(:floor)
  if reach.compare(@reach) < 0 { @reach = reach }
  while @grain.to_int() != 1 and @grain.mul_int(least_reach).compare(@reach) > 0 {
    @grain = divide_exactly(@grain, Integer.from_int(10))
  }
}

// Returns some different sizes in a random order. The round ones come first, but none may fit.
pub fn Neighborhood.draw(self, edit rng: random.Rng) -> List<Integer> {
  least = Integer.from_int(least_reach)
  reach = if @reach.compare(least) < 0 { least } else { @reach }
  middle = @middle().mul_int(1000)
  var sizes = List<Integer>()
  for grain in [@grain, Integer.from_int(1)] {
    for _ in 0..draws {
      thousandths = middle.add(reach.mul_int(rng.between(-1000, 1000)))
      grains = thousandths.div_rounded(grain.mul_int(1000), :half_up) else panic("a grain isn't 0")
      sizes.push_unique(grains.mul(grain))
    }
  }

  sizes
}

// Gives each size from `low` to `high` once. `above` and `below` are the next ones on each side.
pub type Guesses {
  favorites: List<Integer>,
  low: Integer,
  high: Integer?,
  above: Integer,
  below: Integer,
  turn: Size = 0,
}

// The favorites come first, and then the others by their distance from `middle`.
pub fn Guesses.new(favorites: [Integer], middle: Integer, low: Integer, high: Integer?) -> Guesses {
  Guesses {
    favorites: favorites.filter(size => size.compare(low) >= 0 and is_at_most(size, high)),
    low,
    high,
    above: if middle.compare(low) < 0 { low } else { middle },
    below: if high is some(most) and most.compare(middle) < 0 { most } else { middle.sub_int(1) },
  }
}

fn is_at_most(size: Integer, high: Integer?) -> Bool { size.compare(high else return true) <= 0 }

pub fn Guesses.next(edit self) -> Integer? {
  if @turn < @favorites.size {
    @turn += 1
    return @favorites[@turn - 1]
  }

  loop {
    size = try @step_outward()
    if not @favorites.has(size) { return size }
  }
}

fn Guesses.step_outward(edit self) -> Integer? {
  has_below = @below.compare(@low) >= 0
  is_above_next = (@turn - @favorites.size) % 2 == 0 or not has_below
  @turn += 1
  if is_above_next and is_at_most(@above, @high) { return replace(edit @above, @above.add_int(1)) }
  if has_below { replace(edit @below, @below.sub_int(1)) } else { none }
}
