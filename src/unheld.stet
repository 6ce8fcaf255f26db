// Searches for new sizes for a picture that has no held labels. It can always be scaled up, so this
// never runs short: random sizes near the original's are tried first, and then its multiples.
import big { Integer }
import random
import ./fraction { Fraction, divide_exactly, gcd }
import ./linear { System, Values }
import ./meaning { value_of }
import ./picture { Picture }
import ./solver { Solution, shape_system }

// How many random choices are tried for a variant, before a multiple of the original is used.
const random_tries = 200

// `typical` has the sizes to stay near, in multiples of `grain`. `steps` is from `System.step_of`.
type Maker {
  picture: Picture,
  system: System,
  grain: Integer,
  typical: List<Fraction>,
  steps: List<Integer>,
  whole_sizes: List<Integer>,
  labels_by_size: List<Size>,
  multiple: Int = 0,
  used_answers: Set<Text>,
  rng: random.Rng,
}

// Returns `count` ways to fit the picture's shape, with whole parts, labels in the original's order
// and different answers. Sizes are multiples of `grain`.
pub fn find(
  picture: Picture,
  solution: Solution,
  grain: Integer,
  count: Size,
  seed: Int,
) -> List<Values> {
  claim result.size == count

  var maker = Maker.new(picture, solution, grain, seed), found = List<Values>()
  for _ in 0..count { found.push(maker.next_values(random_tries)) }
  found
}

fn Maker.new(picture: Picture, solution: Solution, grain: Integer, seed: Int) -> Maker {
  example = solution.example
  var system = shape_system(picture)
  system.free_smallest((a, b) => example.is_smaller(a, b))

  // Sizes are counted in grains, unless that would make the smallest less than 1.
  var unit = grain.mul(example.one), common = Integer.from_int(0)
  for size in example.amounts {
    if size.compare(unit) < 0 { unit = size }
    common = gcd(common, size)
  }

  Maker {
    picture,
    grain,
    typical: example.amounts.map(size => Fraction.of(size, unit)),
    steps: List.filled_by(example.amounts.size, amount => system.step_of(:amount(amount))),
    whole_sizes: example.amounts.map(size => divide_exactly(size, common)),
    labels_by_size: picture.labels_by_size(),
    system,
    used_answers: Set.of([solution.answer.ratio_text()]),
    rng: random.new(seed),
  }
}

// Every multiple of the original fits the picture's shape and keeps its labels in order, and only
// so many can be used up, so this always ends.
fn Maker.next_values(edit self, tries: Int) -> Values {
  var tried = 0, widest_percent = 30
  loop {
    sizes = if tried < tries { @random_sizes(tried, widest_percent) } else { @next_multiple() }
    values = @system.solution(sizes.size, @picture.edge_count, unknown => match unknown {
      :one => Integer.from_int(1)
      :amount(index) => sizes[index].mul(@grain)
      :edge(_) => Integer.from_int(0)
    })

    if @is_usable(values) {
      if values.rise(@labels_by_size) {
        @used_answers.add(value_of(values, @picture.question).ratio_text())
        return values
      }

      // Labels that are close together need sizes that are nearly in proportion.
      widest_percent /= 2
    }

    tried += 1
  }
}

// Each try makes the sizes larger and closer to the original's proportions, which leaves more
// unused answers and fewer parts below 0.
fn Maker.random_sizes(edit self, tried: Int, widest_percent: Int) -> List<Integer> {
  overall_percent = @rng.between(70, 150) + 3 * tried
  spread_percent = widest_percent * (random_tries - tried) / random_tries
  var sizes = List<Integer>()
  for index, step in @steps {
    percent = overall_percent * (100 + @rng.between(-spread_percent, spread_percent)) / 100
    per_step = Fraction.of(Integer.from_int(percent), step.mul_int(100))
    sizes.push(@typical[index].mul(per_step).rounded(:ceiling).mul(step))
  }

  sizes
}

fn Maker.next_multiple(edit self) -> List<Integer> {
  @multiple += 1
  @whole_sizes.map(size => size.mul_int(@multiple))
}

// Every part is positive, every label has changed, and no other paper has this answer. Labels that
// differed still do, or the variant would have a shortcut that the original didn't.
fn Maker.is_usable(self, values: Values) -> Bool {
  var old_labels = Map<Integer, Fraction>()
  for index, amount in @picture.amounts {
    size = value_of(values, index)
    if size.sign() <= 0 or amount.number == size { return false }
    number = amount.number else continue
    if old_labels.get_or_insert(values.amounts[index], number) != number { return false }
  }

  not @used_answers.has(value_of(values, @picture.question).ratio_text())
}
