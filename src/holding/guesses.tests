fn first_guesses(favorites: [Int], middle: Int, low: Int, high: Int?, count: Size) -> List<Int> {
  var guesses = Guesses.new(
    favorites.map(size => Integer.from_int(size)),
    Integer.from_int(middle),
    Integer.from_int(low),
    high.map(size => Integer.from_int(size)),
  )

  var sizes = List<Int>()
  while sizes.size < count and guesses.next() is some(size) { sizes.push(small(size)) }
  sizes
}

fn small(size: Integer) -> Int { size.to_int() else panic("it's small") }

test "the favorites come first, and then the others work outward" {
  expect first_guesses([6, 0, 2], 4, 1, none, 9) == [6, 2, 4, 3, 5, 1, 7, 8, 9]
  expect first_guesses([], 90, 1, 3, 9) == [3, 2, 1]
}

test "every size in the range is given once, wherever the middle is" {
  (low, high, middle) = (each(1..5), each(0..6), each(0..8))
  sizes = first_guesses([5, 2], middle, low, high, 99)
  expect sizes.sorted() == List.filled_by(max(high - low + 1, 0), at => low + at)
}

fn drawn_near(original: Int, grain: Int, reach: Int, seed: Int) -> List<Int> {
  var near = Neighborhood.new(Fraction.from_int(original), Integer.from_int(grain))
  near.narrow(Fraction.from_int(reach))

  var rng = random.new(seed)
  near.draw(edit rng).map(size => small(size))
}

test "favorites are near the original, and the first are as round as leaves a choice" (seed: Int) {
  (reach, grain) = each((300, 100), (150, 10), (15, 1))
  sizes = drawn_near(1200, 100, reach, seed)
  expect Set.of(sizes).size == sizes.size and sizes.all(size => (size - 1200).abs() <= reach)
  expect sizes[..3].all(size => size % grain == 0)
}

test "a small amount still has neighbors" {
  expect drawn_near(3, 1, 0, 1).sorted() == [1, 2, 3, 4, 5]
}
