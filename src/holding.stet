// Searches for new sizes for a picture that has held labels, which can't just be scaled up.
//
// The first search pays no heed to the order of the labels, which it usually keeps anyway. Once it
// puts them out of order, a second one takes over, on a ladder that can't.
import big { Integer }
import random
import ./fraction { Fraction }
import ./holding/search { Search }
import ./holding/space { Space }
import ./linear { System, Values }
import ./picture { Picture }
import ./solver { Solution, held_system }

// What carries over from one search to the next. `used_answers` includes the original's.
type Finds { list: List<Values> = [], used_answers: Set<Fraction>, rng: random.Rng }

// A search is `done` when it has enough, has tried every answer or has given up.
type Outcome = done | out_of_order

// Returns up to `count` ways to fit the picture's shape, with whole parts, labels in the
// original's order and different answers. Sizes tend to be multiples of `grain`.
pub fn find(
  picture: Picture,
  solution: Solution,
  grain: Integer,
  count: Size,
  seed: Int,
) -> List<Values> {
  claim result.size <= count

  held = held_system(picture)
  if rules_out_variants(picture, held) { return [] }

  space = Space.new(held, solution.example, grain)
  var finds = Finds { used_answers: Set.of([solution.answer]), rng: random.new(seed) }

  // A ladder changes which numbers a seed gives, so it isn't used until it's needed.
  if finds.add_from(space, picture, count) is :out_of_order {
    _ = finds.add_from(space.with_ladder(picture.labels_by_size()), picture, count)
  }

  finds.list
}

// Returns true if the held labels fix the answer, another label, or a part that isn't whole.
fn rules_out_variants(picture: Picture, system: System) -> Bool {
  for index, amount in picture.amounts {
    value = system.fixed_value(index) else continue
    is_stuck = amount.number is some(number) and not picture.holds(number)
    if index == picture.question or is_stuck or not value.is_whole() { return true }
  }

  false
}

// Tries each answer that hasn't been used, until there are `count` finds in all.
fn Finds.add_from(edit self, take space: Space, picture: Picture, count: Size) -> Outcome {
  claim @list.size <= max(count, old @list.size)

  order = picture.labels_by_size()
  var search = Search.new(picture, space)
  search.draw_favorites(edit @rng)

  var answers = search.answers()
  while @list.size < count and not search.has_given_up() and answers.next() is some(answer) {
    if @used_answers.has(Fraction.whole(answer)) { continue }
    values = search.values_with(answer, picture) else continue
    if not values.rise(order) { return :out_of_order }

    @list.push(values)
    @used_answers.add(Fraction.whole(answer))
    search.draw_favorites(edit @rng)
  }

  :done
}
