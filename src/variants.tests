import ./helpers { solved, solved_sketch }
import ./meaning
import ./reader

fn variants_of(text: Str, count: Size, seed: Int = 1) -> List<Variant> {
  (drawn, solution) = solved(text)
  make(drawn, solution, count, seed)
}

// Returns the whole numbers in a drawing, without the reader.
fn numbers_in(text: Str) -> List<Int> {
  text.split_in(ascii_set_where(c => not c.is_digit())).filter_map(word => word.to_int())
}

fn answer_of(variant: Variant) -> Int {
  variant.solution.answer.numerator.to_int() else panic("it's small")
}

// The check that every variant passes

test "the check on new labels rejects one that is kept, lost, split, merged or out of order" {
  before = reader.read("[ 2 | 2 | 3 | ? ]").amounts
  expect check_new_labels(before, reader.read("[ 3 | 3 | 4 | ? ]").amounts, [])

  after = each(
    "1 | 1 | 3 | ?",
    "4 | 4 |   | ?",
    "4 | 4 | ? | 5",
    "4 | 5 | 6 | ?",
    "4 | 4 | 4 | ?",
    "3 | 3 | 2 | ?",
  )
  expect not check_new_labels(before, reader.read("[ {after} ]").amounts, [])
}

test "the check on new labels rejects a held one that changes, and another that doesn't" {
  before = reader.read("[ 2! | 2 | 3 | ? ]")
  (after, is_good) =
    each(("2 | 2 | 4", true), ("1 | 1 | 4", false), ("2 | 5 | 4", false), ("2 | 2 | 3", false))
  amounts = reader.read("[ {after} | ? ]").amounts
  expect check_new_labels(before.amounts, amounts, before.held) == is_good
}

// With nothing held

test "every picture with an answer has variants, with its shape and all new numbers" (seed: Int) {
  (original, solution) = solved_sketch(seed) else return
  for variant in make(original, solution, 2, seed) {
    expect variant.solution.answer != solution.answer
    expect variant.drawing.pairing.edges == drawing.draw(original, solution.example).pairing.edges
    expect variant.drawing.picture.amounts.size == original.amounts.size
    for index, amount in original.amounts {
      if amount.place is :total(_) { continue }
      again = variant.drawing.picture.amounts[index]
      expect again.fill == amount.fill and (again.number is none) == (amount.number is none)
      if again.number is some(number) { expect number.is_whole() and number != amount.number }
    }
  }

  grain = grain_of(original, solution.answer)
  for values in unheld.one_of_each_kind(original, solution, grain, seed) {
    expect values.one == Integer.from_int(1)
    expect meaning.check_fit(relabeled(original, values), values)
  }
}

test "the printed numbers satisfy the braces" (seed: Int) {
  variants = variants_of("[###|###|###] }\n[  ?  |  12 ] } 120", 5, seed)
  expect variants.size == 5
  for variant in variants {
    [extra, total] = numbers_in(variant.drawing.text) else panic("two labels")
    expect 2 * (answer_of(variant) + extra) == total
    expect total % 6 == 0  // Each # is whole too.
    expect 60 <= total <= 400
  }
}

test "a picture with a fractional answer gets whole variants" (seed: Int) {
  for variant in variants_of("[##|##|# ? #] } $0.10", 5, seed) {
    expect numbers_in(variant.drawing.text) == [3 * answer_of(variant)]
  }
}

test "a thin difference stays positive" (seed: Int) {
  for variant in variants_of("[ 99999 | ? ] } 100000", 5, seed) {
    [part, total] = numbers_in(variant.drawing.text) else panic("two labels")
    expect total - part == answer_of(variant) and answer_of(variant) > 1
  }
}

test "round numbers stay round, and equal labels stay equal" (seed: Int) {
  for variant in variants_of("[ 200 | ? | 200 ] } 1,500", 5, seed) {
    [first, second, total] = numbers_in(variant.drawing.text) else panic("three labels")
    expect first == second and first % 100 == 0 and first + answer_of(variant) + second == total
  }
}

test "a small round answer doesn't hold its variants to round numbers" {
  expect variants_of("[ 20 | ? ] } 30", 3).all(variant => answer_of(variant) < 20)
}

test "labels that differ stay different, so their edges don't line up" (seed: Int) {
  text = ["A [ 7 | 20  ]", "B [  5  |  ?   ]", "  <----- 30 --->"].join("\n")
  for variant in variants_of(text, 4) + variants_of(text, 4, seed) {
    expect Set.of(numbers_in(variant.drawing.text)).size == 4
    expect variant.drawing.picture.edge_count == 5
  }
}

test "labels that are close together keep their order without growing much" (seed: Int) {
  variants = variants_of("[ 23 | 21 | 25 | 22 | 24 ] } ?", 3, seed)
  expect variants.size == 3
  for variant in variants {
    [c, a, e, b, d] = numbers_in(variant.drawing.text) else panic("five labels")
    expect a < b < c < d < e <= 75
  }
}

test "answers don't repeat, even after the random ones run out" {
  answers = variants_of("[# 1 #|##] } ?", 60).map(variant => answer_of(variant))
  expect Set.of(answers + [2]).size == 61
}

test "a seed repeats its variants, and another gives others" {
  texts =
    [1, 1, 2].map(seed => variants_of("[ 37 | ? ] } 112", 3, seed).map(it => copy it.drawing.text))
  expect texts[0] == texts[1] and texts[0] != texts[2]
}

// With a label held

test "a held label stays, as do those equal to it, and the mark isn't drawn" (seed: Int) {
  variants = variants_of("[ 12! | 30 | 12 | ? ] } 100!", 5, seed)
  expect variants.size == 5
  for variant in variants {
    [12, other, 12, 100] = numbers_in(variant.drawing.text) else panic("three labels are held")
    expect other != 30 and other != 12 and other + answer_of(variant) == 76
    expect not variant.drawing.text.has('!')
  }
}

test "round numbers stay round within a held total" (seed: Int) {
  for variant in variants_of("[ 2,000 | 3,000 | ? ] } 10,000!", 3, seed) {
    expect numbers_in(variant.drawing.text).all(number => number % 100 == 0)
  }
}

test "seeds differ even if no round number fits a held total" {
  text = "[#|#|#|# 1200 #|#|#|#| ? ] } 10000!"
  answers = [1, 2].map(seed => variants_of(text, 3, seed).map(variant => answer_of(variant)))
  expect answers[0].sorted() != answers[1].sorted()
}

// With even parts

test "even variants have the same numbers and answers as those to scale" (seed: Int) {
  (original, solution) = solved_sketch(seed) else return
  [scaled, even] = [false, true].map(is_even => {
    make(original, solution, 2, seed, is_even).map(variant => {
      (numbers_in(variant.drawing.text).sorted(), answer_of(variant))
    })
  }) else panic("two lists")

  expect even == scaled
}

test "an even drawing tells nothing of the original's numbers either" (seed: Int) {
  (original, solution) = solved_sketch(seed) else return
  for variant in make(original, solution, 2, seed, is_even: true) {
    expect variant.drawing.text == drawing.draw_evenly(variant.renumbered, variant.renumbered).text
  }
}
