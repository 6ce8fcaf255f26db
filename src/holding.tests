import ./helpers { equal_parts, solved }

// Returns the sizes of the amounts in each way that is found.
fn sizes_for(text: Str, count: Size, seed: Int = 1) -> List<List<Int>> {
  (drawn, solution) = solved(text)
  find(drawn, solution, Integer.from_int(1), count, seed).map(values => {
    expect values.one == Integer.from_int(1)
    values.amounts.map(size => size.to_int() else panic("it's small"))
  })
}

test "all that there are can be found" {
  expect sizes_for("[# ? #|#|#|#| $2 ] } $10!", 3) == [[1, 1, 1, 1, 6, 10]]

  // 3 and 7 are the original, and a label of 5 is allowed to equal the answer.
  expect sizes_for("[ 3 | ? ] } 10!", 20).map(it => it[0]).sorted() == [1, 2, 4, 5, 6, 7, 8, 9]
}

test "a label that changes never equals a held one" {
  expect sizes_for("[ 2! | 4 | ? ] } 8!", 9).sorted() == [[2, 3, 3, 8], [2, 5, 1, 8]]
}

test "nor does it pass one" {
  expect sizes_for("[ 2! | 1 | ? ] } 7!", 9) == []
  expect sizes_for("[ 1000! | 1002 | 1004! | ? ] } 900000!", 9).map(it => it[1]).sorted()
    == [1001, 1003]
}

test "large labels that are close together keep their order, and stay near" (seed: Int) {
  found = sizes_for("[ 1002 | 1000 | 1003 | 1001 | ? ] } 10000!", 5, seed)
  expect found.size == 5
  for sizes in found {
    expect 700 <= sizes[1] < sizes[3] < sizes[0] < sizes[2] <= 1303
  }
}

test "there are none if the held labels leave no choice" {
  text = each(
    "[ 25! | ? ] } 100!",
    "[ 25! | ? | 25 ] } 100!",
    "[ 2! | 3! | ? | 4 ] } 20!\n<--- 5 --->",
    "[#|#] } 7!\n\n [ 3 | ? ] } 9",
    "[ 2 | 4 ] } 6\n\n [#|# ? #] } 8!",
    "[ 0.5 | ? ] } 1!",
    "[#|# 1.5 #|=|= ? =] } 101!",
  )

  expect sizes_for(text, 3) == []
}

test "sizes stay near the original's, and differ by seed" (seed: Int) {
  text = "[ 40 | 65 | ? ] } 180!"
  for sizes in sizes_for(text, 3, seed) {
    expect 28 <= sizes[0] <= 52 and 45 <= sizes[1] <= 85 and 52 <= sizes[2] <= 98
  }

  expect sizes_for("[ 10 | ? ] } 100000!", 3, seed).all(sizes => 7 <= sizes[0] <= 13)
  expect sizes_for(text, 3, 1) == sizes_for(text, 3, 1)
  expect sizes_for(text, 3, 1) != sizes_for(text, 3, 2)
}

test "a held part puts no limit on the rest" {
  found = sizes_for("[ 12! | ? ] } 30", 500)
  expect Set.of(found).size == 500 and found.all(it => it[0] == 12 and it[1] + 12 == it[2])
}

test "many labels that are close together can share a held total" (seed: Int) {
  labels = List.filled_by(20, at => "{at + 1}")
  expect sizes_for("[{labels.join("|")}|?] } 360!", 3, seed).size == 3
}

test "parts that the picture leaves open are whole too" {
  found = sizes_for("[ | | | 2 ] } 6!\n<--?-->", 9)
  expect found.map(it => it[3]).sorted() == [1, 3]
  expect found.all(it => it[..4].sum() == 6 and it.all(size => size > 0))
}

type Copies = Int where 1 <= it <= 12
type Label = Int where 1 <= it <= 12
type Rest = Int where 1 <= it <= 72

// Tries every pair of labels for `copies.0` parts of the first, `copies.1` of the second and
// `copies.2` of the answer.
fn possible_answers(copies: (Int, Int, Int), labels: (Int, Int), total: Int) -> Set<Int> {
  var answers = Set<Int>()
  for first in 1..total {
    for second in 1..total {
      rest = total - copies.0 * first - copies.1 * second
      is_new = first != labels.0
        and second != labels.1
        and (first == second) == (labels.0 == labels.1)
        and (first < second) == (labels.0 < labels.1)
        and rest != total - copies.0 * labels.0 - copies.1 * labels.1
      if is_new and rest > 0 and rest % copies.2 == 0 { answers.add(rest / copies.2) }
    }
  }

  answers
}

fn expect_every_answer(copies: (Int, Int, Int), labels: (Int, Int), total: Int, seed: Int) {
  runs = [
    equal_parts("x", "?", copies.2),
    equal_parts("#", "{labels.0}", copies.0),
    equal_parts("=", "{labels.1}", copies.1),
  ]

  answers = sizes_for("[{runs.join("|")}] } {total}!", 360, seed).map(sizes => sizes[0])
  expect answers.sorted() == possible_answers(copies, labels, total).keys().sorted()
}

test "with two labels in a small held total, no answer is missed" (
  copies: (Copies, Copies, Copies),
  labels: (Label, Label),
  rest: Rest,
  seed: Int,
) {
  total = copies.0 * labels.0 + copies.1 * labels.1 + rest
  expect_every_answer((copies.0, copies.1, copies.2), (labels.0, labels.1), total, seed)
}

test "nor is one missed in a total of 360" {
  expect_every_answer(each((1, 1, 1), (2, 2, 1), (97, 89, 7), (1, 1, 119)), (1, 2), 360, 1)
}
