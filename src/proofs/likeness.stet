// Why a redrawing has the original's answers: sizes that fit either picture can be carried across
// the pairing, and then fit the other.
part of likeness

spec fn correspond(pairing: Pairing, before: Values, after: Values) -> Bool {
  before.one == after.one
    and before.amounts.size == pairing.amounts.size
    and after.amounts.size == pairing.amounts.size
    and (every i, j in pairing.amounts { before.of(:amount(i)) == after.of(:amount(j)) })
    and every a, b in pairing.edges { before.of(:edge(a)) == after.of(:edge(b)) }
}

proof fn lengths_match(
  original: Picture,
  redrawn: Picture,
  a: Amount,
  b: Amount,
  pairing: Pairing,
  before: Values,
  after: Values,
) {
  require amount_matches(original, redrawn, a, b, pairing), correspond(pairing, before, after)

  claim length(a.place, before) == length(b.place, after)
}

proof fn fit_alike(
  original: Picture,
  redrawn: Picture,
  pairing: Pairing,
  before: Values,
  after: Values,
) {
  require says_the_same(original, redrawn, pairing), correspond(pairing, before, after)

  claim fits(original, before) == fits(redrawn, after)

  prove every i, j in pairing.amounts {
    length(original.amounts[i].place, before) == length(redrawn.amounts[j].place, after)
  } by {
    lengths_match(
      original,
      redrawn,
      original.amounts[i],
      redrawn.amounts[j],
      pairing,
      before,
      after,
    )
  }

  prove before.is_positive() == after.is_positive()
  prove edges_agree(original, before) == edges_agree(redrawn, after)
  prove fills_agree(original, before) == fills_agree(redrawn, after)
  prove labels_agree(original, before) == labels_agree(redrawn, after)
}

spec fn item(numbers: [Integer], index: Int?) -> Integer {
  numbers.get(index else -1) else Integer.from_int(0)
}

spec fn carried_back(pairing: Pairing, after: Values) -> Values {
  Values {
    one: after.one,
    amounts: pairing.amounts.map(j => item(after.amounts, j)),
    edges: pairing.edges.map(b => item(after.edges, b)),
  }
}

spec fn carried_over(pairing: Pairing, before: Values) -> Values {
  Values {
    one: before.one,
    amounts: range_list(0, pairing.amounts.size)
      .map(j => item(before.amounts, pairing.amounts.find_where(it => it == j))),
    edges: range_list(0, pairing.edges.size)
      .map(b => item(before.edges, pairing.edges.find_where(it => it == b))),
  }
}

proof fn labels_repeat(picture: Picture, values: Values) {
  require labels_agree(picture, values)

  claim repeats_agree(picture, values)
}

proof fn gains_no_answer(
  original: Picture,
  redrawn: Picture,
  pairing: Pairing,
  after: Values,
  answer: Fraction,
) {
  require says_the_same(original, redrawn, pairing)
  require fits(redrawn, after), after.has_value(redrawn.question, answer)

  claim can_be(original, answer)

  before = carried_back(pairing, after)
  fit_alike(original, redrawn, pairing, before, after)
}

proof fn loses_no_answer(
  original: Picture,
  redrawn: Picture,
  pairing: Pairing,
  before: Values,
  answer: Fraction,
) {
  require says_the_same(original, redrawn, pairing)
  require fits(original, before), before.has_value(original.question, answer)

  claim can_be(redrawn, answer)

  after = carried_over(pairing, before)
  labels_repeat(original, before)
  fit_alike(original, redrawn, pairing, before, after)
}
