// What it means for a redrawn picture to say what the original said, and a check that it does.
part proofs/likeness

import big { Integer }
import ./fraction { Fraction }
import ./linear { Values }
import ./meaning {
  can_be, edges_agree, fills_agree, fits, fits_shape, labels_agree, length, must_meet,
  repeats_agree,
}
import ./picture { Amount, Bar, Edge, Picture, Span }
import ./solver { distance_terms, shape_system }

// For each amount and each edge of the original, the one that stands for it in the redrawing.
pub data Pairing { amounts: List<Size>, edges: List<Edge> }

// The same bars, parts, braces and totals, with the same names, fills and labels. Edges that lined
// up still do, and no others do unless they must meet.
pub spec fn says_the_same(original: Picture, redrawn: Picture, pairing: Pairing) -> Bool {
  is_one_to_one(original, redrawn, pairing)
    and pairing.amounts.get(original.question) == redrawn.question
    and redrawn.notation.unit == original.notation.unit
    and bars_match(original.bars, redrawn.bars, pairing)
    and amounts_match(original, redrawn, pairing)
    and adds_no_alignment(original, pairing)
}

// A pupil who is given the redrawing can reach just the answers that the original allows.
pub proof fn has_the_same_answers(
  original: Picture,
  redrawn: Picture,
  pairing: Pairing,
  answer: Fraction,
) {
  require says_the_same(original, redrawn, pairing)

  claim can_be(redrawn, answer) == can_be(original, answer)

  prove every values: Values {
    if fits(redrawn, values) and values.has_value(redrawn.question, answer) {
      can_be(original, answer)
    }
  } by {
    gains_no_answer(original, redrawn, pairing, values, answer)
  }

  prove every values: Values {
    if fits(original, values) and values.has_value(original.question, answer) {
      can_be(redrawn, answer)
    }
  } by {
    loses_no_answer(original, redrawn, pairing, values, answer)
  }
}

spec fn is_one_to_one(original: Picture, redrawn: Picture, pairing: Pairing) -> Bool {
  pairing.amounts.size == original.amounts.size
    and redrawn.amounts.size == original.amounts.size
    and (every j in 0..redrawn.amounts.size { pairing.amounts.has(j) })
    and (every i, j in pairing.amounts { pairing.amounts.find(j) == i })
    and redrawn.edge_count <= pairing.edges.size
    and every edge in pairing.edges { edge < redrawn.edge_count }
}

spec fn amounts_match(original: Picture, redrawn: Picture, pairing: Pairing) -> Bool {
  every i in 0..original.amounts.size {
    pairing.amounts.get(i) is some(j)
      and j < redrawn.amounts.size
      and amount_matches(original, redrawn, original.amounts[i], redrawn.amounts[j], pairing)
  }
}

spec fn amount_matches(
  original: Picture,
  redrawn: Picture,
  a: Amount,
  b: Amount,
  pairing: Pairing,
) -> Bool {
  a.fill == b.fill and a.number == b.number and match (a.place, b.place) {
    (:part(first), :part(second)) => span_matches(first, second, pairing)
      and original.bar_number(a.line) == redrawn.bar_number(b.line)
    (:brace(first), :brace(second)) => span_matches(first, second, pairing)
    (:total(first), :total(second)) => bars_match(first, second, pairing)
      and every k in 0..first.size {
        original.bar_number(first[k].line) == redrawn.bar_number(second[k].line)
      }
    else => false
  }
}

spec fn bars_match(a: [Bar], b: [Bar], pairing: Pairing) -> Bool {
  a.size == b.size and every k in 0..a.size {
    a[k].name == b[k].name and span_matches(a[k].span, b[k].span, pairing)
  }
}

spec fn span_matches(a: Span, b: Span, pairing: Pairing) -> Bool {
  pairing.edges.get(a.from) == b.from and pairing.edges.get(a.to) == b.to
}

pub spec fn adds_no_alignment(original: Picture, pairing: Pairing) -> Bool {
  every a in 0..pairing.edges.size {
    every b in 0..a {
      if pairing.edges[a] == pairing.edges[b] { must_meet(original, a, b) }
    }
  }
}

// Returns none if the redrawing says more than the original, or less.
pub fn compare(original: Picture, redrawn: Picture) -> Pairing? {
  claim if result is some(pairing) { says_the_same(original, redrawn, pairing) }

  pairing = try propose(original, redrawn)
  is_same = check_one_to_one(original, redrawn, pairing)
    and pairing.amounts.get(original.question) == redrawn.question
    and redrawn.notation.unit == original.notation.unit
    and check_bars(original.bars, redrawn.bars, pairing)
    and check_amounts(original, redrawn, pairing)
    and check_alignments(original, pairing)
  if is_same { pairing } else { none }
}

// Parts and braces keep their order, and come first. Totals may have changed places.
fn propose(original: Picture, redrawn: Picture) -> Pairing? {
  var pairing = Pairing { amounts: [], edges: List.filled(original.edge_count, Edge(0)) }
  for index, amount in original.amounts {
    if amount.span() is some(span) {
      partner = try (try redrawn.amounts.get(index)).span()
      pairing.edges[span.from] = partner.from
      pairing.edges[span.to] = partner.to
      pairing.amounts.push(index)
    } else {
      unpaired = List.filled_by(redrawn.amounts.size, j => Size(j)).filter(j => {
        redrawn.amounts[j].place is :total(_) and not pairing.amounts.has(j)
      })

      pairing.amounts.push(try unpaired.first_where(j => {
        check_amount(original, redrawn, amount, redrawn.amounts[j], pairing)
      }))
    }
  }

  pairing
}

fn check_one_to_one(original: Picture, redrawn: Picture, pairing: Pairing) -> Bool {
  claim if result { is_one_to_one(original, redrawn, pairing) }

  count = original.amounts.size
  if pairing.amounts.size != count or redrawn.amounts.size != count { return false }
  for i, j in pairing.amounts {
    if not pairing.amounts.has(i) or pairing.amounts.find(j) != i { return false }
  }

  redrawn.edge_count <= pairing.edges.size and pairing.edges.all(edge => edge < redrawn.edge_count)
}

fn check_amounts(original: Picture, redrawn: Picture, pairing: Pairing) -> Bool {
  claim if result { amounts_match(original, redrawn, pairing) }

  for i, amount in original.amounts {
    partner = redrawn.amounts[pairing.amounts[i]]
    if not check_amount(original, redrawn, amount, partner, pairing) { return false }
  }

  true
}

fn check_amount(
  original: Picture,
  redrawn: Picture,
  a: Amount,
  b: Amount,
  pairing: Pairing,
) -> Bool {
  claim if result { amount_matches(original, redrawn, a, b, pairing) }

  if a.fill != b.fill or a.number != b.number { return false }
  match (a.place, b.place) {
    (:part(first), :part(second)) => check_span(first, second, pairing)
      and original.bar_number(a.line) == redrawn.bar_number(b.line)
    (:brace(first), :brace(second)) => check_span(first, second, pairing)
    (:total(first), :total(second)) => check_bars(first, second, pairing)
      and first.map(bar => original.bar_number(bar.line))
        == second.map(bar => redrawn.bar_number(bar.line))
    else => false
  }
}

fn check_bars(a: [Bar], b: [Bar], pairing: Pairing) -> Bool {
  claim if result { bars_match(a, b, pairing) }

  if a.size != b.size { return false }
  for k, bar in a {
    if bar.name != b[k].name or not check_span(bar.span, b[k].span, pairing) { return false }
  }

  true
}

fn check_span(a: Span, b: Span, pairing: Pairing) -> Bool {
  pairing.edges[a.from] == b.from and pairing.edges[a.to] == b.to
}

// It's enough to compare each edge with the first one in its column.
fn check_alignments(original: Picture, pairing: Pairing) -> Bool {
  claim if result { adds_no_alignment(original, pairing) }

  if Set.of(pairing.edges).size == pairing.edges.size { return true }
  shape = shape_system(original)
  for edge, partner in pairing.edges {
    first = pairing.edges.find(partner) else panic("it's in the list")
    if first != edge and not shape.implies(distance_terms(Span { from: first, to: edge })) {
      return false
    }
  }

  true
}
