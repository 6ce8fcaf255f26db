// What it means for some amounts to fit a picture. Every claim about an answer is in these terms.
import big { Integer }
import ./fraction { Fraction }
import ./linear { Values }
import ./picture { Edge, Picture, Place, Span }

// `values` gives each edge a position and each amount a size, all in steps of 1 / `values.one`.
pub spec fn fits(picture: Picture, values: Values) -> Bool {
  values.amounts.size == picture.amounts.size
    and values.is_positive()
    and edges_agree(picture, values)
    and fills_agree(picture, values)
    and labels_agree(picture, values)
}

pub spec fn can_be(picture: Picture, answer: Fraction) -> Bool {
  any values: Values {
    fits(picture, values) and values.has_value(picture.question, answer)
  }
}

// What is left of `fits` when the picture is given new numbers. Equal labels stay equal, since a
// story often uses one number twice, as when Ann gives Ben 12.
pub spec fn fits_shape(picture: Picture, values: Values) -> Bool {
  edges_agree(picture, values) and fills_agree(picture, values) and repeats_agree(picture, values)
}

// The two edges are in one place whatever the numbers are, so lining them up says nothing new.
pub spec fn must_meet(picture: Picture, a: Edge, b: Edge) -> Bool {
  every values: Values {
    if fits_shape(picture, values) { values.of(:edge(a)) == values.of(:edge(b)) }
  }
}

pub spec fn edges_agree(picture: Picture, values: Values) -> Bool {
  every i in 0..picture.amounts.size {
    values.of(:amount(i)) == length(picture.amounts[i].place, values)
  }
}

pub spec fn fills_agree(picture: Picture, values: Values) -> Bool {
  every i in 0..picture.amounts.size {
    every j in 0..i {
      if picture.amounts[i].fill is not none
          and picture.amounts[i].fill == picture.amounts[j].fill {
        values.of(:amount(i)) == values.of(:amount(j))
      }
    }
  }
}

pub spec fn repeats_agree(picture: Picture, values: Values) -> Bool {
  every i in 0..picture.amounts.size {
    every j in 0..i {
      if picture.amounts[i].number is not none
          and picture.amounts[i].number == picture.amounts[j].number {
        values.of(:amount(i)) == values.of(:amount(j))
      }
    }
  }
}

pub spec fn labels_agree(picture: Picture, values: Values) -> Bool {
  every i in 0..picture.amounts.size {
    if picture.amounts[i].number is some(number) { values.has_value(i, number) }
  }
}

pub spec fn length(place: Place, values: Values) -> Int {
  match place {
    :part(span) | :brace(span) => distance(span, values)
    :total(bars) => bars.sum(bar => distance(bar.span, values))
  }
}

pub spec fn distance(span: Span, values: Values) -> Int {
  values.of(:edge(span.to)) - values.of(:edge(span.from))
}

// Measures `values` against the picture itself, with no use of its equations.
pub fn check_fit(picture: Picture, values: Values) -> Bool {
  claim if result { fits(picture, values) }

  if values.amounts.size != picture.amounts.size { return false }
  if values.one.sign() <= 0 or values.amounts.any(size => size.sign() <= 0) { return false }
  for i, amount in picture.amounts {
    size = values.amounts[i]
    if size.compare(measure(amount.place, values)) != 0 { return false }
    if amount.number is some(number) {
      if size.mul(number.denominator).compare(number.numerator.mul(values.one)) != 0 {
        return false
      }
    }

    for j in 0..i {
      is_match = amount.fill is not none and amount.fill == picture.amounts[j].fill
      if is_match and size.compare(values.amounts[j]) != 0 { return false }
    }
  }

  true
}

fn measure(place: Place, values: Values) -> Integer {
  claim result.value() == length(place, values)

  match place {
    :part(span) | :brace(span) => measure_span(span, values)
    :total(bars) => {
      var sum = Integer.from_int(0)
      for bar in bars { sum = sum.add(measure_span(bar.span, values)) }

      sum
    }
  }
}

fn measure_span(span: Span, values: Values) -> Integer {
  claim result.value() == distance(span, values)

  values.edges[span.to].sub(values.edges[span.from])
}

pub fn value_of(values: Values, amount: Size) -> Fraction {
  claim values.has_value(amount, result)

  Fraction.of(values.amounts[amount], values.one)
}
