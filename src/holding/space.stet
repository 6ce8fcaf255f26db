// The quantities that a search has to give sizes to, and the equations between them. Every one has
// to be whole and positive.
//
// They're the picture's amounts, and may also be the rungs of a ladder: the least label, and the
// step from each label to the next. Since rungs are positive too, the labels then stay in order.
import big { Integer }
import ../linear { System, Term, Values, term }
import ../meaning { value_of }
import ./guesses { Neighborhood }

// The lowest rung's `height` is 0.
pub type Quantity = amount(index: Size) | rung(height: Size)

// The system's amounts are indexes into `quantities` and `nears`. The picture's own come first, so
// they keep their indexes. `example` has their sizes in the original.
pub type Space {
  pub readonly system: System,
  pub readonly example: Values,
  pub readonly quantities: List<Quantity>,
  pub readonly nears: List<Neighborhood>,
}

pub fn Space.new(take system: System, example: Values, grain: Integer) -> Space {
  count = example.amounts.size
  Space {
    system,
    example,
    quantities: List.filled_by(count, index => Quantity.amount(index)),
    nears: List.filled_by(count, index => Neighborhood.new(value_of(example, index), grain)),
  }
}

// `labels` has the amounts that are to be kept in order, from the least.
pub fn Space.with_ladder(take self, labels: [Size]) -> Space {
  for height, label in labels { @add_rung(height, label, below: labels[..height].last()) }
  self
}

// The rung is the step up to `label`, from the label below it or else from 0.
fn Space.add_rung(edit self, height: Size, label: Size, below: Size?) {
  var equation: List<Term> = [term(1, :amount(@quantities.size)), term(-1, :amount(label))]
  var size = value_of(@example, label)
  if below is some(lesser) {
    equation.push(term(1, :amount(lesser)))
    size = size.add(value_of(@example, lesser).neg())
  }

  @system.add(equation)
  @quantities.push(:rung(height))
  @nears.push(@nears[label].moved_to(size))
}

// Decides which quantities are free, so that the others follow from them. Returns those in the
// order that they're to be chosen, with the answer first.
pub fn Space.choose_free(edit self, question: Size) -> List<Size> {
  @system.free_smallest((a, b) => is_freed_sooner(@quantities[a], @quantities[b], @example))
  @system.free(question, (a, b) => is_freed_sooner(@quantities[a], @quantities[b], @example))

  free = List.filled_by(@quantities.size, at => Size(at)).filter(at => @system.is_free(at))
  free.sorted_by(at => at != question)
}

// Rungs come first, from the lowest, so that each choice settles the next label and the greatest
// takes what is left. Then come the amounts, from the smallest.
fn is_freed_sooner(a: Quantity, b: Quantity, example: Values) -> Bool {
  match (a, b) {
    (:rung(height), :rung(other)) => height < other
    (:rung(_), :amount(_)) => true
    (:amount(_), :rung(_)) => false
    (:amount(index), :amount(other)) => example.is_smaller(index, other)
  }
}
