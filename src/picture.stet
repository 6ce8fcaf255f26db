// What a picture says. It holds no columns or widths, so nothing that works from a Picture can
// count characters.
import ./fraction { Fraction }
import ./labels { Notation }

// Edges are numbered in reading order. Those that were drawn in one column are one Edge.
pub type Edge = Size

// `from` is the left end.
pub data Span { from: Edge, to: Edge }

// `name` is only a caption, and may be empty.
pub data Bar { name: Text, line: Int, span: Span }

pub type Place =
  | part(Span)
  | brace(Span)
  | total(List<Bar>)  // a brace at the side of some bars

// Anything that has a size. `number` is its label, unless it has none or is the question.
pub data Amount { place: Place, line: Int, fill: Text? = none, number: Fraction? = none }

pub data Picture {
  bars: List<Bar>,
  amounts: List<Amount>,
  question: Size,  // the index of the amount that has the question mark
  edge_count: Size,
  notation: Notation,
  held: List<Fraction>,  // the numbers that were marked with !
}

// A label keeps its number in every variant if it, or any that is equal to it, was marked.
pub fn Picture.holds(self, number: Fraction) -> Bool { @held.has(number) }

// Returns an amount for each different label, from the least to the greatest.
pub fn Picture.labels_by_size(self) -> List<Size> {
  var firsts = Map<Fraction, Size>()
  for index, amount in @amounts { _ = firsts.get_or_insert(amount.number else continue, index) }

  var labels = firsts.entry_list()
  labels.sort_with((a, b) => a.key.compare(b.key) < 0)
  labels.map(label => label.value)
}

pub fn Picture.bar_on(self, line: Int) -> Bar? { try @bars.first_where(bar => bar.line == line) }

// Counts bars from the top, which a redrawing doesn't change though it may move them to other
// lines.
pub fn Picture.bar_number(self, line: Int) -> Int? { @bars.find_where(bar => bar.line == line) }

// A total has no single span.
pub fn Amount.span(self) -> Span? {
  match @place {
    :part(span) | :brace(span) => span
    :total(_) => none
  }
}
