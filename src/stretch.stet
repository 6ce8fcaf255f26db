// The parts and braces of a picture, as a layout sees them.
import ./picture { Edge, Picture, Span }

// A part or a brace, whose edges have to be at least `min_width` columns apart.
pub data Stretch { from: Edge, to: Edge, min_width: Int, is_part: Bool, fill: Text? = none }

// `own_widths` has the columns that each amount needs. All parts with one fill get the greatest of
// theirs.
pub fn stretches_of(picture: Picture, own_widths: [Int]) -> List<Stretch> {
  var by_fill = Map<Text, Int>()
  for index, amount in picture.amounts {
    edit shared = by_fill.get_or_insert(amount.fill else continue, 0)
    shared = max(shared, own_widths[index])
  }

  var stretches = List<Stretch>()
  for index, amount in picture.amounts {
    Span { from, to } = amount.span() else continue
    stretches.push(Stretch {
      from,
      to,
      min_width: amount.fill.map(fill => by_fill[fill]) else own_widths[index],
      is_part: amount.place is :part(_),
      fill: amount.fill,
    })
  }

  stretches
}

// `layout` has each edge's column.
pub fn Stretch.spare_room(self, layout: [Int]) -> Int { layout[@to] - layout[@from] - @min_width }
