// Chooses a column for each edge, so that a picture is as close to scale as its labels allow.
//
// Edges only share a column if the picture's shape makes them equal. If two met just because of the
// numbers, the drawing would tell a pupil something that the original didn't.
import big { Integer }
import ./linear { Values }
import ./picture { Edge, Picture, Span }
import ./solver { distance_terms, shape_system }

// The widths that are tried first. Labels can make a drawing wider.
const narrowest = 30
const widest = 60

// How far an edge may be from its true place, as a fraction of the drawing's width.
const tolerance = 0.1

// A part or a brace. `share` is its size as a fraction of the whole picture's width.
data Stretch { from: Edge, share: F64, min_width: Int, is_part: Bool, fill: Text? }

// The edges that share a column, and the stretches that end there. If an arrow touches a bar here,
// the next column has its <.
data Stop {
  edges: List<Edge>,
  position: Integer,
  share: F64,
  arrivals: List<Stretch>,
  has_arrow: Bool = false,
}

// Returns each edge's column, from 0. `min_widths` has the columns that each amount needs.
pub fn columns(picture: Picture, values: Values, min_widths: [Int]) -> List<Int> {
  stops = find_stops(picture, values, min_widths)

  // Where labels stretch some parts, the rest have to grow too. Labels and rounding move an edge by
  // only so many columns whatever the width is, so this ends.
  var least = narrowest
  loop {
    layouts =
      List.filled_by(widest - narrowest + 1, at => lay_out(stops, picture.edge_count, least + at))
    best = layouts.min_by(layout => flaws(stops, layout)) else panic("some widths are tried")
    if is_near_scale(stops, best) { return best }
    least += least / 4
  }
}

fn is_near_scale(stops: [Stop], layout: [Int]) -> Bool {
  extent = extent_of(layout)
  stops.all(stop => (F64(layout[stop.edges[0]]) / extent - stop.share).abs() <= tolerance)
}

fn extent_of(layout: [Int]) -> F64 { F64(layout.max() else panic("a picture has edges")) }

// Returns the stops from left to right.
fn find_stops(picture: Picture, values: Values, min_widths: [Int]) -> List<Stop> {
  var positions = copy values.edges
  positions.sort_with((a, b) => a.compare(b) < 0)
  extent = positions[positions.size - 1].sub(positions[0])

  shape = shape_system(picture)
  var stops = List<Stop>(), stop_of = List<Size>()
  for edge, position in values.edges {
    same = stops.find_where(stop => {
      stop.position == position
        and shape.implies(distance_terms(Span { from: stop.edges[0], to: edge }))
    })

    at = same else stops.size
    if same is none {
      stops.push(Stop {
        edges: [],
        position,
        share: share_of(position.sub(positions[0]), extent),
        arrivals: [],
      })
    }

    stops[at].edges.push(edge)
    stop_of.push(at)
  }

  for index, amount in picture.amounts {
    span = amount.span() else continue
    stops[stop_of[span.to]].arrivals.push(Stretch {
      from: span.from,
      share: share_of(values.amounts[index], extent),
      min_width: min_widths[index],
      is_part: amount.place is :part(_),
      fill: amount.fill,
    })
  }

  for gap in picture.bars.filter_map(bar => picture.gap_after(bar)) {
    if stop_of[gap.from] == stop_of[gap.to] { stops[stop_of[gap.from]].has_arrow = true }
  }

  // Of two stops in one place, the second is pushed aside, and that had better not be a fill's.
  stops.sort_by(stop => stop.arrivals.all(stretch => stretch.fill is none))
  stops.sort_with((a, b) => a.position.compare(b.position) < 0)
  stops
}

fn share_of(size: Integer, extent: Integer) -> F64 {
  size.divide_to_float(extent) else panic("nothing is wider than the picture, which isn't empty")
}

// Each part is rounded by itself, so that equal parts tend to get equal widths.
fn lay_out(stops: [Stop], edge_count: Size, width: Int) -> List<Int> {
  var layout = List.filled(edge_count, 0), first_free = 0
  for stop in stops {
    var column = first_free
    if not stop.arrivals.any(stretch => stretch.is_part) {
      column = max(column, rounded(stop.share, width))
    }

    for stretch in stop.arrivals {
      wanted = if stretch.is_part { rounded(stretch.share, width) } else { 0 }
      column = max(column, layout[stretch.from] + max(wanted, stretch.min_width))
    }

    for edge in stop.edges { layout[edge] = column }
    first_free = column + if stop.has_arrow { 2 } else { 1 }
  }

  layout
}

fn rounded(share: F64, width: Int) -> Int {
  (share * F64(width)).round().to_int() else panic("a share is from 0 to 1")
}

// Returns how many parts differ in width from others with their fill, and then how far from scale
// the layout is.
fn flaws(stops: [Stop], layout: [Int]) -> (Int, F64) {
  extent = extent_of(layout)
  var fill_widths = Map<Text, Int>(), uneven = 0, error = 0.0
  for stop in stops {
    for stretch in stop.arrivals {
      width = layout[stop.edges[0]] - layout[stretch.from]
      error += (F64(width) / extent - stretch.share).powi(2)
      if stretch.fill is some(fill) and fill_widths.get_or_insert(fill, width) != width {
        uneven += 1
      }
    }
  }

  (uneven, error)
}
