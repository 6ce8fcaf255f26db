// Chooses a column for each edge, so that a picture is as close to scale as its labels allow.
import big { Integer }
import unicode { display_width }
import ./joints { Joints }
import ./linear { Values }
import ./picture { Amount, Edge, Picture }
import ./stretch { Stretch, stretches_of }

// The widths that are tried first. Labels can make a drawing wider.
const narrowest = 30
const widest = 60

// How far an edge may be from its true place, as a fraction of the drawing's width.
const tolerance = 0.1

// `share` is the stretch's size as a fraction of the whole picture's width.
data Arrival { stretch: Stretch, share: F64 }

// The edges that share a column, and the stretches that end there. If an arrow touches a bar here,
// the next column has its <.
data Stop {
  edges: List<Edge> = [],
  position: Integer,
  share: F64,
  arrivals: List<Arrival> = [],
  has_arrow: Bool = false,
}

// Returns each edge's column, from 0. `label_widths` has 0 for an amount with no label.
pub fn columns(picture: Picture, values: Values, label_widths: [Int]) -> List<Int> {
  min_widths =
    List.filled_by(label_widths.size, at => min_width(picture.amounts[at], label_widths[at]))
  joints = Joints.among(picture, tied_edges(values.edges))
  stops = find_stops(joints, stretches_of(picture, min_widths), values.edges)

  // Where labels stretch some parts, the rest have to grow too. Labels and rounding move an edge by
  // only so many columns whatever the width is, so this ends.
  var least = narrowest
  loop {
    layouts =
      List.filled_by(widest - narrowest + 1, at => lay_out(stops, picture.edge_count, least + at))
    best = layouts.min_by(layout => flaws(stops, layout)) else panic("some widths are tried")
    if is_near_scale(stops, best) { return best }
    least += least / 4
  }
}

// A label needs spaces around it only in a filled part, where it also has the fill on each side.
fn min_width(amount: Amount, label_width: Int) -> Int {
  if amount.place is :brace(_) { return label_width + 4 }
  fill_width = display_width(amount.fill else return label_width + 2)
  if label_width == 0 { fill_width + 1 } else { label_width + 2 * fill_width + 3 }
}

// Returns the edges that are in the same place as another, whether or not they must be.
fn tied_edges(positions: [Integer]) -> List<Edge> {
  var counts = Map<Integer, Int>()
  for position in positions { counts.increment(position) }
  List.filled_by(positions.size, edge => Edge(edge)).filter(edge => counts[positions[edge]] > 1)
}

fn is_near_scale(stops: [Stop], layout: [Int]) -> Bool {
  extent = extent_of(layout)
  stops.all(stop => (F64(layout[stop.edges[0]]) / extent - stop.share).abs() <= tolerance)
}

fn extent_of(layout: [Int]) -> F64 { F64(layout.max() else panic("a picture has edges")) }

// Returns the stops from left to right. `positions` has each edge's true place.
fn find_stops(joints: Joints, take stretches: List<Stretch>, positions: [Integer]) -> List<Stop> {
  var sorted = copy positions
  sorted.sort_with((a, b) => a.compare(b) < 0)
  extent = sorted[sorted.size - 1].sub(sorted[0])

  var stops = List<Stop>(), stop_of = List<Size>()
  for edge, position in positions {
    first = joints.first_at(edge)
    if first == edge {
      stop_of.push(stops.size)
      stops.push(Stop { position, share: share_of(position.sub(sorted[0]), extent) })
    } else {
      stop_of.push(stop_of[first])
    }

    edit stop = stops[stop_of[edge]]
    stop.edges.push(edge)
    if joints.has_arrow_after(edge) { stop.has_arrow = true }
  }

  for stretch in take stretches {
    share = share_of(positions[stretch.to].sub(positions[stretch.from]), extent)
    edit stop = stops[stop_of[stretch.to]]
    stop.arrivals.push(Arrival { stretch, share })
  }

  // Of two stops in one place, the second is pushed aside, and that had better not be a fill's.
  stops.sort_by(stop => stop.arrivals.all(it => it.stretch.fill is none))
  stops.sort_with((a, b) => a.position.compare(b.position) < 0)
  stops
}

fn share_of(size: Integer, extent: Integer) -> F64 {
  size.divide_to_float(extent) else panic("nothing is wider than the picture, which isn't empty")
}

// Each part is rounded by itself, so that equal parts tend to get equal widths.
fn lay_out(stops: [Stop], edge_count: Size, width: Int) -> List<Int> {
  var layout = List.filled(edge_count, 0), first_free = 0
  for stop in stops {
    var column = first_free
    if not stop.arrivals.any(it => it.stretch.is_part) {
      column = max(column, rounded(stop.share, width))
    }

    for Arrival { stretch, share } in stop.arrivals {
      wanted = if stretch.is_part { rounded(share, width) } else { 0 }
      column = max(column, layout[stretch.from] + max(wanted, stretch.min_width))
    }

    for edge in stop.edges { layout[edge] = column }
    first_free = column + if stop.has_arrow { 2 } else { 1 }
  }

  layout
}

fn rounded(share: F64, width: Int) -> Int {
  (share * F64(width)).round().to_int() else panic("a share is from 0 to 1")
}

// Returns how many parts differ in width from others with their fill, and then how far from scale
// the layout is.
fn flaws(stops: [Stop], layout: [Int]) -> (Int, F64) {
  extent = extent_of(layout)
  var fill_widths = Map<Text, Int>(), uneven = 0, error = 0.0
  for stop in stops {
    for Arrival { stretch, share } in stop.arrivals {
      width = layout[stop.edges[0]] - layout[stretch.from]
      error += (F64(width) / extent - share).powi(2)
      if stretch.fill is some(fill) and fill_widths.get_or_insert(fill, width) != width {
        uneven += 1
      }
    }
  }

  (uneven, error)
}
