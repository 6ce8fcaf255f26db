// Chooses a column for each edge, so that parts are equally wide whatever their amounts are.
//
// It's given no sizes, so not even the order of two edges can give one away. As in a scale drawing,
// edges only share a column if the picture's shape makes them equal. Parts with one fill get one
// width, to within a column.
import unicode { display_width }
import ./joints { Joints }
import ./picture { Amount, Edge, Picture }
import ./plan { Plan, price_of }
import ./stretch { Stretch, stretches_of }

// From edge to edge.
const part_width = 8

// `leaving` and `arriving` have the stretches that begin and end at each edge.
type Frame { joints: Joints, leaving: List<List<Stretch>>, arriving: List<List<Stretch>> }

// The edges that have been put in each column.
type Taken = Map<Int, List<Edge>>

// Returns each edge's column, from 0. `label_widths` has 0 for an amount with no label.
pub fn columns(picture: Picture, label_widths: [Int]) -> List<Int> {
  joints = Joints.new(picture)
  min_widths = List.filled_by(
    label_widths.size,
    at => min_width(picture, joints, picture.amounts[at], label_widths[at]),
  )
  frame = Frame.new(joints, stretches_of(picture, min_widths), picture.edge_count)
  start = List.filled(picture.edge_count, 0)
  var layout = frame.tightened(frame.packed(start))

  // Packing will do if a fill's parts differ only by a column that keeps an edge clear.
  allowed = if frame.unevenness(frame.earliest_columns(start)) == 0 { 1 } else { 0 }
  if frame.unevenness(layout) > allowed { layout = frame.planned() }

  left = layout.min() else panic("a picture has edges")
  layout.map(column => column - left)
}

fn Frame.new(take joints: Joints, stretches: [Stretch], edge_count: Size) -> Frame {
  empty = List.filled(edge_count, List<Stretch>())
  var frame = Frame { joints, leaving: empty, arriving: empty }
  for stretch in stretches {
    frame.leaving[stretch.from].push(stretch)
    frame.arriving[stretch.to].push(stretch)
  }

  frame
}

// A label has a space on each side, and beyond that any fill, or a brace's dash.
fn min_width(picture: Picture, joints: Joints, amount: Amount, label_width: Int) -> Int {
  spaced = label_width + 3
  if amount.place is :brace(_) {
    // An arrow that touches its bar begins after the ], and not in its column.
    return spaced + if joints.continues_its_bar(picture, amount) { 3 } else { 2 }
  }

  fill_width = display_width(amount.fill else "")
  max(part_width, if label_width == 0 { fill_width + 1 } else { spaced + 2 * fill_width })
}

// Returns an edge that is in the way: one that this would newly line up with, or else one of the
// two would be under the other's arrow.
fn Frame.obstacle(self, edge: Edge, column: Int, taken: Taken) -> Edge? {
  if taken.get(column) is some(others) and not @joints.must_meet(others[0], edge) {
    return others[0]
  }

  if @joints.has_arrow_after(edge) and taken.get(column + 1) is some(others) { return others[0] }
  try (try taken.get(column - 1)).first_where(other => @joints.has_arrow_after(other))
}

// Returns the nearest column from `column` on, to the right or the left, where nothing is in the
// way.
fn Frame.clear_column(self, edge: Edge, column: Int, step: Int, taken: Taken) -> Int {
  var clear = column
  while @obstacle(edge, clear, taken) is not none { clear += step }
  clear
}

// Puts each edge in the first column from its `start` on that leaves room for what ends there, and
// lines up nothing new.
fn Frame.packed(self, start: [Int]) -> List<Int> {
  var layout = copy start, taken: Taken = Map()
  for edge in @placing_order(start) {
    column = @clear_column(edge, @first_column(edge, layout), 1, taken)
    layout[edge] = column
    taken.get_or_insert(column, []).push(edge)
  }

  layout
}

fn Frame.first_column(self, edge: Edge, layout: [Int]) -> Int {
  needed = @arriving[edge].map(stretch => layout[stretch.from] + stretch.min_width).max()
  max(layout[edge], needed else 0)
}

// Returns the edges from left to right. Of two that want one column, the second is pushed aside.
// That had better be one with room to spare after it, and failing that, not a fill's.
fn Frame.placing_order(self, start: [Int]) -> List<Edge> {
  earliest = @earliest_columns(start)
  edges = List.filled_by(earliest.size, edge => Edge(edge)).sorted_by(edge => earliest[edge])
  var latest = copy earliest
  for edge in edges.reversed() {
    latest[edge] = @leaving[edge].map(it => latest[it.to] - it.min_width).min() else continue
  }

  edges.sorted_by(edge => {
    (
      earliest[edge],
      latest[edge] > earliest[edge],
      not @arriving[edge].any(it => it.fill is not none),
    )
  })
}

// Returns where the edges would be if any of them could share a column. Every stretch was typed
// from left to right, so none leads back to its start, and this ends.
fn Frame.earliest_columns(self, start: [Int]) -> List<Int> {
  var layout = copy start
  loop {
    before = copy layout
    for edge in 0..layout.size { layout[edge] = @first_column(edge, layout) }
    if layout == before { return layout }
  }
}

// Packing to the left stretches a bar that lines up only at its right end, so this draws the left
// edge of each part in. Every move narrows a part and widens none, so this ends.
fn Frame.tightened(self, take layout: List<Int>) -> List<Int> {
  parts = @stretches().filter(stretch => stretch.is_part)
  loop {
    before = copy layout
    for part in parts {
      while @narrowed(part, layout) is some(better) { layout = better }
    }

    if layout == before { return layout }
  }
}

// Moves the part's left edge to the right, by the least distance that lines up nothing new.
fn Frame.narrowed(self, part: Stretch, layout: [Int]) -> List<Int>? {
  for distance in 1..=part.spare_room(layout) {
    moving = @followers(part.from, distance, layout)
    if moving.has(part.to) { return none }

    var moved = copy layout
    for edge in moving { moved[edge] += distance }
    if @first_clash(moved) is none { return moved }
  }

  none
}

// Returns `first` and the edges that have to move with it, so that no part gets wider and nothing
// gets too narrow.
fn Frame.followers(self, first: Edge, distance: Int, layout: [Int]) -> Set<Edge> {
  var moving = Set<Edge>(), waiting: List<Edge> = [first]
  while waiting.pop() is some(edge) {
    if moving.has(edge) { continue }
    moving.add(edge)
    for stretch in @arriving[edge] {
      if stretch.is_part { waiting.push(stretch.from) }
    }

    for stretch in @leaving[edge] {
      if stretch.spare_room(layout) < distance { waiting.push(stretch.to) }
    }
  }

  moving
}

// `edge` has `obstacle` in its way. `taken` has the edges before it, which are clear of each other.
data Clash { edge: Edge, obstacle: Edge, taken: Taken }

fn Frame.first_clash(self, layout: [Int]) -> Clash? {
  var taken: Taken = Map()
  for edge, column in layout {
    if @obstacle(edge, column, taken) is some(obstacle) { return Clash { edge, obstacle, taken } }
    taken.get_or_insert(column, []).push(edge)
  }

  none
}

fn Frame.stretches(self) -> List<Stretch> { @leaving.flat_map(stretches => stretches) }

// Returns the least and the most room that each fill's parts have to spare.
fn Frame.fill_ranges(self, layout: [Int]) -> Map<Text, (Int, Int)> {
  var ranges = Map<Text, (Int, Int)>()
  for stretch in @stretches() {
    spare = stretch.spare_room(layout)
    edit range = ranges.get_or_insert(stretch.fill else continue, (spare, spare))
    range = (min(range.0, spare), max(range.1, spare))
  }

  ranges
}

// Returns the most that two parts with one fill differ in width.
fn Frame.unevenness(self, layout: [Int]) -> Int {
  @fill_ranges(layout).map((_, range) => range.1 - range.0).max() else 0
}

fn Frame.cost(self, layout: [Int]) -> Int {
  @stretches().sum(stretch => price_of(stretch) * stretch.spare_room(layout))
}

// Packs from a plan, which shares out each length among a fill's parts. Pushing edges aside may
// undo that, or waste room, so the plan is then given a gap between two that clash, and tried
// again. Only so many pairs can clash, and a plan with no clash needs no pushing, so this ends.
fn Frame.planned(self) -> List<Int> {
  var plan = Plan.new(@stretches(), @leaving.size), found = List<List<Int>>()
  loop {
    start = plan.columns()
    if found.any(layout => @cost(layout) < @cost(start)) { break }

    layout = @widened(start).packed(start)
    if @unevenness(layout) <= 1 { found.push(layout) }
    plan = @with_gap(plan, start, @first_clash(start) else break)
  }

  best = found.min_by(it => (@cost(it), @unevenness(it))) else panic("the last plan is even")
  @widened(best).tightened(best)
}

// Returns the frame in which no part can be narrower than the narrowest with its fill in `layout`.
fn Frame.widened(self, layout: [Int]) -> Frame {
  ranges = @fill_ranges(layout)
  var stretches = @stretches()
  for edit stretch in stretches { stretch.min_width += ranges[stretch.fill else continue].0 }
  Frame.new(@joints, stretches, @leaving.size)
}

// Puts the edge on whichever side of its obstacle costs less. The two are in different columns or
// needn't meet, so they can be parted on one side at least.
fn Frame.with_gap(self, plan: Plan, start: [Int], clash: Clash) -> Plan {
  Clash { edge, obstacle, taken } = clash
  right = @clear_column(edge, start[edge], 1, taken) - start[obstacle]
  left = start[obstacle] - @clear_column(edge, start[edge], -1, taken)
  plans = [plan.with_gap(obstacle, edge, right), plan.with_gap(edge, obstacle, left)]
  plans.filter_map(it => it).min_by(it => @cost(it.columns())) else panic("edges can be parted")
}
