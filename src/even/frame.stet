// What every stage of an even layout works on. A layout is a list with each edge's column.
import ../joints { Joints }
import ../stretch { Stretch }

// `leaving` and `arriving` have the stretches that begin and end at each edge.
pub type Frame {
  pub readonly joints: Joints,
  pub readonly leaving: List<List<Stretch>>,
  pub readonly arriving: List<List<Stretch>>,
}

pub fn Frame.new(take joints: Joints, stretches: [Stretch], edge_count: Size) -> Frame {
  empty = List.filled(edge_count, List<Stretch>())
  var frame = Frame { joints, leaving: empty, arriving: empty }
  for stretch in stretches {
    frame.leaving[stretch.from].push(stretch)
    frame.arriving[stretch.to].push(stretch)
  }

  frame
}

pub fn Frame.edge_count(self) -> Size { @leaving.size }

pub fn Frame.stretches(self) -> List<Stretch> { @leaving.flat_map(stretches => stretches) }

pub fn Frame.all_at_zero(self) -> List<Int> { List.filled(@edge_count(), 0) }

// Returns the most that two parts with one fill differ in width.
pub fn Frame.unevenness(self, layout: [Int]) -> Int {
  @spare_by_fill(layout).map((_, spare) => spare.most - spare.least).max() else 0
}

// Returns the frame in which no part can be narrower than the narrowest with its fill in `layout`.
pub fn Frame.widened(self, layout: [Int]) -> Frame {
  spares = @spare_by_fill(layout)
  var stretches = @stretches()
  for edit stretch in stretches {
    stretch.min_width += spares[stretch.fill else continue].least
  }

  Frame.new(@joints, stretches, @edge_count())
}

// The room that a fill's parts have to spare.
data Spare { least: Int, most: Int }

fn Frame.spare_by_fill(self, layout: [Int]) -> Map<Text, Spare> {
  var spares = Map<Text, Spare>()
  for stretch in @stretches() {
    room = stretch.spare_room(layout)
    edit spare = spares.get_or_insert(stretch.fill else continue, Spare { least: room, most: room })
    spare = Spare { least: min(spare.least, room), most: max(spare.most, room) }
  }

  spares
}
