// Chooses a column for each edge, so that parts are equally wide whatever their amounts are. It's
// given no sizes, so not even the order of two edges can give one away.
//
// 1. Each part and brace gets its least width, and together they make a frame.
// 2. Packing puts the edges as far left as they can go, and tightening draws in the parts that this
//    stretched for no reason.
// 3. If that leaves a fill's parts unequal, planning starts again, and shares out each length.
//
// Packing comes first because it's enough for most pictures, and it's quick. Planning solves a
// system of equations, and solves it again for each pair of edges that clash.
import unicode { display_width }
import ./even/frame { Frame }
import ./even/packing
import ./even/planning
import ./even/tightening
import ./joints { Joints }
import ./picture { Amount, Picture }
import ./stretch { stretches_of }

// From edge to edge.
const part_width = 8

// Returns each edge's column, from 0. `label_widths` has 0 for an amount with no label.
pub fn columns(picture: Picture, label_widths: [Int]) -> List<Int> {
  frame = frame_of(picture, label_widths)
  packed = tightening.tighten(frame, packing.pack(frame, frame.all_at_zero()))
  layout = if is_even_enough(frame, packed) { packed } else { planning.lay_out(frame) }

  left = layout.min() else panic("a picture has edges")
  layout.map(column => column - left)
}

fn frame_of(picture: Picture, label_widths: [Int]) -> Frame {
  joints = Joints.new(picture)
  min_widths = List.filled_by(
    label_widths.size,
    at => min_width(picture, joints, picture.amounts[at], label_widths[at]),
  )

  Frame.new(joints, stretches_of(picture, min_widths), picture.edge_count)
}

// A label has a space on each side, and beyond that any fill, or a brace's dash.
fn min_width(picture: Picture, joints: Joints, amount: Amount, label_width: Int) -> Int {
  spaced = label_width + 3
  if amount.place is :brace(_) {
    // An arrow that touches its bar begins after the ], and not in its column.
    return spaced + if joints.continues_its_bar(picture, amount) { 3 } else { 2 }
  }

  fill_width = display_width(amount.fill else "")
  max(part_width, if label_width == 0 { fill_width + 1 } else { spaced + 2 * fill_width })
}

// A fill's packed parts may differ by a column, but only if that's to keep an edge clear. If they
// differ even when no edge is pushed aside, there's a length to share out, which takes a plan.
fn is_even_enough(frame: Frame, packed: [Int]) -> Bool {
  match frame.unevenness(packed) {
    0 => true
    1 => frame.unevenness(packing.earliest_columns(frame, frame.all_at_zero())) == 0
    else => false
  }
}
