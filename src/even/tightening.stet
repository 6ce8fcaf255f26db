// Packing to the left stretches a bar that lines up only at its right end, so this draws the left
// edge of each part in.
import ../picture { Edge }
import ../stretch { Stretch }
import ./clashes { first_clash }
import ./frame { Frame }

// Every move narrows a part and widens none, so this ends.
pub fn tighten(frame: Frame, take layout: List<Int>) -> List<Int> {
  parts = frame.stretches().filter(stretch => stretch.is_part)
  loop {
    before = copy layout
    for part in parts {
      while narrowed(frame, part, layout) is some(better) { layout = better }
    }

    if layout == before { return layout }
  }
}

// Moves the part's left edge to the right, by the least distance that makes no clash.
fn narrowed(frame: Frame, part: Stretch, layout: [Int]) -> List<Int>? {
  for distance in 1..=part.spare_room(layout) {
    moving = followers(frame, part.from, distance, layout)
    if moving.has(part.to) { return none }

    var moved = copy layout
    for edge in moving { moved[edge] += distance }
    if first_clash(frame.joints, moved) is none { return moved }
  }

  none
}

// Returns `first` and the edges that have to move with it, so that no part gets wider and nothing
// gets too narrow.
fn followers(frame: Frame, first: Edge, distance: Int, layout: [Int]) -> Set<Edge> {
  var moving = Set<Edge>(), waiting: List<Edge> = [first]
  while waiting.pop() is some(edge) {
    if moving.has(edge) { continue }
    moving.add(edge)
    for stretch in frame.arriving[edge] {
      if stretch.is_part { waiting.push(stretch.from) }
    }

    for stretch in frame.leaving[edge] {
      if stretch.spare_room(layout) < distance { waiting.push(stretch.to) }
    }
  }

  moving
}
