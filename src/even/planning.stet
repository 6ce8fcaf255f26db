// Lays out a picture in which some length has to be shared out among a fill's parts.
//
// A plan is the narrowest layout if edges could lie between columns, with just one width for each
// fill. Rounding its edges down then leaves a fill's parts within a column.
import big { Integer }
import ../fraction { Fraction }
import ../linear { System, Term, floor_of, term }
import ../picture { Edge, Span }
import ../solver { distance_terms }
import ../stretch { Stretch }
import ./clashes { Clash, first_clash }
import ./frame { Frame }
import ./packing
import ./tightening

// Packs from a plan. Pushing edges aside may undo its sharing, or waste room, so the plan is then
// given a gap between two that clash, and tried again. Only so many pairs can clash, and a plan
// with no clash needs no pushing, so this ends.
pub fn lay_out(frame: Frame) -> List<Int> {
  var plan = Plan.new(frame.stretches(), frame.edge_count()), found = List<List<Int>>()
  loop {
    start = plan.columns()
    if found.any(layout => cost_of(frame, layout) < cost_of(frame, start)) { break }

    layout = packing.pack(frame.widened(start), start)
    if frame.unevenness(layout) <= 1 { found.push(layout) }
    plan = plan.without_clash(frame, start, first_clash(frame.joints, start) else break)
  }

  best = found.min_by(it => (cost_of(frame, it), frame.unevenness(it)))
    else panic("the last plan is even")
  tightening.tighten(frame.widened(best), best)
}

fn cost_of(frame: Frame, layout: [Int]) -> Int {
  frame.stretches().sum(stretch => price_of(stretch) * stretch.spare_room(layout))
}

// What a column of width costs. A blank part is stretched sooner than a fill, and a brace is free.
fn price_of(stretch: Stretch) -> Int {
  if stretch.fill is not none { 2 } else if stretch.is_part { 1 } else { 0 }
}

// The system's amounts are how much wider things are than they have to be. `fills` has each fill's.
type Plan {
  system: System = System.new(),
  edge_count: Size,
  amount_count: Size = 0,
  fills: Map<Text, Size> = Map(),
  cost: List<Term> = [],
}

// The stretches are those of a picture that some positive sizes fit. A large enough multiple of
// those sizes leaves room for anything, so there's always a plan.
fn Plan.new(stretches: [Stretch], edge_count: Size) -> Plan {
  var plan = Plan { edge_count }
  for stretch in stretches { plan.add(stretch) }
  plan.solved() else panic("a picture with an answer can be drawn")
}

// Puts the edge on whichever side of its obstacle costs less. The two are in different columns or
// needn't meet, so they can be parted on one side at least. `start` has this plan's columns.
fn Plan.without_clash(self, frame: Frame, start: [Int], clash: Clash) -> Plan {
  Clash { edge, obstacle, taken } = clash
  right = taken.clear_column(frame.joints, edge, start[edge], :right) - start[obstacle]
  left = start[obstacle] - taken.clear_column(frame.joints, edge, start[edge], :left)
  plans = [@with_gap(obstacle, edge, right), @with_gap(edge, obstacle, left)].filter_map(it => it)
  plans.min_by(it => cost_of(frame, it.columns())) else panic("edges can be parted")
}

// Returns the plan in which `to` is also at least `distance` to the right of `from`, if it can be.
fn Plan.with_gap(self, from: Edge, to: Edge, distance: Int) -> Plan? {
  var plan = copy self
  plan.add(Stretch { from, to, min_width: distance, is_part: false })
  plan.solved()
}

fn Plan.add(edit self, stretch: Stretch) {
  var spare = @amount_count
  if stretch.fill is some(fill) { spare = @fills.get_or_insert(fill, spare) }
  if spare == @amount_count { @amount_count += 1 }

  width = distance_terms(Span { from: stretch.from, to: stretch.to })
  @system.add(width + [term(-stretch.min_width, :one), term(-1, :amount(spare))])
  @cost.push(term(price_of(stretch), :amount(spare)))
}

fn Plan.solved(take self) -> Plan? {
  if @system.make_positive(Integer.from_int(0)) is not none { return none }
  @system.minimize(@cost)
  self
}

// Returns each edge's column, from 0.
fn Plan.columns(self) -> List<Int> {
  values = @system.solution(0, @edge_count, unknown => floor_of(unknown, Integer.from_int(0)))
  columns = values.edges.map(edge => {
    Fraction.of(edge, values.one).rounded(:floor).to_int() else panic("a drawing fits in memory")
  })

  left = columns.min() else panic("a picture has edges")
  columns.map(column => column - left)
}
