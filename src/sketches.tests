// Makes up pictures for the tests. Each starts from hidden sizes, so its true answer is known
// without solving anything, and it's typed out with widths that have nothing to do with those
// sizes.
import random

// An edge's hidden position, times 2. It's odd for an edge that is drawn out of line.
type Slot = Int

data Segment { from: Slot, to: Slot, fill: Text = "", label: Text = "" }
data Total { bars: List<Size>, label: Text }

pub type Sketch {
  bars: List<List<Segment>>,
  braces: List<Segment>,
  totals: List<Total>,
  pub readonly answer: Int,
}

const fills = ["#", "=", "x", "░", "o"]

// With `has_errors`, some labels are wrong.
pub fn sketch(seed: Int, has_errors: Bool = false) -> Sketch {
  var rng = random.new(seed)
  scale = rng.choice([1, 3, 10]) else 1
  var bars = List.filled_by(rng.between(1, 4), _ => make_bar(edit rng))
  slots = bars.flat_map(bar => bar.flat_map(part => [part.from, part.to]))
  var braces = List<Segment>(), totals = List<Total>()
  for _ in 0..rng.between(0, 3) {
    (a, b) = (slots[rng.below(slots.size)], slots[rng.below(slots.size)])
    if a / 2 < b / 2 { braces.push(Segment { from: a, to: b }) }
  }

  for _ in 0..rng.between(0, 2) {
    counted = List.filled_by(bars.size, at => Size(at)).filter(_ => rng.chance(0.7))
    if not counted.is_empty() { totals.push(Total { bars: counted, label: "" }) }
  }

  sizes = (bars.flat_map(bar => bar) + braces).map(it => it.size() * scale)
    + totals.map(total => total.bars.sum(at => bars[at].sum(part => part.size())) * scale)
  question = rng.below(sizes.size)
  var labels = sizes.map(size => "{if has_errors and rng.chance(0.3) { size + 4 } else { size }}")
  labels[question] = "?"

  var at = 0
  for edit bar in bars {
    for edit part in bar {
      if at == question or rng.chance(0.25) { part.label = labels[at] }
      at += 1
    }
  }

  for index, edit brace in braces { brace.label = labels[at + index] }
  for index, edit total in totals { total.label = labels[at + braces.size + index] }
  Sketch { bars, braces, totals, answer: sizes[question] }
}

fn Segment.size(self) -> Int { @to / 2 - @from / 2 }

fn make_bar(edit rng: random.Rng) -> List<Segment> {
  var parts = List<Segment>(), from = if rng.chance(0.8) { 0 } else { rng.between(1, 6) }
  for _ in 0..rng.between(1, 4) {
    size = rng.between(1, 5)
    to = (from / 2 + size) * 2 + if rng.chance(0.2) { 1 } else { 0 }
    parts.push(Segment { from, to, fill: if rng.chance(0.7) { fills[size - 1] } else { "" } })
    from = to
  }

  parts
}

// Each `widths` seed gives the same picture with other widths.
pub fn Sketch.typed(self, widths: Int) -> Text {
  var rng = random.new(widths), columns: List<Int> = [0]
  for slot in 0..48 { columns.push(columns[slot] + rng.between(8, 12)) }

  var lines = List<Text>()
  for at, bar in @bars {
    parts = bar.map(part => part.inside(columns, if part.fill == "" { " " } else { part.fill }))
    line = "bar{at} {" ".repeat(columns[bar[0].from])}[{parts.join("|")}]"
    gap = " ".repeat(columns[48] + 8 - line.char_count())
    lines.push(line + gap + @totals.map(total => total.mark(at).pad_end(8)).join(""))
  }

  for brace in @braces {
    lines.push("     {" ".repeat(columns[brace.from])}<{brace.inside(columns, "-")}>")
  }

  lines.join("\n")
}

fn Segment.inside(self, columns: [Int], fill: Str) -> Text {
  room = columns[@to] - columns[@from] - 1
  fill + @label + fill.repeat(room - 1 - @label.size)
}

fn Total.mark(self, bar: Int) -> Text {
  if bar == @bars[0] { return "} {@label}" }
  if @bars.any(at => at == bar) {
    "}"
  } else if @bars[0] < bar < @bars[@bars.size - 1] {
    ":"
  } else {
    ""
  }
}
