// Draws a picture in the notation that the reader reads, and then reads it back to be sure.
import unicode { display_width }
import ./even
import ./likeness { Pairing, says_the_same }
import ./linear { Values }
import ./looks
import ./picture { Bar, Picture }
import ./reader
import ./scale

// `text` is indented as it is in the report, so what was read back is just what is printed.
// `columns` has the column that each edge was drawn at, counted from after the names.
pub type Drawing {
  pub readonly text: Text,
  pub readonly picture: Picture,
  pub readonly pairing: Pairing,
  pub readonly columns: List<Int>,
}
  claim reader.read(@text) returns read and identical(read, @picture)
  claim reader.read_rows(@text) returns lines and looks.arrows_are_clear(lines)

pub spec fn Drawing.shows(self, original: Picture) -> Bool {
  says_the_same(original, @picture, @pairing)
}

pub spec fn Drawing.has_even_fills(self) -> Bool {
  reader.read_rows(@text) returns lines and looks.fills_are_even(lines)
}

// One line of the drawing. `bar_line` is the line of the original that its bar came from.
data Line { text: Text = "", bar_line: Int? = none }

// `values` has to fit the picture.
pub fn draw(picture: Picture, values: Values) -> Drawing {
  claim result.shows(picture)

  draw_at(picture, scale_columns(picture, values), is_even: false)
}

// `renumbered` is `original` with other numbers, of which only the lengths affect the columns.
pub fn draw_evenly(renumbered: Picture, original: Picture) -> Drawing {
  claim result.shows(renumbered) and result.has_even_fills()
  claim result.columns == even.columns(original, label_widths(renumbered))

  draw_at(renumbered, even.columns(original, label_widths(renumbered)), is_even: true)
}

fn scale_columns(picture: Picture, values: Values) -> List<Int> {
  scale.columns(picture, values, label_widths(picture))
}

fn draw_at(picture: Picture, take columns: List<Int>, is_even: Bool) -> Drawing {
  claim result.shows(picture) and result.columns == old columns
  claim if is_even { result.has_even_fills() }

  text = indented(draw_lines(picture, columns))
  lines = reader.read_rows(text) catch _ { panic("a drawing can't be read back") }
  if not looks.arrows_are_clear(lines) { panic("an edge is drawn under an arrow's tip") }
  if is_even and not looks.fills_are_even(lines) { panic("parts with one fill are drawn unequal") }
  read = reader.from_rows(lines) catch _ { panic("a drawing can't be read back") }
  pairing =
    likeness.compare(picture, read) else panic("a drawing doesn't say what its picture said")
  Drawing { text, picture: read, pairing, columns }
}

pub fn indented(lines: [Text]) -> Text {
  lines.map(line => if line.is_empty() { "" } else { "  {line}" }).join("\n")
}

fn draw_lines(picture: Picture, columns: [Int]) -> List<Text> {
  labels = label_texts(picture)
  names = picture.bars.map(bar => if bar.name.is_empty() { 0 } else { display_width(bar.name) + 1 })
  margin = names.max() else panic("a picture has a bar")

  var lines = List<Line>(), last_line = picture.amounts[0].line
  for index, amount in picture.amounts {
    span = amount.span() else continue
    if amount.line > last_line + 1 { lines.push(Line {}) }
    if lines.is_empty() or amount.line != last_line {
      lines.push(start_line(picture.bar_on(amount.line)))
    }

    last_line = amount.line

    (from, to) = (margin + columns[span.from], margin + columns[span.to])
    if amount.place is :brace(_) and not lines[lines.size - 1].has_room_from(from) {
      lines.push(Line {})
    }

    edit line = lines[lines.size - 1]
    if amount.place is :part(_) {
      line.add_part(from, to, amount.fill else " ", labels[index])
    } else {
      line.add_brace(from, to, labels[index])
    }
  }

  // The shorter totals go nearer to the bars.
  var totals = List<(List<Bar>, Text)>()
  for index, amount in picture.amounts {
    if amount.place is :total(bars) { totals.push((bars, labels[index])) }
  }

  totals.sort_by(((bars, _)) => bars[bars.size - 1].line - bars[0].line)
  bars_width = widest(lines)
  for (bars, label) in totals { add_total(edit lines, bars_width, bars, label) }

  lines.map(line => "{line.text.trim_end()}")
}

fn label_texts(picture: Picture) -> List<Text> {
  List.filled_by(picture.amounts.size, index => label_text(picture, index))
}

pub fn label_widths(picture: Picture) -> List<Int> {
  label_texts(picture).map(label => display_width(label))
}

fn label_text(picture: Picture, index: Size) -> Text {
  if index == picture.question { return "?" }
  picture.amounts[index].number.map(number => picture.notation.label(number)) else ""
}

fn start_line(bar: Bar?) -> Line { Line { text: bar?.name else "", bar_line: bar?.line } }

fn Line.width(self) -> Int { display_width(@text) }

// A brace can begin on the line's last edge, or else clear of it. One column on would be touching.
fn Line.has_room_from(self, column: Int) -> Bool {
  @text.is_empty() or column == @width() - 1 or column > @width()
}

// Begins a piece in `column`. If the piece before it ends there, they share a |.
fn Line.open(edit self, column: Int, opener: Str) {
  if column < @width() {
    _ = @text.pop()
    @text.push('|')
  } else {
    @text = unicode.pad_end(@text, column) + opener
  }
}

fn Line.add_part(edit self, from: Int, to: Int, fill: Str, label: Str) {
  @open(from, "[")
  @text.add(surrounded(label, fill, to - from - 1) + "]")
}

// A brace on a bar's line is drawn as an arrow, so that it isn't taken for a total.
fn Line.add_brace(edit self, from: Int, to: Int, label: Str) {
  (opener, closer) = if @bar_line is none { ("\{", "}") } else { ("<", ">") }
  if @text.ends_with("]") and from < @width() { @text.add(opener) } else { @open(from, opener) }
  @text.add(surrounded(label, "-", to - @width()) + closer)
}

// Centers the label in `room` columns of fill, with a space on each side of it if there's room.
fn surrounded(label: Str, fill: Str, room: Int) -> Text {
  step = display_width(fill)
  has_spaces = not label.is_empty() and room >= display_width(label) + 2 + 2 * step
  middle = if has_spaces { " {label} " } else { "{label}" }
  count = (room - display_width(middle)) / step
  unicode.pad_end(fill.repeat(count / 2) + middle + fill.repeat(count - count / 2), room)
}

fn widest(lines: [Line]) -> Int {
  lines.map(line => line.width()).max() else panic("there's a line")
}

// A total goes to the right of any other that it overlaps or touches, or they would be read as one.
fn add_total(edit lines: List<Line>, bars_width: Int, bars: [Bar], label: Str) {
  top = line_of(lines, bars[0])
  bottom = line_of(lines, bars[bars.size - 1])
  column = max(bars_width, widest(lines[max(top - 1, 0)..min(bottom + 2, lines.size)])) + 2
  var counted = List<Int>()
  for at in top..=bottom {
    edit line = lines[at]
    is_passed = line.bar_line is some(bar_line) and not bars.any(bar => bar.line == bar_line)
    line.text = unicode.pad_end(line.text, column) + if is_passed { ":" } else { "}" }
    if not is_passed { counted.push(at) }
  }

  lines[counted[counted.size / 2]].text.add(" {label}")
}

fn line_of(lines: [Line], bar: Bar) -> Int {
  lines.find_where(line => line.bar_line == bar.line) else panic("every bar is drawn")
}
