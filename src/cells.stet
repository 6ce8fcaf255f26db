// Splits a line into the cells that an editor shows, so that edges which look aligned are aligned.
import unicode

// One character as a person sees it. Columns count from 1, and a wide character takes two.
pub data Cell { text: Text, column: Int }

// Something that keeps a picture from being read. `at` is a line and a column.
pub data Mistake { at: (Int, Int)?, message: Text }

pub fn mistake(line: Int, cell: Cell, message: Str) -> Mistake {
  Mistake { at: (line, cell.column), message }
}

Mistake is Shown {
  fn text(self) -> Text {
    if @at is some((line, column)) { "line {line}, column {column}: {@message}" } else { @message }
  }
}

pub fn split(line: Int, text: Str) -> List<Cell> {
  var cells = List<Cell>(), column = 1
  for grapheme in unicode.graphemes(text) {
    chars = grapheme.char_list()
    width = unicode.display_width(grapheme)

    // A no-break space from a word processor has to be a space, or it would be an unseen fill.
    cell = Cell {
      text: if chars.all(c => c.is_space()) { " " } else { unicode.nfc(grapheme) },
      column,
    }

    if grapheme == "\t" {
      fail mistake(line, cell, "a tab hides which edges line up, so use spaces")
    }

    if width == 0 or chars.any(c => c.is_unsafe_to_print()) {
      fail mistake(line, cell, "there's an invisible character here")
    }

    // In a redrawing, it would swallow the space or the edge beside it.
    if not grapheme.is_ascii() and unicode.grapheme_count(" {grapheme} ") != 3 {
      fail mistake(line, cell, "this is only part of a character")
    }

    cells.push(cell)
    column += width
  }

  cells
}

// Returns the index of the first cell from `start` on that is one of `marks`.
pub fn find(cells: [Cell], start: Size, marks: [Str]) -> Int? {
  start + try cells[start..].find_where(cell => marks.has(cell.text))
}

// How many cells at the start are `text`.
pub spec fn leading(cells: [Cell], text: Str) -> Int {
  cells.find_where(cell => cell.text != text) else cells.size
}

// Removes every `text` from both ends.
pub fn trim(cells: [Cell], text: Str) -> [Cell] {
  claim {
    start = leading(cells, text)
    end = start + result.size
    end <= cells.size
      and result == cells[start..end]
      and every i in 0..cells.size { start <= i < end or cells[i].text == text }
  }

  first = cells.find_where(cell => cell.text != text) else return cells[..0]
  last = cells.find_last_where(cell => cell.text != text) else panic("`first` is such a cell")
  cells[first..last + 1]
}

// Returns the cells' text, without the spaces around it.
pub fn text_of(cells: [Cell]) -> Text { trim(cells, " ").map(cell => cell.text).join("") }
