// Splits a line into the cells that an editor shows, so that edges which look aligned are aligned.
import unicode

// One character as a person sees it. Columns count from 1, and a wide character takes two.
pub data Cell { text: Text, column: Int }

// Something that keeps a picture from being read. `at` is a line and a column.
pub data Mistake { at: (Int, Int)?, message: Text }

pub fn mistake(line: Int, cell: Cell, message: Str) -> Mistake {
  Mistake { at: (line, cell.column), message }
}

Mistake is Shown {
  fn text(self) -> Text {
    if @at is some((line, column)) { "line {line}, column {column}: {@message}" } else { @message }
  }
}

pub fn split(line: Int, text: Str) -> List<Cell> {
  var cells = List<Cell>(), column = 1
  for grapheme in unicode.graphemes(text) {
    chars = grapheme.char_list()
    width = unicode.display_width(grapheme)
    cell = Cell { text: as_seen(grapheme), column }
    if grapheme == "\t" {
      fail mistake(line, cell, "a tab hides which edges line up, so use spaces")
    }

    // Some scripts spell names with joiners, so a letter may carry one.
    is_stray = has_unseen_mark(cell.text) and not unicode.is_letter(chars[0])
    if width == 0 or has_no_ink(chars[0]) or is_stray or chars.any(c => c.is_unsafe_to_print()) {
      fail mistake(line, cell, "there's an invisible character here")
    }

    // In a redrawing, it would swallow the space or the edge beside it.
    if not grapheme.is_ascii() and unicode.grapheme_count(" {grapheme} ") != 3 {
      fail mistake(line, cell, "this is only part of a character")
    }

    cells.push(cell)
    column += width
  }

  cells
}

// Gives one spelling to characters that look the same, so that they're the same fill, or none.
fn as_seen(grapheme: Str) -> Text {
  chars = grapheme.char_list()
  if chars.all(c => c.is_space()) { return " " }

  // Only some keyboards put a selector after an emoji such as ⭐, which needs none.
  (base, _) = unicode.split_suffix_where(grapheme, c => c is '\u{fe0e}' | '\u{fe0f}')
  is_same = is_pictorial(chars[0])
    and not chars.has(joiner)
    and unicode.display_width(base) == unicode.display_width(grapheme)
  unicode.nfc(if is_same { base } else { grapheme })
}

const joiner: Char = '\u{200d}'

// Emoji other than keycaps begin with such a character, and no mark of the notation is one.
fn is_pictorial(c: Char) -> Bool { Int(c) > 127 and unicode.is_punctuation_or_symbol(c) }

// The other two are a braille pattern with no dots and a musical note with no head.
fn has_no_ink(c: Char) -> Bool {
  unicode.is_default_ignorable(c) or c is '\u{2800}' | '\u{1d159}'
}

// Returns true if a cell's text has a character that shows nothing, and isn't part of an emoji.
pub fn has_unseen_mark(text: Str) -> Bool {
  chars = text.char_list()
  is_keycap = chars.last() == '\u{20e3}'
  can_be_emoji = unicode.display_width(text) == 2 and (is_keycap or is_pictorial(chars[0]))
  chars.any(c => {
    is_emoji_part = match c {
      '\u{fe0f}' => true
      '\u{200d}' => chars.last() != joiner
      '\u{e0020}'..='\u{e007f}' => chars[0] == '🏴'  // These spell a region's flag.
      else => false
    }

    has_no_ink(c) and not (can_be_emoji and is_emoji_part)
  })
}

// Returns the index of the first cell from `start` on that is one of `marks`.
pub fn find(cells: [Cell], start: Size, marks: [Str]) -> Int? {
  start + try cells[start..].find_where(cell => marks.has(cell.text))
}

// How many cells at the start are `text`.
pub spec fn leading(cells: [Cell], text: Str) -> Int {
  cells.find_where(cell => cell.text != text) else cells.size
}

// Removes every `text` from both ends.
pub fn trim(cells: [Cell], text: Str) -> [Cell] {
  claim {
    start = leading(cells, text)
    end = start + result.size
    end <= cells.size
      and result == cells[start..end]
      and every i in 0..cells.size { start <= i < end or cells[i].text == text }
  }

  first = cells.find_where(cell => cell.text != text) else return cells[..0]
  last = cells.find_last_where(cell => cell.text != text) else panic("`first` is such a cell")
  cells[first..last + 1]
}

// Returns the cells' text, without the spaces around it.
pub fn text_of(cells: [Cell]) -> Text { trim(cells, " ").map(cell => cell.text).join("") }
