// Reads and writes the labels of a picture, such as "?", "12", "$2.50", "3/4 kg" and "100%!".
import big { Integer }
import system
import unicode
import ./fraction { Fraction }

// A currency sign that goes before a number, and a word that goes after it. Either may be empty.
pub data Unit { currency: Text = "", word: Text = "" }

// `number` is none for a question mark.
pub data Label { number: Fraction?, unit: Unit, is_ratio: Bool = false, is_held: Bool = false }

// How one picture writes its numbers.
pub data Notation { unit: Unit = Unit {}, uses_ratios: Bool = false }

pub fn read(text: Str) -> Label? {
  unmarked = text.strip_suffix("!") else return read_unmarked(text)
  if unmarked.ends_with(" ") { return none }
  label = try read_unmarked(unmarked)
  Label { ..label, is_held: true }
}

fn read_unmarked(text: Str) -> Label? {
  (currency, after_currency) = unicode.split_prefix_where(text, is_currency_sign)
  (middle, word) = unicode.split_suffix_where(after_currency, is_unit_letter)
  unit = Unit { currency, word }
  digits = middle.trim()
  if digits == "?" { return Label { number: none, unit } }

  Label { number: try read_number(digits), unit, is_ratio: digits.has('/') }
}

fn is_currency_sign(c: Char) -> Bool { unicode.category(c) is :currency_symbol }

fn is_unit_letter(c: Char) -> Bool {
  unicode.is_letter(c) or is_currency_sign(c) or c is '%' | '°'
}

pub fn read_number(text: Str) -> Fraction? {
  if text.cut('/') is (above, some(below)) {
    denominator = try read_whole(below)
    if denominator.is_zero() { return none }
    return Fraction.of(try read_whole(above), denominator)
  }

  (before, after) = text.cut('.')
  whole = Fraction.whole(try read_whole(before))
  places = after else return whole
  whole.add(Fraction.of(try read_digits(places), Integer.from_int(10).pow(places.size)))
}

// Commas have to mark off thousands, so that a decimal comma as in "2,5" isn't read as 25.
fn read_whole(text: Str) -> Integer? {
  groups = text.split(',').list()
  if groups.size > 1 {
    if not 1 <= groups[0].size <= 3 or groups[0].starts_with("0") { return none }
    if groups[1..].any(group => group.size != 3) { return none }
  }

  read_digits(groups.join(""))
}

fn read_digits(text: Str) -> Integer? {
  if not text.bytes.all(byte => byte.is_digit()) { return none }
  Integer.parse_decimal(text, system.no_limit)
}

// Writes a number with no unit, as it goes in an equation.
pub fn Notation.number(self, number: Fraction) -> Text {
  if @uses_ratios { return number.ratio_text() }
  min_places = if @unit.currency.is_empty() { 0 } else { 2 }
  number.decimal_text(min_places) else number.ratio_text()
}

// Only a message about an impossible picture has a negative number, which no label can be.
pub fn Notation.label(self, number: Fraction) -> Text {
  claim if number.sign() >= 0 {
    read(result) is some(label) and label.number == number and label.unit == @unit
  }

  size = if number.sign() < 0 { number.neg() } else { number }
  space = if @unit.word.char_list().first() is some(c) and unicode.is_letter(c) { " " } else { "" }
  text = "{@unit.currency}{@number(size)}{space}{@unit.word}"
  again = read(text) else panic("a label can't be read back")
  if again.number != size or again.unit != @unit { panic("a label reads back as another") }
  if number.sign() < 0 { "-{text}" } else { text }
}
