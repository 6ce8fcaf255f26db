// Finds the numbers in the words of a story, which has more ways to spell them than a label does.
import unicode
import ./fraction { Fraction }
import ./labels { read_number }

// `from` and `to` are offsets in the text.
pub data Numeral { from: Int, to: Int, value: Fraction }

// Returns them in the order that they begin. They overlap, as 1 1/2 does with its 1 and its 1/2.
pub fn all_in(text: Str) -> List<Numeral> {
  var found = List<Numeral>(), run_to = 0, groups_to = 0
  for (at, c) in unicode.char_indices(text) {
    if sign_at(text, at) is some(sign) { found.push(sign) }
    if at < run_to or c is not '0'..='9' { continue }

    run = run_at(text, at)
    run_to = at + run.size
    is_decimal = has_leading_point(text[..at])
    if is_decimal and read_number("0.{run}") is some(value) {
      found.push(Numeral { from: at - 1, to: run_to, value })
    }

    found.push(Numeral { from: at, to: run_to, value: read_number(run) else continue })
    if is_decimal or at < groups_to { continue }

    whole = with_groups(text, found[found.size - 1])
    groups_to = whole.to
    if whole.to > run_to { found.push(whole) }
    if with_fraction(text, whole) is some(mixed) { found.push(mixed) }
  }

  found
}

const digits = ascii_set("0123456789")
const separators = ascii_set(",./")

// Returns any digits at `at`, with the separators that are between two of them.
fn run_at(text: Str, at: Int) -> Str {
  var end = text.skip(at, digits)
  while at < end < text.size - 1 and separators.has(text[end]) and digits.has(text[end + 1]) {
    end = text.skip(end + 1, digits)
  }

  text[at..end]
}

// Reads a character such as ½, which Unicode also spells with a slash of its own.
fn sign_at(text: Str, at: Int) -> Numeral? {
  (c, size) = try text.decode_char(at)
  if c is not '¼'..='¾' | '⅐'..='⅞' | '↉' { return none }
  value = read_number(unicode.nfkc("{c}").replace("\u{2044}", "/")) else panic("it's a fraction")
  Numeral { from: at, to: at + size, value }
}

// A point after a letter, a digit or another point ends a sentence, or is part of something else.
fn has_leading_point(before: Str) -> Bool {
  rest = before.strip_suffix(".") else return false
  if rest.is_empty() { return true }
  c = rest[unicode.grapheme_start(rest, rest.size - 1)..].char_list()[0]
  not (unicode.is_letter(c) or unicode.is_digit(c) or c == '.')
}

// Returns the offset after the space at `at`, which may be of any kind.
fn after_space(text: Str, at: Int) -> Int? {
  (c, size) = try text.decode_char(at)
  if unicode.category(c) is :space_separator { at + size } else { none }
}

// Extends a run over the thousands that spaces set off, of which the last may have decimals.
fn with_groups(text: Str, first: Numeral) -> Numeral {
  var written = "{text[first.from..first.to]}", to = first.to
  if written.size > 3 or written.starts_with("0") or written.find_in(separators) is not none {
    return first
  }

  while after_space(text, to) is some(at) {
    group = run_at(text, at)
    (thousands, places) = group.cut('.')
    if thousands.size != 3 or thousands.has('/') or read_number(group) is none { break }
    written.add(group)
    to = at + group.size
    if places is not none { break }
  }

  Numeral { ..first, to, value: read_number(written) else panic("each group can be read") }
}

// Returns the mixed number that `whole` begins, if it does.
fn with_fraction(text: Str, whole: Numeral) -> Numeral? {
  written = text[whole.from..whole.to]
  if written.has('.') or written.has('/') { return none }

  at = after_space(text, whole.to) else whole.to
  fraction = try (sign_at(text, at) else ratio_at(text, at))
  Numeral { ..whole, to: fraction.to, value: whole.value.add(fraction.value) }
}

fn ratio_at(text: Str, at: Int) -> Numeral? {
  run = run_at(text, at)
  if not run.has('/') { return none }
  Numeral { from: at, to: at + run.size, value: try read_number(run) }
}
