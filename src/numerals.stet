// Finds the numbers in the words of a story, which has more ways to spell them than a label does.
import unicode
import ./fraction { Fraction }
import ./labels { read_number }

// `from` and `to` are offsets in the text.
pub data Numeral { from: Int, to: Int, value: Fraction }

// Returns them in the order that they begin. They overlap, as 1 1/2 does with its 1 and its 1/2.
pub fn all_in(text: Str) -> List<Numeral> {
  var found = List<Numeral>(), at = 0
  while text.decode_char(at) is some((c, size)) {
    if c is '0'..='9' {
      at = read_digits(text, at, edit found)
    } else {
      if fraction_char_at(text, at) is some(fraction) { found.push(fraction) }
      at += size
    }
  }

  found
}

// Adds the numbers that the run of digits at `at` begins, and returns the offset to go on from.
fn read_digits(text: Str, at: Int, edit found: List<Numeral>) -> Int {
  run = run_at(text, at)
  to = at + run.size
  first = Numeral { from: at, to, value: read_number(run) else return to }

  // Digits after a leading point are decimals, so no thousands or fraction can follow them.
  if has_leading_point(text[..at]) {
    if read_number("0.{run}") is some(value) { found.push(Numeral { from: at - 1, to, value }) }
    found.push(first)
    return to
  }

  groups = groups_after(text, first)
  whole = joined(text, first, groups)
  found.push(first)
  if not groups.is_empty() { found.push(whole) }
  if with_fraction(text, whole) is some(mixed) { found.push(mixed) }

  // A group counts by itself, but begins nothing longer, so 1 200 000 has no 200 000 in it.
  found.append(groups)
  whole.to
}

const digits = ascii_set("0123456789")
const separators = ascii_set(",./")

// Returns any digits at `at`, with the separators that are between two of them.
fn run_at(text: Str, at: Int) -> Str {
  var end = text.skip(at, digits)
  while at < end < text.size - 1 and separators.has(text[end]) and digits.has(text[end + 1]) {
    end = text.skip(end + 1, digits)
  }

  text[at..end]
}

// Reads a character such as ½, which Unicode also spells with a slash of its own.
fn fraction_char_at(text: Str, at: Int) -> Numeral? {
  (c, size) = try text.decode_char(at)
  if c is not '¼'..='¾' | '⅐'..='⅞' | '↉' { return none }
  value = read_number(unicode.nfkc("{c}").replace("\u{2044}", "/")) else panic("it's a fraction")
  Numeral { from: at, to: at + size, value }
}

// A point after a letter, a digit or another point ends a sentence, or is part of something else.
fn has_leading_point(before: Str) -> Bool {
  rest = before.strip_suffix(".") else return false
  if rest.is_empty() { return true }
  c = rest[unicode.grapheme_start(rest, rest.size - 1)..].char_list()[0]
  not (unicode.is_letter(c) or unicode.is_digit(c) or c == '.')
}

// Returns the offset after the space at `at`, which may be of any kind.
fn after_space(text: Str, at: Int) -> Int? {
  (c, size) = try text.decode_char(at)
  if unicode.category(c) is :space_separator { at + size } else { none }
}

// Returns the thousands that spaces set off after a run, of which the last may have decimals.
fn groups_after(text: Str, first: Numeral) -> List<Numeral> {
  written = text[first.from..first.to]
  if written.size > 3 or written.starts_with("0") or written.find_in(separators) is not none {
    return []
  }

  var groups = List<Numeral>(), to = first.to
  while after_space(text, to) is some(at) {
    group = run_at(text, at)
    (thousands, places) = group.cut('.')
    if thousands.size != 3 or thousands.has('/') { break }
    to = at + group.size
    groups.push(Numeral { from: at, to, value: read_number(group) else break })
    if places is not none { break }
  }

  groups
}

// Returns the number that a run and its groups spell together.
fn joined(text: Str, first: Numeral, groups: [Numeral]) -> Numeral {
  last = groups.last() else return first
  var written = "{text[first.from..first.to]}"
  for group in groups { written.add(text[group.from..group.to]) }
  Numeral { ..first, to: last.to, value: read_number(written) else panic("each group can be read") }
}

// Returns the mixed number that `whole` begins, if it does.
fn with_fraction(text: Str, whole: Numeral) -> Numeral? {
  written = text[whole.from..whole.to]
  if written.has('.') or written.has('/') { return none }

  at = after_space(text, whole.to) else whole.to
  fraction = try (fraction_char_at(text, at) else ratio_at(text, at))
  Numeral { ..whole, to: fraction.to, value: whole.value.add(fraction.value) }
}

fn ratio_at(text: Str, at: Int) -> Numeral? {
  run = run_at(text, at)
  if not run.has('/') { return none }
  Numeral { from: at, to: at + run.size, value: try read_number(run) }
}
