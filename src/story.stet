// The problem's wording, which each variant retells with its own numbers. It's no part of a
// Picture, so nothing that solves or draws one can see it.
import unicode
import ./cells { Mistake }
import ./fraction { Fraction }
import ./labels
import ./numerals
import ./picture { Picture }
import ./reader
import ./rows
import ./variants { Variant }

// A `number` was typed in braces, and stands for the labels of that value.
pub type Phrase = words(Text) | number(Fraction)

pub data Story { lines: List<List<Phrase>> = [] }

// `picture` was read from the same text.
pub fn read(text: Str, picture: Picture) -> Story {
  var story = Story {}
  for index, line in reader.lines_of(text) {
    if rows.is_story(line) { story.lines.push(read_line(index + 1, line, picture)) }
  }

  story
}

fn read_line(line: Int, text: Str, picture: Picture) -> List<Phrase> {
  (_, some(after_mark)) = text.cut('>') else panic("a line of the story has a >")
  (_, wording) = unicode.split_prefix_where(after_mark, c => c.is_space())
  var phrases = List<Phrase>(), at = text.size - wording.size
  end = at + unicode.trim(wording).size
  while at < end {
    (phrase, size) = read_phrase(text[at..end], picture) catch e {
      fail Mistake { ..e, at: (line, column_after(text[..at])) }
    }

    if phrase is :words(typed) and find_stale(typed, picture) is some((offset, message)) {
      fail Mistake { at: (line, column_after(text[..at + offset])), message }
    }

    phrases.push(phrase)
    at += size
  }

  phrases
}

// Unlike a bar's line, the story's may have a tab, which has no width of its own.
fn column_after(text: Str) -> Int { unicode.display_width(text.replace("\t", " ")) + 1 }

const braces = ascii_set("\{}")

// Returns what `text` begins with, and how many bytes that takes up.
fn read_phrase(text: Str, picture: Picture) -> (Phrase, Int) {
  // Words are as they were typed, and a number is some label's.
  claim if succeeds {
    match result.0 {
      :words(typed) => typed == text[..result.1]
      :number(number) => any amount in picture.amounts { amount.number == number }
    }
  }

  match text[0] {
    '}' => fail refusal("this } has no \{")
    '{' => {
      close = text.find('}') else fail refusal("this \{ has no }")
      number = label_for(text[1..close], picture) else fail refusal(brace_advice)
      (:number(number), close + 1)
    }
    else => {
      size = text.find_in(braces) else text.size
      (:words(text[..size]), size)
    }
  }
}

const brace_advice = "braces in the story hold only a label's number, with any unit outside them"

fn refusal(message: Str) -> Mistake { Mistake { at: none, message } }

// Returns where the words first have the number of a label that isn't held, and what to do.
fn find_stale(words: Str, picture: Picture) -> (Int, Text)? {
  found = numerals.all_in(words)
  numeral = try found.first_where(it => is_label(it.value, picture) and not picture.holds(it.value))
  typed = "{words[numeral.from..numeral.to]}"
  braced = if labels.read_number(typed) is none {
    picture.notation.number(numeral.value)
  } else {
    typed
  }

  advice = "{typed} is a label, which a variant changes, so write \{{braced}} or spell it out"
  (numeral.from, advice)
}

// Returns the number that is written, if some label has it.
fn label_for(written: Str, picture: Picture) -> Fraction? {
  number = try labels.read_number(written)
  if is_label(number, picture) { number } else { none }
}

fn is_label(number: Fraction, picture: Picture) -> Bool {
  picture.amounts.any(amount => amount.number == number)
}

// Returns the lines with the numbers of a variant of `original`.
pub fn Story.retold(self, original: Picture, variant: Variant) -> List<Text> {
  claim result.size == @lines.size
  claim every at, line in @lines {
    result[at] == line.map(phrase => phrase.retold(original, variant)).join("")
  }

  @lines.map(line => line.map(phrase => phrase.retold(original, variant)).join(""))
}

fn Phrase.retold(self, original: Picture, variant: Variant) -> Text {
  claim match self {
    :words(typed) => result == typed
    :number(number) => result == original.notation.number(variant.number_for(original, number))
  }

  match self {
    :words(typed) => typed
    :number(number) => original.notation.number(variant.number_for(original, number))
  }
}
