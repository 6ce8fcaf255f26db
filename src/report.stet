// Writes what the teacher reads: the verdict first, and then a section for each thing that follows.
import unicode
import ./algebra
import ./drawing
import ./equations { Equations }
import ./meaning { value_of }
import ./names { amount_name }
import ./picture { Picture }
import ./solver { Doubt, Solution, Verdict }
import ./variants
import ./working

pub fn write(picture: Picture, verdict: Verdict, variant_count: Size, seed: Int) -> Text {
  var sections: List<Text> = [verdict_text(picture, verdict)]
  found = equations.of(picture)
  setup = equation_lines(picture, found)
  if not setup.is_empty() { sections.push(section("Equations", setup)) }
  if worked_lines(picture, found, verdict) is some(lines) {
    heading = if verdict is :contradictory { "The contradiction" } else { "Worked solution" }
    sections.push(section(heading, lines))
  }

  if verdict is :one_answer(solution) {
    sections.push(scale_section(picture, solution))
    for index, variant in variants.make(picture, solution, variant_count, seed) {
      heading = "Variant {index + 1} (? = {picture.notation.label(variant.solution.answer)})"
      sections.push("{heading}\n{variant.drawing.text}")
    }
  }

  sections.join("\n\n") + "\n"
}

fn verdict_text(picture: Picture, verdict: Verdict) -> Text {
  match verdict {
    :one_answer(solution) => answered(picture, solution)
    :too_little(doubt) => undecided(picture, doubt)
    :contradictory => "No answer: the picture contradicts itself."
    :forced_too_low(amount, value) => {
      label = picture.notation.label(value)
      "No positive answer: {amount_name(picture, amount)} would have to be {label}."
    }
    :not_all_positive(amounts) => {
      culprits = amounts.map(amount => amount_name(picture, amount))
      section("No positive answer: these can't all be more than 0.", culprits)
    }
  }
}

fn section(heading: Str, lines: [Text]) -> Text {
  var text = "{heading}"
  for line in lines {
    text.add(if line.is_empty() { "\n" } else { "\n  {line}" })
  }

  text
}

fn answered(picture: Picture, solution: Solution) -> Text {
  remark = if solution.answer.is_whole() { "" } else { " (not a whole number)" }
  "One answer: ? = {picture.notation.label(solution.answer)}{remark}"
}

fn undecided(picture: Picture, doubt: Doubt) -> Text {
  first = picture.notation.label(value_of(doubt.first, picture.question))
  second = picture.notation.label(value_of(doubt.second, picture.question))
  advice = if doubt.would_settle.is_empty() {
    "One more number on what is drawn wouldn't be enough."
  } else {
    section(
      "A number on any one of these would settle it:",
      doubt.would_settle.map(amount => amount_name(picture, amount)),
    )
  }

  "No answer: too little information.\nBoth ? = {first} and ? = {second} fit the picture.\n{advice}"
}

fn equation_lines(picture: Picture, found: Equations) -> List<Text> {
  var lines = List<Text>()
  for letter in found.letters {
    fill = picture.amounts[letter.amount].fill
    meaning = if fill is some(mark) {
      "each {mark} part"
    } else {
      amount_name(picture, letter.amount)
    }

    lines.push("Let {letter.name} be {meaning}.")
  }

  var columns = List<List<Text>>()
  for index, equation in found.list {
    left = algebra.write(equation.left, picture.notation)
    right = algebra.write(equation.right, picture.notation)
    columns.push(["({index + 1})", "{left} = {right}", " {equation.reason}"])
  }

  for line in unicode.format_table(columns, [:right, :left, :left]).lines() { lines.push(line) }
  if found.question is some(terms) { lines.push("? = {algebra.write(terms, picture.notation)}") }
  lines
}

fn worked_lines(picture: Picture, found: Equations, verdict: Verdict) -> List<Text>? {
  match verdict {
    :one_answer(solution) => working.to_answer(found, solution.answer, picture.notation)
    :contradictory => working.to_contradiction(found, picture.notation)
    :too_little(_) | :forced_too_low(_, _) | :not_all_positive(_) => none
  }
}

fn scale_section(picture: Picture, solution: Solution) -> Text {
  text = "Closer to scale\n{drawing.draw(picture, solution.example).text}"
  if solution.is_all_fixed { return text }
  text + "\n  // The picture leaves some sizes open, so this is one way that they could be."
}
