// Writes what the teacher reads. The report has the verdict first, and then a section for each
// thing that follows. The paper and the key have only its variants.
import unicode
import ./algebra
import ./drawing
import ./equations { Equations }
import ./meaning { value_of }
import ./names { amount_name }
import ./picture { Picture }
import ./solver { Doubt, Solution, Verdict }
import ./story { Story }
import ./variants { Variant }
import ./working

pub fn sections(picture: Picture, story: Story, verdict: Verdict, made: [Variant]) -> List<Text> {
  claim result.first() == verdict_text(picture, verdict)

  // With an answer, the report ends with the scale drawing and then the variants.
  claim if verdict is :one_answer(solution) {
    ending = variant_sections(picture, story, made)
    first = result.size - ending.size
    first >= 2
      and result[first - 1] == scale_section(picture, solution)
      and result[first..] == ending
  }

  var texts: List<Text> = [verdict_text(picture, verdict)]
  texts.append(working_sections(picture, verdict))
  if verdict is :one_answer(solution) {
    texts.push(scale_section(picture, solution))
    texts.append(variant_sections(picture, story, made))
  }

  texts
}

// The questions, with nothing that gives them away.
pub fn paper(picture: Picture, story: Story, made: [Variant]) -> List<Text> {
  claim result.size == made.size
  claim every at, variant in made {
    result[at] == "Question {at + 1}\n{problem_text(picture, story, variant)}"
  }

  numbered("Question", made, variant => "\n{problem_text(picture, story, variant)}")
}

// Each question's answer, and the working for its drawing as that was read back.
pub fn key(picture: Picture, made: [Variant]) -> List<Text> {
  claim result.size == made.size
  claim every at, variant in made {
    answer = picture.notation.label(variant.solution.answer)
    result[at] == "Question {at + 1} (? = {answer})\n\n{marking_text(variant)}"
  }

  numbered("Question", made, it => " {answer_tag(picture, it)}\n\n{marking_text(it)}")
}

// Returns a section for each variant, which has the title, its number and then the rest.
inline fn numbered(title: Str, made: [Variant], rest: fn(Variant) -> Text) -> List<Text> {
  List.filled_by(made.size, at => "{title} {at + 1}{rest(made[at])}")
}

fn answer_tag(picture: Picture, variant: Variant) -> Text {
  "(? = {picture.notation.label(variant.solution.answer)})"
}

fn marking_text(variant: Variant) -> Text {
  working_sections(variant.drawing.picture, :one_answer(variant.solution)).join("\n\n")
}

fn working_sections(picture: Picture, verdict: Verdict) -> List<Text> {
  var texts = List<Text>()
  found = equations.of(picture)
  setup = equation_lines(picture, found)
  if not setup.is_empty() { texts.push(section("Equations", setup)) }
  if worked_lines(picture, found, verdict) is some(lines) {
    heading = if verdict is :contradictory { "The contradiction" } else { "Worked solution" }
    texts.push(section(heading, lines))
  }

  texts
}

pub fn verdict_text(picture: Picture, verdict: Verdict) -> Text {
  claim match verdict {
    :one_answer(solution) => {
      line = "One answer: ? = {picture.notation.label(solution.answer)}"
      is_whole = solution.answer.denominator.value() == 1
      result == if is_whole { line } else { "{line} (not a whole number)" }
    }
    :too_little(doubt) => {
      first = picture.notation.label(value_of(doubt.first, picture.question))
      second = picture.notation.label(value_of(doubt.second, picture.question))
      result.starts_with(
        "No answer: too little information.\nBoth ? = {first} and ? = {second} fit"
      )
    }
    :contradictory => result == "No answer: the picture contradicts itself."
    :forced_too_low(_, _) | :not_all_positive(_) => result.starts_with("No positive answer: ")
  }

  match verdict {
    :one_answer(solution) => answered(picture, solution)
    :too_little(doubt) => undecided(picture, doubt)
    :contradictory => "No answer: the picture contradicts itself."
    :forced_too_low(amount, value) => {
      label = picture.notation.label(value)
      "No positive answer: {amount_name(picture, amount)} would have to be {label}."
    }
    :not_all_positive(amounts) => {
      culprits = amounts.map(amount => amount_name(picture, amount))
      section("No positive answer: these can't all be more than 0.", culprits)
    }
  }
}

fn section(heading: Str, lines: [Text]) -> Text {
  claim result.starts_with(heading)

  var text = "{heading}"
  for line in lines {
    text.add(if line.is_empty() { "\n" } else { "\n  {line}" })
  }

  text
}

fn answered(picture: Picture, solution: Solution) -> Text {
  remark = if solution.answer.is_whole() { "" } else { " (not a whole number)" }
  "One answer: ? = {picture.notation.label(solution.answer)}{remark}"
}

fn undecided(picture: Picture, doubt: Doubt) -> Text {
  first = picture.notation.label(value_of(doubt.first, picture.question))
  second = picture.notation.label(value_of(doubt.second, picture.question))
  advice = if doubt.would_settle.is_empty() {
    "One more number on what is drawn wouldn't be enough."
  } else {
    section(
      "A number on any one of these would settle it:",
      doubt.would_settle.map(amount => amount_name(picture, amount)),
    )
  }

  "No answer: too little information.\nBoth ? = {first} and ? = {second} fit the picture.\n{advice}"
}

fn equation_lines(picture: Picture, found: Equations) -> List<Text> {
  var lines = List<Text>()
  for letter in found.letters {
    fill = picture.amounts[letter.amount].fill
    meaning = if fill is some(mark) {
      "each {mark} part"
    } else {
      amount_name(picture, letter.amount)
    }

    lines.push("Let {letter.name} be {meaning}.")
  }

  var columns = List<List<Text>>()
  for index, equation in found.list {
    left = algebra.write(equation.left, picture.notation)
    right = algebra.write(equation.right, picture.notation)
    columns.push(["({index + 1})", "{left} = {right}", " {equation.reason}"])
  }

  for line in unicode.format_table(columns, [:right, :left, :left]).lines() { lines.push(line) }
  if found.question is some(terms) { lines.push("? = {algebra.write(terms, picture.notation)}") }
  lines
}

fn worked_lines(picture: Picture, found: Equations, verdict: Verdict) -> List<Text>? {
  match verdict {
    :one_answer(solution) => working.to_answer(found, solution.answer, picture.notation)
    :contradictory => working.to_contradiction(found, picture.notation)
    :too_little(_) | :forced_too_low(_, _) | :not_all_positive(_) => none
  }
}

fn scale_section(picture: Picture, solution: Solution) -> Text {
  claim {
    drawn = "Closer to scale\n{drawing.draw(picture, solution.example).text}"
    result == drawn or result == "{drawn}\n  // {open_sizes_remark}"
  }

  text = "Closer to scale\n{drawing.draw(picture, solution.example).text}"
  if solution.is_all_fixed { text } else { "{text}\n  // {open_sizes_remark}" }
}

const open_sizes_remark =
  "The picture leaves some sizes open, so this is one way that they could be."

fn variant_sections(picture: Picture, story: Story, made: [Variant]) -> List<Text> {
  // Each variant comes under its own answer.
  claim result.size == made.size
  claim every at, variant in made {
    answer = picture.notation.label(variant.solution.answer)
    result[at] == "Variant {at + 1} (? = {answer})\n{problem_text(picture, story, variant)}"
  }

  numbered("Variant", made, it => " {answer_tag(picture, it)}\n{problem_text(picture, story, it)}")
}

// What a pupil is given: any story, with the variant's numbers, and then its drawing.
fn problem_text(picture: Picture, story: Story, variant: Variant) -> Text {
  claim result
    == if story.lines.is_empty() {
      variant.drawing.text
    } else {
      "{drawing.indented(story.retold(picture, variant))}\n\n{variant.drawing.text}"
    }

  if story.lines.is_empty() { return variant.drawing.text }
  "{drawing.indented(story.retold(picture, variant))}\n\n{variant.drawing.text}"
}
