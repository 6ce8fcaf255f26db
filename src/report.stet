// Writes what the teacher reads: the verdict first, and then a section for each thing that follows.
import ./meaning { value_of }
import ./names { amount_name }
import ./picture { Picture }
import ./solver { Doubt, Solution, Verdict }

pub fn write(picture: Picture, verdict: Verdict) -> Text {
  sections: List<Text> = match verdict {
    :one_answer(solution) => [answered(picture, solution)]
    :too_little(doubt) => [undecided(picture, doubt)]
    :contradictory => ["No answer: the picture contradicts itself."]
    :forced_too_low(amount, value) => [
      "No positive answer: {amount_name(picture, amount)} would have to be {picture.notation.label(value)}.",
    ]
    :not_all_positive(amounts) => [
      section(
        "No positive answer: these can't all be more than 0.",
        amounts.map(amount => amount_name(picture, amount)),
      ),
    ]
  }

  sections.join("\n\n") + "\n"
}

fn section(heading: Str, lines: [Text]) -> Text {
  var text = "{heading}"
  for line in lines {
    text.add(if line.is_empty() { "\n" } else { "\n  {line}" })
  }

  text
}

fn answered(picture: Picture, solution: Solution) -> Text {
  remark = if solution.answer.is_whole() { "" } else { " (not a whole number)" }
  "One answer: ? = {picture.notation.label(solution.answer)}{remark}"
}

fn undecided(picture: Picture, doubt: Doubt) -> Text {
  first = picture.notation.label(value_of(doubt.first, picture.question))
  second = picture.notation.label(value_of(doubt.second, picture.question))
  advice = if doubt.would_settle.is_empty() {
    "One more number on what is drawn wouldn't be enough."
  } else {
    section(
      "A number on any one of these would settle it:",
      doubt.would_settle.map(amount => amount_name(picture, amount)),
    )
  }

  "No answer: too little information.\nBoth ? = {first} and ? = {second} fit the picture.\n{advice}"
}
