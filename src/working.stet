// Solves a picture's equations by substitution, as a pupil would, and writes out the steps.
import ./algebra {
  Expression, Term, collected, letter_term, multiplied, negated, number_of, substituted, write,
}
import ./equations { Equations }
import ./fraction { Fraction }
import ./labels { Notation }
import ./names { listed }

// An equation to work on. It's one of the picture's if it has a number, and otherwise what an
// earlier step found.
data Source { number: Int?, left: Expression, right: Expression }

// One step: put what the steps in `uses` found into `source`, and solve it for `letter`.
data Step { source: Source, uses: List<Size>, letter: Text, value: Expression }

// `latest` has the last step for each solved letter, whose value only has unsolved letters.
type Work { pending: List<Source>, steps: List<Step> = [], latest: Map<Text, Size> = Map() }

// `answer` is the solver's. The working has to reach it by its own route.
pub fn to_answer(found: Equations, answer: Fraction, notation: Notation) -> List<Text> {
  question = found.question else panic("a brace with an answer has connected ends")
  var work = Work.new(found)
  while number_of(work.simplified(question)) is none { work.advance(question) }
  if number_of(work.simplified(question)) != answer {
    panic("the working disagrees with the solver")
  }

  uses = work.steps_for(question)
  var forms: List<Text> = [
    write(question, notation),
    write(question, notation, work.values(uses)),
    notation.number(answer),
  ]
  forms.dedup()
  work.lines_leading_to(uses, notation) + ["So ? = {forms.join(" = ")}."]
}

pub fn to_contradiction(found: Equations, notation: Notation) -> List<Text> {
  var work = Work.new(found)
  loop {
    if work.pending.first_where(source => work.is_false(source)) is some(source) {
      uses = work.steps_for(source.left + source.right)
      return work.lines_leading_to(uses, notation)
        + work.step_lines(source, uses, [], notation)
        + ["That can't be true."]
    }

    work.advance([])
  }
}

fn Work.new(found: Equations) -> Work {
  Work {
    pending: List.filled_by(found.list.size, at => Source {
      number: at + 1,
      left: found.list[at].left,
      right: found.list[at].right,
    }),
  }
}

// Returns the steps that solved the letters in `terms`.
fn Work.steps_for(self, terms: [Term]) -> List<Size> {
  Set.of(terms.filter_map(term => try @latest.get(try term.letter))).keys()
}

fn Work.values(self, uses: [Size]) -> Map<Text, Expression> {
  Map.of(uses, at => (@steps[at].letter, @steps[at].value))
}

fn Work.simplified(self, terms: [Term]) -> Expression {
  collected(substituted(terms, @values(@steps_for(terms))))
}

// Returns terms that come to 0.
fn Work.balance(self, source: Source) -> Expression {
  @simplified(source.left + negated(source.right))
}

fn Work.is_false(self, source: Source) -> Bool {
  number_of(@balance(source)) is some(difference) and difference.sign() != 0
}

// Solves the pending equation that has the fewest letters left, and puts the result into the
// earlier ones.
fn Work.advance(edit self, question: [Term]) {
  @pending = @pending.filter(source => not @balance(source).is_empty())
  at = @pending.find_min_by(source => @balance(source).count(term => term.letter is not none))
    else panic("the equations ran out before they reached the solver's verdict")
  source = @pending.remove(at)
  letter = easiest_letter(@balance(source), question)
  @solve(source, letter, @steps_for(source.left + source.right))

  solved = @steps.size - 1
  for earlier in @latest.values().map(index => copy @steps[index]) {
    if not earlier.value.any(term => term.letter == letter) { continue }
    result = Source { number: none, left: [letter_term(earlier.letter)], right: earlier.value }
    @solve(result, earlier.letter, [solved])
  }
}

// Prefers a letter that brings in no fractions, and then one that the question doesn't need.
fn easiest_letter(balance: [Term], question: [Term]) -> Text {
  var ranked = List<(Int, Bool, Text)>()
  for term in balance.reversed() {
    letter = term.letter else continue
    fractions = balance.count(other => not other.times.div(term.times).is_whole())
    ranked.push((fractions, question.any(asked => asked.letter == letter), letter))
  }

  ranked.sort_by(it => (it.0, it.1))
  ranked[0].2
}

fn Work.solve(edit self, source: Source, letter: Str, uses: [Size]) {
  (multiple, rest) =
    isolated(substituted(source.left + negated(source.right), @values(uses)), letter)
  value = multiplied(rest, Fraction.from_int(1).div(multiple.times))
  @latest[letter] = @steps.size
  @steps.push(Step { source, uses, letter, value })
}

// Rearranges terms that come to 0, so that a positive multiple of the letter equals the rest.
fn isolated(balance: [Term], letter: Str) -> (Term, Expression) {
  own = collected(balance).first_where(term => term.letter == letter)
    else panic("the letter is in the equation")
  rest = balance.filter(term => term.letter != letter)
  (
    Term { ..own, times: own.times.abs() },
    collected(if own.times.sign() > 0 { negated(rest) } else { rest }),
  )
}

// Writes the steps in `uses`, and those that they depend on. The others were dead ends.
fn Work.lines_leading_to(self, uses: [Size], notation: Notation) -> List<Text> {
  var needed = Set.of(uses)
  for at, step in reverse @steps {
    if not needed.has(at) { continue }
    needed.extend(step.uses)
    if step.source.number is none {
      needed.add(
        @steps[..at].find_last_where(earlier => earlier.letter == step.letter)
          else panic("a result comes from a step")
      )
    }
  }

  needed.keys().sorted().flat_map(at => {
    step = @steps[at]
    balance = substituted(step.source.left + negated(step.source.right), @values(step.uses))
    (multiple, rest) = isolated(balance, step.letter)
    ending = [equation_text([multiple], rest, notation), step.result_text(notation)]
    @step_lines(step.source, step.uses, ending, notation)
  })
}

// Writes a heading, and under it each form of the equation that differs from the one before.
fn Work.step_lines(
  self,
  source: Source,
  uses: [Size],
  ending: [Text],
  notation: Notation,
) -> List<Text> {
  values = @values(uses)
  var forms: List<Text> = [
    "{write(source.left, notation, values)} = {write(source.right, notation, values)}",
    equation_text(tidied(source.left, values), tidied(source.right, values), notation),
  ]

  forms.extend(ending)
  forms.dedup()

  // With nothing put in, the first form is the equation as it's already listed.
  if uses.is_empty() and forms.size > 1 { _ = forms.remove(0) }

  name = if source.number is some(number) {
    "({number})"
  } else {
    equation_text(source.left, source.right, notation)
  }

  known = listed(uses.map(at => @steps[at].result_text(notation)))
  heading = if uses.is_empty() { "From {name}:" } else { "Put {known} into {name}:" }
  [heading] + forms.map(form => "  {form}")
}

// Terms keep their order unless there's something to collect, since reordering isn't worth a line.
fn tidied(terms: [Term], values: Map<Text, Expression>) -> Expression {
  expanded = substituted(terms, values)
  shorter = collected(expanded)
  if shorter.size < expanded.size { shorter } else { expanded }
}

fn Step.result_text(self, notation: Notation) -> Text { "{@letter} = {write(@value, notation)}" }

fn equation_text(left: [Term], right: [Term], notation: Notation) -> Text {
  "{write(left, notation)} = {write(right, notation)}"
}
