// What the tests of several modules share.
import ./fraction { Fraction }
import ./picture { Picture }
import ./reader
import ./sketches { sketch }
import ./solver { Solution }

pub fn solution_of(picture: Picture) -> Solution? {
  if solver.solve(picture) is :one_answer(solution) { solution } else { none }
}

// Reads and solves a picture that has to have one answer.
pub fn solved(text: Str) -> (Picture, Solution) {
  drawn = reader.read(text)
  (drawn, solution_of(drawn) else panic("the picture has no single answer"))
}

// Returns none if the seed's picture has no single answer.
pub fn solved_sketch(seed: Int, has_errors: Bool = false) -> (Picture, Solution)? {
  drawn = reader.read(sketch(seed, has_errors).typed(0))
  (drawn, try solution_of(drawn))
}

// Types some parts with one fill, side by side. The first has the label.
pub fn equal_parts(fill: Str, label: Str, count: Int) -> Text {
  "{fill} {label} {fill}" + "|{fill}".repeat(count - 1)
}

pub fn over(numerator: Int, denominator: Int) -> Fraction {
  Fraction.from_int(numerator).div(Fraction.from_int(denominator))
}
