// Turns a picture into the equations that a teacher would write for it. The solver has equations of
// its own, with an unknown for each edge, which are easier to prove right but no good to read.
import ./algebra { Expression, Term, collected, letter_term, negated }
import ./fraction { Fraction }
import ./names { amount_name, bar_name, listed }
import ./picture { Edge, Picture, Span }

// `amount` is the first part that the letter stands for.
pub data Letter { name: Text, amount: Size }

pub data Equation { left: Expression, right: Expression, reason: Text }

// `question` is none for a brace whose ends aren't connected.
pub data Equations { letters: List<Letter>, list: List<Equation>, question: Expression? }

// A part, or a numbered brace, by which one edge can be reached from another.
data Link { span: Span, line: Int, size: Term }

data Move { link: Link, is_forward: Bool }

pub fn of(picture: Picture) -> Equations {
  var letters = List<Letter>(), list = List<Equation>(), links = List<Link>()
  var question: Expression? = none
  for index, amount in picture.amounts {
    :part(span) = amount.place else continue
    link = Link { span, line: amount.line, size: part_size(picture, index, edit letters) }
    if index == picture.question { question = [link.size] }
    if amount.fill is not none and amount.number is some(number) {
      reason = "the label on {amount_name(picture, index)}"
      list.push(Equation { left: [link.size], right: [Term { times: number }], reason })
    }

    if route(links, span) is some(moves) and alignment(picture, moves, link) is some(equation) {
      list.push(equation)
    }

    links.push(link)
  }

  for index, amount in picture.amounts {
    if amount.place is :part(_) { continue }
    size = Term { times: amount.number else continue }
    if braced(picture, links, index) is some(left) {
      list.push(Equation { left, right: [size], reason: amount_name(picture, index) })
    } else if amount.place is :brace(span) {
      links.push(Link { span, line: 0, size })
    }
  }

  Equations { letters, list, question: question else braced(picture, links, picture.question) }
}

// A part is its number, or its fill's letter, or a new letter.
fn part_size(picture: Picture, index: Size, edit letters: List<Letter>) -> Term {
  part = picture.amounts[index]
  if part.fill is none {
    if part.number is some(number) { return Term { times: number } }
  } else if letters.first_where(it => picture.amounts[it.amount].fill == part.fill) is some(same) {
    return letter_term(same.name)
  }

  name = new_letter(picture, part.fill, letters)
  letters.push(Letter { name, amount: index })
  letter_term(name)
}

// These leave out i, l and o, which look like digits.
const alphabet = "abcdefghjkmnpqrstuvwxyz"

// A part that is filled with a letter goes by that letter.
fn new_letter(picture: Picture, fill: Text?, letters: [Letter]) -> Text {
  if fill is some(own) and own.size == 1 and alphabet.contains(own.lower_ascii()) { return own }
  var count = 0
  loop {
    round = count / alphabet.size
    name = "{Char(alphabet[count % alphabet.size])}{if round == 0 { "" } else { "_{round + 1}" }}"
    is_taken = letters.any(it => it.name == name) or picture.amounts.any(it => it.fill == name)
    if not is_taken { return name }
    count += 1
  }
}

// `link` is a second way between two edges that `moves` already joins. Returns none if that says
// nothing new, as when the same fills are drawn one above the other.
fn alignment(picture: Picture, moves: [Move], link: Link) -> Equation? {
  left = sum_of(moves.filter(move => move.is_forward).map(move => move.link))
  right =
    sum_of(moves.filter(move => not move.is_forward).map(move => move.link).reversed() + [link])
  if collected(left + negated(right)).is_empty() { return none }

  bars = picture.bars.filter(
    bar => bar.line == link.line or moves.any(move => move.link.line == bar.line)
  )
  Equation { left, right, reason: "{listed(bars.map(bar => bar_name(picture, bar)))} line up" }
}

// Returns what a brace or a total covers. A brace is read along the nearest bar that has both of
// its ends, if there is one.
fn braced(picture: Picture, links: [Link], index: Size) -> Expression? {
  amount = picture.amounts[index]
  span = match amount.place {
    :part(across) | :brace(across) => across
    :total(bars) => return sum_of(links.filter(link => bars.any(bar => bar.line == link.line)))
  }

  for bar in picture.bars.sorted_by(bar => (bar.line - amount.line).abs()) {
    if route(links.filter(link => link.line == bar.line), span) is some(moves) {
      return distance(moves)
    }
  }

  distance(try route(links, span))
}

fn distance(moves: [Move]) -> Expression {
  sum_of(moves.filter(move => move.is_forward).map(move => move.link))
    + negated(sum_of(moves.filter(move => not move.is_forward).map(move => move.link)))
}

// Equal parts that are side by side in a bar are written as one term.
fn sum_of(links: [Link]) -> Expression {
  var terms = List<Term>()
  for run in links.chunks_by(link => (link.line, link.size.letter)) {
    if run[0].size.letter is none {
      terms.append(run.map(link => link.size))
    } else {
      terms.push(Term { ..run[0].size, times: Fraction.from_int(run.size) })
    }
  }

  terms
}

// Returns a shortest way from one end of the span to the other, by a breadth-first search.
fn route(links: [Link], span: Span) -> List<Move>? {
  var exits = Map<Edge, List<Move>>()
  for link in links {
    exits.get_or_insert(link.span.from, []).push(Move { link, is_forward: true })
    exits.get_or_insert(link.span.to, []).push(Move { link, is_forward: false })
  }

  var arrivals = Map<Edge, Move>(), waiting = Deque<Edge>()
  waiting.push_back(span.from)
  while not arrivals.has(span.to) {
    for move in try exits.get(try waiting.pop_front()) {
      if arrivals.has(move.end()) { continue }
      arrivals[move.end()] = move
      waiting.push_back(move.end())
    }
  }

  var moves = List<Move>(), edge = span.to
  while edge != span.from {
    moves.push(arrivals[edge])
    edge = arrivals[edge].start()
  }

  moves.reversed()
}

fn Move.start(self) -> Edge {
  if @is_forward { @link.span.from } else { @link.span.to }
}

fn Move.end(self) -> Edge {
  if @is_forward { @link.span.to } else { @link.span.from }
}
