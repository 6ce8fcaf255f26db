import ./drawing
import ./reader

fn redrawn(lines: [Str]) -> List<Text> {
  typed = reader.read(lines.join("\n"))
  drawing.draw_evenly(typed, typed).text.lines().map(line => "{line.trim_prefix("  ")}")
}

test "a part is 8 columns, whatever its amount" {
  expect redrawn(["[#|1|99999| |# ? #|🍎]"])
    == ["[#######|   1   | 99999 |       |## ? ##|🍎🍎🍎 ]"]
}

test "a long label gets just enough room, and widens only the parts with its fill" {
  expect redrawn(["[100000|?]"]) == ["[ 100000 |   ?   ]"]
  expect redrawn(["[#100#|#1000#|#|?]"]) == ["[# 100 ##|# 1000 #|########|   ?   ]"]
  expect redrawn(["[🍎12🍎|?]"]) == ["[🍎 12 🍎|   ?   ]"]
  expect redrawn(["[12公斤|?]"]) == ["[ 12 公斤 |   ?   ]"]
}

test "a brace's label gets a space and a dash on each side" {
  expect redrawn(["[ ?  |#]", "<1200>"]) == ["[   ?    |#######]", `{- 1200 -}`]
  expect redrawn(["[  30  ]", "[20]<-?>"]) == ["[      30      ]", "[  20   ]<- ? ->"]
}

test "a part reaches the edges that it lined up with" {
  expect redrawn(["[#|#|#]", "[ 5 |?]"])
    == ["[#######|#######|#######]", "[       5       |   ?   ]"]
}

test "edges that weren't lined up are kept apart, whichever amount is larger" {
  (first, second) = each((5, 7), (7, 5))
  expect redrawn(["[{first}|?]", "[ {second}|  ]"])
    == ["[   {first}   |   ?   ]", "[   {second}    |       ]"]
}

test "edges that must meet needn't be kept apart, and aren't brought together" {
  expect redrawn(["[#|5|?]", "[##|  5]"]) == ["[#######|   5   |   ?   ]", "[#######|   5   ]"]
  expect redrawn(["[#|#|?]", "[ 5 ]", "[5   ]"])
    == ["[#######|#######|   ?   ]", "[       5       ]", "[   5    ]"]
}

test "an edge is kept from under an arrow's tip, or the arrow's bar is pushed past it" {
  expect redrawn(["[5]<---?->", "[123456|9]"]) == ["[   5   ]<-- ? --->", "[ 123456  |   9   ]"]
  expect redrawn(["[1|2|3|4 ]", "[ 7|9    ]", "[   5]<-?>"]) == [
    "[   1   |   2   |   3   |   4   ]",
    "[   7    |          9           ]",
    "[    5    ]<-------- ? --------->",
  ]
}

test "a later brace on a bar's line gets an arrow's room if it begins where the bar ends" {
  expect redrawn(["[#]  <-2-> <-1200>", "[  1 | 2 ]", "[##########|  ?  ]"]) == [
    `[#######]`,
    `         {-- 2 --}`,
    `        {- 1200 --}`,
    `[   1    |   2   ]`,
    `[#######|    ?    ]`,
  ]
}

test "the edge that is pushed aside has room to spare, or else isn't a fill's" {
  expect redrawn(["[ 9|? ]", "[1|2|3]"])
    == ["[   9    |      ?       ]", "[   1   |   2   |   3   ]"]

  expect redrawn(["[ ?]", "[#|#]"]) == ["[   ?    ]", "[#######|#######]"]
}

test "a bar that lines up with nothing is moved aside, and not widened" {
  expect redrawn(["[#|#]", " [?|5]"]) == ["[#######|#######]", " [   ?   |   5   ]"]
}

test "a bar that lines up only at its right end isn't stretched" {
  expect redrawn(["[#|#|# ? #]", "   [###|##]"])
    == ["[#######|#######|## ? ##]", "        [#######|#######]"]

  // Its left edge stops short of the one above.
  expect redrawn(["[#|#|###]", "     [ ?]"])
    == ["[#######|#######|#######]", "               [   ?    ]"]
}

test "a bar that is drawn in takes along those that start with it" {
  expect redrawn(["[#|#|###]", "     [ ?]", "     [ 123456789 ]"])
    == ["[#######|#######|#######]", "               [   ?    ]", "               [ 123456789 ]"]
}

test "a brace grows, so that a part needn't" {
  expect redrawn(["[#|#|#|#|###]", "<---?----|-5>", "         [  ]"]) == [
    `[#######|#######|#######|#######|#######]`,
    `{------------- ? --------------|-- 5 ---}`,
    `                               [        ]`,
  ]
}

// Returns the widths of the parts of each bar.
fn widths(lines: [Str]) -> List<List<Int>> {
  redrawn(lines)
    .map(line => line.trim().trim_chars(ascii_set("[]")).split('|').map(it => it.size + 1))
}

fn bar(fill: Str, count: Int, width: Int) -> Text {
  "[{List.filled(count, fill.repeat(width - 1)).join("|")}]"
}

test "a length is shared out among a fill's parts, and the other bar stays narrow" {
  (more, fewer) = (each(2..=12), each(1..=11))
  if fewer >= more { return }
  [top, bottom, _] = widths([
    bar("#", more, 2 * fewer),
    bar("=", fewer, 2 * more),
    "[?{" ".repeat(2 * more * fewer - 2)}]",
  ]) else panic("three bars")
  expect top.all(width => width == 8)
  share = 8 * more / fewer
  expect bottom.all(width => share <= width <= (8 * more).ceil_div(fewer))
}

test "a fill that is stretched in one bar is as wide in the others" {
  expect widths(["[#|#|#|#]", "[=======]", "[========|?]"])[2] == [32, 8]
}

test "a blank part is stretched sooner than a fill that is used elsewhere" {
  expect widths(["[#|#|#|#]", "[? |=|==]"])[1] == [15, 8, 9]
  expect widths(["[#|#|#]", "[? |==]", "[====]"]) == [[8, 8, 8], [15, 9], [9]]
}

test "a fill's parts may differ by a column to keep an edge clear, but not by two" {
  expect widths(["[#|#]", "[==|==|?]"])[1] == [9, 8, 8]
  expect widths(["[#|#|?]", "[==|====]", "[xxxx|xxxxx]"]) == [[8, 8, 8], [10, 9], [9, 8]]
}
