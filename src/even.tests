import ./drawing
import ./reader

fn redrawn(lines: [Str]) -> List<Text> {
  typed = reader.read(lines.join("\n"))
  drawing.draw_evenly(typed, typed).text.lines().map(line => "{line.trim_prefix("  ")}")
}

test "a part is 8 columns, whatever its amount" {
  expect redrawn(["[#|1|99999| |# ? #|🍎]"])
    == ["[#######|   1   | 99999 |       |## ? ##|🍎🍎🍎 ]"]
}

test "a long label gets just enough room, and widens no other part" {
  expect redrawn(["[100000|?]"]) == ["[ 100000 |   ?   ]"]
  expect redrawn(["[#100#|#1000#|#|?]"]) == ["[# 100 #|# 1000 #|#######|   ?   ]"]
  expect redrawn(["[🍎12🍎|?]"]) == ["[🍎 12 🍎|   ?   ]"]
  expect redrawn(["[12公斤|?]"]) == ["[ 12 公斤 |   ?   ]"]
}

test "a brace's label gets a space and a dash on each side" {
  expect redrawn(["[ ?  |#]", "<1200>"]) == ["[   ?    |#######]", `{- 1200 -}`]
  expect redrawn(["[  30  ]", "[20]<-?>"]) == ["[      30      ]", "[  20   ]<- ? ->"]
}

test "a part reaches the edges that it lined up with" {
  expect redrawn(["[#|#|#]", "[ 5 |?]"])
    == ["[#######|#######|#######]", "[       5       |   ?   ]"]
}

test "edges that weren't lined up are kept apart, whichever amount is larger" {
  (first, second) = each((5, 7), (7, 5))
  expect redrawn(["[{first}|?]", "[ {second}|  ]"])
    == ["[   {first}   |   ?   ]", "[   {second}    |       ]"]
}

test "edges that must meet needn't be kept apart, and aren't brought together" {
  expect redrawn(["[#|5|?]", "[##|  5]"]) == ["[#######|   5   |   ?   ]", "[#######|   5   ]"]
  expect redrawn(["[#1000#|?]", "[#]"]) == ["[# 1000 #|   ?   ]", "[#######]"]
}

test "an edge is kept from under an arrow's tip, or the arrow's bar is pushed past it" {
  expect redrawn(["[5]<---?->", "[123456|9]"]) == ["[   5   ]<-- ? --->", "[ 123456  |   9   ]"]
  expect redrawn(["[1|2|3|4 ]", "[ 7|9    ]", "[   5]<-?>"]) == [
    "[   1   |   2   |   3   |   4   ]",
    "[   7    |          9           ]",
    "[    5    ]<-------- ? --------->",
  ]
}

test "the edge that is pushed aside has room to spare, or else isn't a fill's" {
  expect redrawn(["[ 9|? ]", "[1|2|3]"])
    == ["[   9    |      ?       ]", "[   1   |   2   |   3   ]"]

  expect redrawn(["[ ?]", "[#|#]"]) == ["[   ?    ]", "[#######|#######]"]
}

test "a bar that lines up with nothing is moved aside, and not widened" {
  expect redrawn(["[#|#]", " [?|5]"]) == ["[#######|#######]", " [   ?   |   5   ]"]
}

test "a bar that lines up only at its right end isn't stretched" {
  expect redrawn(["[#|#|# ? #]", "   [###|##]"])
    == ["[#######|#######|## ? ##]", "        [#######|#######]"]

  // Its left edge stops short of the one above.
  expect redrawn(["[#|#|###]", "     [ ?]"])
    == ["[#######|#######|#######]", "               [   ?    ]"]
}

test "a bar that is drawn in takes along those that start with it" {
  expect redrawn(["[#|#|###]", "     [ ?]", "     [ 123456789 ]"])
    == ["[#######|#######|#######]", "               [   ?    ]", "               [ 123456789 ]"]
}

test "a brace grows, so that a part needn't" {
  expect redrawn(["[#|#|#|#|###]", "<---?----|-5>", "         [  ]"]) == [
    `[#######|#######|#######|#######|#######]`,
    `{------------- ? --------------|-- 5 ---}`,
    `                               [        ]`,
  ]
}
