import unicode

fn complaint(text: Str) -> Text {
  _ = read(text) catch e { return "{e}" }
  "no complaint"
}

fn span(from: Edge, to: Edge) -> Span { Span { from, to } }

test "a part has a fill, a label, both or neither" {
  drawn = read("Ann [###| 12 |xx ? xx|   |# # #|==3==]")
  expect drawn.bars == [Bar { name: "Ann", line: 1, span: span(0, 6) }]
  expect drawn.amounts.map(it => it.fill else "") == ["#", "", "x", "", "#", "="]
  expect drawn.amounts.filter_map(it => it.number) == [Fraction.from_int(12), Fraction.from_int(3)]
  expect drawn.question == 2
}

test "edges in one column are one edge" {
  drawn = read("[##|##|##]\n// a comment\n[  ?  ]\n [ 5 ]")
  expect drawn.bars.map(bar => bar.span) == [span(0, 3), span(0, 2), span(4, 5)]
}

test "columns are counted as an editor shows them" {
  drawn = read("\u{feff}小明 [🍎🍎]\r\nZoe\u{308}  [ ?\u{a0} ]\r\n")
  expect drawn.bars.map(bar => bar.span) == [span(0, 1), span(0, 1)]
}

test "a no-break space isn't a fill" { expect read("[\u{a0}\u{a0}| ? ]").amounts[0].fill is none }

test "a comment may be indented by any kind of space" {
  indent = each("", "  ", "\t", "\u{a0}", "\u{3000}")
  expect read("{indent}// A [ 5 ]\nB [ ? ]").bars.map(bar => bar.name) == ["B"]
}

test "a letter after a number is a unit" {
  drawn = read("[ 5 m | ? |mm 2 m mm]")
  expect drawn.notation.unit.word == "m"
  expect drawn.amounts.map(it => it.fill else "") == ["", "", "m"]
}

test "mistakes in a bar are pointed to" {
  expect complaint("") == "there's no bar, such as [###|###]"
  expect complaint("[##]") == "there's no ? to mark the unknown"
  expect complaint("[ ? | ? ]") == "line 1, column 5: a picture can have only one ?"
  expect complaint("\nAnn [ ? |##") == "line 2, column 5: this bar has no ]"
  expect complaint("[ ? ||##]") == "line 1, column 6: two edges need room between them"
  expect complaint("[ ? | 0 ]") == "line 1, column 7: an amount has to be more than 0"
  expect complaint("? [##]") == "line 1, column 1: only a name can come before a bar"
  expect complaint("[ ? ][##]").starts_with("line 1, column 6: a line can hold only one bar")
  expect complaint("Ann |##|##|").starts_with("line 1, column 1: expected a bar")
  expect complaint("Ann\t[ ? ]").starts_with("line 1, column 4: a tab hides")
  expect complaint("[ ? |\u{200b}]") == "line 1, column 6: there's an invisible character here"
}

test "a mark that would join onto a space is refused" {
  mark = each("\u{e33}", "\u{93e}", "\u{ff9e}", "\u{1f3fb}")
  expect complaint("{mark}[ 5 | ? ] } 9") == "line 1, column 1: this is only part of a character"
  expect complaint("\u{e19}{mark} [ 5 | ? ] } 9") == "no complaint"
}

test "a part that could be misread is refused" {
  inside = each("-5", ".5", "## 5", "#=#", "??", "½", "\u{1f1e6}", "red", "-- -5 --")
  expect complaint("[ ? |{inside}]").contains("can't read")
}

test "units can't be mixed" {
  labels = each("1 kg | 500 g | ?", "25% | 120 | ?", "$5 | 3 | ?", "5 kg | ? g")
  expect complaint("[{labels}]").ends_with("since units aren't converted")
}

test "a brace runs between any two edges" {
  drawn = read([`{--- 30 ---}`, `[###|###|##]`, `[###]<- 20 >`, `<-?-|--20-->`].join("\n"))

  spans = drawn.amounts.filter_map(it => if it.place is :brace(across) { across } else { none })
  expect spans == [span(0, 3), span(1, 3), span(0, 1), span(1, 3)]
  expect drawn.amounts[drawn.question].line == 4
}

test "a total counts the bars that have its }" {
  drawn = read(
    [
      `A [##]   } 5      }`,
      `         }        :`,
      `B [===]  }  } 7   :`,
      `C [xxxx]    }     } ?`,
      "",
      `D [oo]   } 9`,
    ].join("\n")
  )

  names = drawn.amounts.filter_map(it => {
    :total(bars) = it.place else return none
    bars.map(bar => bar.name).join("")
  })

  expect names == ["AB", "AC", "BC", "D"]
}

test "mistakes in a brace are pointed to" {
  expect complaint("[ ? ]\n<-5-->").starts_with("line 2, column 6: this end of the brace doesn't")
  expect complaint("[ ? ]\n<--->") == "line 2, column 1: this brace has no label"
  expect complaint("[ ? ]\n<-5-}") == "line 2, column 1: this brace has no >"
  expect complaint("[  ?  ]\n<- -5 >").contains("can't read \"-5\"")
  expect complaint("[ ? ] 12").starts_with("line 1, column 7: expected a bar")
  expect complaint("[ ? ] } 5\n[##]   }").starts_with("line 2, column 8: this total has no label")
  expect complaint("[##] } 5\n[==] } ?").starts_with("line 2, column 6: this total already has")
  expect complaint("[ ? ]\n      } 5") == "line 2, column 7: this total has no } beside a bar"
  expect complaint("[ ? ] : 5") == "line 1, column 7: a total's label goes after a }"
}

test "a part that looks blank isn't taken for a filled one" {
  unseen = each("\u{2800}", "\u{3164}", "\u{ad}", " \u{200c}", " \u{fe0f}")
  expect complaint("[{unseen}|{unseen} ? {unseen}| 10 ] } 30")
    == "line 1, column 2: there's an invisible character here"
}

test "an emoji is one fill whether or not the keyboard put a selector after it" {
  drawn = read("[⭐|⭐\u{fe0f}| ? ]")
  expect drawn.amounts[0].fill == drawn.amounts[1].fill
}

test "a comment can't swallow what an editor shows as the next line" {
  line_break = each("\r", "\u{b}", "\u{c}", "\u{85}", "\u{2028}", "\u{2029}")
  expect complaint("// Two bars{line_break}A [ 5 ]  }\nB [ ?  ] } 9")
    == "line 1, column 12: there's an invisible character here"
}

// Returns all that a picture says apart from its captions, or none if it's refused.
fn facts(text: Str) -> Text? {
  drawn = read(text) catch _ { return none }
  amounts = drawn.amounts.map(it => {
    spans = match it.place {
      :part(across) | :brace(across) => "{across}"
      :total(bars) => "{bars.map(bar => bar.span)}"
    }

    "{spans} {it.fill else ""} {it.number.map(number => drawn.notation.label(number)) else ""}"
  })

  "{amounts} {drawn.question}"
}

// Unicode's own list, without the places that it only reserves, and two symbols that have no ink.
fn unseen_chars() -> List<Char> {
  List.filled_by(0xe1000, code => Char.of(u32(code))).filter_map(c => c).filter(c => {
    c is '\u{2800}' | '\u{1d159}'
      or (unicode.is_default_ignorable(c) and unicode.category(c) is not :unassigned)
  })
}

test "a character that can't be seen is refused, or changes nothing, wherever it's put" {
  lines = ["// [ 1 ]", "Zé [#|░|小|🍎|x|  | 5 m ] }", "   [ ? ]<-3 m>            } 9 m"]
  typed = lines.join("\n")
  original = facts(typed) else panic("the picture can be read")
  for unseen in unseen_chars() {
    for (at, _) in unicode.char_indices(typed) {
      // One that has a width passes for a space, and one that has none can go anywhere.
      width = unicode.char_width(unseen)
      if width > 0 and not typed[at..].starts_with(" ".repeat(width)) { continue }
      mistyped = "{typed[..at]}{unseen}{typed[at + width..]}"
      expect (facts(mistyped) else original) == original
    }
  }
}

test "a comment hides no more than its own line" {
  for code in 0..0x3001 {
    c = Char.of(u32(code)) else continue
    ends_line = c.is_space() and c != '\t' and unicode.category(c) is not :space_separator
    drawn = read("// a{c}A [ 5 ]\nB [ ? ]") catch _ {
      expect ends_line
      continue
    }

    expect drawn.bars.size == if ends_line { 2 } else { 1 }
  }
}

test "names and emoji keep the joiners and selectors that they're spelled with" {
  name = each("عل\u{200c}ی", "ශ්\u{200d}රී", "葛\u{e0100}", "Zoé")
  expect read("{name} [ ? ]").bars[0].name == name

  fill = each(
    "❤\u{fe0f}",
    "#\u{fe0f}\u{20e3}",
    "👍🏽",
    "🤷\u{200d}♂\u{fe0f}",
    "🏴\u{e0067}\u{e0062}\u{e0077}\u{e006c}\u{e0073}\u{e007f}",
  )
  expect read("[{fill}{fill}| ? ]").amounts[0].fill == "{fill}"
}

test "any label can be held" {
  drawn = read(["[## 1! ##|2!| 3 |! 4! !| ? ] } 6.00!", "<-- 5! -->"].join("\n"))
  expect drawn.held == [1, 2, 4, 5, 6].map(number => Fraction.from_int(number))
}

test "a ! on both sides of a label is still a fill" {
  drawn = read("[{each("!25!", "!!25!!!", "! 25 !")}|!?!]")
  expect drawn.held == [] and drawn.amounts.all(it => it.fill == "!")
}

test "only a whole number can be held" {
  label = each("2.5!", "?!", "3/4!", "? kg!")
  expect complaint("[ 1 | {label} ]") == "line 1, column 7: only a whole number can be held by !"
}

test "a character that looks like | is pointed to, wherever it is in a part" {
  stroke = each(0..16)
  mark = each("", "\u{fe0e}", "\u{332}")
  divider = "{"│┃║┆┇┊┋╎╏▏▕¦｜∣‖ǀ".char_list()[stroke]}{mark}"
  sides = ["", "  ", "##", " 5", " ? ", "小", "# 5 #"]
  for before in sides {
    for after in sides.flat_map(side => ["{side}", "{side}{divider}"]) {
      column = unicode.display_width("Ann [ 1 |{before}") + 1
      advice = complaint("//\nAnn [ 1 |{before}{divider}{after}| ? ]")
      expect advice.starts_with("line 2, column {column}: ") and advice.ends_with("type |")
    }
  }
}

test "other lines are still fills, and a name may have an upright one" {
  fill = each("═", "─", "█", "/", "l", "I", "!")
  drawn = read("Ann │ [{fill}{fill}|{fill} ? {fill}]")
  expect drawn.bars[0].name == "Ann │" and drawn.amounts.all(it => it.fill == "{fill}")
}
