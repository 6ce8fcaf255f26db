// These tests run the real main on a simulated machine.
import server/scenarios { CommandResult, run_command, start_command, write_file }

fn with_tool(scene: fn()) {
  scenarios.run(main, autostart: false, files: [("in", "[ 30 | ? ] } 100\n")], scene)
}

fn first_line(input: Str) -> Text { "{run_command("", input: input).stdout.lines()[0]}" }

fn printed(text: Str) -> CommandResult { CommandResult { exit_code: 0, stdout: "{text}\n" } }

// Returns the first paragraph of the report on a picture that has no single answer.
fn refusal(input: Str) -> List<Text> {
  result = run_command("", input: input)
  expect result.exit_code == 1 and result.stderr == ""
  expect ["Worked solution", "Closer to scale", "Variant"].all(it => not result.stdout.contains(it))
  result.stdout.cut_text("\n\n").0.lines().map(line => "{line}")
}

test "an answer comes first, in the picture's unit" with scenarios {
  with_tool(() => {
    result = run_command("in")
    expect result.exit_code == 0 and result.stdout.starts_with("One answer: ? = 70\n")
    expect run_command("-", input: "[ 30 | ? ] } 100") == result
    expect first_line("[##|# ? #] } $5") == "One answer: ? = $2.50 (not a whole number)"
    expect first_line("[##|##|# ? #] } 10 kg") == "One answer: ? = 10/3 kg (not a whole number)"
  })
}

test "too little information gets two answers that fit, and advice" with scenarios {
  with_tool(() => {
    expect refusal("Ann: [##|##]   }\nBen: [  ?   ]  } 30") == [
      "No answer: too little information.",
      "Both ? = 10 and ? = 11 fit the picture.",
      "A number on any one of these would settle it:",
      "  part 1 of Ann",
      "  part 2 of Ann",
    ]

    expect refusal("[ 12 |  ? ]") == [
      "No answer: too little information.",
      "Both ? = 12 and ? = 13 fit the picture.",
      "One more number on what is drawn wouldn't be enough.",
    ]
  })
}

test "a picture that nothing positive fits says why" with scenarios {
  with_tool(() => {
    expect first_line("[ 3 | 4 | ? ]\n<-- 8 -->") == "No answer: the picture contradicts itself."
    expect refusal("[ $30 | ? ] } $20")
      == ["No positive answer: part 2 of the bar on line 1 would have to be -$10."]
    expect first_line("[  5  |  ]\n[ 9 ]\n    <?>")
      == "No positive answer: the brace on line 3 would have to be -4."
    expect refusal("A [ 30 | ? ] }\nA [ ]        } 20") == [
      "No positive answer: these can't all be more than 0.",
      "  part 2 of A (line 1)",
      "  A (line 2)",
    ]
  })
}

test "the equations say where each one comes from" with scenarios {
  with_tool(() => {
    input = "Ann [###|###|###] }\nBen [  ?  |  12 ] } 120"
    expect run_command("", input: input).stdout.contains("""
      Equations
        Let a be each # part.
        Let b be part 1 of Ben.
        (1)  3a = b + 12         Ann and Ben line up
        (2)  3a + b + 12 = 120   the total of Ann and Ben
        ? = b
      """)
  })
}

test "two bars aren't confused because only one name has a colon" with scenarios {
  with_tool(() => {
    report = run_command("", input: "Ann: [ 5 ]   }\nAnn  [  ?  ] } 9").stdout
    expect report.contains("Let a be Ann (line 2).")
  })
}

test "each printed variant can be given back to the command" with scenarios {
  with_tool(() => {
    input = "Ann [###|###|###] }\nBen [  ?  | $12 ] } $120"
    sections =
      run_command("--variants 4", input: input).stdout.split_text("\n\nVariant ").map(it => "{it}")
    expect sections.size == 5
    for variant in sections[1..] {
      (heading, some(drawing)) = variant.cut('\n') else panic("a variant has a drawing")
      answer = (heading.cut('(').1 else "").trim_suffix(")")
      expect first_line(drawing) == "One answer: {answer}"
    }
  })
}

test "options choose the variants" with scenarios {
  with_tool(() => {
    expect run_command("in").stdout.count("\nVariant ") == 3
    expect run_command("in --variants 0").stdout.count("\nVariant ") == 0
    expect run_command("in --seed 1") == run_command("in")
    expect run_command("in --seed 2") != run_command("in")
    expect run_command("in --variants -1").exit_code == 2
  })
}

test "what can't be read exits with 2" with scenarios {
  with_tool(() => {
    expect run_command("x")
      == CommandResult { exit_code: 2, stderr: "barmodel: \"x\": no such file or folder\n" }
    expect run_command("", input: "[ ? ")
      == CommandResult { exit_code: 2, stderr: "barmodel: line 1, column 1: this bar has no ]\n" }

    write_file("latin", [u8(0xa3)])
    expect run_command("latin")
      == CommandResult { exit_code: 2, stderr: "barmodel: the picture isn't UTF-8 text\n" }
    expect run_command("--colour").exit_code == 2
  })
}

test "a reader that goes away ends the tool with 141" with scenarios {
  with_tool(() => {
    process = start_command("in")
    process.close_output()
    expect process.wait_for_exit(1m) == 141
  })
}

test "each variant retells the story above its drawing" with scenarios {
  with_tool(() => {
    input = [
      `> Ann has 3 times as many stickers as Ben. They have {128} in all.`,
      `// from last year's paper`,
      `> How many more does Ann have?`,
      `Ann [####|##|#######]  }`,
      `Ben [####]<--- ? --->  } 128`,
    ].join("\n")

    expect run_command("--variants 1", input: input) == printed("""
      One answer: ? = 64

      Equations
        Let a be each # part.
        (1)  3a + a = 128   the total of Ann and Ben
        ? = 2a

      Worked solution
        From (1):
          4a = 128
          a = 32
        So ? = 2a = 2 × 32 = 64.

      Closer to scale
        Ann [#########|#########|#########]  }
        Ben [#########]<------- ? -------->  } 128

      Variant 1 (? = 82)
        Ann has 3 times as many stickers as Ben. They have 164 in all.
        How many more does Ann have?

        Ann [#########|#########|#########]  }
        Ben [#########]<------- ? -------->  } 164
      """)
  })
}

test "a story that would go stale is refused" with scenarios {
  with_tool(() => {
    input = "> Of 30 pupils, \{12} walk. How many don't?\n[ 12 | ? ] } 30\n"
    advice = "30 is a label, which a variant changes, so write \{30} or spell it out"
    expect run_command(each("", "--variants 0"), input: input)
      == CommandResult { exit_code: 2, stderr: "barmodel: line 1, column 6: {advice}\n" }
  })
}

fn shortfall(made: Int, wanted: Int) -> Text {
  "barmodel: only {made} of {wanted} variants could be made\n"
}

test "holding every label leaves the report without variants, and says so" with scenarios {
  with_tool(() => {
    report = printed("""
      One answer: ? = 75%

      Equations
        Let a be part 2 of the bar on line 1.
        (1)  25 + a = 100   the total of the bar on line 1
        ? = a

      Worked solution
        From (1):
          a = 75
        So ? = a = 75.

      Closer to scale
        [  25%  |           ?           ]  } 100%
      """)

    input = "[ 25%! | ? ] } 100%!\n"
    expect run_command("", input: input) == CommandResult { ..report, stderr: shortfall(0, 3) }
    expect run_command("--variants 0", input: input) == report
  })
}

test "a picture with no answer isn't said to be short of variants" with scenarios {
  with_tool(() => { expect refusal("[ 12! |  ? ]") == refusal("[ 12  |  ? ]") })
}

const sam = [
  `> Sam had ${1,200}. He spent ${50.00} and shared the rest between 2 sons.`,
  `> How much did each son get?`,
  `[ $50 |###|## ? ##] } $1200`,
].join("\n")

test "the paper has only the questions" with scenarios {
  with_tool(() => {
    write_file("sam.txt", sam)
    expect run_command("--paper --variants 2 --seed 4 sam.txt") == printed("""
      Question 1
        Sam had $1069. He spent $57 and shared the rest between 2 sons.
        How much did each son get?

        [$57 |###########################|############ ? ############]  } $1069

      Question 2
        Sam had $1613. He spent $59 and shared the rest between 2 sons.
        How much did each son get?

        [$59 |############################|############ ? #############]  } $1613
      """)
  })
}

test "the key works each question from its own drawing" with scenarios {
  with_tool(() => {
    write_file("sam.txt", sam)
    expect run_command("--key --variants 2 --seed 4 sam.txt") == printed("""
      Question 1 (? = $506)

      Equations
        Let a be each # part.
        (1)  57 + 2a = 1069   the total of the bar on line 1
        ? = a

      Worked solution
        From (1):
          2a = 1012
          a = 506
        So ? = a = 506.

      Question 2 (? = $777)

      Equations
        Let a be each # part.
        (1)  59 + 2a = 1613   the total of the bar on line 1
        ? = a

      Worked solution
        From (1):
          2a = 1554
          a = 777
        So ? = a = 777.
      """)
  })
}

test "a paper that is short of questions has those that were found" with scenarios {
  with_tool(() => {
    input = [
      `> Mia pays for 4 pens with a $10 note, and gets ${2} change.`,
      `> What does a pen cost?`,
      `[# ? #|#|#|#| $2 ] } $10!`,
    ].join("\n")

    paper = printed("""
      Question 1
        Mia pays for 4 pens with a $10 note, and gets $6 change.
        What does a pen cost?

        [# ? #|#####|#####|#####|                $6                 ]  } $10
      """)

    expect run_command("--paper", input: input)
      == CommandResult { ..paper, stderr: shortfall(1, 3) }
  })
}

test "with no variants, the paper and the key are empty" with scenarios {
  with_tool(() => {
    option = each("--paper", "--key")
    expect run_command("{option} --variants 0 in") == CommandResult { exit_code: 0 }
    expect run_command(option, input: "[ 25! | ? ] } 100!")
      == CommandResult { exit_code: 0, stderr: shortfall(0, 3) }
  })
}

test "with no single answer, the paper and the key give only the verdict" with scenarios {
  with_tool(() => {
    input = each(
      "> Ann and Ben have \{30} in all.\nAnn [####|####]   }\nBen [    ?     ]  } 30!\n",
      "[ 3 | 4 | ? ]\n<-- 8 -->",
      "[ $30 | ? ] } $20",
    )

    expect run_command(each("--paper", "--key"), input: input)
      == CommandResult { exit_code: 1, stderr: "{refusal(input).join("\n")}\n" }
  })
}

test "the paper and the key are refused together, or for a story with a mistake" with scenarios {
  with_tool(() => {
    both = run_command("--paper --key in")
    expect both.exit_code == 2 and both.stdout == "" and both.stderr.contains("used together")

    input = "> Of \{30} pupils, \{12} walk and \{18} don't.\n[ 12 | ? ] } 30\n"
    result = run_command(each("--paper", "--key"), input: input)
    expect result.exit_code == 2 and result.stdout == ""
    expect result.stderr.starts_with("barmodel: line 1, column 33: braces in the story hold only")
  })
}

const ages = [
  `> Dad is {28} years older than Tom. Together they're {50}. How old is Tom?`,
  `Tom [ ? ]        } 50`,
  `Dad [   | 28 ]   }`,
].join("\n")

test "an even paper can't be measured" with scenarios {
  with_tool(() => {
    expect run_command("--even --paper --variants 2", input: ages) == printed("""
      Question 1
        Dad is 33 years older than Tom. Together they're 61. How old is Tom?

        Tom [   ?   ]          }
        Dad [       |  33   ]  } 61

      Question 2
        Dad is 46 years older than Tom. Together they're 88. How old is Tom?

        Tom [   ?   ]          }
        Dad [       |  46   ]  } 88
      """)
  })
}

test "the key takes --even too" with scenarios {
  with_tool(() => {
    expect run_command("--even --key --variants 1", input: ages) == printed("""
      Question 1 (? = 14)

      Equations
        Let a be Tom.
        Let b be part 1 of Dad.
        (1)  a = b             Tom and Dad line up
        (2)  a + b + 33 = 61   the total of Tom and Dad
        ? = a

      Worked solution
        From (1):
          b = a
        Put b = a into (2):
          a + (a) + 33 = 61
          2a + 33 = 61
          2a = 28
          a = 14
        So ? = a = 14.
      """)
  })
}

test "--even leaves the report's own drawing to scale" with scenarios {
  with_tool(() => {
    input = [
      `// Ann has 3 times as many stickers as Ben. They have 128 in all.`,
      `// How many more does Ann have?`,
      `Ann [####|##|#######]  }`,
      `Ben [####]<--- ? --->  } 128`,
    ].join("\n")

    expect run_command("--even --variants 1", input: input) == printed("""
      One answer: ? = 64

      Equations
        Let a be each # part.
        (1)  3a + a = 128   the total of Ann and Ben
        ? = 2a

      Worked solution
        From (1):
          4a = 128
          a = 32
        So ? = 2a = 2 × 32 = 64.

      Closer to scale
        Ann [#########|#########|#########]  }
        Ben [#########]<------- ? -------->  } 128

      Variant 1 (? = 82)
        Ann [#######|#######|#######]  }
        Ben [#######]<----- ? ------>  } 164
      """)
  })
}

test "an even paper keeps its held labels" with scenarios {
  with_tool(() => {
    input = [
      `> Mia pays for 4 pens with a $50 note, and gets ${18} change.`,
      `> What does a pen cost?`,
      `[# ? #|#|#|#| $18 ] } $50!`,
    ].join("\n")

    expect run_command("--even --paper --variants 2", input: input) == printed("""
      Question 1
        Mia pays for 4 pens with a $50 note, and gets $14 change.
        What does a pen cost?

        [## ? ##|#######|#######|#######|  $14  ]  } $50

      Question 2
        Mia pays for 4 pens with a $50 note, and gets $22 change.
        What does a pen cost?

        [## ? ##|#######|#######|#######|  $22  ]  } $50
      """)
  })
}

test "braces span even parts" with scenarios {
  with_tool(() => {
    input = [
      `[####|####|####|####|####]`,
      `               {-- $24 --}`,
      `{----------- ? ----------}`,
    ].join("\n")

    expect run_command("--even --paper --variants 1 --seed 2", input: input) == printed("""
      Question 1
        [#######|#######|#######|#######|#######]
                                \{----- $22 -----}
        \{------------------ ? ------------------}
      """)
  })
}

test "a long label widens an even part" with scenarios {
  with_tool(() => {
    expect run_command("--even --paper --variants 1", input: "[ 45 litres | ? ] } 120 litres\n")
      == printed("""
        Question 1
          [ 58 litres |   ?   ]  } 157 litres
        """)
  })
}

test "--even gives no paper for a picture with too little information" with scenarios {
  with_tool(() => {
    input = [
      `// The bars look alike, but nothing says that they are.`,
      `Ann [####|####]   }`,
      `Ben [    ?     ]  } 30`,
    ].join("\n")

    result = run_command("--even --paper", input: input)
    expect result.exit_code == 1 and result.stdout == "" and result.stderr.contains("information")
  })
}

test "dividers that only look like | don't get an answer" with scenarios {
  with_tool(() => {
    input = ["Ann [    │    │    ] }", "Ben [    │    ]      } 50", "    <--- ? --->"].join("\n")
    advice = "│ doesn't divide a bar, so type |"
    expect run_command("", input: input)
      == CommandResult { exit_code: 2, stderr: "barmodel: line 1, column 10: {advice}\n" }
    expect refusal(input.replace("│", "|"))[0] == "No answer: too little information."
  })
}

test "an even arrow doesn't lie exactly over a part that it doesn't equal" with scenarios {
  with_tool(() => {
    input = "Ann [ 60 kg ]<------ ? ------>\nBen [    150 kg    |  20 kg  ]\n"
    expect run_command("--even --paper --variants 1", input: input) == printed("""
      Question 1
        Ann [ 80 kg ]<-- ? --->
        Ben [ 200 kg  | 30 kg ]
      """)
  })
}

test "a label that the story spells another way doesn't go stale" with scenarios {
  with_tool(() => {
    (input, complaint) = each(
      (
        "> A rope is \{3} m long. Al cuts off 1 1/2 m.\n[ 1.5 m | ? ] } 3 m\n",
        "column 37: 1 1/2 is a label, which a variant changes, so write \{1.5} or spell it out",
      ),
      (
        "> Sam had $1 200 and spent $\{50}.\n[ $50 | ? ] } $1200\n",
        "column 12: 1 200 is a label, which a variant changes, so write \{1200} or spell it out",
      ),
    )

    expect run_command("--paper", input: input)
      == CommandResult { exit_code: 2, stderr: "barmodel: line 1, {complaint}\n" }
  })
}

test "such a spelling is printed as typed if it's held, or is no label" with scenarios {
  with_tool(() => {
    input = "> Sam had $1 200 and spent $\{50} in 1½ hours.\n[ $50 | ? ] } $1200!\n"
    expect run_command("--even --paper --variants 1", input: input) == printed("""
      Question 1
        Sam had $1 200 and spent $44 in 1½ hours.

        [  $44  |   ?   ]  } $1200
      """)
  })
}

test "Ben still has fewer in every question" with scenarios {
  with_tool(() => {
    input = [
      `> Ann has {30} and Ben has fewer, {28}.`,
      `Ann [     30   ] }`,
      `Ben [ 28     ]   } ?`,
    ].join("\n")

    stories = run_command("--paper", input: input).stdout.lines().filter(it => it.contains("fewer"))
    expect stories.size == 3
    for story in stories {
      [ann, ben] =
        story.split_in(ascii_set(" .")).filter_map(word => word.to_int()) else panic("two numbers")
      expect ben < ann
    }
  })
}

test "a label stays below a held one, though that leaves fewer questions" with scenarios {
  with_tool(() => {
    input = [
      `> Of 10 sweets, Ann takes 3 and Ben takes fewer, {2}. How many are left?`,
      `[ 3! | 2 | ? ] } 10!`,
    ].join("\n")

    paper = printed("""
      Question 1
        Of 10 sweets, Ann takes 3 and Ben takes fewer, 1. How many are left?

        [   3   |   1   |   ?   ]  } 10
      """)

    expect run_command("--even --paper", input: input)
      == CommandResult { ..paper, stderr: shortfall(1, 3) }
  })
}

test "even parts with one fill share out the length that they have to reach" with scenarios {
  with_tool(() => {
    input =
      [`Ann [###|###|###]`, `Ben [=====|=====]`, `    {- 12-}`, `    {---- ? ----}`].join("\n")
    expect run_command("--even --paper --variants 1", input: input) == printed("""
      Question 1
        Ann [#######|#######|#######]
        Ben [===========|===========]
            \{--- 18 ----}
            \{---------- ? ----------}
      """)
  })
}

test "a long label widens every even part that has its fill" with scenarios {
  with_tool(() => {
    expect run_command("--even --paper --variants 1", input: "[# 120 litres #|###|###] } ?\n")
      == printed("""
        Question 1
          [# 160 litres #|##############|##############]  } ?
        """)
  })
}
