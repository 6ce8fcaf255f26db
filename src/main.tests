// These tests run the real main on a simulated machine. They cover the report, the options and the
// exit codes, and those in command/ cover stories, held labels, papers and even parts.
import server/scenarios { CommandResult, run_command, start_command, write_file }

pub fn with_tool(scene: fn()) {
  scenarios.run(main, autostart: false, files: [("in", "[ 30 | ? ] } 100\n")], scene)
}

fn first_line(input: Str) -> Text { "{run_command("", input: input).stdout.lines()[0]}" }

pub fn printed(text: Str) -> CommandResult { CommandResult { exit_code: 0, stdout: "{text}\n" } }

pub fn shortfall(made: Int, wanted: Int) -> Text {
  "barmodel: only {made} of {wanted} variants could be made\n"
}

// Returns the first paragraph of the report on a picture that has no single answer.
pub fn refusal(input: Str) -> List<Text> {
  result = run_command("", input: input)
  expect result.exit_code == 1 and result.stderr == ""
  expect ["Worked solution", "Closer to scale", "Variant"].all(it => not result.stdout.contains(it))
  result.stdout.cut_text("\n\n").0.lines().map(line => "{line}")
}

test "an answer comes first, in the picture's unit" with scenarios {
  with_tool(() => {
    result = run_command("in")
    expect result.exit_code == 0 and result.stdout.starts_with("One answer: ? = 70\n")
    expect run_command("-", input: "[ 30 | ? ] } 100") == result
    expect first_line("[##|# ? #] } $5") == "One answer: ? = $2.50 (not a whole number)"
    expect first_line("[##|##|# ? #] } 10 kg") == "One answer: ? = 10/3 kg (not a whole number)"
  })
}

test "totals that pass bars by are solved, redrawn and renumbered" with scenarios {
  with_tool(() => {
    input = [
      `Ann [ ? ]      } 30        }`,
      `Ben [    ]     }     } 50  :`,
      `Cy  [      ]         }     } 40`,
    ].join("\n")

    expect run_command("--variants 1", input: input) == printed("""
      One answer: ? = 10

      Equations
        Let a be Ann.
        Let b be Ben.
        Let c be Cy.
        (1)  a + b = 30   the total of Ann and Ben
        (2)  a + c = 40   the total of Ann and Cy
        (3)  b + c = 50   the total of Ben and Cy
        ? = a

      Worked solution
        From (1):
          b = 30 - a
        From (2):
          c = 40 - a
        Put b = 30 - a and c = 40 - a into (3):
          (30 - a) + (40 - a) = 50
          70 - 2a = 50
          2a = 20
          a = 10
        So ? = a = 10.

      Closer to scale
        Ann [    ?    ]                      }           }
        Ben [                   ]            } 30  }     :
        Cy  [                             ]        } 50  } 40

      Variant 1 (? = 13)
        Ann [     ?      ]                         }           }
        Ben [                          ]           } 40  }     :
        Cy  [                                   ]        } 63  } 49
      """)
  })
}

test "only the report's own drawing says that some sizes are open" with scenarios {
  with_tool(() => {
    input = [`Ann [      | 7 | 5 ]`, `Ben [      ]<--?--->`].join("\n")

    expect run_command("--variants 1", input: input) == printed("""
      One answer: ? = 12

      Equations
        Let a be part 1 of Ann.
        Let b be Ben.
        (1)  a = b   Ann and Ben line up
        ? = 7 + 5

      Worked solution
        So ? = 7 + 5 = 12.

      Closer to scale
        Ann [         |      7      |    5    ]
        Ben [         ]<--------- ? ---------->
        // The picture leaves some sizes open, so this is one way that they could be.

      Variant 1 (? = 16)
        Ann [             |        10         |     6     ]
        Ben [             ]<------------- ? -------------->
      """)
  })
}

test "a fraction stays one in the report, and becomes whole in a variant" with scenarios {
  with_tool(() => {
    input = `[###|###|# ? #] } 1/2 kg`
    expect run_command("--variants 1", input: input) == printed("""
      One answer: ? = 1/6 kg (not a whole number)

      Equations
        Let a be each # part.
        (1)  3a = 1/2   the total of the bar on line 1
        ? = a

      Worked solution
        From (1):
          a = 1/6
        So ? = a = 1/6.

      Closer to scale
        [#########|#########|### ? ###]  } 1/2 kg

      Variant 1 (? = 2 kg)
        [#########|#########|### ? ###]  } 6 kg
      """)
  })
}

test "too little information gets two answers that fit, and advice" with scenarios {
  with_tool(() => {
    expect refusal("Ann: [##|##]   }\nBen: [  ?   ]  } 30") == [
      "No answer: too little information.",
      "Both ? = 10 and ? = 11 fit the picture.",
      "A number on any one of these would settle it:",
      "  part 1 of Ann",
      "  part 2 of Ann",
    ]

    expect refusal("[ 12 |  ? ]") == [
      "No answer: too little information.",
      "Both ? = 12 and ? = 13 fit the picture.",
      "One more number on what is drawn wouldn't be enough.",
    ]
  })
}

test "a picture that nothing positive fits says why" with scenarios {
  with_tool(() => {
    expect first_line("[ 3 | 4 | ? ]\n<-- 8 -->") == "No answer: the picture contradicts itself."
    expect refusal("[ $30 | ? ] } $20")
      == ["No positive answer: part 2 of the bar on line 1 would have to be -$10."]
    expect first_line("[  5  |  ]\n[ 9 ]\n    <?>")
      == "No positive answer: the brace on line 3 would have to be -4."
    expect refusal("A [ 30 | ? ] }\nA [ ]        } 20") == [
      "No positive answer: these can't all be more than 0.",
      "  part 2 of A (line 1)",
      "  A (line 2)",
    ]
  })
}

test "a contradiction is worked through, with no drawing" with scenarios {
  with_tool(() => {
    input = [`[ 3 |##|##| ? ]`, `<--- 8 --->`, `    <-4>`].join("\n")

    report = printed("""
      No answer: the picture contradicts itself.

      Equations
        Let a be each # part.
        Let b be part 4 of the bar on line 1.
        (1)  3 + 2a = 8   the brace on line 2
        (2)  a = 4        the brace on line 3
        ? = b

      The contradiction
        From (1):
          2a = 5
          a = 2.5
        Put a = 2.5 into (2):
          2.5 = 4
        That can't be true.
      """)

    expect run_command("", input: input) == CommandResult { ..report, exit_code: 1 }
  })
}

test "a part that would be negative gets only its equations" with scenarios {
  with_tool(() => {
    input = `[ $30 | ? ] } $20`
    report = printed("""
      No positive answer: part 2 of the bar on line 1 would have to be -$10.

      Equations
        Let a be part 2 of the bar on line 1.
        (1)  30 + a = 20   the total of the bar on line 1
        ? = a
      """)

    expect run_command("", input: input) == CommandResult { ..report, exit_code: 1 }
  })
}

test "the equations say where each one comes from" with scenarios {
  with_tool(() => {
    input = "Ann [###|###|###] }\nBen [  ?  |  12 ] } 120"
    expect run_command("", input: input).stdout.contains("""
      Equations
        Let a be each # part.
        Let b be part 1 of Ben.
        (1)  3a = b + 12         Ann and Ben line up
        (2)  3a + b + 12 = 120   the total of Ann and Ben
        ? = b
      """)
  })
}

test "two bars aren't confused because only one name has a colon" with scenarios {
  with_tool(() => {
    report = run_command("", input: "Ann: [ 5 ]   }\nAnn  [  ?  ] } 9").stdout
    expect report.contains("Let a be Ann (line 2).")
  })
}

test "each printed variant can be given back to the command" with scenarios {
  with_tool(() => {
    input = "Ann [###|###|###] }\nBen [  ?  | $12 ] } $120"
    sections =
      run_command("--variants 4", input: input).stdout.split_text("\n\nVariant ").map(it => "{it}")
    expect sections.size == 5
    for variant in sections[1..] {
      (heading, some(drawing)) = variant.cut('\n') else panic("a variant has a drawing")
      answer = (heading.cut('(').1 else "").trim_suffix(")")
      expect first_line(drawing) == "One answer: {answer}"
    }
  })
}

test "options choose the variants" with scenarios {
  with_tool(() => {
    expect run_command("in").stdout.count("\nVariant ") == 3
    expect run_command("in --variants 0").stdout.count("\nVariant ") == 0
    expect run_command("in --seed 1") == run_command("in")
    expect run_command("in --seed 2") != run_command("in")
    expect run_command("in --variants -1").exit_code == 2
  })
}

test "what can't be read exits with 2" with scenarios {
  with_tool(() => {
    expect run_command("x")
      == CommandResult { exit_code: 2, stderr: "barmodel: \"x\": no such file or folder\n" }
    expect run_command("", input: "[ ? ")
      == CommandResult { exit_code: 2, stderr: "barmodel: line 1, column 1: this bar has no ]\n" }

    write_file("latin", [u8(0xa3)])
    expect run_command("latin")
      == CommandResult { exit_code: 2, stderr: "barmodel: the picture isn't UTF-8 text\n" }
    expect run_command("--colour").exit_code == 2
  })
}

test "dividers that only look like | don't get an answer" with scenarios {
  with_tool(() => {
    input = ["Ann [    │    │    ] }", "Ben [    │    ]      } 50", "    <--- ? --->"].join("\n")
    advice = "│ doesn't divide a bar, so type |"
    expect run_command("", input: input)
      == CommandResult { exit_code: 2, stderr: "barmodel: line 1, column 10: {advice}\n" }
    expect refusal(input.replace("│", "|"))[0] == "No answer: too little information."
  })
}

test "a reader that goes away ends the tool with 141" with scenarios {
  with_tool(() => {
    process = start_command("in")
    process.close_output()
    expect process.wait_for_exit(1m) == 141
  })
}
