// Runs the command with --paper and --key.
import server/scenarios { CommandResult, run_command, write_file }
import ../main { printed, refusal, shortfall, with_tool }

const sam = [
  `> Sam had ${1,200}. He spent ${50.00} and shared the rest between 2 sons.`,
  `> How much did each son get?`,
  `[ $50 |###|## ? ##] } $1200`,
].join("\n")

test "the paper has only the questions" with scenarios {
  with_tool(() => {
    write_file("sam.txt", sam)
    expect run_command("--paper --variants 2 --seed 4 sam.txt") == printed("""
      Question 1
        Sam had $1069. He spent $57 and shared the rest between 2 sons.
        How much did each son get?

        [$57 |###########################|############ ? ############]  } $1069

      Question 2
        Sam had $1613. He spent $59 and shared the rest between 2 sons.
        How much did each son get?

        [$59 |############################|############ ? #############]  } $1613
      """)
  })
}

test "the key works each question from its own drawing" with scenarios {
  with_tool(() => {
    write_file("sam.txt", sam)
    expect run_command("--key --variants 2 --seed 4 sam.txt") == printed("""
      Question 1 (? = $506)

      Equations
        Let a be each # part.
        (1)  57 + 2a = 1069   the total of the bar on line 1
        ? = a

      Worked solution
        From (1):
          2a = 1012
          a = 506
        So ? = a = 506.

      Question 2 (? = $777)

      Equations
        Let a be each # part.
        (1)  59 + 2a = 1613   the total of the bar on line 1
        ? = a

      Worked solution
        From (1):
          2a = 1554
          a = 777
        So ? = a = 777.
      """)
  })
}

test "with no variants, the paper and the key are empty" with scenarios {
  with_tool(() => {
    option = each("--paper", "--key")
    expect run_command("{option} --variants 0 in") == CommandResult { exit_code: 0 }
    expect run_command(option, input: "[ 25! | ? ] } 100!")
      == CommandResult { exit_code: 0, stderr: shortfall(0, 3) }
  })
}

test "with no single answer, the paper and the key give only the verdict" with scenarios {
  with_tool(() => {
    input = each(
      "> Ann and Ben have \{30} in all.\nAnn [####|####]   }\nBen [    ?     ]  } 30!\n",
      "[ 3 | 4 | ? ]\n<-- 8 -->",
      "[ $30 | ? ] } $20",
    )

    expect run_command(each("--paper", "--key"), input: input)
      == CommandResult { exit_code: 1, stderr: "{refusal(input).join("\n")}\n" }
  })
}

test "the paper and the key are refused together, or for a story with a mistake" with scenarios {
  with_tool(() => {
    both = run_command("--paper --key in")
    expect both.exit_code == 2 and both.stdout == "" and both.stderr.contains("used together")

    input = "> Of \{30} pupils, \{12} walk and \{18} don't.\n[ 12 | ? ] } 30\n"
    result = run_command(each("--paper", "--key"), input: input)
    expect result.exit_code == 2 and result.stdout == ""
    expect result.stderr.starts_with("barmodel: line 1, column 33: braces in the story hold only")
  })
}
