// Runs the command on pictures that have held labels.
import server/scenarios { CommandResult, run_command }
import ../main { printed, refusal, shortfall, with_tool }

test "holding every label leaves the report without variants, and says so" with scenarios {
  with_tool(() => {
    report = printed("""
      One answer: ? = 75%

      Equations
        Let a be part 2 of the bar on line 1.
        (1)  25 + a = 100   the total of the bar on line 1
        ? = a

      Worked solution
        From (1):
          a = 75
        So ? = a = 75.

      Closer to scale
        [  25%  |           ?           ]  } 100%
      """)

    input = "[ 25%! | ? ] } 100%!\n"
    expect run_command("", input: input) == CommandResult { ..report, stderr: shortfall(0, 3) }
    expect run_command("--variants 0", input: input) == report
  })
}

test "a paper that is short of questions has those that were found" with scenarios {
  with_tool(() => {
    input = [
      `> Mia pays for 4 pens with a $10 note, and gets ${2} change.`,
      `> What does a pen cost?`,
      `[# ? #|#|#|#| $2 ] } $10!`,
    ].join("\n")

    paper = printed("""
      Question 1
        Mia pays for 4 pens with a $10 note, and gets $6 change.
        What does a pen cost?

        [# ? #|#####|#####|#####|                $6                 ]  } $10
      """)

    expect run_command("--paper", input: input)
      == CommandResult { ..paper, stderr: shortfall(1, 3) }
  })
}

test "a label stays below a held one, though that leaves fewer questions" with scenarios {
  with_tool(() => {
    input = [
      `> Of 10 sweets, Ann takes 3 and Ben takes fewer, {2}. How many are left?`,
      `[ 3! | 2 | ? ] } 10!`,
    ].join("\n")

    paper = printed("""
      Question 1
        Of 10 sweets, Ann takes 3 and Ben takes fewer, 1. How many are left?

        [   3   |   1   |   ?   ]  } 10
      """)

    expect run_command("--even --paper", input: input)
      == CommandResult { ..paper, stderr: shortfall(1, 3) }
  })
}

test "labels that are close together keep their order within a held total" with scenarios {
  with_tool(() => {
    input = [
      `> Pat has {1002}, Al {1000} and Bo {1001}. How many are left?`,
      `[ 1002 | 1000 | 1001 | ? ] } 5000!`,
    ].join("\n")

    expect run_command("--paper --even --variants 2", input: input) == printed("""
      Question 1
        Pat has 1036, Al 934 and Bo 992. How many are left?

        [ 1036  |  934  |  992  |   ?   ]  } 5000

      Question 2
        Pat has 1022, Al 982 and Bo 995. How many are left?

        [ 1022  |  982  |  995  |   ?   ]  } 5000
      """)
  })
}

test "a picture with no answer isn't said to be short of variants" with scenarios {
  with_tool(() => { expect refusal("[ 12! |  ? ]") == refusal("[ 12  |  ? ]") })
}

test "an even paper keeps its held labels" with scenarios {
  with_tool(() => {
    input = [
      `> Mia pays for 4 pens with a $50 note, and gets ${18} change.`,
      `> What does a pen cost?`,
      `[# ? #|#|#|#| $18 ] } $50!`,
    ].join("\n")

    expect run_command("--even --paper --variants 2", input: input) == printed("""
      Question 1
        Mia pays for 4 pens with a $50 note, and gets $14 change.
        What does a pen cost?

        [## ? ##|#######|#######|#######|  $14  ]  } $50

      Question 2
        Mia pays for 4 pens with a $50 note, and gets $22 change.
        What does a pen cost?

        [## ? ##|#######|#######|#######|  $22  ]  } $50
      """)
  })
}
