// Runs the command on pictures that have a story.
import server/scenarios { CommandResult, run_command }
import ../main { printed, with_tool }

test "each variant retells the story above its drawing" with scenarios {
  with_tool(() => {
    input = [
      `> Ann has 3 times as many stickers as Ben. They have {128} in all.`,
      `// from last year's paper`,
      `> How many more does Ann have?`,
      `Ann [####|##|#######]  }`,
      `Ben [####]<--- ? --->  } 128`,
    ].join("\n")

    expect run_command("--variants 1", input: input) == printed("""
      One answer: ? = 64

      Equations
        Let a be each # part.
        (1)  3a + a = 128   the total of Ann and Ben
        ? = 2a

      Worked solution
        From (1):
          4a = 128
          a = 32
        So ? = 2a = 2 × 32 = 64.

      Closer to scale
        Ann [#########|#########|#########]  }
        Ben [#########]<------- ? -------->  } 128

      Variant 1 (? = 82)
        Ann has 3 times as many stickers as Ben. They have 164 in all.
        How many more does Ann have?

        Ann [#########|#########|#########]  }
        Ben [#########]<------- ? -------->  } 164
      """)
  })
}

test "Ben still has fewer in every question" with scenarios {
  with_tool(() => {
    input = [
      `> Ann has {30} and Ben has fewer, {28}.`,
      `Ann [     30   ] }`,
      `Ben [ 28     ]   } ?`,
    ].join("\n")

    stories = run_command("--paper", input: input).stdout.lines().filter(it => it.contains("fewer"))
    expect stories.size == 3
    for story in stories {
      [ann, ben] =
        story.split_in(ascii_set(" .")).filter_map(word => word.to_int()) else panic("two numbers")
      expect ben < ann
    }
  })
}

test "a story that would go stale is refused" with scenarios {
  with_tool(() => {
    input = "> Of 30 pupils, \{12} walk. How many don't?\n[ 12 | ? ] } 30\n"
    advice = "30 is a label, which a variant changes, so write \{30} or spell it out"
    expect run_command(each("", "--variants 0"), input: input)
      == CommandResult { exit_code: 2, stderr: "barmodel: line 1, column 6: {advice}\n" }
  })
}

test "a label that the story spells another way doesn't go stale" with scenarios {
  with_tool(() => {
    (input, complaint) = each(
      (
        "> A rope is \{3} m long. Al cuts off 1 1/2 m.\n[ 1.5 m | ? ] } 3 m\n",
        "column 37: 1 1/2 is a label, which a variant changes, so write \{1.5} or spell it out",
      ),
      (
        "> Sam had $1 200 and spent $\{50}.\n[ $50 | ? ] } $1200\n",
        "column 12: 1 200 is a label, which a variant changes, so write \{1200} or spell it out",
      ),
    )

    expect run_command("--paper", input: input)
      == CommandResult { exit_code: 2, stderr: "barmodel: line 1, {complaint}\n" }
  })
}

test "the fraction in a mixed number also counts by itself" with scenarios {
  with_tool(() => {
    advice = "½ is a label, which a variant changes, so write \{0.5} or spell it out"
    expect run_command("--paper", input: "> Al cuts off 1½ m.\n[ 0.5 m | ? ] } 3 m\n")
      == CommandResult { exit_code: 2, stderr: "barmodel: line 1, column 16: {advice}\n" }
  })
}

test "such a spelling is printed as typed if it's held, or is no label" with scenarios {
  with_tool(() => {
    input = "> Sam had $1 200 and spent $\{50} in 1½ hours.\n[ $50 | ? ] } $1200!\n"
    expect run_command("--even --paper --variants 1", input: input) == printed("""
      Question 1
        Sam had $1 200 and spent $44 in 1½ hours.

        [  $44  |   ?   ]  } $1200
      """)
  })
}
