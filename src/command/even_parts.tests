// Runs the command with --even.
import server/scenarios { run_command }
import ../main { printed, with_tool }

const ages = [
  `> Dad is {28} years older than Tom. Together they're {50}. How old is Tom?`,
  `Tom [ ? ]        } 50`,
  `Dad [   | 28 ]   }`,
].join("\n")

test "an even paper can't be measured" with scenarios {
  with_tool(() => {
    expect run_command("--even --paper --variants 2", input: ages) == printed("""
      Question 1
        Dad is 33 years older than Tom. Together they're 61. How old is Tom?

        Tom [   ?   ]          }
        Dad [       |  33   ]  } 61

      Question 2
        Dad is 46 years older than Tom. Together they're 88. How old is Tom?

        Tom [   ?   ]          }
        Dad [       |  46   ]  } 88
      """)
  })
}

test "the key takes --even too" with scenarios {
  with_tool(() => {
    expect run_command("--even --key --variants 1", input: ages) == printed("""
      Question 1 (? = 14)

      Equations
        Let a be Tom.
        Let b be part 1 of Dad.
        (1)  a = b             Tom and Dad line up
        (2)  a + b + 33 = 61   the total of Tom and Dad
        ? = a

      Worked solution
        From (1):
          b = a
        Put b = a into (2):
          a + (a) + 33 = 61
          2a + 33 = 61
          2a = 28
          a = 14
        So ? = a = 14.
      """)
  })
}

test "--even leaves the report's own drawing to scale" with scenarios {
  with_tool(() => {
    input = [
      `// Ann has 3 times as many stickers as Ben. They have 128 in all.`,
      `// How many more does Ann have?`,
      `Ann [####|##|#######]  }`,
      `Ben [####]<--- ? --->  } 128`,
    ].join("\n")

    expect run_command("--even --variants 1", input: input) == printed("""
      One answer: ? = 64

      Equations
        Let a be each # part.
        (1)  3a + a = 128   the total of Ann and Ben
        ? = 2a

      Worked solution
        From (1):
          4a = 128
          a = 32
        So ? = 2a = 2 × 32 = 64.

      Closer to scale
        Ann [#########|#########|#########]  }
        Ben [#########]<------- ? -------->  } 128

      Variant 1 (? = 82)
        Ann [#######|#######|#######]  }
        Ben [#######]<----- ? ------>  } 164
      """)
  })
}

test "--even gives no paper for a picture with too little information" with scenarios {
  with_tool(() => {
    input = [
      `// The bars look alike, but nothing says that they are.`,
      `Ann [####|####]   }`,
      `Ben [    ?     ]  } 30`,
    ].join("\n")

    result = run_command("--even --paper", input: input)
    expect result.exit_code == 1 and result.stdout == "" and result.stderr.contains("information")
  })
}

test "braces span even parts" with scenarios {
  with_tool(() => {
    input = [
      `[####|####|####|####|####]`,
      `               {-- $24 --}`,
      `{----------- ? ----------}`,
    ].join("\n")

    expect run_command("--even --paper --variants 1 --seed 2", input: input) == printed("""
      Question 1
        [#######|#######|#######|#######|#######]
                                \{----- $22 -----}
        \{------------------ ? ------------------}
      """)
  })
}

test "a long label widens an even part" with scenarios {
  with_tool(() => {
    expect run_command("--even --paper --variants 1", input: "[ 45 litres | ? ] } 120 litres\n")
      == printed("""
        Question 1
          [ 58 litres |   ?   ]  } 157 litres
        """)
  })
}

test "a long label widens every even part that has its fill" with scenarios {
  with_tool(() => {
    expect run_command("--even --paper --variants 1", input: "[# 120 litres #|###|###] } ?\n")
      == printed("""
        Question 1
          [# 160 litres #|##############|##############]  } ?
        """)
  })
}

test "even parts with one fill share out the length that they have to reach" with scenarios {
  with_tool(() => {
    input =
      [`Ann [###|###|###]`, `Ben [=====|=====]`, `    {- 12-}`, `    {---- ? ----}`].join("\n")
    expect run_command("--even --paper --variants 1", input: input) == printed("""
      Question 1
        Ann [#######|#######|#######]
        Ben [===========|===========]
            \{--- 18 ----}
            \{---------- ? ----------}
      """)
  })
}

test "a length that doesn't share out evenly leaves parts a column apart" with scenarios {
  with_tool(() => {
    input = [`[###|###|###|###] } 48`, `[====|====|= ? =]`].join("\n")

    expect run_command("--paper --even --variants 1", input: input) == printed("""
      Question 1
        [#######|#######|#######|#######]  } 72
        [=========|==========|=== ? ====]
      """)
  })
}

test "an even arrow doesn't lie exactly over a part that it doesn't equal" with scenarios {
  with_tool(() => {
    input = "Ann [ 60 kg ]<------ ? ------>\nBen [    150 kg    |  20 kg  ]\n"
    expect run_command("--even --paper --variants 1", input: input) == printed("""
      Question 1
        Ann [ 80 kg ]<-- ? --->
        Ben [ 200 kg  | 30 kg ]
      """)
  })
}
