# barmodel

Reads a bar model that is typed as text, and says whether it determines one positive answer. If it
does, you get a worked solution, a drawing that is closer to scale, and variants with new numbers.

Build it with `stet build`, which writes tmp/main. Then give it a file, or standard input.

    $ cat examples/stickers.txt
    // Ann has 3 times as many stickers as Ben. They have 128 in all.
    // How many more does Ann have?
    Ann [####|##|#######]  }
    Ben [####]<--- ? --->  } 128

    $ tmp/main --variants 1 examples/stickers.txt
    One answer: ? = 64

    Equations
      Let a be each # part.
      (1)  3a + a = 128   the total of Ann and Ben
      ? = 2a

    Worked solution
      From (1):
        4a = 128
        a = 32
      So ? = 2a = 2 × 32 = 64.

    Closer to scale
      Ann [#########|#########|#########]  }
      Ben [#########]<------- ? -------->  } 128

    Variant 1 (? = 82)
      Ann [#########|#########|#########]  }
      Ben [#########]<------- ? -------->  } 164

A picture that leaves the answer open is told so, with two answers that fit and what would settle it.

    $ cat examples/too-little.txt
    // The bars look alike, but nothing says that they are.
    Ann [####|####]   }
    Ben [    ?     ]  } 30

    $ tmp/main examples/too-little.txt
    No answer: too little information.
    Both ? = 10 and ? = 11 fit the picture.
    A number on any one of these would settle it:
      part 1 of Ann
      part 2 of Ann

    Equations
      Let a be each # part.
      Let b be Ben.
      (1)  2a + b = 30   the total of Ann and Ben
      ? = b

`--variants N` sets how many variants there are (3 by default), and `--seed N` chooses others. The
exit code is 0 for one answer, 1 for no single positive answer, 2 for a picture or an option that
can't be read, and 3 if output was lost.

## Drawing a picture

Use a fixed-width font and spaces. How wide you draw something never matters.

- **A bar** is `[...|...|...]`, one to a line, with a name before it if you like.
- **A part** is blank, or has a fill `[####]`, a label `[ 12 ]`, or a label with its fill on both
  sides `[## 12 ##]`. Parts with the same fill are equal, and blank parts needn't be. A fill can be
  nearly any character other than a digit, `?`, `|`, `[` and `]`.
- **Edges in the same column** are at the same place, anywhere in the picture. So start bars in one
  column to compare them, and keep edges apart unless you mean them to line up. The equations list
  each alignment that says something.
- **A brace** is `{--- 12 ---}` or `<--- 12 --->`, with each end in the column of some bar's edge.
  `{-- 5 --|-- 7 --}` is two braces. One that touches the end of a bar, as in `[####]<-- 12 -->`,
  starts from that end.
- **A total** is an unbroken column of `}` to the right of the bars that it adds up, with a label
  after one of them. Write `:` in place of `}` to pass a bar by.
- **A label** is `12`, `1,200`, `2.5` or `3/4`, or the picture's one `?`. It may have a unit, as in
  `$12` or `12 kg`, if every number has the same one.
- **A comment** is a line that begins with `//`.

This has three totals, and its answer is 10.

    Ann [ ? ]      } 30        }
    Ben [    ]     }     } 50  :
    Cy  [      ]         }     } 40

## How far it can be trusted

Arithmetic is exact, with numbers of any size. src/meaning.stet says what it means for amounts to fit
a picture. The proofs start from the picture as it was read, and cover runs that finish.

**Proved**
- If an answer is given, every way to fit the picture gives that answer. So a picture with too little
  information is never answered.
- If a picture is called contradictory, or said to have no positive answer, then no positive amounts
  fit it.

**Checked on every run,** where a failure would stop the program before it prints anything. It's
proved that these checks can't be skipped, and that they're enough.
- An answer comes with amounts that are all positive and fit every label, fill, edge and brace.
- "Too little information" comes with two ways to fit the picture that give different answers.
- Each variant's drawing, when it's read back, has just one answer, which is positive and whole and
  satisfies all of its braces.

**Only tested**
- Reading the text, including that widths change nothing, and writing the numbers and the report.
- That every picture gets a verdict, and every answered one gets its variants.
- The advice: which number would settle a picture, and which parts can't be positive.
- The printed equations and the working. The working is also checked on every run to reach the answer.
- That the scale drawing says what the original said, and that a variant has the original's shape.

The tests use made-up pictures with hidden answers, and test/oracle.py compares the built program with
a second reader and solver.
