# Reviews

## 2027-01-09, after `--even`
One small bug, in the layout. No wrong verdict, answer, working or key was found, and no crash.

**Tried**
- 8,000 random pictures of up to 6 bars, with names, units, fractions, held labels and odd fills, with
  and without `--even`. Each equation in their worked solutions and keys was checked by other code,
  and each variant was given back to the program. The plain third also went to test/oracle.py.
- 160,000 inputs with typos, or with random Unicode as a name, a fill or a unit, looking for a crash.
- Even drawings of about 240,000 answered pictures, against a search for narrower ones.
- Holding with tight totals and up to 8 changing labels, against a count of the possible answers.
- 100 bars, 200 labels, 3,000 variants and 25-digit numbers. None took over 2 seconds.
- A full or closed output, a link, a folder, CR LF, UTF-16, one picture twice, the program's own
  output as its input, and options that are out of range.

### Bug: `--even` can widen parts that needn't be wider, even where all the bars are joined
With `--even --paper --variants 1`:

              [       586       ]
    [      425      |     ?     ]
    [                     ]
    <-- 267 -->           <-283->

It prints this, in which the first and last bars are each 10 columns:

            [   800   ]
    [  561   |   ?    ]
    [         ]
    {- 262 -} {- 264 -}

The ticket and README.md say that a part is 8 columns, and wider only where the drawing needs it. Here
those two bars can be 8, with no other part wider and nothing new lined up. The program and
test/oracle.py both read this as the same problem, whose answer is 501:

              [  800  ]
    [  561   |   ?    ]
    [       ]
    {-- 262 --}
            {-- 264 --}

It's rare (12 of those 240,000 pictures), and it gives no amount away.

### For the owner to decide
Each of these follows README.md or NOTES.md, and exits with 0.

1. **Should a label that's written another way in the story be refused?** It goes stale on the paper,
   with no warning. `> A rope is {3} m long. Al cuts off 1 1/2 m.` over `[ 3/2 m | ? ] } 3 m` prints
   "A rope is 4 m long. Al cuts off 1 1/2 m." above a part labelled `2 m`. So a pupil gets 2 1/2 from
   the story and 2 from the picture. The same goes for `.5`, `½` and `1 200`, for the answer
   ("Show that Ben has 18"), and for a number in a bar's name, as in `Ann (12)`.
2. **Should variants keep the order of the labels?** Words that compare them can become false. With
   `--paper`, Question 2 of this says "Ann has 45 and Ben has fewer, 51."

       > Ann has {30} and Ben has fewer, {28}.
       Ann [     30   ] }
       Ben [ 28     ]   } ?

3. **Should `--even` keep edges in the order that they were typed?** That would tell a pupil which
   is longer, but without it a drawing can look wrong. For the picture above, Ben's bar is always the
   longer. And the gap between these two bars is drawn as an overlap, with the second bar 9 columns
   where 8 would do:

       [ 30 ]                     [  39   ]
                 [ 20  ]                 [  27   ]
            {--- 45 ---}                  {- 53 -}
       {------ ? ------}          {----- ? ------}

   Where bars aren't joined, as here, a part was up to 3 columns wider than it had to be.
4. **Should "only 1 of 3 variants could be made" say when the search gave up?** It reads as if there
   are no more, though another seed may find some. That happened for 5 of about 13,000 answered
   pictures with held labels. The four that I looked at had 3 bars or more, and 7 labels or more.

## 2027-01-09, a second look
One bug, in how a variant looks to a pupil. No wrong verdict, advice or exit code was found, and no
crash. The bug and the four questions above still stand, and weren't tried again.

**Tried**
- 40,000 random pictures, of which about 30,000 have no single answer. Other code checked the advice:
  which numbers would settle it, what an amount "would have to be", which amounts can't all be
  positive, and that a contradiction ends at a false line.
- 2,000 crowded pictures of up to 30 bars, some held, open or contradictory. None took 2 seconds.
  100,000 variants take 2 minutes and 456 MB.
- About 8,500 answered pictures, for the size of their variants' numbers, the width of their papers
  and the effect of another seed.
- About 20 problems typed as a teacher might, with other notations, and papers read as a pupil would.
- Names in Indian, South-East Asian and right-to-left scripts, whose columns agree with the C
  library's, and unusual spaces after a story's `>`.
- A named pipe, input that pauses, closed input, odd file names, and a full or closed standard error.

### Bug: an arrow can be drawn exactly over a part that it doesn't equal
With `--even --paper`:

    Ann [ 60 kg ]<-------- ? -------->
    Ben [      150 kg      |  20 kg  ]

It prints this as Question 1, and Question 3 has the same columns:

    Ann [ 80 kg ]<-- ? -->
    Ben [ 200 kg | 30 kg ]

The arrow's two tips are in the columns of the two edges of the 30 kg part. So a pupil can fairly
answer 30 kg, where the key has 150 kg. The `<` should be clear of Ben's `|`, as it was in the
original. README.md says that an edge is kept out of another's column "where lining up would tell the
pupil something new", and rule 6 in NOTES.md says that a redrawing says no more than the original.

The program reads its drawing back as 150 kg, by the rule that an arrow which touches a bar starts
from that bar's end. But nothing on the paper tells a pupil that rule. Move the arrow down to a line
of its own, in the same columns, and the program answers 30 kg too.

It happens without `--even` as well. With `--paper`, the picture on the left gives the one on the
right, shortened here, whose arrow lies exactly over the 29 though its answer is 28:

    Ann [ 30 ]<------ ? ------>        Ann [    39    ]<--- ? --->
    Ben [     31     |   20   ]        Ben [    38     |   29    ]

Of 4,638 random answered pictures with an arrow that touches a bar, the first variant had its `<`
newly in another edge's column in 253 with `--even`, and in 58 without.

### For the owner to decide
1. **Should another seed avoid the first one's questions?** `--help` says that it "gives other
   variants", but with small numbers a second paper can be the first one again, with no warning. For
   examples/pens.txt, seeds 1 and 2 give the same three questions in another order, though there are
   11 to choose from. For `[#|#|#|# ? #] } 8`, with nothing held, 39 of the first 40 seeds give the
   answers 3, 4 and 5.
2. **Should a paper's width have a limit, or a warning?** NOTES.md lets a scale drawing grow, and an
   ordinary problem can outgrow any page. With `--paper`, `[# $15 #|#|#|#|#|#| ? ] } $2000` gives
   lines of 285 to 341 columns, and a line that wraps loses its alignments. `--even` avoids it.
3. **Should characters that look like `|` be refused as fills?** The box-drawing `│` is a fill, so
   each of these bars is one part, and they're equal. It prints "One answer: ? = 25". With `|` in
   its place, the picture has too little information.

       Ann [    │    │    ] }
       Ben [    │    ]      } 50
           <--- ? --->

4. **Should fractions stay fractions in a variant?** Every part becomes whole, as NOTES.md says, which
   can make nonsense of a story. `> Al has {3/4} of a cake, and eats {1/4}.` over `[ 1/4 | ? ] } 3/4`
   prints "Al has 5 of a cake, and eats 2." A fraction can't be held, so `!` is no way out. Prices
   grow in the same way: `[ $0.05 | $3.20 | ? ] } $20` becomes $2 and $85 out of $479.
5. **Should the advice suggest a total?** For `Ann [ 12 | ? ]`, where the teacher has just forgotten
   it, the report says "One more number on what is drawn wouldn't be enough." That counts only the
   parts, braces and totals that are there, but it reads as if `} 30` wouldn't settle it, and it does.
