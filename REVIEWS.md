# Reviews

## 2027-01-09, after `--even`
One small bug, in the layout. No wrong verdict, answer, working or key was found, and no crash.

**Tried**
- 8,000 random pictures of up to 6 bars, with names, units, fractions, held labels and odd fills, with
  and without `--even`. Each equation in their worked solutions and keys was checked by other code,
  and each variant was given back to the program. The plain third also went to test/oracle.py.
- 160,000 inputs with typos, or with random Unicode as a name, a fill or a unit, looking for a crash.
- Even drawings of about 240,000 answered pictures, against a search for narrower ones.
- Holding with tight totals and up to 8 changing labels, against a count of the possible answers.
- 100 bars, 200 labels, 3,000 variants and 25-digit numbers. None took over 2 seconds.
- A full or closed output, a link, a folder, CR LF, UTF-16, one picture twice, the program's own
  output as its input, and options that are out of range.

### Bug: `--even` can widen parts that needn't be wider, even where all the bars are joined
With `--even --paper --variants 1`:

              [       586       ]
    [      425      |     ?     ]
    [                     ]
    <-- 267 -->           <-283->

It prints this, in which the first and last bars are each 10 columns:

            [   800   ]
    [  561   |   ?    ]
    [         ]
    {- 262 -} {- 264 -}

The ticket and README.md say that a part is 8 columns, and wider only where the drawing needs it. Here
those two bars can be 8, with no other part wider and nothing new lined up. The program and
test/oracle.py both read this as the same problem, whose answer is 501:

              [  800  ]
    [  561   |   ?    ]
    [       ]
    {-- 262 --}
            {-- 264 --}

It's rare (12 of those 240,000 pictures), and it gives no amount away.

### For the owner to decide
Each of these follows README.md or NOTES.md, and exits with 0.

1. **Should a label that's written another way in the story be refused?** It goes stale on the paper,
   with no warning. `> A rope is {3} m long. Al cuts off 1 1/2 m.` over `[ 3/2 m | ? ] } 3 m` prints
   "A rope is 4 m long. Al cuts off 1 1/2 m." above a part labelled `2 m`. So a pupil gets 2 1/2 from
   the story and 2 from the picture. The same goes for `.5`, `½` and `1 200`, for the answer
   ("Show that Ben has 18"), and for a number in a bar's name, as in `Ann (12)`.
2. **Should variants keep the order of the labels?** Words that compare them can become false. With
   `--paper`, Question 2 of this says "Ann has 45 and Ben has fewer, 51."

       > Ann has {30} and Ben has fewer, {28}.
       Ann [     30   ] }
       Ben [ 28     ]   } ?

3. **Should `--even` keep edges in the order that they were typed?** That would tell a pupil which
   is longer, but without it a drawing can look wrong. For the picture above, Ben's bar is always the
   longer. And the gap between these two bars is drawn as an overlap, with the second bar 9 columns
   where 8 would do:

       [ 30 ]                     [  39   ]
                 [ 20  ]                 [  27   ]
            {--- 45 ---}                  {- 53 -}
       {------ ? ------}          {----- ? ------}

   Where bars aren't joined, as here, a part was up to 3 columns wider than it had to be.
4. **Should "only 1 of 3 variants could be made" say when the search gave up?** It reads as if there
   are no more, though another seed may find some. That happened for 5 of about 13,000 answered
   pictures with held labels. The four that I looked at had 3 bars or more, and 7 labels or more.
