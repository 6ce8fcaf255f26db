# barmodel

A bar model is a picture of an arithmetic word problem. Each quantity is a bar that is divided into
parts, braces show totals, and a question mark shows what the pupil has to find.

This program is for a teacher who sets such problems. You type the picture as text, and it tells you
whether the picture determines one positive answer. If it does, you get a worked solution, a drawing
that is closer to scale, and variants with new numbers, which can be printed as a paper and its key.

## Checking a picture

Build the program with `stet build`, which writes tmp/main. Then give it a file, or standard input.
In this picture the parts that are filled with `#` are equal, and the `}` adds up both bars.

    $ cat examples/stickers.txt
    // Ann has 3 times as many stickers as Ben. They have 128 in all.
    // How many more does Ann have?
    Ann [####|##|#######]  }
    Ben [####]<--- ? --->  } 128

    $ tmp/main --variants 1 examples/stickers.txt
    One answer: ? = 64

    Equations
      Let a be each # part.
      (1)  3a + a = 128   the total of Ann and Ben
      ? = 2a

    Worked solution
      From (1):
        4a = 128
        a = 32
      So ? = 2a = 2 × 32 = 64.

    Closer to scale
      Ann [#########|#########|#########]  }
      Ben [#########]<------- ? -------->  } 128

    Variant 1 (? = 82)
      Ann [#########|#########|#########]  }
      Ben [#########]<------- ? -------->  } 164

`--variants N` sets how many variants there are (3 by default), and `--seed N` chooses others.

A picture that leaves the answer open gets two answers that fit, and advice on what would settle it.

    $ cat examples/too-little.txt
    // The bars look alike, but nothing says that they are.
    Ann [####|####]   }
    Ben [    ?     ]  } 30

    $ tmp/main examples/too-little.txt
    No answer: too little information.
    Both ? = 10 and ? = 11 fit the picture.
    A number on any one of these would settle it:
      part 1 of Ann
      part 2 of Ann

    Equations
      Let a be each # part.
      Let b be Ben.
      (1)  2a + b = 30   the total of Ann and Ben
      ? = b

The exit code is 0 for one answer, 1 for no single positive answer, 2 for a picture or an option that
can't be read, and 3 if the report couldn't be written. A pipe that closes early, as with `| head`,
ends the program with 141.

## Drawing a picture

Use a fixed-width font and spaces. How wide you draw something never matters.

- **A bar** is `[...|...|...]`, one to a line, with a name before it if you like.
- **A part** is blank, or has a fill `[####]`, a label `[ 12 ]`, or a label with its fill on both
  sides `[## 12 ##]`. Parts with the same fill are equal, and blank parts needn't be. A fill can be
  nearly any character other than a digit, `?`, `|`, `[` and `]`. A part that holds any of
  `│┃║┆┇┊┋╎╏▏▕¦｜∣‖ǀ` is refused, since they only look like the divider `|`.
- **Edges in the same column** are at the same place, anywhere in the picture. So start bars in one
  column to compare them, and keep edges apart unless you mean them to line up. The equations list
  each alignment that says something.
- **A brace** is `{--- 12 ---}` or `<--- 12 --->`, with each end in the column of some bar's edge.
  `{-- 5 --|-- 7 --}` is two braces. One that touches the end of a bar, as in `[####]<-- 12 -->`,
  starts from that end, even if its `<` is in another edge's column. The program never draws it so.
- **A total** is an unbroken column of `}` to the right of the bars that it adds up, with a label
  after one of them. Write `:` in place of `}` to pass a bar by.
- **A label** is `12`, `1,200`, `2.5` or `3/4`, or the picture's one `?`. It may have a unit, as in
  `$12` or `12 kg`, if every number has the same one.
- **A comment** is a line that begins with `//`. For the picture, a line of the story is one too.

This has three totals, and its answer is 10.

    Ann [ ? ]      } 30        }
    Ben [    ]     }     } 50  :
    Cy  [      ]         }     } 40

## A paper and its key

`--paper` prints the variants as questions to hand out, and `--key` prints their answers and working.

    $ cat examples/pens.txt
    > Mia pays for 4 pens with a $50 note, and gets ${18} change.
    > What does a pen cost?
    [# ? #|#|#|#| $18 ] } $50!

    $ tmp/main --paper --variants 1 examples/pens.txt
    Question 1
      Mia pays for 4 pens with a $50 note, and gets $14 change.
      What does a pen cost?

      [## ? ###|########|########|########|     $14     ]  } $50

    $ tmp/main --key --variants 1 examples/pens.txt
    Question 1 (? = $9)

    Equations
      Let a be each # part.
      (1)  4a + 14 = 50   the total of the bar on line 1
      ? = a

    Worked solution
      From (1):
        4a = 36
        a = 9
      So ? = a = 9.

`--paper` and `--key` each replace the report, and can't be used together. Give both runs the same
`--variants`, `--seed` and `--even`, and their questions are that report's variants. If the picture
has no single positive answer, they print nothing, put the verdict on standard error, and exit with 1.

**Labels keep their order of size** in every variant, held ones included, with or without a story.
So "Ann has {30} and Ben has fewer, {28}" stays true. The answer and the parts that have no label
needn't keep theirs, so words that compare those can become false.

### The story

The story is the lines that begin with `>`, which each variant prints above its drawing. A number in
braces stands for the labels of that value, and becomes their number in the variant. Units go
outside, as in `${18}`. Braces that are unmatched or hold anything else are refused. So is a label's
number outside braces, unless it's held, since it would go stale: brace it, or spell it out.

Outside braces, a number is looked for as a label spells it, and in these forms, whose runs of digits
also count by themselves:
- a mixed number: `1 1/2`, `1½` or `1 ½`
- a fraction character, such as `½`
- a leading point, as in `.5` or `$.50`, unless it follows a letter, a digit or a point
- thousands set off by single spaces, breaking or not: `1 200`.

Braces take none of those forms, so write `{1.5}` or `{1200}`. Nothing else is looked for, such as the
answer or a number in a bar's name, so see for yourself that those won't go stale.

### Held labels

A held label has `!` straight after it, as in `100%!` or `[## 12! ##]`. It keeps its number in every
variant, as do the labels that equal it. Only a whole number can be held, and `[!25!]` is a fill.

Holding may leave too few variants, or none, as when a label is between two held ones. You get those
that were found, a line on standard error such as "only 1 of 3 variants could be made", and exit code 0.

### Even parts

Variants are drawn to scale, so a pupil could measure the answer. With `--even`, a part is 8 columns
from edge to edge, whatever its amount.

    $ tmp/main --even --paper --variants 1 examples/pens.txt
    Question 1
      Mia pays for 4 pens with a $50 note, and gets $14 change.
      What does a pen cost?

      [## ? ##|#######|#######|#######|  $14  ]  } $50

A part is wider only where the drawing needs it:
- for a long label, its own or a brace's, with a space on each side and any fill or dash beyond that
- to reach an edge that it lines up with
- to keep its edge out of another's column, where lining up would tell the pupil something new, or
  from under the `<` of an arrow that touches a bar
- to match the other parts with its fill.

So parts with one fill have one width, and two `=` under three `#` are 12 columns each. They may
differ by one column where a length doesn't share out evenly, or to keep an edge clear.

It applies to the variants in the report and on the paper, and `--key` accepts it too. Their numbers,
stories and answers are the same as without it, and "Closer to scale" stays to scale.

## Limits

- **Another seed can repeat questions.** A run doesn't know what other seeds gave, so with small
  numbers a second paper may be the first one in another order.
- **A scale drawing can outgrow a page.** It grows until its thinnest parts have room for their labels,
  and a line that wraps loses its alignments. With `--even`, a variant doesn't grow in that way.
- **Fractions and cents become whole in variants.** So "3/4 of a cake" may become "5 of a cake".
- **An even part can be wider than it needs to be,** now and then. That is likeliest where the bars
  aren't all joined by edges that line up, or several fills are tangled together.
- **The search with held labels can miss variants.** It gives up on one answer after 1,000 tries that
  lead nowhere, and altogether after 200,000, which usually takes under a second. It starts that count
  again, once, if labels come out of order. That is enough to find every variant where one or two
  numbers change, the labels fix every part, and everything lies within a held total of 360 or less.

## How far it can be trusted

Arithmetic is exact, with numbers of any size. Beyond that, each promise below is of one of three kinds.
- What is **proved** holds for every picture, apart from the two gaps below.
- What is **checked on every run** would stop the program, if it failed, before anything is printed.
  It's proved that these checks can't be skipped, and that they're enough.
- What is **only tested** has been tried on examples and on made-up pictures.

The proofs share two gaps. They're about the picture as the program read it, and much of that reading
is only tested, so look over the printed equations to see that it read what you meant. And they cover
only runs that finish: that the program never crashes or hangs is only tested.

### It reads what you typed

**Proved.** Every number in the picture comes from a label that you typed, and the spaces, fill or
dashes around a label add nothing to it. A line of the story adds nothing to the picture. Once each
line has been split into its parts, braces and totals, widths change nothing, as long as the same marks
line up. From there on, no part or brace is dropped, no number or fill is made up, and two edges are
read as one just when they're in one column.

**Only tested.** Splitting a line is only tested: whether it's a comment or part of the story, which
column each character is in, where its bars, braces and totals are, and which fill a part has. So it's
only tested that widths, and characters that can't be seen, change nothing in this first step, and that
a look-alike of `|` is refused. The same goes for which number a label's characters stand for, that
mixed units are refused, that no total is left out, which bars a total counts, and which amount has the
`?`. The checks below read back with this same reader, so they would share its mistakes.

### The verdict is right

**Proved.** If an answer is given, every way to fit the picture gives that answer, so a picture with too
little information is never answered. If a picture is called contradictory, or said to have no positive
answer, then no positive amounts fit it. Which labels are held changes neither whether the picture has
one answer, several or none, nor what the one answer is.

The report's first line gives the verdict, with its answer, and the two answers that are shown for "too
little information" are the two that were found to fit. The exit code is 0 for one answer and 1 for any
other verdict, or 3 if the report couldn't be written, unless a closed pipe ends the run. A picture or a
story that can't be read gets 2, and no report.

**Checked on every run.** An answer comes with amounts that are all positive and fit every label, fill,
edge and brace. "Too little information" comes with two ways to fit the picture that give different
answers. Each answer in a verdict or a heading reads back as the number and unit that were meant.

**Only tested.** It's only tested that every picture gets a verdict. So are the advice on which number
would settle a picture or which parts can't be positive, the printed equations and working, the names
that those give to bars and parts, and all that goes to standard error. The working is also checked on
every run to reach the answer.

### A drawing says what your picture said

**Checked on every run.** The scale drawing, when it's read back, has the original's bars, names,
parts, fills, labels, braces and totals, with the `?` in the same place. Edges that lined up still do.
No others do, unless they would meet in every variant too. So the drawing allows just the answers that
the original does. In every drawing, each label reads back as the number and unit that were meant, and
no edge is in the column of the `<` of an arrow that touches its bar.

**Proved.** The drawings that are printed are the ones that were checked.

**Only tested.** It's only tested that a scale drawing is close to scale, that every answered picture
gets its drawings, with or without `--even`, and that no other does.

### A variant is the same problem with new numbers

**Checked on every run.** Each variant's drawing matches the original as the scale drawing does, apart
from its numbers. Every number is new, except that a held one stays. Two labels are equal just where the
original's were, and one that was less than another is still less. The drawing has just one answer,
which is positive and whole and satisfies all of its braces.

**Proved.** With nothing held, an answered picture gets as many variants as were asked for.

**Only tested.** It's only tested that variants have whole parts and different answers, and that the
search with held labels finds as many as it should, near the original's numbers. So is which labels a
`!` holds, and that it changes nothing else in the picture or the working.

### The paper, its story and its key agree

**Proved.** The report, the paper and the key have the same variants in the same order. A question on
the paper is its heading, its story and its drawing, and nothing else. A variant's heading, in the
report or the key, gives that variant's answer. Each number that was found in braces in the story
becomes the one that the variant's drawing has in place of that label, and no other number in the story
is changed to match.

**Only tested.** Splitting the story is only tested, as are which stories are refused, how their lines
and numbers are written out, and that the key's working is what the question's drawing gets alone.

### An even paper can't be measured

**Proved.** With `--even`, two variants of a picture whose labels are equally long are given the same
column for each edge, even under different seeds. With and without `--even`, there are as many variants,
with the same numbers and the same answers.

**Checked on every run.** With `--even`, a variant's parts with one fill differ in width by one column
at most.

**Only tested.** Measuring the labels, and writing the edges in their columns, are only tested. So is
that the widths don't depend on the original's numbers either, and that a part is 8 columns unless it
needs more. For that, a search finds no narrower way to draw the simpler test pictures whose bars are
all joined, though a rare picture of that kind could be narrower. That a fill's parts differ by a column
only for the reasons above is tested on examples alone.

### Where to look

src/meaning.stet says what it means for amounts to fit a picture, and src/likeness.stet what it means
for a drawing to say the same as another. The tests use made-up pictures with hidden answers.
test/oracle.py has a second reader and solver, by which test/verdicts.py judges the built program's
verdicts and compares each of its drawings with the original. test/handout.py does so for stories, held
labels, papers and keys, and test/even.py for even parts.
