# Notes

## Rules that must always hold
1. Amounts come from labels, matching fills and aligned edges. Drawing a part wider or narrower
   changes nothing, as long as the same edges line up. Nor does a character that can't be seen.
2. A picture is answered just when it determines one positive answer, so one with too little
   information never is. The answer is exact, and fits the whole picture with every part and brace
   more than 0. Neither the story nor holding has a say in the verdict or the answer.
3. Every line of a worked solution is true, and it ends at the answer.
4. The report's first line and the exit code are the verdict's, and a variant's heading in the report
   or the key has its own answer. The paper has no verdict, answer or working.
5. A redrawn picture says what the original said: no more, and no less. So the `<` of an arrow that
   touches its bar is never drawn in an edge's column.
6. Every variant is the original problem with new numbers, except that a held number never changes. A
   label that was less than another is still less, even if either is held. The variant has one
   positive whole-number answer, which satisfies all of its braces exactly.
7. Holding doesn't leave fewer variants than there could be, where one or two numbers change, the
   labels fix every part, and everything lies within a held total of 360 or less.
8. For one picture, count and seed, question k is one problem everywhere: its story has its drawing's
   numbers, the key solves that drawing, and it's the report's variant k. With `--even` there are the
   same questions, stories, answers, verdict and exit code.
9. With `--even`, widths tell nothing of the amounts: two variants of a picture have their edges in
   the same columns whenever their labels are equally long. Parts with one fill differ in width by one
   column at most.

## Other rules that a user would notice
- A picture whose answer is 3.5 or 10/3 is answered, with a remark that it isn't whole.
- Only the `?` has to be determined. A difference can be known when the part that two bars share is
  not. But there must be some way for every part to be positive.
- An edge that is further right doesn't mean more. To say that one bar is longer, draw the extra
  part, or a brace across the gap.
- A label of 0, a tab, an invisible character, an accent or a vowel sign that begins a line, and a
  second `?` are refused, with a line and a column. Emoji and names keep the joiners that they're
  spelled with, and an emoji is the same fill with or without a selector that it doesn't need.
- A line ends at LF or CR LF. Any other line break is refused, even in the middle of a comment or a
  story. Those may hold any other character. They have line numbers, and break a column of `}`.
- A mistake in the story is refused even if no variant would be printed, but a mistake in the picture
  is reported first.
- Only 0 to 9 are digits in a story, and only one `,` `.` or `/` joins two of them, so `12...30` is two
  numbers. `12,30` is one run that equals no label, and is printed as typed.
- Thousands with spaces are taken whole, as those with commas are, so `1 200 000` isn't 1200. The `½`
  in `1½` also counts by itself, so `1½` is refused if a label is 0.5. The space in thousands or a
  mixed number may be of any kind, but not a tab.
- A story's braces can't have spaces in them, so `{ 12 }` is refused. A `>` with no words prints an
  empty line, with no indent.
- A label is whole, and so can be held, by its value: `$50.00!` can be. `12 !` and `12! kg` are refused.
- A name is only a caption. Two bars with the same name needn't be equal.
- Columns are counted as a terminal shows them, so a Chinese character or an emoji takes two. A tab in
  a story counts as one.
- Numbers are printed as decimals where that's exact, and otherwise as fractions. If any label is a
  fraction, they all are.
- A picture with no single answer gets its equations, but no solution, drawing or variants. A
  contradiction is worked through to the line that is false.
- A scale drawing is about 30 to 60 columns across, or as much more as it takes for its labels to fit
  with every edge within a tenth of its width of the true place.
- A drawing drops comments, commas in numbers and a unit on the `?`.
- A drawing lines up edges that the original didn't only where fills, or a label that is used twice,
  put them in one place whatever the numbers are. Edges that meet only because of the numbers, even
  held ones, are drawn a column apart, so as not to give a pupil a new fact. It's two columns if a
  touching arrow's `<` is between them.
- With `--even`, edges that would meet only because parts are 8 wide are a column apart too. Which one
  moves never depends on the numbers, so the smaller amount may be the wider. No part is widened just
  to line up edges that the original didn't.
- A scale drawing can squeeze a brace's label to `{-1200--}`, where an even one has `{- 1200 -}`.
- With `--even`, where either would reach an edge, a part with no fill is stretched sooner than all
  the parts of a fill.
- With `--even`, a brace across a gap is as narrow as its label allows, which may be less than 8.
- `--key --even` works from the even drawing, so its line numbers and the edges that it says line up
  are that drawing's.
- Where the picture leaves some sizes open, the scale drawing picks some that fit, and says so.
- No variant has the original's answer, or another's from the same run.
- In a variant, round hundreds or thousands tend to stay round. With nothing held, a picture with many
  labels that are close together gets larger numbers, to keep them apart, and they stay nearly in
  proportion, to keep them in order.
- With a label held, numbers within about 30% of the original's are tried first, and then ever further
  ones.
- The same picture and seed always give the same variants.
