# Notes

## Open questions
The spec is a short brief, so these were decided here.

- **How is a picture typed?** The spec gives no notation. README.md has the one that was chosen.
- **Must the picture's own answer be whole?** The spec asks that only of variants. A picture whose
  answer is 3.5 or 10/3 is answered, with a remark that it isn't whole.
- **Must every part be determined?** Only the `?` has to be. A difference can be known when the
  part that two bars share is not. But there must be some way for every part to be positive.
- **Does an edge that is further right mean more?** No, since that would be counting characters.
  To say that one bar is longer, draw the extra part, or a brace across the gap.
- **May a drawing line up edges that the original didn't?** Only where fills, or a label that is used
  twice, put them in one place whatever the numbers are. Two parts of 7 that start together are drawn
  ending together, but 3 and 4 under a 7 are kept a column apart from it. That adds no fact, but it can
  save a pupil the working: `[ ? |##] } 20` above `[ 12 |##] } 20` is drawn with the `?` just over the
  12. The alternative is to keep apart every pair of edges that was typed apart.
- **Should 100% or 180° stay as it is in a variant?** It changes like any label, so `[ 25% | ? ] } 100%`
  gets a variant with a total of 131%, which may make no sense in the story. The alternative is a way
  to mark a label as fixed.
- **Which matters more, scale or fitting the page?** Scale, so there's no limit on width. Ten parts
  labeled $1.50 beside a $15 brace take about 170 columns. The alternative is to stop at a page's
  width, and say that the drawing isn't to scale.

## Rules that must always hold
1. Amounts come from labels, matching fills and aligned edges. Drawing a part wider or narrower
   changes nothing, as long as the same edges line up. Nor does a character that can't be seen.
2. A picture with too little information is never given an answer.
3. An answer is exact, and fits the whole picture with every part and brace more than 0.
4. A picture that does determine one positive answer is never turned down.
5. Every variant is the original problem with new numbers. It has one positive whole-number answer,
   which satisfies all of its braces exactly.
6. A redrawn picture says what the original said: no more, and no less.
7. Every line of a worked solution is true, and it ends at the answer.
8. The first line and the exit code are the verdict's, and a variant's heading has its own answer.

## Other rules that a user would notice
- A label of 0, a tab, an invisible character, an accent or a vowel sign that begins a line, and a
  second `?` are refused, with a line and a column. Emoji and names keep the joiners that they're
  spelled with, and an emoji is the same fill with or without a selector that it doesn't need.
- A line ends at LF or CR LF. Any other line break is refused, even in the middle of a comment.
- A name is only a caption. Two bars with the same name needn't be equal.
- Columns are counted as a terminal shows them, so a Chinese character or an emoji takes two.
- Numbers are printed as decimals where that's exact, and otherwise as fractions. If any label is a
  fraction, they all are.
- A picture with no single answer gets its equations, but no solution, drawing or variants. A
  contradiction is worked through to the line that is false.
- A drawing is about 30 to 60 columns across, or more if labels need it. It grows until every edge is
  within a tenth of its width of the true place, so a long label on a thin part makes it wide.
- A drawing drops comments, commas in numbers and a unit on the `?`. Edges that meet only because of
  the numbers are drawn a column apart, so as not to give a pupil a new fact.
- Where the picture leaves some sizes open, the scale drawing picks some that fit, and says so.
- In a variant every part is a whole number, even if the original had decimals. Every label changes,
  and no two variants share an answer with each other or the original.
- In a variant, labels that are equal stay equal and those that differ stay different. Round hundreds
  or thousands tend to stay round. A picture with many labels that are close together gets larger
  numbers, to keep them apart.
- The same picture and seed always give the same variants.
