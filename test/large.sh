#!/bin/sh
# Pictures and numbers that are far larger than any exam's.
set -eu

repeat() { yes "$2" | head -n "$1" | tr -d '\n'; }

expect_answer() {
  for option in '' --even; do
    "$PROGRAM" $option in > out
    [ "$(head -n 1 out)" = "One answer: ? = $1" ] || { head -n 1 out; exit 1; }
    [ "$(grep -c '^Variant ' out)" = 3 ]
  done
}

echo "[$(repeat 999 '#|')# ? #] } 7000" > in
expect_answer 7

echo "[$(repeat 300 ' |') ] } 100" > in
echo "<$(repeat 300 -)?$(repeat 300 -)>" >> in
expect_answer 100

echo "[##|##|# ? #] } $(repeat 2000 9)" > in
expect_answer "$(repeat 2000 3)"

# With --even, the lower bar has a long way to be drawn in, past many edges.
echo "[$(repeat 399 '###|')###] } 2800" > in
echo >> in
echo "$(repeat 1198 ' ')[$(repeat 99 '===|')= ? =] } 300" >> in
expect_answer 3

# Every bar's end has to be kept apart from all of the others.
{ seq 100 | while read -r n; do echo "[$(repeat "$n" ' ')$((n + 100))]"; done; echo '[  ? ]'; } > in
expect_answer 101

# With --even, two fills have to share out a length, with all of those ends in their way.
seq 100 | while read -r n; do echo "[$(repeat $((n + 9)) ' ')$((n + 100))]"; done > in
printf '[##|##|##] } 30\n[=?=|====]\n' >> in
expect_answer 15

# 300 parts have to be stretched over 301.
echo "[$(repeat 300 "$(repeat 299 '#')|")$(repeat 299 '#')] } 90300" > in
echo "[=?$(repeat 299 "$(repeat 298 =)|==")$(repeat 298 =)]" >> in
expect_answer 301

echo '[ 30 | ? ] } 101' > in
"$PROGRAM" --variants 1000 in > out
[ "$(grep '^Variant ' out | cut -d = -f 2 | sort -u | wc -l)" -eq 1000 ]

expect_questions() {
  "$PROGRAM" --paper --variants "$1" in > out 2> err
  [ "$(grep -c '^Question ' out)" = "$2" ] || { cat err; exit 1; }
}

# The two labels can add up to anything from 3 to 359, except the original's 105.
echo '[ 40 | 65 | ? ] } 360!' > in
expect_questions 1000 356

echo '[ 12! | ? ] } 30' > in
expect_questions 10000 10000

echo "[$(repeat 999 '#|')# ? #| 5000 ] } 12000!" > in
expect_questions 3 3

# 200 labels have to stay in order, with nothing held and then within a held total.
echo "[$(seq -s '|' 1000 1199)| ? ] } 400000" > in
expect_questions 3 3

echo "[$(seq -s '|' 1199 -1 1000)| ? ] } 400000!" > in
expect_questions 3 3

# The search has to give up on these. Pairs can't make an odd total, and 300 different whole labels
# add up to more than 45100.
echo "[#|# 1.5 #|=|= ? =] } $(repeat 2000 9)!" > in
expect_questions 3 0

echo "[$(seq -f '%g.5' -s '|' 0 299)| ? ] } 45100!" > in
expect_questions 3 0

{ yes '> Ann has {30} of {101}, and Ben has 7.' | head -n 20000; echo '[ 30 | ? ] } 101'; } > in
expect_questions 3 3
