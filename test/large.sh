#!/bin/sh
# Pictures and numbers that are far larger than any exam's.
set -eu

repeat() { yes "$2" | head -n "$1" | tr -d '\n'; }

expect_answer() {
  "$PROGRAM" in > out
  [ "$(head -n 1 out)" = "One answer: ? = $1" ] || { head -n 1 out; exit 1; }
  [ "$(grep -c '^Variant ' out)" = 3 ]
}

echo "[$(repeat 999 '#|')# ? #] } 7000" > in
expect_answer 7

echo "[$(repeat 300 ' |') ] } 100" > in
echo "<$(repeat 300 -)?$(repeat 300 -)>" >> in
expect_answer 100

echo "[##|##|# ? #] } $(repeat 2000 9)" > in
expect_answer "$(repeat 2000 3)"

echo '[ 30 | ? ] } 101' > in
"$PROGRAM" --variants 1000 in > out
[ "$(grep '^Variant ' out | cut -d = -f 2 | sort -u | wc -l)" -eq 1000 ]
