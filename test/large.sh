#!/bin/sh
# A poem has no size limit, so this tries one of 3,000 statements, and one very long statement.
set -eu

awk 'BEGIN {
  split("down up both neither down", sides)
  for (n = 0; n < 3000; n++) print sides[n % 5 + 1], "she has cat number", n
  print "again\nswap 1 2\nmove 3 700\nmend\nundo\nmend"
}' | "$PROGRAM" > out

# Each speaker's paraphrase has every statement, and affirms that speaker's share of them.
affirmed() { grep -cE "^  (I'm sure|I suspect) that she has cat"; }
test "$(grep -cE "^  I.* that she has cat" out)" = 6000
test "$(sed -n '/^What the complainer/,/^$/p' out | affirmed)" = 1800
test "$(sed -n '/^What the admirer/,$p' out | affirmed)" = 1200

awk 'BEGIN { printf "down"; for (n = 0; n < 200000; n++) printf " she sings"; print "" }' |
  "$PROGRAM" > out
test "$(grep -c 'she sings she sings\.$' out)" = 4

# It's still one statement if it's said again with other apostrophes, and the reply has all of it.
long() {
  printf %s "$1"
  awk -v words="$2" 'BEGIN { for (n = 0; n < 200000; n++) printf "%s", words; print "" }'
}

{ long down " she's loud"; long up " she’s loud"; } | "$PROGRAM" > out
long "We had that one. It's now at line 3 (denied downward, affirmed upward):" " she’s loud" > reply
sed -n 5p out | cmp - reply

# Nor has the phrasebook a limit. Here the writer has more denials than the poem has room for.
awk 'BEGIN {
  for (n = 0; n < 3000; n++) print "teach denial no way number", n
  for (n = 0; n < 3000; n++) print (n % 2 ? "up" : "down"), "she has cat number", n
  print "again\nteach doubt as if\ndrop no way number 7\ndrop no way number 8\nundo"
}' | "$PROGRAM" > out

# The clean copy has a denial below each of its 1,500 complaints, each a different taught one.
test "$(grep -E '^  (No way number|As if)' out | sort -u | wc -l)" = 1500

{ long "teach denial" " I won't"; long drop " I WON’T"; } | "$PROGRAM" > out
long "Dropped (denial):" " I won't" > reply
sed -n 5p out | cmp - reply

# Each of 3,000 complaints gets a hinge, and each answer to its question has a capital.
awk 'BEGIN {
  for (n = 0; n < 3000; n++) print "teach refusal no bribe of", n, "will make me"
  for (n = 0; n < 3000; n++) print "down she has cat number", n
}' | "$PROGRAM" > out
test "$(grep -c '?$' out)" = 3000
test "$(grep -c '^  No bribe of [0-9]* will make me\.$' out)" = 3000

# A replace reaches all of 3,000 statements, or none if the last would then repeat the first.
awk 'BEGIN {
  for (n = 0; n < 3000; n++) print (n % 2 ? "up" : "down"), "she has cat number", n
  print "replace cat with goat\nreplace 2999 with 0\nreplace goat with hen\nundo"
}' | "$PROGRAM" > out
test "$(grep -cx 'Replaced in 3000 lines\.' out)" = 2
grep -qx 'Lines 1 and 5999 would say the same thing\.' out
test "$(grep -cE '^  I.* that she has goat number' out)" = 6000

# A long OLD that nearly matches at every word is no slower, and nor are 200,000 matches.
{
  long both " she sings"
  awk 'BEGIN { printf "replace"; for (n = 0; n < 100000; n++) printf " she sings" }'
  echo " sh with x"
  echo "replace SINGS with hums"
} | "$PROGRAM" > out
test "$(sed -n 5p out)" = "No statement says that."
long "  I'm sure that" " she hums" | sed 's/$/./' > reply
tail -n 1 out | cmp - reply

# Nor are 200,000 ellipses and contractions, with a grade at the very end.
{
  long both " don't ...sing" | sed 's/$/ for A-/'
  echo "replace don with x"
  echo "replace A-. with B-"
} | "$PROGRAM" > out
test "$(sed -n 5p out)" = "No statement says that."
long "  I'm sure that" " don't ...sing" | sed 's/$/ for B-./' > reply
tail -n 1 out | cmp - reply
