#!/bin/sh
# A poem, a statement and the phrasebook have no size limit, so each trial below runs a very large
# one through the built program, $PROGRAM. A failure names its trial. It runs in an empty folder.
set -eu

trial() { current=$1; }
current="starting"
trap 'test $? = 0 || echo "failed trial: $current" >&2' EXIT

# expect WHAT WANTED GOT
expect() { test "$3" = "$2" || { echo "$1: expected '$2', but got '$3'" >&2; exit 1; }; }

# The first reply follows the greeting's three lines, so this is the second.
second_reply() { sed -n 5p out; }

# Prints an opening, 200,000 copies of some words, and any ending, as one line.
long() {
  printf %s "$1"
  awk -v words="$2" 'BEGIN { for (n = 0; n < 200000; n++) printf "%s", words }'
  printf '%s\n' "${3-}"
}

trial "each paraphrase has all of 3,000 statements, and affirms its speaker's share"
awk 'BEGIN {
  split("down up both neither down", sides)
  for (n = 0; n < 3000; n++) print sides[n % 5 + 1], "she has cat number", n
  print "again\nswap 1 2\nmove 3 700\nmend\nundo\nmend"
}' | "$PROGRAM" > out
affirmed() { grep -cE "^  (I'm sure|I suspect) that she has cat"; }
expect "statements paraphrased" 6000 "$(grep -cE "^  I.* that she has cat" out)"
expect "affirmed by the complainer" 1800 "$(sed -n '/^What the complainer/,/^$/p' out | affirmed)"
expect "affirmed by the admirer" 1200 "$(sed -n '/^What the admirer/,$p' out | affirmed)"

trial "a very long statement is in both poems and both paraphrases"
long down " she sings" | "$PROGRAM" > out
expect "lines that have it" 4 "$(grep -c 'she sings she sings\.$' out)"

trial "a very long statement is said again with other apostrophes, and the reply has all of it"
{ long down " she's loud"; long up " she’s loud"; } | "$PROGRAM" > out
long "We had that one. It's now at line 3 (denied downward, affirmed upward):" " she’s loud" > reply
second_reply | cmp - reply

trial "with 3,000 taught denials, each of 1,500 complaints has a different one below it"
awk 'BEGIN {
  for (n = 0; n < 3000; n++) print "teach denial no way number", n
  for (n = 0; n < 3000; n++) print (n % 2 ? "up" : "down"), "she has cat number", n
  print "again\nteach doubt as if\ndrop no way number 7\ndrop no way number 8\nundo"
}' | "$PROGRAM" > out
expect "different denials" 1500 "$(grep -E '^  (No way number|As if)' out | sort -u | wc -l)"

trial "a very long phrase is dropped, though it's typed with other capitals and apostrophes"
{ long "teach denial" " I won't"; long drop " I WON’T"; } | "$PROGRAM" > out
long "Dropped (denial):" " I won't" > reply
second_reply | cmp - reply

trial "each of 3,000 complaints gets a hinge, and each answer to its question has a capital"
awk 'BEGIN {
  for (n = 0; n < 3000; n++) print "teach refusal no bribe of", n, "will make me"
  for (n = 0; n < 3000; n++) print "down she has cat number", n
}' | "$PROGRAM" > out
expect "questions" 3000 "$(grep -c '?$' out)"
expect "answers with a capital" 3000 "$(grep -c '^  No bribe of [0-9]* will make me\.$' out)"

trial "a replace reaches all of 3,000 statements, or none if the last would repeat the first"
awk 'BEGIN {
  for (n = 0; n < 3000; n++) print (n % 2 ? "up" : "down"), "she has cat number", n
  print "replace cat with goat\nreplace 2999 with 0\nreplace goat with hen\nundo"
}' | "$PROGRAM" > out
expect "replaces that are made" 2 "$(grep -cx 'Replaced in 3000 lines\.' out)"
expect "replaces that are refused" 1 "$(grep -cx 'Lines 1 and 5999 would say the same thing\.' out)"
expect "goats paraphrased" 6000 "$(grep -cE '^  I.* that she has goat number' out)"

trial "a replace copes with a long OLD that nearly matches everywhere, and with 200,000 matches"
{
  long both " she sings"
  awk 'BEGIN { printf "replace"; for (n = 0; n < 100000; n++) printf " she sings" }'
  echo " sh with x"
  echo "replace SINGS with hums"
} | "$PROGRAM" > out
expect "reply to the near miss" "No statement says that." "$(second_reply)"
long "  I'm sure that" " she hums" "." > reply
tail -n 1 out | cmp - reply

trial "a replace copes with 200,000 ellipses and contractions, and a grade at the very end"
{
  long both " don't ...sing" " for A-"
  echo "replace don with x"
  echo "replace A-. with B-"
} | "$PROGRAM" > out
expect "reply to replacing don" "No statement says that." "$(second_reply)"
long "  I'm sure that" " don't ...sing" " for B-." > reply
tail -n 1 out | cmp - reply
