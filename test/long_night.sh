#!/bin/sh
# Runs the built program, $PROGRAM, until a topic runs dry, and on a paste of 200,000 words.
set -eu

fail() { echo "$1"; exit 1; }

# One word is too short to make a piece, so saying it again and again only empties the cart.
for _ in $(seq 40); do echo rain; done | "$PROGRAM" --seed 1 > out
grep -E '^ +[0-9]+  ' out | cut -c7- > lines
[ "$(wc -l < lines)" -ge 5 ] || fail "too few lines about rain"
[ -z "$(sort lines | uniq -d)" ] || fail "a line was said twice"
tr -d '.,:;!?' < lines | awk '{ for (i = 3; i <= NF; i++) print tolower($(i-2) " " $(i-1) " " $i) }' > stretches
[ -z "$(sort stretches | uniq -d)" ] || fail "three words in a row were said twice"
tail -n 5 out | grep -q 'nothing that will join up' || fail "the rain never ran out"

{
  echo /paste
  awk 'BEGIN { for (i = 0; i < 20000; i++) print "I left box" i " in the rain for friend" i " last week.\n" }'
  echo /done
  echo It rained.
  echo /unpick 1
} | "$PROGRAM" --scraps 0 > out
grep -qF '(20000 picked up, 20000 in the cart)' out || fail "the paste wasn't picked up"
grep -q '^It starts in scrap [0-9]*, something you pasted in:$' out || fail "no line was unpicked"

# Before he says that nothing joins, he has to rule out every pair of 60,000 like stretches.
{
  echo /paste
  awk 'BEGIN { for (i = 0; i < 20000; i++) print "rain rain rain rain rain\n" }'
  echo /done
  echo rain
} | timeout 30 "$PROGRAM" --scraps 0 > out || fail "the full search was too slow"
grep -q 'nothing that will join up' out || fail "a stretch was joined to itself"

# Here 50,000 different heads meet as many tails, but always in three words that he has said.
{
  printf '%s\n' '/paste the good coffee' '/paste coffee for once' Coffee. /paste
  awk 'BEGIN { for (i = 0; i < 50000; i++) print "a" i " good coffee\n\ncoffee for b" i "\n" }'
  echo /done
  echo Coffee.
} | timeout 30 "$PROGRAM" --scraps 0 > out || fail "ruling out a join was too slow"
grep -q 'nothing that will join up' out || fail "a stretch across a join was said twice"

# And here they'd all meet in different words, but they're in one scrap.
{
  echo /paste
  awk 'BEGIN { for (i = 0; i < 100000; i++) print "rain day" i }'
  echo /done
  echo rain
} | timeout 30 "$PROGRAM" --scraps 0 > out || fail "ruling out one long scrap was too slow"
grep -q 'nothing that will join up' out || fail "a scrap was joined to itself"
