#!/bin/sh
# Runs the built program, $PROGRAM, night after night on real files, and on a cart of 100,000 scraps.
set -eu

fail() { echo "$1"; exit 1; }
numbered() { grep -E '^ +[0-9]+  ' "$1"; }

umask 022
: > empty.cart
for cart in missing.cart empty.cart; do
  "$PROGRAM" --cart $cart < /dev/null > out
  ls -l $cart | grep -q '^-rw-------' || fail "others can read $cart"
done

# The same litter and the same words, for a week.
for _ in $(seq 7); do
  printf '%s\n' 'I got soaked in the rain.' 'My cat died.' | "$PROGRAM" --cart week.cart --seed 1
done > out
numbered out > heard
[ "$(wc -l < heard)" -ge 20 ] || fail "too few lines in a week"
cut -c7- heard | tr -d '.,:;!?' |
  awk '{ for (i = 3; i <= NF; i++) print tolower($(i-2) " " $(i-1) " " $i) }' > stretches
[ -z "$(sort stretches | uniq -d)" ] || fail "three words in a row were said twice in a week"
echo /poems | "$PROGRAM" --cart week.cart > out
numbered out | cmp -s - heard || fail "/poems isn't what was heard"

# He's killed while he waits for the next line. Until then, nobody else can have his cart.
mkfifo typed
"$PROGRAM" --cart killed.cart --seed 1 < typed > out &
sweeper=$!
exec 3> typed
echo rain >&3
for _ in $(seq 300); do grep -q 'of yours picked up' out && break; sleep 0.1; done
ln -s killed.cart link.cart
status=0
"$PROGRAM" --cart link.cart < /dev/null > second 2> reason || status=$?
kill -9 $sweeper
wait $sweeper 2> /dev/null || true
exec 3>&-
[ $status = 1 ] && [ ! -s second ] && grep -q 'link.cart.*another run' reason ||
  fail "two runs had one cart"
numbered out > heard
echo /poems | "$PROGRAM" --cart killed.cart > out
numbered out | cmp -s - heard || fail "a line was lost when he was killed"

# Rewriting the whole of this cart for each of 1,000 answers would take minutes.
awk 'BEGIN { for (i = 0; i < 50000; i++) print "I left box" i " in the rain last week.\n" }' > diary.txt
"$PROGRAM" --cart large.cart --scraps 50000 --tip diary.txt < /dev/null > out
timeout 10 "$PROGRAM" --cart large.cart --scraps 0 --tip diary.txt < /dev/null > out ||
  fail "a large cart was slow to open"
grep -q 'with 100,000 scraps' out || fail "a large cart didn't come back as it was"
seq 1000 | sed 's|^|/paste scrap |' | timeout 50 "$PROGRAM" --cart large.cart --scraps 0 > out ||
  fail "a large cart was slow to keep"
grep -q 'wheels 101,000 scraps' out || fail "a large cart didn't take more"
printf '%s\n' '/fix scrap rag' '/fix rain snow' |
  timeout 10 "$PROGRAM" --cart large.cart --scraps 0 > out || fail "a large cart was slow to fix"
grep -qF '(1000 fixed, 101000 in the cart)' out && grep -qF '(0 fixed, 101000 in the cart)' out ||
  fail "the wrong scraps of a large cart were fixed"
echo /cart | "$PROGRAM" --cart large.cart --scraps 0 > out
[ "$(grep -c 'pasted in: rag ' out)" = 1000 ] || fail "a large cart lost a fix"

# A fix leaves two words touching in each of these, so the next night rereads and saves them all.
awk 'BEGIN {
  print "/paste"
  for (i = 0; i < 100000; i++) print "I left box" i " at 4,teh in the rain last week.\n"
  print "/done\n/fix teh 5"
}' | "$PROGRAM" --cart reread.cart --scraps 0 > out
echo '/fix 4,5 noon' | timeout 10 "$PROGRAM" --cart reread.cart --scraps 0 > out ||
  fail "a large cart was slow to reread"
grep -qF '(100000 fixed, 100000 in the cart)' out || fail "a large cart wasn't all reread"
