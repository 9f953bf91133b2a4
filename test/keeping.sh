#!/bin/sh
# Keeps museums with the built program, $PROGRAM, on a real disk and with real locks and signals.
set -eu

# 3,000 finds, of all 840 kinds, are reopened within a second and as they were. Most kinds come
# last, since a drop takes longer the more kinds there are.
awk 'BEGIN {
  split("tiny small medium large huge", size); split("dull glossy shiny sparkling", shine)
  split("smooth ridged rough spiky soft fuzzy sticky", texture)
  split("sofa kitchen hallway bedroom bathroom desk", place)
  for (i = 0; i < 3000; i++) {
    k = i < 2160 ? i % 20 : i - 2160
    print "drop thing " i ":", size[k % 5 + 1], shine[int(k / 5) % 4 + 1],
      texture[int(k / 20) % 7 + 1], place[int(k / 140) + 1]
  }
}' > drops
printf 'drop sock\ntour\ncatalog\ndoubts\n' > later
(cat drops; printf 'save big\nsave other\n'; cat later) | "$PROGRAM" > stayed
timeout 1 "$PROGRAM" big < /dev/null > out
grep -q '^The collection stands at 3,000 pieces' out
"$PROGRAM" big < later > returned
sed -n '/#3001 "sock"/,$p' stayed > expected
test -s expected
sed -n '/#3001 "sock"/,$p' returned | cmp - expected

# A spill is taken back on a later visit, and as quickly.
printf 'tour\ncatalog\ndoubts\n' > look
(cat look; echo 'spill laundry') | "$PROGRAM" big | sed '/#3002 /,$d' | sed 1,4d > expected
test -s expected
echo undo | timeout 1 "$PROGRAM" big | grep -q 'I take back #3002 '
"$PROGRAM" big < look | sed 1,4d | cmp - expected

# A file size limit is one more way for a change not to be kept.
cp big.museum before
(ulimit -f 0; echo 'spill laundry' | "$PROGRAM" big 2>&1) | cat > out
grep -q '^That could not be kept' out
cmp big.museum before

# A running copy holds its museum until it's killed.
mkfifo keys
"$PROGRAM" < keys > out &
first=$!
exec 3> keys
printf 'save coins\ndrop penny\n' >&3
timeout 60 sh -c 'until grep -q penny out; do sleep 0.1; done'
status=0
"$PROGRAM" coins < /dev/null 2> refusal || status=$?
test "$status" = 1
grep -q '"coins". It is in use' refusal
kill -KILL "$first"
wait "$first" || true
echo catalog | "$PROGRAM" coins | grep -qF '#1 "penny"'
