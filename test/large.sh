#!/bin/sh
# Gives the built program, $PROGRAM, one of everything that it can sense, and some very long lines.
set -eu

for size in tiny small medium large huge; do
  for shine in dull glossy shiny sparkling; do
    for texture in smooth ridged rough spiky soft fuzzy sticky; do
      for location in sofa kitchen hallway bedroom bathroom desk; do
        echo "drop thing: $size $shine $texture $location"
      done
    done
  done
done > visit
printf 'tour\ngalleries\ncatalog\ndoubts\nwhy 840\nlabel 1\n' >> visit
"$PROGRAM" < visit > out
grep -q '^The collection stands at 840 pieces' out
test "$(grep -c '^  #[0-9]* "thing", Gallery' out)" = 840

awk 'BEGIN { printf "drop"; for (i = 0; i < 100000; i++) printf " and"; print " sock" }' > visit
timeout 60 "$PROGRAM" < visit > out
grep -q 'Somber Stranglers' out

awk 'BEGIN { printf "drop sock:"; for (i = 0; i < 1000000; i++) printf " tiny"; print "" }' > visit
timeout 60 "$PROGRAM" < visit > out
grep -q 'Somber Whispers' out

awk 'BEGIN { printf "drop"; for (i = 0; i < 200000; i++) printf " big,"; print " tiny sock" }' > visit
timeout 60 "$PROGRAM" < visit > out
grep -q 'Somber Whispers' out
