#!/bin/sh
# Plays the built program, $PROGRAM.
set -eu

printf 'drop penny\ndrop kazoo\nhuge\ndull\nfuzzy\nhallway\n' | "$PROGRAM" > out
grep -qF '#2 "kazoo"' out
grep -qF 'Gallery 2' out
