#!/bin/sh
# Runs descriptions far larger than a real tool's through each command.
set -e

expect_count() {
  [ "$2" -eq "$3" ] || { echo "expected $3 $1, but got $2"; exit 1; }
}

# 2,000 commands, each with 30 inherited options, 20 of its own, a knot and an example.
awk 'BEGIN {
  print "group big"
  for (i = 0; i < 30; i++) print " option --global" i ": Applies everywhere."
  for (c = 0; c < 2000; c++) {
    print " command c" c ": Does a job."
    for (i = 0; i < 20; i++) print "  option --own" i " VALUE: Sets something."
    for (i = 0; i < 3; i++) print "  exclusive --own" i " --own" i + 1
    print "  example: big c" c " --own1 x --global7"
  }
}' > many
expect_count "usage lines" "$("$PROGRAM" usage many | wc -l)" 4001
expect_count "table rows" "$("$PROGRAM" completions many | wc -l)" 142001
expect_count "listed options" "$("$PROGRAM" screen many c1999 | grep -c '^  --')" 50
expect_count suggestions "$("$PROGRAM" suggest many -- c1999 --own1 x - | wc -l)" 47
"$PROGRAM" bash many > script
bash -n script
"$PROGRAM" pages many --out site
expect_count pages "$(ls site | wc -l)" 2001

# One command with 250 separate knots, and a chain of 100 options that each exclude the next.
awk 'BEGIN {
  print "command tangled"
  for (i = 0; i < 1100; i++) print " option --o" i
  for (i = 0; i < 1099; i++) if (i >= 1000 || i % 4 != 3) print " exclusive --o" i " --o" i + 1
}' > tangled
"$PROGRAM" usage tangled > lines
expect_count "usage lines" "$(wc -l < lines)" 4
expect_count "shown options" "$(grep -o -e '--o[0-9]*' lines | sort -u | wc -l)" 1100
expect_count suggestions "$("$PROGRAM" suggest tangled -- --o1050 - | wc -l)" 1097

# An option with 50,000 old names, beside 50 others.
awk 'BEGIN {
  printf "command renamed\n option --main"
  for (i = 0; i < 50000; i++) printf " --old%d", i
  print " V=a|b"
  for (i = 0; i < 50; i++) print " option --o" i
  print " exclusive --old49999 --o0\n example: renamed --ol a"
}' > renamed
expect_count "old names" "$("$PROGRAM" screen renamed | grep -o -e '--old[0-9]*' | wc -l)" 50000
expect_count suggestions "$("$PROGRAM" suggest renamed -- --old49999=a - | wc -l)" 49
