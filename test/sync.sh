#!/bin/sh
# Tries the built program, $PROGRAM, on large synchronous requests. Each command has 20 seconds,
# though none needs more than one.
set -e
. "$(dirname "$0")/helpers.sh"

# The checksums are of what a separate program printed, which followed every path from every state.
same "1149009636 14690693" find 5 10 --sync -p 10
same "3883214297 30701044" find 4 8 --sync -p 12
same "74305694 1040" find 4 8 --sync -p 12 --top 20
same "1795117845 260571" find 2 6 --sync -p 1-1000000 --prime
same "1057358156 5063463" find 4 6 --sync -p 1-1000000 --prime

# These are of what the search by periods printed, when it was told the longest.
same "3834089422 1150866" find 4 12 --sync --avoid 0266x8aaxc --prime -p 1-1000
same "1604462880 987469" find 8 14 --sync --avoid 022x44x88xccxe --prime -p 1-1000

# This list would never end, but its first lines come at once.
expect "a stream" "$(run find 3 6 --sync -p 200 --unranked | head -n 1000 | wc -l)" 1000

# The best has all five throws that aren't rests, so it scores 50 - 800 - 6.
expect "a long period" "$(run find 3 6 --sync -p 200 --top 1 | awk '{ print $3 }')" -756

# No period is much harder than its neighbors.
for balls in $(seq 3 13); do
  for height in $((2 * balls - 1)) 35; do
    for period in $(seq 6 2 30); do
      for avoid in "" 2 02; do
        request="find $balls $height --sync -p $period --avoid=$avoid --top 1"
        expect "$request" "$(run $request | wc -l)" 1
      done
    done
  done
done

# Throws of 0, 4 and 8 can't add up to 3 times 102.
for kind in "" --unranked --prime "--top 1"; do
  finds_nothing "there's no such pattern" find 3 8 --sync -p 102 --avoid 22x66x $kind
done

# The largest graph has 2.3 billion states.
run link "(i,g)" "(wx,2x)" --height 34 --avoid ix > way
expect "the largest graph" "$(cut -d ' ' -f 5- way)" "(16 throws)"

# Only 2, 4x and qx are left, so 10 million states are searched one by one.
run link "(e,c)" "(ox,2x)" --height 26 --avoid 02x466x88xaaxccxeexggxiixkkxmmxooxq > way
expect "scattered throws" "$(cut -d ' ' -f 5- way)" "(122 throws)"
