#!/bin/sh
# Tries the built program, $PROGRAM, at the sizes that SPEC.md speaks of. Each command has 20
# seconds, though none needs one.
set -e
. "$(dirname "$0")/helpers.sh"

# There are (4^11 - 3^11 - 1) / 11 patterns of 11 throws for 3 balls.
run find 3 35 --period 11 > patterns
expect "patterns" "$(wc -l < patterns)" 365196
expect "different patterns" "$(cut -d ' ' -f 1 patterns | sort -u | wc -l)" 365196

run find 3 5 --prime --period 1-1000 > primes
expect "prime patterns" "$(wc -l < primes)" 26

run find 3 7 --prime --period 1-1000000 > primes
expect "every prime pattern" "$(wc -l < primes)" 29693

# This list would never end, but its first lines come at once.
expect "a stream" "$(run find 3 5 --period 200 --unranked | head -n 1000 | wc -l)" 1000

# This period is far too long to list. The best has all six heights, so it scores 60 - 800 - 8.
expect "a long period" "$(run find 3 7 --period 200 --top 1 | awk '{ print length($1), $3 }')" \
  "200 -748"

# The throws 1 to h would score the most at period 17, if one of them weren't a 2.
expect "a score that's just out of reach" "$(run find 9 20 -p 1-20 --top 1)" \
  "ighdbf841131eca7569 ground    76"

# No period is much harder than its neighbors.
for balls in $(seq 3 13); do
  for height in $((2 * balls - 1)) 35; do
    for period in $(seq 5 30); do
      for avoid in "" 2 02; do
        request="find $balls $height -p $period --avoid=$avoid --top 1"
        expect "$request" "$(run $request | wc -l)" 1
      done
    done
  done
done

run map 11 23 > map
expect "a million states" "$(tail -n 1 map)" \
  "1,352,078 of 1,352,078 states can be reached from the ground state"

finds_nothing "there's no such pattern" find 3 3 --period 2

# Even throws can't add up to 3 times 41.
finds_nothing "there's no such pattern" find 3 9 --period 41 --avoid 13579

# The checksums are of what the first, plain version of the program printed.
same "3396289541 110277622" find 5 11 -p 1-11
same "3063304915 520" find 5 11 -p 1-12 --top 20
same "3575882592 1300" find 7 13 -p 1-12 --prime --avoid 02 --top 50
same "550192883 130" find 3 9 -p 1-18 --prime --top 5
same "3999044051 906" map 14 29
same "1364926101 701" map 9 35 --avoid 012
same "3008913874 62" link c n1 c --height 32 --avoid 02d

# These are of what it printed when the period was cut to that of the longest pattern.
same "3179664131 4868" find 7 13 --avoid 012346c --prime -p 1-1000
same "2815099376 75082" find 6 14 --avoid 0123589a --prime -p 1-1000
same "1984220804 131261" find 5 13 --avoid 012459 --prime -p 1-1000

# These are of what it printed before it knew of the window, or searched every period at once. The
# second has too many prime patterns for that one search.
same "727110142 3641623" find 9 20 --avoid 01234567 -p 1-20
same "2095655043 80962932" find 3 8 --prime -p 1-22
expect "a stream of prime patterns" \
  "$(run find 3 9 --prime -p 1-1000 --unranked | head -n 200000 | wc -l)" 200000

# Only 0, g and p are left, so the sets of states outgrow their room.
same "2337867371 8810" map 13 26 --avoid 123456789abcdefhijklmnoq

finds_nothing "the allowed throws don't lead from b into l1" \
  link b l1 --height 32 --avoid 13579bdfhjlnprtv

# Each trick is about as long as an argument can be. Besides their rounds there's a 4 into the
# shower, and a 41 at the end that leads back to how the first trick was typed.
long() { yes "$1" | head -n "$2" | tr -d '\n'; }
run link "$(long 441 40000)" "$(long 3 120000)" "$(long 51 60000)" --routine 100 > routine
expect "a long routine" "$(tail -n 1 routine | awk '{ print length($2), $3 }')" "36000003 (36000003"

# The ranked list ends quietly when its reader goes away.
expect "a closed pipe" "$(run find 5 11 -p 1-11 2>&1 | head -n 1)" "a8951117463  ground    36"
