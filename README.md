# juggle

`juggle` is a terminal tool for jugglers who have run out of tricks. It invents patterns for the number of balls and the height that you choose, finds the shortest way from one pattern into another, and animates them.

Build it from the top of this project, and put it on your PATH:

    stet build -o tmp/juggle
    export PATH="$PWD/tmp:$PATH"

Patterns are in siteswap notation. The hands take turns, and each character says how many beats it is until that ball is thrown again: 0 to 9, and then a to z for 10 to 35. So `3` is the cascade and `51` is the shower. A juggler's *state* is the beats on which balls will land, such as `xx-x-`. The cascade's, `xxx--`, is the *ground* state.

## Find new tricks

    $ juggle find 3 7 --top 3
    531          ground    14
    64113        ground    14
    63141        ground    14

Those are the best patterns for 3 balls with no throw above 7. A ground pattern can be started straight from the cascade, and an excited one needs a transition. The last column is a score, which rewards different heights, and counts against length, rests and very high throws.

| Option | What it does |
|-|-|
| `--period 3-7` | Sets how many throws a pattern has. It's 1-5 by default. With `--top`, 1-999999999 will do for any period. |
| `--avoid 012` | Does without those throws. You can give it more than once, and the other commands take it too. |
| `--prime` | Keeps only the patterns that never repeat a state, and so aren't made of shorter ones. For all of them, give a period such as 1-1000. |
| `--sync` | Lists synchronous patterns in place of the usual ones. See below. |
| `--show` | Animates the list as one routine. |
| `--unranked` | Prints each pattern as it's found. Their number grows exponentially with the period, so use this for a list that wouldn't fit in memory. The exception is `--prime`, which may hold about 32 MB of patterns before it prints them. |

## Get into them, and out again

    $ juggle link 3 51 3
    3 [4] 51  (1 throw)
    51 [2] 3  (1 throw)
    $ juggle link 3 51 --avoid 4
    3 [52] 51  (2 throws)

Finish the pattern on the left as it's written, make the throws in brackets, and begin the one on the right. `--height N` allows throws higher than the patterns' own.

## Write out a routine

    $ juggle link 3 51 --routine 2
    3 [4] 51  (1 throw)
    51 [2] 3  (1 throw)
    routine: 33451512  (8 throws)

`--routine N` also links the last trick back to the first, and then prints the whole routine on one line. That has each trick N times round, for N from 1 to 100, and after each the transition out of it. The line is itself a pattern, so you can repeat it, or give it to `show`. A synchronous one is written in pairs. If any transition is impossible, there's no such line.

A trick may be joined on one beat and left on another. Then it also gets the part of a round between the two, or balls would collide:

    $ juggle link 3 51 441 --routine 1
    3 [4] 51  (1 throw)
    51 [] 414  (0 throws)
    441 [] 3  (0 throws)
    routine: 345141441  (9 throws)

That's `3 4 51 41 441`. The part is the fewest throws that take the trick from how it's written where it's joined to how it's written where it's left. So `441441` would get just `41` too, though each of its whole rounds has all six throws. The line always begins as the first line does, so if the first trick needs such a part, it comes at the very end.

## Watch them

    juggle show 3 51 441 531
    juggle find 5 9 --avoid 02 --show

Each trick plays for a while and leads into the next. Space pauses, the right arrow steps, up and down change the tempo, and q quits. If the output isn't a terminal, you get one still picture. So you do if the input isn't, as in `echo 531 441 | xargs juggle show`.

## Throw with both hands at once
A *synchronous* pattern is made of pairs, `(left,right)`, each of which takes two beats. Its throws are even, from 0 to y, and come back to the same hand unless they have an `x`. A final `*` repeats everything with the hands swapped, so `(4,2x)*` is the box, `(4,2x)(2x,4)`. Put quotes around one, for the shell.

    $ juggle find 3 4 --sync --top 4
    (4x,2x)                      ground    10
    (4x,2x)(2,4)                 ground     6
    (4x,2)(4,2x)                 ground     6
    (4,2x)(2x,4)                 ground     2
    $ juggle link '(4,2x)*' '(4x,2x)' '(2x,4x)' --avoid 2
    (4,2x)(2x,4) [] (4x,2x)  (0 throws)
    (4x,2x) [(4,2x)] (2x,4x)  (2 throws)
    $ juggle show '(4,2x)*' '(4x,2x)'

- `find --sync` takes all of `find`'s options. The period still counts throws, so it has to be even. A pattern and its mirror image are listed as one trick.
- `link` and `show` keep the hands as you type them, so reversing a shower needs a transition.
- `--avoid 2x` avoids the crossing throw, and `--avoid 2` the plain one. In a usual request, `x` is still 33.
- **Synchronous and usual patterns can't be mixed** in one `link` or `show`, which refuses them with exit 2. `map` is only for usual patterns.

## Survey the states

    $ juggle map 3 5
    throws         states  the lowest of them
         0              1  xxx--
         1              2  xx-x-
         2              3  x-xx-
         3              4  -xxx-
    10 of 10 states can be reached from the ground state

Every command exits with 1 if there's no such pattern or transition, and with 2 if the request is wrong.

## Time and memory
These are on four cores, with the output going to a file. It takes most of a millisecond, and 1.8 MB, to start the program.

| Command | Size | Time | Memory |
|-|-|-|-|
| `juggle find 5 11 --period 1-11` | 4.2 million patterns, in 110 MB of text | 33 ms | 15 MB |
| `juggle find 5 11 --period 1-12 --top 20` | | 1 ms | 2 MB |
| `juggle find 6 14 --avoid 0123589a --prime --period 1-1000` | 2,094 patterns | 5 ms | 3 MB |
| `juggle map 17 35` | the largest graph, with 4.5 billion states | 1 ms | 2 MB |
| `juggle link h x1 --height 35 --avoid i` | the same graph | 1 ms | 2 MB |
| `juggle map 13 26`, with only the throws 0, g and p | 10 million states, searched one by one | 0.3 s | 11 MB |
| `juggle find 5 10 --sync --period 1-10` | 360,000 patterns, in 16 MB of text | 0.5 s | 7 MB |
| `juggle find 5 10 --sync --period 1-12 --top 20` | | 1 ms | 2 MB |
| `juggle link '(i,g)' '(wx,2x)' --height 34 --avoid ix` | 2.3 billion states | 2 ms | 2 MB |
| `juggle link '(e,c)' '(ox,2x)' --height 26`, with only the throws 2, 4x and qx | 10 million states, searched one by one | 0.4 s | 25 MB |

- **The whole ranked list** is kept as the patterns' first and last halves, which many of them share, and a byte for each one's score. With a short period and most throws allowed, that comes to a few bytes a pattern, or some tens with `--prime`, where nothing is shared. A long period with few allowed throws takes far more: `find 1 3 -p 71 --avoid 1` takes 1 GB for 6.6 million patterns, so use `--unranked` for such a list. It uses every core, unless you set `STET_CORES`. A synchronous list takes a byte for each throw, and uses one core.
- **`--prime`** first tries one search for every period at once, and keeps what that finds in memory, even with `--unranked`. So if there are only tens of thousands of prime patterns in all, the whole list takes about a second at most. It gives up beyond about 32 MB of patterns, which is some hundreds of thousands, and sooner for a short period or a small `--top`. Then each period is searched in turn, which can take much longer for each pattern.
- **`--top`** searches only where a better pattern could still be, so it can take periods that are far too long to list. It can still be very slow where a high score looks possible, but few patterns or none have it. That's common with `--prime` from about period 25, and happens now and then with 13 balls or more, or with some avoided throws. With `--sync`, it's also common for 16 balls or more, from about period 24.
- **`map` and `link`** throw from a whole set of states at once. If only a few scattered throws are allowed, the sets grow too irregular for that, and the search goes a state at a time. That takes 1.25 bytes for each state, or 2.25 for synchronous patterns, and a few MB besides. `link` first works out a shortest transition directly, and searches only if that has a throw that isn't allowed.

## What's proved, and what's only tested
The program is written in Stet, whose compiler proves the claims in the code for every input. So what's proved holds for any balls, height, period and avoided throws. A test tries only some of them.

**These are proved:**
- **Throws.** No sequence of throws that the program accepts puts two balls on one beat, or gains or loses a ball.
- **Usual patterns.** Every pattern in a list can be juggled over and over, and has the balls, period and throws that you asked for. With `--prime`, it never repeats a state. No pattern is listed twice, even from another beat, and a mere repeat such as `5151` isn't listed.
- **Nothing usual is missed.** The ranked list and `--unranked` have every usual pattern. `--top` puts the best first, and only leaves one out if the list is full of others that score at least as much.
- **Synchronous patterns.** Each one that a search finds has the balls, period and throws that you asked for.
- **Transitions.** A transition leads from the one pattern into the other, with no throw that's avoided or above the height, and in whole pairs if it's synchronous. No such way is shorter, and the search only says that there's no way if there is none. The height is your patterns' highest throw unless you give `--height`, so raising it may find a shorter way, or one where there was none.
- **Written routines.** Given its transitions, a routine has every trick in order, each with its N whole rounds and then the transition out of it. Its only other throws are the shortest parts of a round that join them up.

The proofs are about the answers that the searches give. They don't say that a search ends, or that it can't stop with an error.

**These are checked on every call,** so the program stops if one is ever false:
- Each pattern that you type, each synchronous pattern that's listed, and each routine can be juggled, and ends in the state that it began in.
- The ranked list of usual patterns, which several cores write in pieces, is printed in order with no piece missing.

**These are only tested,** mostly by comparing them with slow, plain models that try every throw sequence:
- The program reads what you type, hands it to the right search, and prints the answer.
- The ranked list has the right scores, and so the right order. In any list, patterns that tie are in the right order, and are rightly called *ground* or *excited*.
- A synchronous list has each trick once, misses none, is scored and ordered rightly, and keeps the right ones for `--prime` and `--top`.
- A synchronous pair is rightly kept as two usual throws, which all of the proofs about pairs rely on.
- The map has the right layers, counts and lowest states.
- In the animation, the balls land where the state says, and none jumps or leaves the picture.
- The searches do answer, and in time. Scripts run the built program on a million states and on hundreds of thousands of patterns, and tests count the memory that `map` and `link` use. The memory of the ranked lists was only measured by hand.

## Change the program
`stet prove` checks the proofs, and `stet test --scripts` runs the tests. NOTES.md has the rules that this page doesn't give.

The commands begin in src/main.stet, and src/finder.stet chooses the search for each of `find`'s lists. Each claim is at the top of its function, and the longer proofs are in src/proofs/. A module's tests are beside it, each command's are in src/commands/, and the scripts are in test/.
