# Reviews

## 2027-01-06, at 045b1ee
I found one bug, which is a stall. I saw no wrong answer and no panic.

### Bug: `find` takes minutes when `--avoid` leaves no throw below the number of balls
A pattern's throws average its number of balls. So if every allowed throw is higher, there's no pattern, and if the lowest equals it, there's just the plain one. That should take seconds at most (SPEC.md, and rule 6 of NOTES.md). README.md recommends `--prime` with the period 1-1000, and warns of slowness only for `--top`.

| Input | Right answer | What it did |
|-|-|-|
| `find 9 20 --avoid 012345678 --prime -p 1-1000` | the one pattern `9` | nothing in 180 s |
| the same with `-p 1-30` | the one pattern `9` | nothing in 120 s |
| `find 9 20 --avoid 0123456789 --prime -p 1-1000` | no such pattern, exit 1 | nothing in 120 s |
| `find 7 18 --avoid 01234567 --prime -p 1-1000`, with only 31,824 states | no such pattern, exit 1 | that, after 98 s |

The like synchronous request, `find 9 20 --avoid 022x44x66x88x --prime -p 1-1000 --sync`, answers in 0.01 s.

It's also slow, without `--prime`, when no throw is *above* the number of balls. `find 10 35 -p 1-35 --avoid bcdefghijklmnopqrstuvwxyz` takes 20 s to print its one pattern, `a`.

All times here are with up to four commands running at once, on four cores.

### For the owner to decide
- **Should `--top` warn, or give up, when it's slow?** README.md says that it can be, with some avoided throws. That reaches ordinary periods, and it prints nothing meanwhile.
  - `find 9 19 --avoid 28g -p 1-20 --top 10` takes 8 s, against 0.01 s with nothing avoided.
  - `find 9 17 --avoid 0cg -p 15 --top 5` takes 12 s, and `find 5 20 -p 24 --avoid 024af --top 10` takes 31 s.
  - `find 1 3 -p 100 --avoid 1 --top 1` printed nothing in 120 s, though it has just three states.
- **Are slow synchronous `--prime` lists acceptable?** README.md doesn't mention them. `find 7 18 --sync --avoid 022x44x688xaaxccxeg --prime -p 1-1000 --unranked` takes 20 s for 4 patterns.
- **A routine's part of a round** (the open questions in NOTES.md) departs from the ticket, but every routine that I tried could be juggled. If a trick is typed as a repeat, that part can be longer than it need be. `link 3 51 441441 --routine 1` gives `3 4 51 41441 441441`, where `41` would do.

### What I tried
- About 17,000 random rounds against a separate model that follows balls from hand to hand, for usual and synchronous patterns, with avoided throws:
  - The ranked list, `--unranked`, `--top` and `--prime`, up to height 8 and period 8, with their scores, order and *ground* or *excited*.
  - `link --routine` with 2 to 4 tricks and up to 100 rounds, impossible transitions included. Also `map`, and the exit code of `show`. These went up to height 10.
- About 36,000 larger `find` requests, looking only for panics and stalls.
- 0 and 35 balls, malformed patterns, the edges of `--routine` and `--top`, tricks of 100,000 throws, and links with a few scattered throws at height 35.
- `show` in a terminal, with every key, while resizing it from 0 by 0 to 500 by 200. It quit cleanly each time. I didn't judge the picture.
