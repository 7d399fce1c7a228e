# Reviews

## 2027-01-07, at 688bb02
I found no new bug. I looked where the two reviews below didn't: at the moving picture, long periods, large maps and memory. The code hasn't changed since them, so their three stalls and six questions are still open.

All times here are with up to four commands running at once, on four cores.

### For the owner to decide
- **Should README.md say that a long period takes more memory?** It says that the whole ranked list takes "a few bytes a pattern". That held with nothing avoided, at 2 to 6 bytes. With a long period and few allowed throws, it's far more, though `--unranked` stays small.
  - `find 3 6 -p 1-42 --avoid 023` takes 2.4 GB for 61 million patterns, or 40 bytes each.
  - `find 1 3 -p 71 --avoid 1` takes 1 GB for 6.6 million, or 160 bytes each, which is twice the size of their text.
- **Should the period have an upper limit?** Like the last review's bug 2, these need a period that no juggler would want, so I don't count them as bugs.
  - `find 3 3 -p 1-100000` takes 90 s to print its one pattern, `3`.
  - `find 0 0 -p 72057594037927936` had taken 13 GB when I stopped it after 10 s.

### What I tried
- **The motion.** I stepped through 81 random shows in a terminal, usual and synchronous, and read 23,000 frames by program. Every ball's color was in every picture. The landings row always moved the right ball to the right beat and hand, and the title named each trick. I also looked at frames of a dozen shows, with 0 to 35 balls.
- **The terminal.** `show` survives Ctrl-Z and `fg`, ends when its terminal closes, and is idle while paused. It also runs with `TERM=dumb`, `NO_COLOR` or `LANG=C`.
- **Long periods with short lists.** About 4,200 usual lists, at periods up to 100, matched an exact count, and had the right scores, best first. 3,500 synchronous requests, at periods from 24 to 120, matched a separate model, ranked and with `--top`. About 1,000 of those had any patterns.
- **Large maps.** 5,000 maps, at heights from 11 to 35 and with up to 400,000 states, matched a plain search line for line.
- **`--top` where README.md gives no warning:** up to 12 balls, nothing avoided, and periods up to 120, or about 22 with `--prime`. Of 180,000 random requests, none panicked or took 4 s.
- **`link` with everyday avoided throws,** such as `012` or all the even ones, between tricks of up to 1,000 throws, looking only for panics and stalls. Of 115,000 requests, none panicked, and 13 took over 5 s. Each of those avoided about half of the throws, at a height near 30, from a trick of 40 throws or more. The four that I let finish took 6 to 7 s.
- **Input and output.** Arguments that aren't UTF-8 or have escape codes, options in odd places, and odd values of `STET_CORES`. A list arrives whole through a pipe that's stalled for 40 s or is non-blocking, and a slow `--unranked` search passes its first line down a pipe at once.

## 2027-01-07, at fa986ab
I found two bugs, both of them stalls. I saw no wrong answer and no panic. The code is the same as at the review below, whose bug is still there: its first input printed nothing in 60 s.

All times here are with up to four commands running at once, on four cores.

### Bug 1: `find --prime -p 1-1000` takes minutes to list a few thousand patterns
README.md says to give the period 1-1000 for all of the prime patterns. SPEC.md and rule 6 of NOTES.md say that tens of thousands of patterns take seconds. With some throws avoided, these much shorter lists take minutes, and none of them has more than 3,003 states. Unlike the earlier review's bug, each allows throws both below and above the number of balls.

| `find … --prime -p 1-1000` | Right answer | What it did | With the period cut to its longest pattern |
|-|-|-|-|
| `6 14 --avoid 0123589a` | 2,094 patterns | those, after 152 s, and 185 s in a second run | 1.6 s, with `-p 1-39` |
| `5 13 --avoid 012459` | 3,587 patterns | those, after 79 s | 0.9 s, with `-p 1-40` |
| `7 13 --avoid 012346c` | 178 patterns | those, after 24 s | 0.1 s, with `-p 1-21` |
| `4 12 --sync --avoid 0266x8aaxc` | 9,231 patterns | those, after 116 s | 1.9 s, with `-p 1-62` |
| `8 14 --sync --avoid 022x44x88xccxe` | 11,730 patterns | nothing in 480 s | 20 s, with `-p 1-32` |

A user can't cut the period like that, since they don't know the longest pattern until they have the list. A separate Python program counted all of the prime cycles, and found the longest, in under 0.4 s for each row. Of about 800 random requests that have at most 40,000 such cycles, 6 took over 8 s.

### Bug 2: `find --top` takes over a minute if the period's upper end is huge
This is a lesser one. There's no way to say "any period", so a user may type a row of nines, and README.md says that `--top` "can take periods that are far too long to list".

- **Input:** `find 3 7 -p 1-999999999 --top 1`
- **Right answer:** `6411531`, at once. It scores 16, and with throws up to 7, no pattern of more than 11 beats can score that much. It takes 6 ms with `-p 1-1000`, and the same row of nines with `--sync` answers at once.
- **What it did:** printed that pattern after 100 s.

### For the owner to decide
The earlier review's three questions are still open.
- **Should `link` say when a higher throw would be shorter?** `link 3 51 --avoid 24` gives 4 throws, and with `--height 6` it gives 2. Both are the shortest within their height, but nothing hints at the second.
- **Should `map` warn before a long search?** With a few scattered throws and tens of millions of states or more, it can be slow, as README.md's figures imply. `map 15 32 --avoid 1234689bcefgijkmnorstuv` has 566 million states, and hadn't finished after 20 s.
- **Should `show` work when its input isn't a terminal,** as under `xargs`? In a terminal, `show 3 < /dev/null` exits with 2, and says "can't use the terminal: the path or the operation is invalid".

### What I tried
- About 17,000 random `find` requests against a separate model, usual and synchronous, at heights up to 35, and with few allowed throws at periods up to 44. Each ran ranked, with `--unranked` and with `--top`. Every answer matched. I stopped 37 after 10 s, all with a height of 30 or more and only two or three throws allowed.
- About 20,000 random `link --routine` requests at heights up to 35. Each transition and routine was juggled in a model, and 40,000 of the transitions, or their absence, were compared with a plain search.
- The ranked list against `--unranked` and `--top`, and on one core against four, for eight long lists of up to 212 million patterns.
- About 24,000 more `find` requests with up to 9 balls, and 1,000 large `map` and `link` requests, looking only for panics and stalls.
- Malformed patterns and options, 0 and 35 balls, a full disk, and `--unranked` cut short by a signal, which kept the lines that it had found.
- `show` and `find --show` in a terminal, with up to 20,000 tricks, ended by q, Escape, Ctrl-C or SIGTERM. Each restored the terminal. I read the still pictures of `531` and the box, but didn't watch the motion.

## 2027-01-06, at 045b1ee
I found one bug, which is a stall. I saw no wrong answer and no panic.

### Bug: `find` takes minutes when `--avoid` leaves no throw below the number of balls
A pattern's throws average its number of balls. So if every allowed throw is higher, there's no pattern, and if the lowest equals it, there's just the plain one. That should take seconds at most (SPEC.md, and rule 6 of NOTES.md). README.md recommends `--prime` with the period 1-1000, and warns of slowness only for `--top`.

| Input | Right answer | What it did |
|-|-|-|
| `find 9 20 --avoid 012345678 --prime -p 1-1000` | the one pattern `9` | nothing in 180 s |
| the same with `-p 1-30` | the one pattern `9` | nothing in 120 s |
| `find 9 20 --avoid 0123456789 --prime -p 1-1000` | no such pattern, exit 1 | nothing in 120 s |
| `find 7 18 --avoid 01234567 --prime -p 1-1000`, with only 31,824 states | no such pattern, exit 1 | that, after 98 s |

The like synchronous request, `find 9 20 --avoid 022x44x66x88x --prime -p 1-1000 --sync`, answers in 0.01 s.

It's also slow, without `--prime`, when no throw is *above* the number of balls. `find 10 35 -p 1-35 --avoid bcdefghijklmnopqrstuvwxyz` takes 20 s to print its one pattern, `a`.

All times here are with up to four commands running at once, on four cores.

### For the owner to decide
- **Should `--top` warn, or give up, when it's slow?** README.md says that it can be, with some avoided throws. That reaches ordinary periods, and it prints nothing meanwhile.
  - `find 9 19 --avoid 28g -p 1-20 --top 10` takes 8 s, against 0.01 s with nothing avoided.
  - `find 9 17 --avoid 0cg -p 15 --top 5` takes 12 s, and `find 5 20 -p 24 --avoid 024af --top 10` takes 31 s.
  - `find 1 3 -p 100 --avoid 1 --top 1` printed nothing in 120 s, though it has just three states.
- **Are slow synchronous `--prime` lists acceptable?** README.md doesn't mention them. `find 7 18 --sync --avoid 022x44x688xaaxccxeg --prime -p 1-1000 --unranked` takes 20 s for 4 patterns.
- **A routine's part of a round** (the open questions in NOTES.md) departs from the ticket, but every routine that I tried could be juggled. If a trick is typed as a repeat, that part can be longer than it need be. `link 3 51 441441 --routine 1` gives `3 4 51 41441 441441`, where `41` would do.

### What I tried
- About 17,000 random rounds against a separate model that follows balls from hand to hand, for usual and synchronous patterns, with avoided throws:
  - The ranked list, `--unranked`, `--top` and `--prime`, up to height 8 and period 8, with their scores, order and *ground* or *excited*.
  - `link --routine` with 2 to 4 tricks and up to 100 rounds, impossible transitions included. Also `map`, and the exit code of `show`. These went up to height 10.
- About 36,000 larger `find` requests, looking only for panics and stalls.
- 0 and 35 balls, malformed patterns, the edges of `--routine` and `--top`, tricks of 100,000 throws, and links with a few scattered throws at height 35.
- `show` in a terminal, with every key, while resizing it from 0 by 0 to 500 by 200. It quit cleanly each time. I didn't judge the picture.
