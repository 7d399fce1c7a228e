# Notes

## Rules that must always hold
These hold for usual and synchronous patterns alike.
1. Two balls never land on the same beat, or in a synchronous pattern, in the same hand on the same beat.
2. No ball appears or vanishes, in a pattern, in a transition or on the screen.
3. Each pattern is listed once, whichever beat it starts on, and none is missed. For a synchronous one, that's whichever pair or hand it starts on.
4. A transition really leads from one trick into the other, and no shorter one does.
5. No throw is higher than I allowed, or one that I asked to avoid.
6. A million states, or tens of thousands of patterns, take seconds at most, and a state costs only a few bytes.
7. Every trick that I typed is in the routine of `link --routine N`, in my order, and gets its N whole rounds.

## Other rules
These are the ones that neither SPEC.md nor README.md gives.

### What you type
- Throws may be typed in capitals. Patterns are always printed in full, in lower case.
- HEIGHT is a ceiling, so a pattern needn't reach it. It's at most 35, and at least the number of balls, which may be 0. In a synchronous request, an odd HEIGHT or `--height` allows the even throws below it, so `find 5 5 --sync` has no patterns, and exits with 1.
- A period can be anything up to 2^56.
- If any option but `--avoid` is given more than once, the last one counts.
- A text that begins with `(` is read as a synchronous pattern. An odd throw, `0x`, a malformed pair or a pattern that can't be juggled is refused with the reason.
- In a synchronous `--avoid`, an odd throw changes nothing. An `x` that isn't straight after an even throw above 0, in the same `--avoid`, is the odd throw 33. So `--avoid 0x` avoids 0.

### Lists
- A pattern is any cycle, even one that repeats a state. But one that only repeats a shorter pattern, such as `5151` or `(4,4)(4,4)`, isn't listed, though `link` and `show` accept it. The box isn't such a repeat.
- A synchronous state is the beats and hands on which balls will land, before a pair. `--prime` tells the hands apart, so the box is prime.
- Of two patterns, the *greater* is the one that comes later in a dictionary. Throws are compared as they're written: the higher is greater, and at equal heights the crossing one.
- A pattern is listed from its lowest state, which is the one whose last landing is soonest, and so on back. If several readings start that low, the greatest is used. A synchronous pattern's readings start on any pair of either mirror image, and their states are compared by beats alone.
- A synchronous pattern is `ground` if, in one of its states, the balls land as soon as they can, two on each pair's beat, with an odd one last in either hand.
- The score is 10 for each different throw other than 0 and 2, less 4 for each beat, 6 for each 0 or 2, and 2 for each step that the highest throw is above the number of balls. `4` and `4x` are different throws of one height, and `2x` isn't a rest.
- Of patterns that tie, the shorter comes first, and then, if they're synchronous, the greater. `--unranked` has the whole list in that order.
- `--top N` is always exactly the first N lines of the ranked list, however long that takes.
- The list pads a synchronous pattern to 28 characters.

### Transitions and routines
- In `link` and `show`, `--avoid` is about the transitions, so the patterns themselves may have those throws.
- A transition may leave the first trick and join the second on any beat, or at any pair if they're synchronous. So two tricks that share a state need no throws between them. Its count is always of throws, and not of pairs.
- The line of `link --routine` has its count in plain digits, as in `(1000 throws)`. It isn't shortened if it repeats itself, and a trick that's typed twice gets its rounds twice, even as the first and the last.

### The animation
- `show` goes from its last trick back to its first, and refuses to start if any of its transitions is impossible. Each trick lasts at least 18 beats, and at least twice its highest throw, and gets the same part of a round as in a written routine.
- `find --show` has the best 5 patterns, unless there's a `--top`. If `--avoid` leaves no way between two of them, it prints the list and exits with 1.
- In the picture of a synchronous pattern, the left hand is on the left, and a `2` is held.
