# Notes

## Open questions about the spec
- **Should `find 4 4 --sync` list only one pattern?** The ticket says that only the plain pattern is possible if no throw is below the number of balls, or none is above it. But if both `4` and `4x` are allowed, `(4,4)` and `(4x,4x)` can be mixed without end, and rule 3 forbids missing those. So they're still listed, unless there's a `--prime`.

## Rules that must always hold
These hold for usual and synchronous patterns alike.
1. Two balls never land on the same beat, or in a synchronous pattern, in the same hand on the same beat.
2. No ball appears or vanishes, in a pattern, in a transition or on the screen.
3. Each pattern is listed once, whichever beat it starts on, and none is missed. For a synchronous one, that's whichever pair or hand it starts on.
4. A transition really leads from one trick into the other, and no shorter one does.
5. No throw is higher than I allowed, or one that I asked to avoid.
6. A million states, or tens of thousands of patterns, take seconds at most, and a state costs only a few bytes.
7. Every trick that I typed is in the routine of `link --routine N`, in my order, and gets its N whole rounds.

## Other rules
- A pattern is any cycle, even one that repeats a state.
- A transition may leave the first trick on any beat and join the second on any beat, so two tricks that share a state need no throws between them.
- `--top` is always exact, and has no time limit.
- The period has no upper limit, beyond fitting in 2^56.
- If `--avoid` leaves no way between two of its tricks, `find --show` prints the list and exits with 1.
- A pattern that only repeats a shorter one, such as 5151, isn't listed. `link` and `show` accept one.
- HEIGHT is a ceiling, so a pattern needn't reach it. It's at most 35, where the notation ends, and at least the number of balls, which may be 0.
- A pattern is listed from its lowest state (the one whose last landing is soonest, and so on back). If it's there more than once, the reading that comes last in a dictionary is used.
- The score is 10 for each different throw other than 0 and 2, less 4 for each beat, 6 for each 0 or 2, and 2 for each step that the highest throw is above the number of balls. Of patterns that tie, the shorter comes first.
- In `link` and `show`, `--avoid` is about the transitions, so the patterns themselves may have those throws.
- `show` goes from its last trick back to its first, and refuses to start if any of its transitions is impossible. Each trick lasts at least 18 beats, and at least twice its highest throw, and gets the same part of a round as in a written routine.
- The line of `link --routine` has its count in plain digits, as in `(1000 throws)`. It isn't shortened if it repeats itself, and a trick that's typed twice gets its rounds twice, even as the first and the last.
- `find --show` has the best 5 patterns, unless there's a `--top`.
- If `--avoid` is given more than once, all of its throws are avoided. For any other option, the last one counts.
- Throws may be typed in capitals.

### Synchronous patterns
- A text that begins with `(` is read as a synchronous pattern. An odd throw, `0x`, a malformed pair or a pattern that can't be juggled is refused with exit 2 and the reason. Patterns are always printed in full, in lower case.
- A state is the beats and hands on which balls will land, before a pair. `--prime` tells the hands apart, so the box is prime.
- A mere repeat, such as `(4,4)(4,4)`, isn't listed. The box isn't a repeat.
- Of a pattern's starting pairs, in both mirror images, the list uses one whose state is lowest by beats alone, and of those the greatest. Throws are compared as they're written: the higher is greater, and at equal heights the crossing one.
- A pattern is `ground` if, in one of its states, the balls land as soon as they can, two on each pair's beat, with an odd one last in either hand.
- In the score, `4` and `4x` are different throws of one height, and `2x` isn't a rest. Of patterns that tie, the shorter comes first, and then the greater. `--top N` is the first N lines of that list, and `--unranked` has the shorter first, and then the greater.
- The list pads a pattern to 28 characters.
- An odd HEIGHT or `--height` allows the even throws below it. So `find 5 5 --sync` has no patterns, and exits with 1.
- A transition is made of whole pairs, and may leave and join at any pair. Its count is of throws.
- In `--avoid`, an odd throw changes nothing. An `x` that isn't straight after an even throw above 0, in the same `--avoid`, is the odd throw 33. So `--avoid 0x` avoids 0.
- In the picture, the left hand is on the left, and a `2` is held.
