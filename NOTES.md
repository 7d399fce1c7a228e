# Notes

## Open questions about the spec
- **Is a pattern any cycle, or only one that never repeats a state?** Here it's any cycle, since that's what trying every throw sequence finds. `--prime` keeps just those that never repeat a state.
- **Where may a transition start and end?** Here it may leave the first trick on any beat and join the second on any beat, so two tricks that share a state need no throws between them.
- **Does "in seconds" cover `--top` at any period?** Here it doesn't. The answer is always exact, so `find 3 9 -p 30 --prime --top 5` takes 8 s, and longer periods far more. The alternative is to stop at a time limit, and print the best so far with a warning.
- **Should `find --show` play what it can, if `--avoid` leaves no way between two of its tricks?** Here it prints the list and exits with 1, as `find 3 5 --avoid 024 --show` does. The alternative is to leave such tricks out of the show.

## Rules that must always hold
1. Two balls never land on the same beat.
2. No ball appears or vanishes, in a pattern, in a transition or on the screen.
3. Each pattern is listed once, whichever beat it starts on, and none is missed.
4. A transition really leads from one trick into the other, and no shorter one does.
5. No throw is higher than I allowed, or one that I asked to avoid.
6. A million states, or tens of thousands of patterns, take seconds at most, and a state costs only a few bytes.

## Other rules
- A pattern that only repeats a shorter one, such as 5151, isn't listed. `link` and `show` accept one.
- HEIGHT is a ceiling, so a pattern needn't reach it. It's at most 35, where the notation ends, and at least the number of balls, which may be 0.
- A pattern is listed from its lowest state (the one whose last landing is soonest, and so on back). If it's there more than once, the reading that comes last in a dictionary is used.
- The score is 10 for each different throw other than 0 and 2, less 4 for each beat, 6 for each 0 or 2, and 2 for each step that the highest throw is above the number of balls. Of patterns that tie, the shorter comes first.
- In `link` and `show`, `--avoid` is about the transitions, so the patterns themselves may have those throws.
- `show` goes from its last trick back to its first, and refuses to start if any of its transitions is impossible. Each trick lasts at least 18 beats, and at least twice its highest throw.
- `find --show` has the best 5 patterns, unless there's a `--top`.
- If `--avoid` is given more than once, all of its throws are avoided. For any other option, the last one counts.
- Throws may be typed in capitals.
