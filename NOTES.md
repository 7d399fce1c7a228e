# Notes

## Open questions about the spec
- **Is a pattern any cycle, or only one that never repeats a state?** Here it's any cycle, since that's what trying every throw sequence finds. `--prime` keeps just those that never repeat a state.
- **Where may a transition start and end?** Here it may leave the first trick on any beat and join the second on any beat, so two tricks that share a state need no throws between them.

## Rules that must always hold
1. Two balls never land on the same beat.
2. No ball appears or vanishes, in a pattern, in a transition or on the screen.
3. Each pattern is listed once, whichever beat it starts on, and none is missed.
4. A transition really leads from one trick into the other, and no shorter one does.
5. No throw is higher than I allowed, or one that I asked to avoid.
6. A million states, or tens of thousands of patterns, take seconds at most, and a state costs only a few bytes.
