# Notes

## Open questions
- **What carries the "disruptive" mark?** SPEC.md says "changes", so it's a publish, and not a setting or a rule.
- **Does a level outlast a lost connection?** It does if the game comes back with `resume`, and says what it has. A plain `subscribe` means that the level is over, so it gets the published values, including any that were waiting.
- **Who does a preview count?** Only connected players, since the broker keeps nothing about the others.
- **Who may connect?** SPEC.md gives a game only a player number and traits, so games aren't signed in, and their word is taken for both. Designers need a token.
- **Which rule wins when two give a player the same setting?** The one that was created later, whatever its kind.

## What must always hold
1. Raising a rollout's percentage never removes a player who was already included.
2. No player is in two experiments from the same exclusive group.
3. A player with unchanged traits gets the same values after reconnecting, unless the rules changed.
4. A game is sent every setting whose value changed for its player, and no other.
5. A disruptive change doesn't reach a player in the middle of a level, and does when they finish.
6. A preview counts the players that publishing would affect, and changes nothing for them.
7. Only a designer can change the rules, and a confirmed publish is never lost or half applied.

## Other rules
- A publish touches a setting if it changes its default, a value that a rule gives it, or who such a rule reaches or wins over. A disruptive one holds that setting for everyone who is in a level, even those whose own value it didn't change.
- A level during which there's been a disruptive publish also holds the settings of any experiment that started or grew during it. Otherwise a player could have values from two experiments of one group.
- New traits take effect at once, even in a level, except on settings that are held.
- A player who lacks a trait meets no condition on it, not even `!=`. A trait that isn't a whole number meets no comparison.
- Values are compared as text, so `30` and `030` differ.
- A rule that's written again keeps its place in the order. One that's removed and then written again goes last, and if it's an experiment, may get other buckets.
- Changing an experiment's group, or the number or order of its arms, reassigns its players.
- Experiments in a group never share a bucket, even if their segments don't overlap.
- A player may connect from several devices. Each has its own traits and level, and a preview counts the player once.
- `start` in a level is refused, and `finish` between levels does nothing.
- `resume` takes up to 512 values, and is refused for a version that hasn't been published.
- A game may stay silent for any time. A designer is disconnected after an hour of silence, and a caller who sends no first line after a minute.
