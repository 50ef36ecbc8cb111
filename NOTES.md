# Notes

## Open questions
1. **Should strangers be able to fill the broker?** Games aren't signed in and may stay silent for ever, so one caller behind the proxy can take every game's place, and real players get `bye full`. Designers still get in. The alternatives are a limit for each address at the proxy, or tokens for games.
2. **Is "no two experiments of a group" about a player or a device?** It's kept for each device. A phone in a level can hold a removed experiment's values while the same player's tablet gets those of the next one. To prevent that, the tablet would have to wait for the phone.
3. **May a level mix two arms of one experiment?** If a level holds one of an experiment's settings, and an ordinary publish reorders its arms or changes their number, the game keeps that setting from its old arm and gets the others from its new one. The alternative is to hold them all, as for a new experiment.
4. **Should a preview count what levels are holding?** It doesn't. If a draft takes back a disruptive change, the players who are still waiting for that change count as affected, though they'll be sent nothing. To be exact, the roster would need each game's values.
5. **Should `level=>10` be refused?** It's read as "level is the text `>10`", so that slip for `>=` gives a segment with nobody in it, and no error. Refusing it would rule out choices that begin with `<` or `>`.
6. **Is 512 values enough for `resume`?** A level keeps the settings that were disruptively removed during it, so a game can have more if over 256 were. It's then refused, and has to `subscribe`, which ends its level. A higher limit costs memory for each connection.
7. **Should an edit to a rule at 0% hold its settings?** Published as disruptive, it does, so later changes to them wait for levels to end although the edit reached nobody. The alternative is to ignore a rule that's at 0% before and after.
8. **Are pauses acceptable with the largest rules?** With 10,000 games, a publish then holds up every reply, including its own `ok`, for 7 to 14 s. The alternative is to send pushes in batches between replies, so that they arrive a little later.

## What must always hold
1. From one published version to the next, raising the percentage of a rollout or an experiment never removes a player who was included, whatever percentages the draft tried on the way.
2. No player is in two experiments from the same exclusive group.
3. A player with unchanged traits gets the same values after reconnecting, unless the rules changed.
4. A game is sent every setting whose value changed for its player, and no other.
5. A disruptive change doesn't reach a player in the middle of a level, and does when they finish.
6. A preview counts the players that publishing would affect, and changes nothing for them.
7. Only a designer can change the rules, and a confirmed publish is never lost or half applied.

## Other rules
- "Disruptive" marks a publish, and not a setting or a rule.
- A level outlasts a lost connection if the game comes back with `resume`, and says what it has. A plain `subscribe` means that the level is over, so it gets the published values, including any that were waiting.
- A preview counts only connected players. It compares what the published rules and the draft give them, and ignores what their levels are holding.
- Games aren't signed in, and their word is taken for their number and traits. Designers need a token.
- When two rules give a player the same setting, the one that was created later wins, whatever its kind.
- A publish touches a setting if it changes its default, a value that a rule gives it, or who such a rule reaches or wins over. A disruptive one holds that setting for everyone who is in a level, even those whose own value it didn't change.
- Who a rule reaches is judged by its segment's list of conditions, its group, its buckets in any order, and its number of arms. So an edit to a rule at 0% can touch its settings too. A rule that moves past another touches all of its own settings.
- A level during which there's been a disruptive publish also holds the settings that were newly tested during it: all those of an experiment that started, was removed and written again, or got new buckets, and any that an experiment gained. Otherwise a player could have values from two experiments of one group.
- New traits take effect at once, even in a level, except on settings that are held.
- A player who lacks a trait meets no condition on it, not even `!=`. A trait that isn't a whole number meets no comparison.
- Values are compared as text, so `30` and `030` differ.
- A rule that's written again keeps its place in the order. One that's removed and then written again goes last, and if it's an experiment, may get other buckets.
- Publishing an experiment in another group, or with another number or order of arms, reassigns its players.
- An experiment that ends a draft in its published group gets its published buckets back, even if its segment has changed or the draft tried it as a rollout.
- Experiments in a group never share a bucket, even if their segments don't overlap.
- A player may connect from several devices. Each has its own traits and level, and a preview counts the player once.
- `start` in a level is refused, and `finish` between levels does nothing.
- `resume` takes up to 512 values, and is refused for a version that hasn't been published.
- A game may stay silent for any time. A designer is disconnected after an hour of silence, and a caller who sends no first line after a minute.
