# Notes

## Open questions
There are none.

## What must always hold
1. From one published version to the next, raising the percentage of a rollout or an experiment never removes a player who was included, whatever percentages the draft tried on the way. An experiment that's removed and written again, or that a restore restarts, is a new one. A change to a player's own pins can still take them out.
2. No player is in two experiments from the same exclusive group. While levels hold values, that's kept for each device.
3. A player with unchanged traits gets the same values after reconnecting, unless the rules changed.
4. A game is sent every setting whose value changed for its player, and no other.
5. A disruptive change doesn't reach a player in the middle of a level, and whatever a level held reaches the game when it finishes.
6. A preview counts the players that publishing would affect, and changes nothing for them.
7. Only a designer can change the rules, a publish that's refused changes nothing, and a confirmed one is never lost or half applied.
8. During a level, a game never has values from two arms of one experiment.
9. Once a restored version is published unedited, every player who is between levels has exactly the values that it gave for their number and traits.
10. A confirmed publish is in the history, even after a crash, and what's listed for it never changes while it's kept.
11. Going back never releases what a level is holding, nor gives a level values from two experiments of a group or two arms of an experiment.
12. Between levels, a pinned player has their arm's values, except where a later rule gives them the same setting.
13. Adding or removing a pin never changes what the rules give any other player.
14. A level holds all of an experiment's settings, or none of them.

These hold for one run of versions. Going back to a copy of the data starts another, with the limit that README.md gives.

## Other rules
- "Disruptive" marks a publish, and not a setting or a rule.
- A level outlasts a lost connection if the game comes back with `resume`, and says what it has. A plain `subscribe` means that the level is over, so it gets the published values, including any that were waiting.
- A preview counts only connected players. It compares what the published rules and the draft give them, and ignores what their levels are holding.
- Games aren't signed in, and their word is taken for their number and traits. Designers need a token.
- When two rules give a player the same setting, the one that was created later wins, whatever its kind.
- A publish touches a setting if it changes its default, a value that a rule gives it, or who such a rule reaches or wins over. A disruptive one holds that setting for everyone who is in a level, even those whose own value it didn't change.
- Who a rule reaches is judged by its segment's list of conditions, its group, its buckets in any order, its number of arms, its pins with the places of their arms, and which players of its buckets are pinned elsewhere in its group. So an edit to a rule at 0% touches its settings as it would at any other percentage. A rule that moves past another touches all of its own settings.
- Adding or removing a pin touches all of its experiment's settings, even if the player has that arm anyway, and all those of the experiment in its group that has the player's bucket.
- A level during which there's been a disruptive publish also holds the settings that were newly tested during it: all those of an experiment that started, was removed and written again, was restarted by a restore, got new buckets or changed its list of arm names (their number, their order or any name), and any that an experiment gained. Otherwise a player could have values from two experiments of one group, or from two arms of one experiment.
- All of an experiment's settings are also newly tested when a change of pins brings it a player, or gives one of its players another arm, whatever their traits. That includes a player who comes back to it when their pin elsewhere in the group goes. Like any hold, this applies to every level that has seen a disruptive publish, and not just that player's, so a change of pins may delay settings for other players.
- When a publish makes an experiment stop giving a setting, as by removing it or writing it as a rollout, all the settings that it gave are newly tested. Ramping it down, even to 0%, doesn't do that.
- A level that holds one of an experiment's settings, for any reason, holds every setting that any of its arms gives, even at 0%, whoever the player is. That carries on through experiments that share a setting. Rollouts and targets tie no settings together, and ties add nothing to a preview or to `touched`.
- A level that began under a broker from before rule 14 can still get half of an arm. It holds whole experiments from the first publish after the upgrade, but not one that had already ended or lost a setting.
- A broker from before rule 8 saved no record of a change of arms, so a level that began under it holds nothing extra for one. So a game that missed one, and resumes that level after the upgrade, can still get values from two arms.
- An arm is known by its name. A publish that only changes values in the same arms newly tests nothing but the settings that it adds, unless it also drops one.
- New traits take effect at once, even in a level, except on settings that are held.
- A player who lacks a trait meets no condition on it, not even `!=`. A trait that isn't a whole number meets no comparison.
- A saved segment may have a choice that begins with `<`, `>` or `!`. It's shown, is compared as text and doesn't stop a publish, but its line is refused if it's sent again.
- Values are compared as text, so `30` and `030` differ.
- A rule that's written again keeps its place in the order. One that's removed and then written again goes last, and if it's an experiment, may get other buckets.
- Publishing an experiment in another group, or with another number or order of arms, reassigns its players, apart from those who are pinned.
- An experiment that ends a draft in its published group gets its published buckets back, even if its segment has changed or the draft tried it as a rollout.
- An experiment that a restore restarts keeps the restored version's place in the order. The restart alone touches no setting, so `touched` can be empty though levels count the experiment as new.
- Only a removal or a restart ends an experiment. One that spent some versions in another group, or as a rollout, carries on in a restore if it's back in its group and its buckets begin alike.
- Restoring a rollout over a published experiment of the same name is like writing it again. If the draft then makes it an experiment in its published group, it gets its published buckets back.
- The current version can be restored too, and publishing that makes a new version that touches nothing.
- A version number is read as `resume` reads it, from 0 to 2^63 - 1. `error syntax` comes before `error has_draft`, and `error disruptive` after `incomplete` and `conflict`.
- A pin takes its player out of the group's other experiments. A second pin in the group gets `error pinned`, and doesn't move the player.
- A pin that a draft drops doesn't come back with its arm or its experiment, as buckets do.
- Pins play no part in whether a restore restarts an experiment.
- A `pin` that has several faults gets the first of `error syntax`, `missing`, `limit` and `pinned`.
- Experiments in a group never share a bucket, even if their segments don't overlap.
- A player may connect from several devices. Each has its own traits and level, and a preview counts the player once. So a phone in a level can hold one experiment's values while a tablet gets those of the next in its group.
- `start` in a level is refused, and `finish` between levels does nothing.
- `resume` is refused for a version that hasn't been published.
- Only `publish` gets `error no_memory`. Any other line that runs out of memory ends its connection with `bye no_memory`, and so can a publish if there's no room even to refuse it.
- A caller who is turned away while memory is short gets `bye no_memory`, and not `bye full`.
- A game may stay silent for any time. A designer is disconnected after an hour of silence, and a caller who sends no first line after a minute.
