# Notes

## Open questions
There are none.

## What must always hold
1. From one published version to the next, raising the percentage of a rollout or an experiment never removes a player who was included, whatever percentages the draft tried on the way. An experiment that's removed and written again, or that a restore restarts, is a new one. A change to a player's own pins can still take them out.
2. No player is in two experiments from the same exclusive group. While levels hold values, that's kept for each device.
3. A player with unchanged traits gets the same values after reconnecting, unless the rules changed.
4. A game is sent every setting whose value changed for its player, and no other.
5. A disruptive change doesn't reach a player in the middle of a level, and whatever a level held reaches the game when it finishes.
6. A preview counts the players that publishing would affect, and changes nothing for them.
7. Only a designer can change the rules, a publish that's refused changes nothing, and a confirmed one is never lost or half applied.
8. During a level, a game never has values from two arms of one experiment.
9. Once a restored version is published unedited, every player who is between levels has exactly the values that it gave for their number and traits.
10. A confirmed publish is in the history, even after a crash, and what's listed for it never changes while it's kept.
11. Going back never releases what a level is holding, nor gives a level values from two experiments of a group or two arms of an experiment.
12. Between levels, a pinned player has their arm's values, except where a later rule gives them the same setting.
13. Adding or removing a pin never changes what the rules give any other player.
14. A level holds all of an experiment's settings, or none of them.

These hold for one run of versions. Going back to a copy of the data starts another, with the limit that README.md gives.

## Other rules
README.md explains the terms, and gives the rules that aren't here.

### What a level holds
- **Touched.** A publish touches a setting if it changes its default, a value that a rule gives it, or who such a rule reaches or wins over. A disruptive one holds that setting for everyone who is in a level, even those whose own value it didn't change. A rule that moves past another touches all of its own settings.
- **Who a rule reaches** is judged by its segment's list of conditions, its group, its buckets in any order, its number of arms, and its pins with the places of their arms. So an edit to a rule at 0% touches its settings, and so does a pin to the arm that the player has anyway. A pin takes its player out of the rest of its group, so an experiment's reach also changes when a player of its buckets becomes pinned elsewhere in the group, or stops being.
- **Newly tested.** Once there's been a disruptive publish during a level, it also holds every setting that was newly tested at any time during it. That goes for every such level, so one player's pin may delay settings for others. A publish newly tests:
  - all of an experiment's settings, if it starts, is removed and written again, is restarted, gets new buckets, or changes the number, order or names of its arms.
  - all of them too, if a change of pins brings it a player or gives one another arm, whatever their traits. That includes a player who comes back when their pin elsewhere in the group goes.
  - all that an experiment gave, if it stops giving any of them, as when it's removed or written as a rollout. Ramping it down, even to 0%, doesn't count.
  - otherwise, only the settings that an experiment gains. An arm is known by its name, so new values in the same arms don't count.
- **Tied.** An experiment ties together every setting that any of its arms gives, even at 0%. A level that holds one of them, for any reason, holds them all, whoever the player is. That spreads through experiments that share a setting.
- A level that began under an older broker is an exception to rules 8 and 14. A broker from before rule 8 saved no record of a change of arms, so a game that missed one and resumes after the upgrade can get values from two arms. A level from before rule 14 can get half of an arm. It holds whole experiments from the first publish after the upgrade, but not one that had already ended or lost a setting.

### Games
- New traits take effect at once, even in a level, except on settings that are held.
- A player may connect from several devices, each with its own traits and level. So a phone in a level can hold one experiment's values while a tablet gets those of the next in its group.
- `start` in a level is refused, `finish` between levels does nothing, and `resume` is refused for a version that hasn't been published.

### Segments and rules
- A player who lacks a trait meets no condition on it, not even `!=`. A trait that isn't a whole number meets no comparison.
- Values are compared as text, so `30` and `030` differ.
- A saved segment may have a choice that begins with `<`, `>` or `!`. It's shown, is compared as text and doesn't stop a publish, but its line is refused if it's sent again.
- A rule that's written again keeps its place in the order. One that's removed and then written again goes last, and if it's an experiment, may get other buckets.
- Experiments in a group never share a bucket, even if their segments don't overlap.
- Publishing an experiment in another group, or with another number or order of arms, reassigns its players, apart from those who are pinned.
- An experiment that ends a draft in its published group gets its published buckets back, even if its segment has changed, or the draft had it as a rollout by an edit or a restore. A pin that the draft dropped doesn't come back in that way.

### Going back
- The current version can be restored too, and publishing that makes a new version that touches nothing.
- An experiment that spent some versions in another group, or as a rollout, hasn't been removed. It carries on in a restore if it's back in its group and its buckets begin alike.
- An experiment that restarts keeps the restored version's place in the order. The restart alone touches no setting, so `touched` can be empty though its settings are newly tested.

### Errors and goodbyes
- A version number is from 0 to 2^63 - 1, and any other gets `error syntax`.
- A line that has several faults gets the first. For `pin`, the order is `syntax`, `missing`, `limit` and `pinned`. For `restore`, `syntax` comes before `has_draft`. For `publish`, `disruptive` comes after `incomplete` and `conflict`.
- Only `publish` gets `error no_memory`. Any other line that runs out of memory ends its connection with `bye no_memory`, and so can a publish if there's no room even to refuse it. A caller who is turned away while memory is short gets that too, and not `bye full`.
- A game may stay silent for any time. A designer is disconnected after an hour of silence, and a caller who sends no first line after a minute.
