# Live Puzzle Settings Push

This is a server, called the broker, that lets a puzzle studio change things such as hint prices and difficulty while people are playing. The studio's *designers* connect to it and publish rules about who gets which values. Each player's *game* stays connected, and the broker works out that player's values and pushes just the ones that changed. A change that would spoil a puzzle in progress can wait until the player finishes it. Published rules are saved with their history, and survive a restart.

## Terms

- A *setting* is a named value that games read, such as `hint_price`. It has a default, which a player gets unless a rule gives them another value.
- A *player* is known by a number. Their game also sends *traits*, which are facts about them, such as `country=ca`.
- A *level* is one puzzle, from when the game sends `start` until it sends `finish`. Some examples also have a trait named `level`, for how far the player has got. That's a trait like any other.
- A *segment* is the players whose traits meet some conditions, such as those in Canada.
- A *rule* gives values to players in a segment. A *target* gives them to the whole segment, a *rollout* to a percentage of it, and an *experiment* splits a percentage of it among its arms.
- An *arm* is one of the alternatives that an experiment compares, with its own values. Each player in the experiment gets one arm. A *pin* puts a chosen player in a chosen arm.
- An *exclusive group* is a set of experiments that mustn't overlap. Every experiment names its group, and no player is in two experiments of the same one.
- A *bucket* is one of 1,000 slots that players fall into by their numbers. A percentage is a share of the buckets, so the same players stay in it.
- A *draft* is a designer's own copy of the rules, with their edits. *Publishing* it puts it in force, as the next numbered *version*.
- A designer may mark a publish as *disruptive*. A level that's being played then *holds* the settings that the publish *touches*, which means that they keep their values in that game until it finishes. The mark is on the publish, and not on a setting or a rule. NOTES.md says exactly what's touched and held.

## From starting it to a push

Build the broker, and start it with one designer, named ann. It keeps its rules in the folder `data`, which it creates. This token is only for trying it out.

    stet build
    DESIGNERS=ann:0123456789abcdef0123456789abcdef tmp/main --listen 127.0.0.1:7000 --data data

Games and designers send lines of text to the same TCP port. So run `nc 127.0.0.1 7000` in two more terminals, one for the designer and one for a game. Below, you type what follows `>`, and the broker sends what follows `<`. Send each terminal's first line within a minute of connecting.

The designer signs in, defines two settings, and publishes them as version 1.

    designer > login 0123456789abcdef0123456789abcdef
    designer < ok 0
    designer > setting hint_price 50
    designer < ok
    designer > setting difficulty normal
    designer < ok
    designer > publish
    designer < ok 1

The game of player 2 subscribes with its traits, and gets every setting. Then it starts a level.

    game     > subscribe 2 country=ca level=80
    game     < ok 1 hint_price=50 difficulty=normal
    game     > start
    game     < ok 1

The designer drafts a sale for a tenth of the veterans, sees how many players it would affect, and publishes it. Player 2 is in that tenth, so their game is pushed the one value that changed.

    designer > segment veterans level>=50
    designer < ok
    designer > rollout sale veterans 10% hint_price=30
    designer < ok
    designer > preview
    designer < changes hint_price 1
    designer < ok players=1 affected=1 in_level=1
    designer > publish
    designer < ok 2
    game     < push 2 hint_price=30

Next comes an experiment named `boards`, in the exclusive group `gameplay`, with the arms `gentle` and `tough`. It changes the difficulty, so the designer publishes it as disruptive. The game is still in its level, and gets nothing until it finishes.

    designer > experiment boards in gameplay everyone 50% gentle difficulty=easy | tough difficulty=hard
    designer < ok
    designer > publish disruptive
    designer < ok 3
    game     > finish
    game     < ok 3 difficulty=hard

Stop the broker with Ctrl-C. Before you run one for real players, read [Running it for real](#running-it-for-real).

## Games

| Line | Meaning |
|-|-|
| `subscribe PLAYER TRAIT=VALUE…` | The first line. The reply has every setting. It ends any level that the game was in, so nothing is left waiting. |
| `resume PLAYER VERSION TRAIT=VALUE… \| SETTING=VALUE…` | The first line, after losing a connection during a level. Give the version from the reply to `start`, and the values that the game has. Disruptive changes go on waiting. |
| `traits TRAIT=VALUE…` | Replaces all of the player's traits. |
| `start` | Starts a level. Begin play when the reply comes, since a push may already be on its way. |
| `finish` | Ends the level, whether it's won, lost or abandoned. The reply has whatever was waiting. |
| `ping` | Checks the connection. |

A reply is `ok VERSION SETTING=VALUE…`, and a publish sends `push VERSION SETTING=VALUE…`. Both list only what changed, and `SETTING=` means that it was removed. If nothing changed for a player, there's no push. A game that's slow to read skips to the newest values.

## Designers

A designer's first line is `login TOKEN`. Edits go into a draft, which belongs to that connection and is lost with it.

| Edit | Meaning |
|-|-|
| `setting NAME VALUE` | Defines a setting and its default. |
| `segment NAME CONDITION…` | Defines the players who meet every condition, such as `country=ca,us`, `os!=ios` or `level>=10`. `<`, `<=`, `>` and `>=` compare whole numbers. The segment `everyone` is built in. |
| `target NAME SEGMENT SETTING=VALUE…` | Gives values to a whole segment. It's a rollout at 100%. |
| `rollout NAME SEGMENT 12.5% SETTING=VALUE…` | Gives values to a share of a segment. |
| `experiment NAME in GROUP SEGMENT 20% ARM SETTING=VALUE… \| ARM …` | Takes a share of an exclusive group, and splits those of its players who are in the segment evenly among the arms. A control arm needs no values. |
| `ramp NAME 50%` | Changes a rule's percentage. |
| `pin EXPERIMENT PLAYER ARM` | Puts a player in that arm, whatever their bucket and traits, even at 0%. Pinning them there again replaces the arm. |
| `remove pin EXPERIMENT PLAYER` | Leaves the player to their bucket and traits again. |
| `remove setting NAME`, `remove segment NAME`, `remove rule NAME` | Removes it, unless a rule needs it. |

Defining a name again replaces it. If two rules give a player the same setting, the one that was created later wins.

| Command | Meaning |
|-|-|
| `show` | Lists the draft, or else the published rules, and ends with `ok VERSION`. |
| `show N` | Lists version N as `show` did then, and ends with `ok N`. |
| `history` | Lists the kept versions, newest first, and ends with `ok VERSION`, the current one. |
| `restore N` | Starts a draft that's exactly version N. It's refused with `error has_draft` if there's already a draft. |
| `preview` | Counts the connected players whose values the draft would change: a `changes SETTING COUNT` line for each setting, and then totals. `in_level` is how many of them are in a level on a device that's affected. |
| `publish` | Saves the whole draft, and pushes it. It's refused with `error conflict` if anyone has published since the draft began. |
| `publish disruptive` | The same, but each setting that it touches stays as it is for players in a level, until they finish. Later changes to those settings wait with it, and a level that holds one of an experiment's settings holds them all. |
| `publish now` | The same as `publish`, but it may also undo a disruptive version. |
| `discard` | Drops the draft. |
| `keep` | After any error, `publish` is refused until you `keep` or `discard` the draft, so a script with a typo can't publish half of its edits. |

A refused line gets `error CODE explanation`, and a refused first line also closes the connection. After `error unconfirmed`, or a `bye` or no reply to `publish`, sign in again and check with `show`. The broker ends a connection with `bye full`, `bye no_memory`, `bye idle`, `bye too_long` or `bye shutdown`.

## Pins

A pin lets a tester play an arm on their own account, which needn't be connected. It's part of the rules, so it's drafted, previewed, published, saved and restored with them. It takes no buckets and none of the percentage, and a later rule still wins. `show` lists an experiment's pins after its own line, lowest player first. Both edits get `error missing` if there's no such experiment, arm or pin.

Games aren't signed in, so anyone who gives a pinned player's number gets that arm, even at 0%. Don't count on a pin to keep an arm's values secret.

`ramp` keeps an experiment's pins. Writing it again keeps those whose arm it still has, by name. Removing it, or writing it as a rollout or a target, drops them all.

Groups stay exclusive. A pinned player is in none of the group's other experiments, even one that has their bucket. Pinning them in a second one gets `error pinned`, and so does moving an experiment to a group where a player whose pin it keeps is already pinned. Remove one of the pins first, which can be in the same draft.

A change of pins can be held in a level like any other change, as NOTES.md describes.

## History and going back

Here the designer from above lists the versions, and goes back to the one before the experiment.

    designer > history
    designer < version 3 by=ann at=2027-01-08T20:51:10Z timing=disruptive touched=difficulty
    designer < version 2 by=ann at=2027-01-08T20:49:02Z timing=immediate touched=hint_price
    designer < version 1 by=ann at=2027-01-08T20:47:35Z timing=immediate touched=difficulty,hint_price
    designer < ok 3
    designer > restore 2
    designer < ok
    designer > publish disruptive
    designer < ok 4

The time is UTC, and `touched` has the settings that the publish touched, if any. The line ends with `restores=2` if its draft began with `restore 2`. `show N` and `restore N` get `error unknown_version` for a version that isn't kept.

A restored draft has version N's settings, segments, rules in their order, and buckets. It's edited, previewed and published like any other, and makes a new version. If any version after N was disruptive, a plain `publish` of it gets `error disruptive`. Send `keep`, and then `publish disruptive` or `publish now`. Either way, levels go on holding what they held.

An experiment of version N *carries on* if it's published now in the same group, it hasn't been removed or restarted since N, and one of its two lists of buckets, oldest first, begins with the whole of the other. Later edits take back its published buckets as usual. Any other *restarts*. It gets N's buckets, but otherwise counts as removed and written again, both for levels and for raised percentages. The reply to `restore` has a line `restarts NAME` for each, before its `ok`.

## Buckets

There are 1,000 buckets, so percentages go in steps of 0.1. A player's bucket is the SipHash-2-4, with a key of zeros, of `rollout NAME PLAYER` or `group GROUP PLAYER`, modulo 1,000. Unless they're pinned, their arm is the same hash of `arm NAME PLAYER`, modulo the number of arms.

A rollout has the buckets below its percentage. An experiment grows into its group's lowest free buckets, and shrinks by giving up its newest. A group's experiments can't add up to more than 100%.

Buckets are given up for good only when that's published. Until then, an experiment that's raised again, or returns to its group, first takes back the buckets that it was published with. If the draft has given those to another experiment, that one gets free ones instead. So percentages and groups that a draft only tries cost a published experiment no players. One that's removed and written again is new, and takes nothing back.

## Limits

There may be 256 each of settings, segments and rules, 16 conditions in a segment, 256 choices in a condition, 8 arms and 32 pins in an experiment, 32 values in a rollout or an arm, and 64 traits. Names and values have up to 64 characters, and a line up to 128 KB. A name is made of `a-z 0-9 _ . -`, and a value of printable ASCII without spaces or `= , |`. A player's number is from 0 to 2^64 - 1, and the number in a comparison from -2^63 to 2^63 - 1, though the trait that it's compared with may be larger.

In a condition with `=` or `!=`, no choice may begin with `<`, `>` or `!`, so a slip such as `level=>10` gets `error syntax`. The right spellings are `>=`, `<=` and `!=`. Those characters may come later in a choice, and may begin a trait's or a setting's value.

The latest 100 versions are kept. Those before the current one may take 32 MiB (33,554,432 bytes) together, past which the oldest go, but never the latest two. A version takes about as many bytes as its `show`, and 2 more for each bucket of an experiment. So all 100 are kept for rules of up to about 330 KB.

`resume` takes 512 values at most. A game can have more if its level holds settings that were removed, and it then has to `subscribe`, which ends the level.

## Running it for real

### Tokens and the network

`DESIGNERS` is `name:token` pairs, with commas between them. Give each designer a random token of their own:

    TOKEN=$(od -An -N16 -tx1 /dev/urandom | tr -d ' ')

Games aren't signed in and nothing is encrypted, so outside a trusted network, put the broker behind a TLS proxy. It's also the proxy's job to keep strangers from taking the games' places, as by limiting each address's connections. The broker lets anyone subscribe, and stay for as long as they like.

### The data folder

**On every start after the first, set `DATA_THERE=1`.** The broker then exits with code 2 if `--data` names a folder that has no data. Without it, a wrong path starts an empty broker, which gives games no settings.

    DATA_THERE=1 DESIGNERS=ann:$TOKEN tmp/main --listen 127.0.0.1:7000 --data data

### Connections and speed

The broker takes a connection for each 512 KB of its memory (`STET_MEMORY`, or else the machine's), up to about two thirds of its limit on open files. Games get `bye full` when only 16 are left, so that designers can still sign in.

The broker serves on one core, and counts previews on another thread. With 10,000 games and 30 experiments, a publish reached everyone in 0.3 s, using 250 MB. With every limit reached, that took 7 to 14 s, during which other replies waited, and 1.8 GB. A full history adds a millisecond or two to a publish of 30 experiments. With every limit reached, it adds about half a second, and 150 MB while that's saved. The most pins that one group can have, 8,192, add about 0.2 s to a publish.

### Memory

Allow about 70 MB, plus 12 times the size of `show`, plus 600 bytes for each choice in a condition and each value in a rule. That covers one draft and a full history. Add an eighth for each other draft that's open, and 25 to 120 KB for each game, depending on its settings and traits. These rules could be published again and again, with one game connected:

| Rules | Size of `show` | Least `STET_MEMORY` |
|-|-|-|
| 100 settings and 30 experiments | 3 KB | 20 MB |
| 4,000 long choices and values | 360 KB | 55 MB |
| 131,000 short choices | 470 KB | 115 MB |
| A million short choices | 3.8 MB | 630 MB |
| The most settings, segments, experiments and pins, with 560,000 long choices and values | 42 MB | 810 MB |

Replacing rules takes more memory than publishing them the first time, so a broker can take rules that it then can't change. A publish that it hasn't the memory for gets `error no_memory`. Nothing is published, and the draft stays. If it may have been saved, it gets `error unconfirmed` instead. To recover from `error no_memory`:

1. Copy the draft out with `show`, since it's lost with its connection.
2. Have other designers `discard` their drafts, or remove large segments and rules from yours. Then send `keep`, and publish again.
3. If that isn't enough, restart the broker with a larger `STET_MEMORY`, such as `STET_MEMORY=2GB`, and make the edits again.

A connection that can't be kept for lack of memory ends with `bye no_memory`. A designer then loses their draft, and a game should connect again later, with `resume` if it's in a level. If the broker was partway through a line, those words follow what it had sent, so ignore that part.

### Disk

A publish writes all of the rules, even if it changes one line, and the space comes back only when the store tidies up. It can't keep up with quick publishes of very large rules. So allow 1 GB, plus 4 times the size of `show` for each publish that you may make without a minute's pause.

For rules of up to about 500 KB, the 1 GB is enough: 1,000 publishes with no pause reached about 450 MB. The largest rules take about 85 MB at rest, and each publish adds about 120 MB. Fifteen publishes, 3 s apart, took 2.4 GB at the peak, and a hundred more with no pause can take 15 GB. The folder shrinks again within about a minute of the last one. With such rules, put many edits in one publish.

### Copying the data

Stop the broker with SIGTERM, wait for it to exit, and copy the whole folder, as with `cp -a data copy`. Then start it again. Don't copy the folder while the broker is running, or copy only some of its files. To go back to a copy, stop the broker, put the copy in place of the whole folder, and start it with `DATA_THERE=1`. To undo a publish, use `restore` instead, which keeps what levels are holding.

**Going back to a copy can let a disruptive change reach a level.** The broker can't know what the copy lacks, so it forgets the later versions and their holds, and uses their numbers again. Say the copy has version 1, and a level began on version 2. Its `resume` gets `error unknown_version` until there's a second version 2. After that, it's taken for a level that began on the new one, so it's sent that version's values, even if they were published as disruptive. A level that began on version 1 loses whatever the forgotten versions held. So after going back, let the levels that were being played end before you publish.

### Data from older brokers

This broker opens the data of older ones, but an upgrade can't be undone once it has published.

- In data from a broker that kept no history, the history begins with the current version, whose line is just `version N`. Once this broker has published, that older one won't open the data.
- Data from a broker without pins opens with its history, but that broker won't open it again once this one has published.
- A level that began under an older broker can get half of an arm, or values from two arms, as NOTES.md describes.

## What's proved

`stet prove` checks these for every input. They're about the functions that edit, publish and apply the rules, and they cover pinned players unless they say otherwise. The next section lists what they leave to tests, under the same headings.

**Values**
- Unless a level is holding it, each of a player's values is from the latest rule that includes them and gives one, or else it's the default. So they're never sent a value from a rule that they aren't in.
- `<`, `<=`, `>` and `>=` are exact for a trait of any size.
- Between levels, a player's values depend only on the rules, their number and their traits, in any order, so reconnecting changes none.
- Each update has exactly the settings whose values changed for that game.

**Raising a percentage**

These compare one published version with the next, whatever the draft tried on the way. They leave out a rule that ends in another group or as another kind, an experiment that's removed or restarted, and a player whose own pins in the group change.
- A rule whose percentage is no lower keeps each of its players who is still in its segment.
- If it was only ramped, to no lower, and its segment was left alone, it keeps all of its players and gives them the same values.
- A player who stays in an experiment keeps their arm, as long as it has the same arms in the same order.
- At the same percentage, a rule has the same buckets. At a lower one, an experiment keeps its oldest.

**Exclusive groups and arms**
- No player is in two experiments from the same group under one set of rules, whatever their traits and pins.
- During a level, a game never has values from two experiments of a group. One that's removed and written again, or restarted, counts as another.
- During a level, a game never has values from two arms of one experiment. That leaves out a change of arms that an older broker published, as NOTES.md describes.
- A level holds all of an experiment's settings, or none of them.
- During a level, a game never has half of an arm. If an experiment gave two settings when the game last got one of them, it has both from the same rules and traits. A later rule can still win one of them, as it would between levels.

The last four hold whatever is published, restored, held or missed, and however traits change. They're about each device by itself, and assume that a game that resumes says truly what it has. The last two leave out a level that began under an older broker.

**Pins**
- Between levels, a pinned player has each of their arm's values, unless a later rule gives them that setting.
- Adding or removing a pin never changes what the rules give any other player, nor any rule's buckets or place in the order. It can still delay a change for other players, if there's been a disruptive publish during their level.
- Every edit keeps and drops just the pins that are described above.
- `pin` is accepted just when the arm exists, there's room, and the player isn't pinned elsewhere in the group. `remove pin` is accepted just when there's such a pin.

**Disruptive changes**
- A disruptive publish holds every setting whose value it changes for anyone, so a game that's up to date in a level is sent nothing for it. Those settings don't change in a level that began before it, whatever is published later, and they catch up once the level is finished.
- A level holds nothing until there's a disruptive publish during it. Then it holds only the settings that such a publish touched, those that were newly tested during the level, and those that a chain of experiments links to one that it holds. NOTES.md defines them.
- A publish doesn't touch a setting if it leaves alone its default and each rule that gives it. That includes the rule's segment, its place in the order, and which players of its buckets are pinned in its group.

**Previews**
- From the broker's list of connected players, a preview counts exactly those to whom the draft and the published rules give different values, each player once. It ignores what levels are holding.
- A preview saves nothing, changes nothing in that list, and sends nothing to a game.

**Publishing**
- Only a connection whose token was accepted saves anything. A publish is one change to the store, and succeeds only if the store says that it's saved. Stet's store and its check of tokens are trusted.
- A refused edit leaves the draft's rules as they were, no rule names a missing segment, and a draft can't be published over a version that it wasn't made from.

**History and going back**
- A restored draft has exactly the rules that were read from the history. Once it's published unedited, a game between levels has the values that those rules give its player, and a game in a level keeps all that it was holding.
- Packing rules for the history and unpacking them loses nothing, not even their order.
- A restore restarts just the experiments that don't carry on, as described above.
- Unless it conflicts, a plain `publish` gets `error disruptive` just when its draft restores a version from before the latest disruptive one. `publish now` and `publish disruptive` never get it.
- A publish keeps the latest two versions, and leaves each older one as it was or drops it whole.

## What's only tested

No proof covers these.

**Between the rules and the outside**
- Lines are read and written correctly, and each error gets the right code.
- The proved functions are called in the right order, with what was sent.
- An older broker's data opens.
- The broker copes with crowds, stalled games, a failing disk and a lack of memory.

**Values**
- Conditions with `=` and `!=` include the right players.
- A player gets the right bucket, and the right arm if they have no pin.

**Raising a percentage**
- The group's other experiments still get their whole percentages.
- `error group_full` comes only when there's no room.

**Pins**
- An experiment with pins can move to any group where they don't clash.

**Disruptive changes**
- Where the proofs don't settle whether an edit touches a setting, it does so just when NOTES.md says.

**Previews**
- The list of connected players is kept up to date.

**Publishing**
- The change that's saved has the whole draft and the chosen timing, and survives a crash.

**History and going back**
- The right rules are kept under each version's number, and are found there again.
- The right versions are dropped, `history` says the right things of each publish, and the history survives a crash.

Four more things aren't proved, but are checked on every save. The version never goes back, the rules change only with the version, a new version is in the history, and no kept version is rewritten.

### How it's tested

`stet test --scripts` runs all of these.

- Random histories of edits, pins, restores, publishes, levels and reconnections are compared with a plain model. They have players on several devices, long and short levels, and arms that are reordered, renamed, added and dropped. The model checks every value of every game after each step, held or not, and all of each preview. It also checks which experiments restart, when a timing has to be chosen, and the lines of `history`.
- Shorter random histories run against the whole broker, with power cuts.
- Random drafts resize, move and remove experiments.
- Tests of single parts cover parsing, every spelling of an operator in up to four characters, conditions, the history's limits and the spread of buckets.
- Scenes with a simulated broker cover sign-in, races, stalled games, crashes, an older broker's data, a wrong data folder, a failing disk and a store that's short of memory.
- test/run.stet tries the built broker with a crowd, very large rules and a group full of pins. It checks that games are served during a preview, that a designer can publish when the broker is full, and that the largest rules can be restored. It also runs out of memory under many limits, and checks that designers are told, that refused drafts stay and that confirmed publishes are kept.
