# Reviews

## 2027-01-09, after pins

**No bug found.** All of this was tried on the built broker:

- 18,000 random publishes with pins, restores, levels and 1,400 kills, against a separate model with its own SipHash. Values, previews, refusals, pins in `show` and `restarts` lines agreed. No level lost a held value, or mixed arms or a group's experiments.
- Data from three older brokers, and from all three in turn. Values, holds and kept versions were as before.
- Odd numbers, percentages and names, the longest line, a line cut off by a hang-up or split by a push, and `show` sent back as edits.
- Two designers publishing through 60 kills and shutdowns, levels starting during disruptive publishes, 10,000 games, floods of `ping`, and strangers on a full broker.
- A second broker on the same data, data behind a link, and data files cut short, altered or removed. It either had the latest version or refused to start.
- The largest rules, a group with 8,192 pins, and a full history, with memory limits down to 48 MB.

### For the owner to decide

None of these breaks a written rule, but each could hurt. Cases 1 to 4 begin with:

    setting difficulty normal
    setting moves 20
    experiment boards in play everyone 0% gentle difficulty=easy moves=15 | tough difficulty=hard moves=30
    publish

1. **Shipping the winning arm can still give a level that nobody designed.** After `ramp boards 100%`, `publish`, player 1 is in `tough`, and sends `start`. Then `setting difficulty medium`, `publish disruptive`, `target boards everyone difficulty=easy moves=15`, `publish`. They're pushed `moves=15`, and play it with `difficulty=hard`. A target isn't an arm, so rule 8 allows it. Swapping the two arms' values under the same names does the same. Likewise, removing a tester's pin leaves them the held `difficulty=hard` with the default `moves=20`. Should a level that holds one of an arm's values hold them all?
2. **One tester's pin delays changes for other players.** Player 1, who is in no experiment, sends `start`. Then `setting music on`, `publish disruptive`, `pin boards 2 tough`, `publish`, `setting moves 25`, `publish now`. Player 1 doesn't get `moves=25` until they finish. Without player 2's pin, they get it at once. Should a pin hold settings only for its own player?
3. **A pin takes its player out of the group's live experiment.** With `boards` at 100%, pinning player 1 in another experiment of `play` sends them back to `difficulty=normal moves=20`. The ticket doesn't mention groups, and NOTES.md has this as an open question.
4. **Anyone who knows a tester's number can read an unreleased arm.** After `pin boards 2 tough`, `publish`, a stranger's `subscribe 2` gets `difficulty=hard moves=30`. Games aren't signed in, but before pins, an experiment at 0% showed nobody its values.
5. **A broker that's short of memory can take rules that it then can't edit.** With `STET_MEMORY=700MB`, the largest rules were published. Every later one-line `publish` reset the connection with no reply and lost the draft, even after a restart. Removing the rules worked, and so did 800 MB. With 64 MB, 32 segments of 16 conditions with 256 choices each (about 400 KB) stuck in the same way after two publishes. Nothing published was lost, and only the log says why. Should the designer get an error instead?
6. **A level from before rule 8 can still mix arms,** as NOTES.md says. After an older broker swapped two arms and then held `difficulty`, `resume 1 1 | difficulty=hard moves=30` got `moves=15`. It only affects a level that spans that upgrade.

## 2027-01-09, again, on running the broker

**No bug found.** This looked where the review above didn't, on the built broker:

- 180,000 checks of segments against a separate evaluator, with signs, leading zeros and numbers of 64 digits.
- 4,400 random publishes with restores and kills. A version's `history` line and `show N` never changed, `touched` had every setting that changed for 25 players, and an unedited restore gave them their old values. All 100 versions were kept for rules of about 320 KB, whether of many choices or many values.
- Timeouts on the real clock: half a line, a blank line, six minutes of silence, and the broker paused for 70 s. The designer's hour wasn't tried.
- Six previews at once with the largest rules and 10,000 games, with a hang-up and a publish meanwhile. The other five had the right counts within 40 s. Segments with a million choices in all were published, reopened and restored.
- 60,000 games coming and going, and 10,000 publishes that each replaced a setting, in under 20 MB. With limits of 256 and 1,024 open files, 16 designers still got into a full broker.
- A disk that refuses writes and then recovers, a data folder removed, moved or replaced while in use, 15 handovers to a new process during publishing, and going back to two older brokers. No confirmed publish was missing from the folder that it was written to.
- First lines that resemble HTTP or have odd spaces, and odd names and tokens in `DESIGNERS`.

### For the owner to decide

None of these breaks a written rule. The six cases above are still open.

7. **A broker that can't find its data serves games with no settings.** After `setting moves 20`, `publish`, start it with the wrong `--data`, as when it's run from another folder. It logs a warning, and `subscribe 1` gets just `ok 0`. A game that was in a level has its `resume` refused. With `DATA_THERE=1`, the broker refuses to start instead, but only the log mentions that. Should README.md tell people to set it?
8. **After going back to a copy of the data, a disruptive change can reach a level.** Send `setting moves 20`, `publish`, copy the folder, and send `setting moves 25`, `publish`. Player 1 starts a level on version 2. Start the broker on the copy, and send `setting moves 5`, `publish disruptive`, which is a second version 2. Then `resume 1 2 | moves=25` gets `ok 2 moves=5`. README.md says nothing of backups. Should it, and warn that version numbers are then used again?
9. **Quick publishes of the largest rules take gigabytes of disk.** Each one-line publish adds about 120 MB, and the store can't clear up as fast. The folder reached 3 GB after 25 publishes that were 3 s apart, and 15 GB after 100 more with no pause. A restart then took 14 s. Left alone for a minute, 3 GB fell to 81 MB. Rules of 320 KB stayed under 330 MB through 2,000 publishes. Should README.md give the disk that's needed, as it does the memory?

## 2027-01-09, the owner's answers

All nine cases are settled. Cases 1 and 5 are fixed. Cases 2, 3, 4 and 6 are rules now, and README.md covers 7, 8 and 9.
