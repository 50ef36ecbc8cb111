# Reviews

## 2027-01-09, after pins

**No bug found.** All of this was tried on the built broker:

- 18,000 random publishes with pins, restores, levels and 1,400 kills, against a separate model with its own SipHash. Values, previews, refusals, pins in `show` and `restarts` lines agreed. No level lost a held value, or mixed arms or a group's experiments.
- Data from three older brokers, and from all three in turn. Values, holds and kept versions were as before.
- Odd numbers, percentages and names, the longest line, a line cut off by a hang-up or split by a push, and `show` sent back as edits.
- Two designers publishing through 60 kills and shutdowns, levels starting during disruptive publishes, 10,000 games, floods of `ping`, and strangers on a full broker.
- A second broker on the same data, data behind a link, and data files cut short, altered or removed. It either had the latest version or refused to start.
- The largest rules, a group with 8,192 pins, and a full history, with memory limits down to 48 MB.

### For the owner to decide

None of these breaks a written rule, but each could hurt. Cases 1 to 4 begin with:

    setting difficulty normal
    setting moves 20
    experiment boards in play everyone 0% gentle difficulty=easy moves=15 | tough difficulty=hard moves=30
    publish

1. **Shipping the winning arm can still give a level that nobody designed.** After `ramp boards 100%`, `publish`, player 1 is in `tough`, and sends `start`. Then `setting difficulty medium`, `publish disruptive`, `target boards everyone difficulty=easy moves=15`, `publish`. They're pushed `moves=15`, and play it with `difficulty=hard`. A target isn't an arm, so rule 8 allows it. Swapping the two arms' values under the same names does the same. Likewise, removing a tester's pin leaves them the held `difficulty=hard` with the default `moves=20`. Should a level that holds one of an arm's values hold them all?
2. **One tester's pin delays changes for other players.** Player 1, who is in no experiment, sends `start`. Then `setting music on`, `publish disruptive`, `pin boards 2 tough`, `publish`, `setting moves 25`, `publish now`. Player 1 doesn't get `moves=25` until they finish. Without player 2's pin, they get it at once. Should a pin hold settings only for its own player?
3. **A pin takes its player out of the group's live experiment.** With `boards` at 100%, pinning player 1 in another experiment of `play` sends them back to `difficulty=normal moves=20`. The ticket doesn't mention groups, and NOTES.md has this as an open question.
4. **Anyone who knows a tester's number can read an unreleased arm.** After `pin boards 2 tough`, `publish`, a stranger's `subscribe 2` gets `difficulty=hard moves=30`. Games aren't signed in, but before pins, an experiment at 0% showed nobody its values.
5. **A broker that's short of memory can take rules that it then can't edit.** With `STET_MEMORY=700MB`, the largest rules were published. Every later one-line `publish` reset the connection with no reply and lost the draft, even after a restart. Removing the rules worked, and so did 800 MB. With 64 MB, 32 segments of 16 conditions with 256 choices each (about 400 KB) stuck in the same way after two publishes. Nothing published was lost, and only the log says why. Should the designer get an error instead?
6. **A level from before rule 8 can still mix arms,** as NOTES.md says. After an older broker swapped two arms and then held `difficulty`, `resume 1 1 | difficulty=hard moves=30` got `moves=15`. It only affects a level that spans that upgrade.
