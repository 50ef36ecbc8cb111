# Notes

## Open questions
- **What carries the "disruptive" mark?** SPEC.md says "changes", so it's a publish, and not a setting or a rule.
- **Who may connect?** SPEC.md gives a game only a player number and traits, so games aren't signed in, and their word is taken for both. Designers need a token.
- **Which rule wins when two give a player the same setting?** The one that was created later, whatever its kind.

## What must always hold
1. Raising a rollout's percentage never removes a player who was already included.
2. No player is in two experiments from the same exclusive group.
3. A player with unchanged traits gets the same values after reconnecting, unless the rules changed.
4. A game is sent every setting whose value changed for its player, and no other.
5. A disruptive change doesn't reach a player in the middle of a level, and does when they finish.
6. A preview counts the players that publishing would affect, and changes nothing for them.
7. Only a designer can change the rules, and a confirmed publish is never lost or half applied.
