// One rule: who it's for, and the values that it gives them.
import ./buckets { Share }
import ./player { PlayerNumber }
import ./words { Name, Values }

pub const max_values = 32

pub data Rule { segment: Name, share: Share, values: Values }

pub fn Rule.settings(self) -> List<Name> { @values.keys() }

// Whether the player's bucket is one of the rule's. `name` is the rule's own.
pub fn Rule.covers(self, name: Name, number: PlayerNumber) -> Bool {
  buckets.in_rollout(name, number) < @share
}
