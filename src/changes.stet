// The difference between two sets of values, which is all that a game is ever sent.
import ./words { Name, Value, Values }

// Each setting's new value, or none if it was removed.
pub type Changes = Map<Name, Value?>

// Whether `changes` has the new value of every setting that differs, and nothing else.
pub spec fn is_difference(changes: Changes, before: Values, after: Values) -> Bool {
  every name: Name {
    if before.get(name) == after.get(name) {
      not changes.has(name)
    } else {
      changes.has(name) and changes[name] == after.get(name)
    }
  }
}

pub fn between(before: Values, after: Values) -> Changes {
  claim is_difference(result, before, after)

  var changes = Changes()
  for name, value in after {
    invariant every key: Name {
      changes.has(key)
        == (after.has(key) and not _rest.has(key) and before.get(key) != after.get(key))
    }

    invariant every key, change in changes { change == after.get(key) }

    if before.get(name) != value { changes[name] = value }
  }

  for name, _ in before {
    invariant every key: Name {
      changes.has(key)
        == ((after.has(key) or not _rest.has(key)) and before.get(key) != after.get(key))
    }

    invariant every key, change in changes { change == after.get(key) }

    if not after.has(name) { changes[name] = none }
  }

  changes
}
