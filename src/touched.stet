// Finds the settings that a publish touches, which include all that it could change for any player.
// A disruptive publish holds them, and the history lists them. NOTES.md gives the rule in words.
part touched_proofs

import ./buckets { Bucket }
import ./changes
import ./player { Player, PlayerNumber }
import ./rule { Rule }
import ./rulebook { Rulebook }
import ./segment
import ./words { Name }

// ## The definition, for claims

// Whether the setting has the same value for every player. One that isn't touched is proved to.
pub spec fn is_same_for_all(before: Rulebook, after: Rulebook, setting: Name) -> Bool {
  every player: Player {
    before.value_of(player, setting) == after.value_of(player, setting)
  }
}

pub spec fn touches(before: Rulebook, after: Rulebook, setting: Name) -> Bool {
  before.defaults.get(setting) != after.defaults.get(setting)
    or any name: Name { rule_touches(before, after, name, setting) }
}

spec fn rule_touches(before: Rulebook, after: Rulebook, name: Name, setting: Name) -> Bool {
  if has_same_audience_spec(before, after, name) and not has_moved_later(before, after, name) {
    was = before.rules[name]
    any arm in 0..was.arm_count() {
      was.value_in(arm, setting) != after.rules[name].value_in(arm, setting)
    }
  } else {
    (before.rules.get(name) is some(was) and was.gives(setting))
      or (after.rules.get(name) is some(now) and now.gives(setting))
  }
}

// Whether the rule is in both books, with the same players in the same arms.
spec fn has_same_audience_spec(before: Rulebook, after: Rulebook, name: Name) -> Bool {
  was = before.rules.get(name) else return false
  now = after.rules.get(name) else return false
  before.segments.get(was.segment) == after.segments.get(now.segment)
    and has_same_buckets_spec(was, now)
    and every number: PlayerNumber {
      was.pin_place(number) == now.pin_place(number)
        and if was.group() is some(group) and was.covers(name, number) {
          before.is_pinned_in(group, number) == after.is_pinned_in(group, number)
        }
    }
}

spec fn has_same_buckets_spec(was: Rule, now: Rule) -> Bool {
  was.group() == now.group()
    and was.arm_count() == now.arm_count()
    and if was.group() is some(group) {
      every bucket: Bucket {
        was.has_bucket(group, bucket) == now.has_bucket(group, bucket)
      }
    } else {
      was.share() == now.share()
    }
}

// ## The code, which is proved to match it

pub fn touched_settings(before: Rulebook, after: Rulebook) -> Set<Name> {
  claim every setting: Name { result.has(setting) == touches(before, after, setting) }

  var touched = Set.of(changes.between(before.defaults, after.defaults).keys())
  names = Set.of(before.rules.keys() + after.rules.keys())
  for name in names {
    invariant every setting: Name {
      touched.has(setting)
        == (before.defaults.get(setting) != after.defaults.get(setting) or any done in names {
          not _rest.has(done) and rule_touches(before, after, done, setting)
        })
    }

    touched.add_all(touched_by_rule(before, after, name))
  }

  touched
}

fn touched_by_rule(before: Rulebook, after: Rulebook, name: Name) -> Set<Name> {
  claim every setting: Name {
    result.has(setting) == rule_touches(before, after, name, setting)
  }

  if not has_same_audience(before, after, name) or has_moved_later(before, after, name) {
    return Set.of(settings_of(before, name) + settings_of(after, name))
  }

  var touched = Set<Name>()
  new_arms = after.rules[name].arms()
  for at, values in before.rules[name].arms() {
    invariant every setting: Name {
      touched.has(setting) == any arm in 0..at {
        before.rules[name].value_in(arm, setting) != after.rules[name].value_in(arm, setting)
      }
    }

    touched.extend(changes.between(values, new_arms[at]).keys())
  }

  touched
}

fn settings_of(book: Rulebook, name: Name) -> List<Name> {
  book.rules.get(name)?.settings() else []
}

fn has_same_audience(before: Rulebook, after: Rulebook, name: Name) -> Bool {
  claim result == has_same_audience_spec(before, after, name)

  was = before.rules.get(name) else return false
  now = after.rules.get(name) else return false
  before.segments.get(was.segment) == after.segments.get(now.segment)
    and has_same_buckets(was, now)
    and was.pin_places() == now.pin_places()
    and not covers_a_changed_pin(before, after, name, was)
}

fn has_same_buckets(was: Rule, now: Rule) -> Bool {
  claim result == has_same_buckets_spec(was, now)

  match (was.kind, now.kind) {
    (:rollout(a), :rollout(b)) => a.share == b.share
    (:experiment(a), :experiment(b)) =>
      a.group == b.group and Set.of(a.buckets) == Set.of(b.buckets) and a.arms.size == b.arms.size
    else => false
  }
}

// Whether the rule has the bucket of a player who is pinned in its group in only one of the books.
fn covers_a_changed_pin(before: Rulebook, after: Rulebook, name: Name, rule: Rule) -> Bool {
  claim result
    == (rule.group() is some(own) and any number: PlayerNumber {
      rule.covers(name, number)
        and before.is_pinned_in(own, number) != after.is_pinned_in(own, number)
    })

  group = rule.group() else return false
  was_pinned = before.pinned_players(group)
  pinned = after.pinned_players(group)
  was_pinned.any(number => not pinned.has(number) and rule.covers(name, number))
    or pinned.any(number => not was_pinned.has(number) and rule.covers(name, number))
}

// Whether the rule now wins over one that it lost to, as when it's removed and then written again.
// The definition uses this too.
fn has_moved_later(before: Rulebook, after: Rulebook, name: Name) -> Bool {
  before.rules.any(
    (other, _) => before.comes_before(name, other) and after.comes_before(other, name)
  )
}
