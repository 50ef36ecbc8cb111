// Compares two rulebooks, to find the settings that a publish could change for some player.
part revision_proofs

import ./buckets { Bucket }
import ./changes
import ./draft { Draft }
import ./player { Player, PlayerNumber }
import ./rule { Rule }
import ./rulebook { Rulebook }
import ./segment
import ./words { Name }

pub fn touched_settings(before: Rulebook, after: Rulebook) -> Set<Name> {
  claim every setting: Name { result.has(setting) == touches(before, after, setting) }

  var touched = Set.of(changes.between(before.defaults, after.defaults).keys())
  names = Set.of(before.rules.keys() + after.rules.keys())
  for name in names {
    invariant every setting: Name {
      touched.has(setting)
        == (before.defaults.get(setting) != after.defaults.get(setting) or any done in names {
          not _rest.has(done) and rule_touches(before, after, done, setting)
        })
    }

    touched.add_all(touched_by_rule(before, after, name))
  }

  touched
}

fn touched_by_rule(before: Rulebook, after: Rulebook, name: Name) -> Set<Name> {
  claim every setting: Name {
    result.has(setting) == rule_touches(before, after, name, setting)
  }

  if not has_same_audience(before, after, name) or has_moved_later(before, after, name) {
    return Set.of(settings_of(before, name) + settings_of(after, name))
  }

  var touched = Set<Name>()
  new_arms = after.rules[name].arms()
  for at, values in before.rules[name].arms() {
    invariant every setting: Name {
      touched.has(setting) == any arm in 0..at {
        before.rules[name].value_in(arm, setting) != after.rules[name].value_in(arm, setting)
      }
    }

    touched.extend(changes.between(values, new_arms[at]).keys())
  }

  touched
}

pub spec fn is_same_for_all(before: Rulebook, after: Rulebook, setting: Name) -> Bool {
  every player: Player {
    before.value_of(player, setting) == after.value_of(player, setting)
  }
}

pub spec fn touches(before: Rulebook, after: Rulebook, setting: Name) -> Bool {
  before.defaults.get(setting) != after.defaults.get(setting)
    or any name: Name { rule_touches(before, after, name, setting) }
}

spec fn rule_touches(before: Rulebook, after: Rulebook, name: Name, setting: Name) -> Bool {
  if keeps_audience(before, after, name) and not has_moved_later(before, after, name) {
    was = before.rules[name]
    any arm in 0..was.arm_count() {
      was.value_in(arm, setting) != after.rules[name].value_in(arm, setting)
    }
  } else {
    (before.rules.get(name) is some(was) and was.gives(setting))
      or (after.rules.get(name) is some(now) and now.gives(setting))
  }
}

// Whether the rule is in both books, with the same players in the same arms.
spec fn keeps_audience(before: Rulebook, after: Rulebook, name: Name) -> Bool {
  was = before.rules.get(name) else return false
  now = after.rules.get(name) else return false
  before.segments.get(was.segment) == after.segments.get(now.segment)
    and keeps_buckets(was, now)
    and every number: PlayerNumber {
      was.pin_place(number) == now.pin_place(number)
        and if was.group() is some(group) and was.covers(name, number) {
          before.is_pinned_in(group, number) == after.is_pinned_in(group, number)
        }
    }
}

spec fn keeps_buckets(was: Rule, now: Rule) -> Bool {
  was.group() == now.group()
    and was.arm_count() == now.arm_count()
    and if was.group() is some(group) {
      every bucket: Bucket {
        was.has_bucket(group, bucket) == now.has_bucket(group, bucket)
      }
    } else {
      was.share() == now.share()
    }
}

// The settings through which an experiment could reach a bucket or a player that it didn't before,
// or put a player in another arm, and all those of an experiment that stops giving one.
pub fn newly_tested_settings(before: Rulebook, draft: Draft) -> Set<Name> {
  claim every setting: Name { result.has(setting) == newly_tests(before, draft, setting) }

  started_settings(before, draft).union(stopped_settings(before, draft.book))
}

pub spec fn newly_tests(before: Rulebook, draft: Draft, setting: Name) -> Bool {
  starts_testing(before, draft, setting) or stops_testing(before, draft.book, setting)
}

fn stopped_settings(before: Rulebook, after: Rulebook) -> Set<Name> {
  claim every setting: Name { result.has(setting) == stops_testing(before, after, setting) }

  var stopped = Set<Name>()
  for name, was in before.rules {
    invariant every setting: Name {
      stopped.has(setting) == any done, rule in before.rules {
        not _rest.has(done) and rule.tests(setting) and drops_a_setting(rule, after, done)
      }
    }

    given = was.tested_settings()
    kept = after.rules.get(name)?.tested_settings() else Set()
    if not kept.has_all(given) { stopped.add_all(given) }
  }

  stopped
}

// Whether an experiment that gave this setting has stopped giving any of its settings.
spec fn stops_testing(before: Rulebook, after: Rulebook, setting: Name) -> Bool {
  any name, was in before.rules { was.tests(setting) and drops_a_setting(was, after, name) }
}

spec fn drops_a_setting(was: Rule, after: Rulebook, name: Name) -> Bool {
  any setting: Name {
    was.tests(setting) and not (after.rules.get(name) is some(now) and now.tests(setting))
  }
}

fn started_settings(before: Rulebook, draft: Draft) -> Set<Name> {
  claim every setting: Name {
    result.has(setting) == starts_testing(before, draft, setting)
  }

  var tested = Set<Name>()
  for name, _ in draft.book.rules {
    invariant every setting: Name {
      tested.has(setting) == any done, _ in draft.book.rules {
        not _rest.has(done) and rule_starts_testing(before, draft, done, setting)
      }
    }

    tested.add_all(newly_tested_by_rule(before, draft, name))
  }

  tested
}

fn newly_tested_by_rule(before: Rulebook, draft: Draft, name: Name) -> Set<Name> {
  require draft.book.rules.has(name)
  claim every setting: Name {
    result.has(setting) == rule_starts_testing(before, draft, name, setting)
  }

  rule = draft.book.rules[name]
  :experiment(experiment) = rule.kind else return Set()
  var settings = Set.of(rule.settings())
  if not draft.creates(name)
      and before.rules.get(name) is some(was)
      and not rule.has_other_arms(was)
      and experiment.buckets.all(bucket => was.has_bucket(experiment.group, bucket))
      and not gains_a_player_by_pins(before, draft.book, name, experiment.group) {
    // A player who has no pin goes by their bucket, so they were in the same arm already.
    prove every number: PlayerNumber {
      not enters_an_arm(before, draft.book, name, experiment.group, number)
    } by {
      unpinned_players_stay(before, draft.book, name, experiment.group, number)
    }

    settings.remove_all(Set.of(was.settings()))
  }

  settings
}

// Whether anyone who is or was pinned in the group has come into one of the experiment's arms.
fn gains_a_player_by_pins(before: Rulebook, after: Rulebook, name: Name, group: Name) -> Bool {
  claim result == any number: PlayerNumber {
    (before.is_pinned_in(group, number) or after.is_pinned_in(group, number))
      and enters_an_arm(before, after, name, group, number)
  }

  was_pinned = before.pinned_players(group)
  pinned = after.pinned_players(group)
  was_pinned.union(pinned).any(number => {
    find_arm(after, name, group, number, pinned.has(number)) is some(arm)
      and find_arm(before, name, group, number, was_pinned.has(number)) != arm
  })
}

fn find_arm(
  book: Rulebook,
  name: Name,
  group: Name,
  number: PlayerNumber,
  is_pinned: Bool,
) -> Name? {
  proved require is_pinned == book.is_pinned_in(group, number)
  claim result == book.arm_in(name, group, number)

  rule = try book.rules.get(name)
  :experiment(experiment) = rule.kind else return none
  is_admitted = if is_pinned { rule.has_pin(number) } else { rule.covers(name, number) }
  if not is_admitted or experiment.group != group { return none }
  experiment.arms.key_at(experiment.arm_place(name, number))
}

// Whether an experiment with this setting has started, gained buckets or gained the setting. One
// that takes a removed rule's name has started, even if it gets the same buckets, and so has one
// whose list of arms has changed, or that has a player in an arm that they weren't in.
spec fn starts_testing(before: Rulebook, draft: Draft, setting: Name) -> Bool {
  any name, _ in draft.book.rules { rule_starts_testing(before, draft, name, setting) }
}

spec fn rule_starts_testing(before: Rulebook, draft: Draft, name: Name, setting: Name) -> Bool {
  now = draft.book.rules.get(name) else return false
  :experiment(experiment) = now.kind else return false
  was = before.rules.get(name) else return now.gives(setting)
  now.gives(setting)
    and (draft.creates(name)
      or (was.kind is :experiment(earlier) and earlier.arms.keys() != experiment.arms.keys())
      or not was.gives(setting)
      or (any number: PlayerNumber {
        enters_an_arm(before, draft.book, name, experiment.group, number)
      })
      or any bucket in experiment.buckets { not was.has_bucket(experiment.group, bucket) })
}

spec fn enters_an_arm(
  before: Rulebook,
  after: Rulebook,
  name: Name,
  group: Name,
  number: PlayerNumber,
) -> Bool {
  after.arm_in(name, group, number) is some(arm) and before.arm_in(name, group, number) != arm
}

fn settings_of(book: Rulebook, name: Name) -> List<Name> {
  book.rules.get(name)?.settings() else []
}

fn has_same_audience(before: Rulebook, after: Rulebook, name: Name) -> Bool {
  claim result == keeps_audience(before, after, name)

  was = before.rules.get(name) else return false
  now = after.rules.get(name) else return false
  before.segments.get(was.segment) == after.segments.get(now.segment)
    and has_same_buckets(was, now)
    and was.pin_places() == now.pin_places()
    and not covers_a_changed_pin(before, after, name, was)
}

// Whether the rule has the bucket of a player who is pinned in its group in only one of the books.
fn covers_a_changed_pin(before: Rulebook, after: Rulebook, name: Name, rule: Rule) -> Bool {
  claim result
    == (rule.group() is some(own) and any number: PlayerNumber {
      rule.covers(name, number)
        and before.is_pinned_in(own, number) != after.is_pinned_in(own, number)
    })

  group = rule.group() else return false
  was_pinned = before.pinned_players(group)
  pinned = after.pinned_players(group)
  was_pinned.any(number => not pinned.has(number) and rule.covers(name, number))
    or pinned.any(number => not was_pinned.has(number) and rule.covers(name, number))
}

fn has_same_buckets(was: Rule, now: Rule) -> Bool {
  claim result == keeps_buckets(was, now)

  match (was.kind, now.kind) {
    (:rollout(a), :rollout(b)) => a.share == b.share
    (:experiment(a), :experiment(b)) =>
      a.group == b.group and Set.of(a.buckets) == Set.of(b.buckets) and a.arms.size == b.arms.size
    else => false
  }
}

// Whether the rule now wins over one that it lost to, as when it's removed and then written again.
fn has_moved_later(before: Rulebook, after: Rulebook, name: Name) -> Bool {
  before.rules.any(
    (other, _) => before.comes_before(name, other) and after.comes_before(other, name)
  )
}
