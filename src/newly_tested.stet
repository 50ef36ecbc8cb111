// Finds the settings that a publish newly tests. A level that has seen a disruptive publish holds
// them, so that it never mixes experiments or arms. NOTES.md gives the rule in words.
import ./draft { Draft }
import ./player { PlayerNumber }
import ./rule { Rule }
import ./rulebook { Rulebook }
import ./words { Name }

// ## The definition, for claims

// Whether an experiment could give the setting to a bucket or a player that it didn't before, or in
// another arm, or one that gave it has stopped giving any of its settings.
pub spec fn newly_tests(before: Rulebook, draft: Draft, setting: Name) -> Bool {
  starts_testing(before, draft, setting) or stops_testing(before, draft.book, setting)
}

// Whether an experiment with this setting has started, gained buckets or gained the setting. One
// that takes a removed rule's name has started, even if it gets the same buckets, and so has one
// whose list of arms has changed, or that has a player in an arm that they weren't in.
spec fn starts_testing(before: Rulebook, draft: Draft, setting: Name) -> Bool {
  any name, _ in draft.book.rules { rule_starts_testing(before, draft, name, setting) }
}

spec fn rule_starts_testing(before: Rulebook, draft: Draft, name: Name, setting: Name) -> Bool {
  now = draft.book.rules.get(name) else return false
  :experiment(experiment) = now.kind else return false
  was = before.rules.get(name) else return now.gives(setting)
  now.gives(setting)
    and (draft.creates(name)
      or (was.kind is :experiment(earlier) and earlier.arms.keys() != experiment.arms.keys())
      or not was.gives(setting)
      or (any number: PlayerNumber {
        enters_an_arm(before, draft.book, name, experiment.group, number)
      })
      or any bucket in experiment.buckets { not was.has_bucket(experiment.group, bucket) })
}

spec fn enters_an_arm(
  before: Rulebook,
  after: Rulebook,
  name: Name,
  group: Name,
  number: PlayerNumber,
) -> Bool {
  after.arm_in(name, group, number) is some(arm) and before.arm_in(name, group, number) != arm
}

// Whether an experiment that gave this setting has stopped giving any of its settings.
spec fn stops_testing(before: Rulebook, after: Rulebook, setting: Name) -> Bool {
  any name, was in before.rules { was.tests(setting) and drops_a_setting(was, after, name) }
}

spec fn drops_a_setting(was: Rule, after: Rulebook, name: Name) -> Bool {
  any setting: Name {
    was.tests(setting) and not (after.rules.get(name) is some(now) and now.tests(setting))
  }
}

// ## The code, which is proved to match it

pub fn newly_tested_settings(before: Rulebook, draft: Draft) -> Set<Name> {
  claim every setting: Name { result.has(setting) == newly_tests(before, draft, setting) }

  started_settings(before, draft).union(stopped_settings(before, draft.book))
}

fn started_settings(before: Rulebook, draft: Draft) -> Set<Name> {
  claim every setting: Name {
    result.has(setting) == starts_testing(before, draft, setting)
  }

  var tested = Set<Name>()
  for name, _ in draft.book.rules {
    invariant every setting: Name {
      tested.has(setting) == any done, _ in draft.book.rules {
        not _rest.has(done) and rule_starts_testing(before, draft, done, setting)
      }
    }

    tested.add_all(started_by_rule(before, draft, name))
  }

  tested
}

fn started_by_rule(before: Rulebook, draft: Draft, name: Name) -> Set<Name> {
  require draft.book.rules.has(name)
  claim every setting: Name {
    result.has(setting) == rule_starts_testing(before, draft, name, setting)
  }

  rule = draft.book.rules[name]
  :experiment(experiment) = rule.kind else return Set()
  var settings = Set.of(rule.settings())
  if not draft.creates(name)
      and before.rules.get(name) is some(was)
      and not rule.has_other_arms(was)
      and experiment.buckets.all(bucket => was.has_bucket(experiment.group, bucket))
      and not gains_a_player_by_pins(before, draft.book, name, experiment.group) {
    // A player who has no pin goes by their bucket, so they were in the same arm already.
    prove every number: PlayerNumber {
      not enters_an_arm(before, draft.book, name, experiment.group, number)
    } by {
      unpinned_players_stay(before, draft.book, name, experiment.group, number)
    }

    settings.remove_all(Set.of(was.settings()))
  }

  settings
}

// Whether anyone who is or was pinned in the group has come into one of the experiment's arms.
fn gains_a_player_by_pins(before: Rulebook, after: Rulebook, name: Name, group: Name) -> Bool {
  claim result == any number: PlayerNumber {
    (before.is_pinned_in(group, number) or after.is_pinned_in(group, number))
      and enters_an_arm(before, after, name, group, number)
  }

  was_pinned = before.pinned_players(group)
  pinned = after.pinned_players(group)
  was_pinned.union(pinned).any(number => {
    find_arm(after, name, group, number, pinned.has(number)) is some(arm)
      and find_arm(before, name, group, number, was_pinned.has(number)) != arm
  })
}

fn find_arm(
  book: Rulebook,
  name: Name,
  group: Name,
  number: PlayerNumber,
  is_pinned: Bool,
) -> Name? {
  proved require is_pinned == book.is_pinned_in(group, number)
  claim result == book.arm_in(name, group, number)

  rule = try book.rules.get(name)
  :experiment(experiment) = rule.kind else return none
  is_admitted = if is_pinned { rule.has_pin(number) } else { rule.covers(name, number) }
  if not is_admitted or experiment.group != group { return none }
  experiment.arms.key_at(experiment.arm_place(name, number))
}

// Without a pin, a player comes into an arm only if the experiment gains buckets or changes arms.
proof fn unpinned_players_stay(
  before: Rulebook,
  after: Rulebook,
  name: Name,
  group: Name,
  number: PlayerNumber,
) {
  require before.rules.get(name) is some(was)
    and after.rules.get(name) is some(now)
    and now.kind is :experiment(experiment)
    and not now.has_other_arms(was)
    and experiment.buckets.all(bucket => was.has_bucket(group, bucket))

  claim before.is_pinned_in(group, number)
    or after.is_pinned_in(group, number)
    or not enters_an_arm(before, after, name, group, number)
}

fn stopped_settings(before: Rulebook, after: Rulebook) -> Set<Name> {
  claim every setting: Name { result.has(setting) == stops_testing(before, after, setting) }

  var stopped = Set<Name>()
  for name, was in before.rules {
    invariant every setting: Name {
      stopped.has(setting) == any done, rule in before.rules {
        not _rest.has(done) and rule.tests(setting) and drops_a_setting(rule, after, done)
      }
    }

    given = was.tested_settings()
    kept = after.rules.get(name)?.tested_settings() else Set()
    if not kept.has_all(given) { stopped.add_all(given) }
  }

  stopped
}
