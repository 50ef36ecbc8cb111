// Finds, adds and removes pins. A player is pinned in one experiment of a group at most.
part of rulebook

// ## Who is pinned

// The arm that the player is pinned to, in the experiment of this name.
pub spec fn Rulebook.pin(self, name: Name, number: PlayerNumber) -> Name? {
  (try @rules.get(name)).pin(number)
}

pub spec fn Rulebook.is_pinned_in(self, group: Name, number: PlayerNumber) -> Bool {
  any _, rule in @rules { rule.has_pin_in(group, number) }
}

// Whether the player is pinned in another experiment of this one's group.
pub fn Rulebook.is_pinned_away(self, name: Name, number: PlayerNumber) -> Bool {
  @rules.get(name) is some(rule)
    and rule.kind is :experiment(experiment)
    and @rules.any((other, rival) => other != name and rival.has_pin_in(experiment.group, number))
}

pub fn Rulebook.pinned_players(self, group: Name) -> Set<PlayerNumber> {
  claim every number: PlayerNumber { result.has(number) == @is_pinned_in(group, number) }

  var numbers = Set<PlayerNumber>()
  for _, rule in @rules {
    invariant every number: PlayerNumber {
      numbers.has(number)
        == any name, done in @rules { not _rest.has(name) and done.has_pin_in(group, number) }
    }

    if rule.kind is :experiment(experiment) and experiment.group == group {
      numbers.extend(experiment.pins.keys())
    }
  }

  numbers
}

fn Rulebook.pinned_groups(self, number: PlayerNumber) -> Set<Name> {
  claim every group: Name { result.has(group) == @is_pinned_in(group, number) }

  var groups = Set<Name>()
  for _, rule in @rules {
    if rule.kind is :experiment(experiment) and experiment.pins.has(number) {
      groups.add(experiment.group)
    }
  }

  groups
}

// ## Changing pins

// Whether the rules are those of `before`, in the same order, except for one player's pins.
pub spec fn Rulebook.only_repins(self, before: Rulebook, number: PlayerNumber) -> Bool {
  identical(@defaults, before.defaults)
    and identical(@segments, before.segments)
    and @rules.keys() == before.rules.keys()
    and every name, was in before.rules {
      @rules.get(name) is some(now) and now.only_repins(was, number)
    }
}

fn Rulebook.put_pin(edit self, name: Name, number: PlayerNumber, arm: Name) {
  // The 32 is README.md's limit. It's written out so that a slip in `max_pins` breaks this claim.
  claim succeeds
    == ((old @rules).get(name) is some(was)
      and was.kind is :experiment(earlier)
      and earlier.arms.has(arm)
      and (earlier.pins.size < 32 or earlier.pins.has(number))
      and not (old self).is_pinned_away(name, number))

  var rule = copy @rules.get(name) else fail Refusal.missing("experiment", name)
  :experiment(experiment) = edit rule.kind else fail Refusal.missing("experiment", name)
  if not experiment.arms.has(arm) { fail Refusal.missing("arm", arm) }
  if experiment.pins.size >= max_pins and not experiment.pins.has(number) {
    fail Refusal.too_many("pins", max_pins)
  }

  @check_no_rival_pin(name, experiment.group, number)
  experiment.pins[number] = arm  // allow(slow-guard): there are at most `max_pins`.
  @rules[name] = rule
}

fn Rulebook.remove_pin(edit self, name: Name, number: PlayerNumber) {
  claim succeeds == ((old self).pin(name, number) is not none)

  edit rule = @rules.get(name) else fail Refusal.missing("experiment", name)
  :experiment(experiment) = edit rule.kind else fail Refusal.missing("experiment", name)
  if not experiment.pins.has(number) { fail Refusal.not_pinned(number) }
  experiment.pins.swap_remove(number)  // allow(slow-guard): there are at most `max_pins`.
}

fn Rulebook.kept_pins(self, name: Name, rewritten: Experiment) -> Pins {
  claim if succeeds {
    every number: PlayerNumber {
      result.get(number)
        == if @pin(name, number) is some(arm) and rewritten.arms.has(arm) { arm } else { none }
    }
  }

  claim if succeeds {
    every number, _ in result { not @has_rival_pin(name, rewritten.group, number) }
  }

  was = @rules.get(name) else return Map()
  kept = was.pins().filter((_, arm) => rewritten.arms.has(arm))
  for number, _ in kept { @check_no_rival_pin(name, rewritten.group, number) }

  kept
}

spec fn Rulebook.has_rival_pin(self, name: Name, group: Name, number: PlayerNumber) -> Bool {
  any other, rule in @rules { other != name and rule.has_pin_in(group, number) }
}

fn Rulebook.check_no_rival_pin(self, name: Name, group: Name, number: PlayerNumber) {
  claim fails == @has_rival_pin(name, group, number)

  for other, rule in @rules {
    if other != name and rule.has_pin_in(group, number) { fail Refusal.pinned(number, other) }
  }
}
