// Allots each rule the buckets that make up its percentage, as README.md describes under Buckets.
part of rulebook

pub spec fn are_apart(rules: Map<Name, Rule>) -> Bool {
  every name, rule in rules {
    every other_name, other in rules { name == other_name or rule.is_apart_from(other) }
  }
}

// Whether each experiment has those of its published buckets that fit in it, and has them first.
pub spec fn Rulebook.buckets_agree_with(self, published: Map<Name, Rule>) -> Bool {
  every name, rule in @rules {
    if published.get(name) is some(was) { rule.buckets_agree_with(was) }
  }
}

// Stores a rule, with enough buckets to make up `share`.
fn Rulebook.place(
  edit self,
  name: Name,
  take rule: Rule,
  share: Share,
  published: Map<Name, Rule>,
) {
  proved require rule.segment == everyone or @segments.has(rule.segment)
  proved require every other, rival in @rules { other == name or not rule.shares_a_pin(rival) }

  // The rule gets its whole percentage, and every other keeps its own.
  claim if succeeds {
    @rules.get(name) is some(now) and now.share() == share and now.has_same_design(old rule)
  }

  claim every other, was in old @rules {
    other == name
      or (@rules.get(other) is some(now)
        and now.share() == was.share()
        and now.has_same_design(was))
  }

  claim if succeeds {
    every other, now in @rules {
      if other == name {
        now.has_same_pins(old rule)
      } else {
        (old @rules).get(other) is some(was) and now.has_same_pins(was)
      }
    }
  }

  match edit rule.kind {
    :rollout(rollout) => rollout.share = share
    :experiment(experiment) => experiment.buckets = @allot(name, experiment.group, share, published)
  }

  // Moving buckets changes no pins.
  prove every other, rival in @rules {
    if other != name {
      not rule.shares_a_pin(rival) and not rival.shares_a_pin(rule)
    }
  } by {
    same_pins_stay_apart(old rule, (old @rules)[other], rule, rival)
  }

  @rules[name] = rule
}

// Chooses an experiment's buckets. It shrinks by giving up its newest. It grows first into those
// that it was published with, even if another has been given them since, and then into free ones.
fn Rulebook.allot(
  edit self,
  name: Name,
  group: Name,
  share: Share,
  published: Map<Name, Rule>,
) -> List<Bucket> {
  claim if fails { identical(self, old self) }
  claim every other, rule in @rules {
    (old @rules).get(other) is some(was) and rule.has_same_pins(was)
  }

  claim if are_apart(published) and (old self).buckets_agree_with(published) {
    every other, rule in @rules {
      if other != name and published.get(other) is some(was) { rule.buckets_agree_with(was) }
    }
  }

  claim if succeeds and (old self).buckets_agree_with(published) {
    buckets.begin_alike(result, buckets_of(published, name, group))
  }

  claim if succeeds {
    every bucket in result {
      every other, rule in @rules { other == name or not rule.has_bucket(group, bucket) }
    }
  }

  kept = copy buckets_of(@rules, name, group).first_items(share)
  var free = @free_buckets(group)
  if kept.size + free.size < share { fail Refusal.group_full(kept.size + free.size) }

  // What it has and what it was published with begin the same way, so only the rest is missing.
  owed = buckets_of(published, name, group).first_items(share)
  regained = owed[min(kept.size, owed.size)..]
  free.retain(bucket => not regained.has(bucket))
  @vacate(group, regained, edit free)
  kept + regained + free[..share - kept.size - regained.size]
}

fn buckets_of(rules: Map<Name, Rule>, name: Name, group: Name) -> [Bucket] {
  if rules.get(name) is some(rule)
      and rule.kind is :experiment(experiment)
      and experiment.group == group {
    experiment.buckets
  } else {
    []
  }
}

// Moves the group's experiments out of the `wanted` buckets, and into as many from `free`.
fn Rulebook.vacate(edit self, group: Name, wanted: [Bucket], edit free: List<Bucket>) {
  proved require every bucket in free { @is_free(group, bucket) and not wanted.has(bucket) }
  claim every bucket in free { @is_free(group, bucket) and (old free).has(bucket) }
  claim every bucket in wanted { @is_free(group, bucket) }
  claim @rules.keys() == (old @rules).keys()
  claim every name, rule in @rules {
    (old @rules).get(name) is some(was) and rule.is_moved_from(was, group, wanted, old free)
  }

  names = @rules.keys()
  for at, name in names {
    invariant are_apart(@rules)
    invariant every bucket in free { @is_free(group, bucket) and (old free).has(bucket) }
    invariant every other, rule in @rules {
      (old @rules).get(other) is some(was) and rule.is_moved_from(was, group, wanted, old free)
    }

    invariant @rules.keys() == names
    invariant every other, rule in @rules {
      if names[..at].has(other) {
        every bucket in wanted { not rule.has_bucket(group, bucket) }
      }
    }

    spec before = @rules
    spec spare = free
    @rules[name].vacate(group, wanted, edit free)

    // Each of its buckets was either its own or free, so it still shares none.
    prove every other, rule in before { other == name or before[name].is_apart_from(rule) }
    prove every _, rule in before {
      every bucket in spare { not rule.has_bucket(group, bucket) }
    }

    prove every other, rule in before { other == name or @rules[name].is_apart_from(rule) }
    prove every other, rule in before { other == name or rule.is_apart_from(@rules[name]) }
  }
}

spec fn Rulebook.is_free(self, group: Name, bucket: Bucket) -> Bool {
  every _, rule in @rules { not rule.has_bucket(group, bucket) }
}

fn Rulebook.free_buckets(self, group: Name) -> List<Bucket> {
  claim every bucket in result { @is_free(group, bucket) }

  var free = List<Bucket>()
  for bucket in 0..bucket_count {
    if not @rules.any((_, rule) => rule.has_bucket(group, bucket)) { free.push(bucket) }
  }

  free
}
