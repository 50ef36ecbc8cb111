// The edits that a designer can make. One that's refused leaves the rulebook as it was.
part of rulebook

pub type Edit =
  | put_setting(name: Name, value: Value)
  | remove_setting(name: Name)
  | put_segment(name: Name, segment: Segment)
  | remove_segment(name: Name)
  | put_rule(name: Name, rule: Rule, share: Share)
  | ramp(name: Name, share: Share)
  | remove_rule(name: Name)
  | put_pin(name: Name, number: PlayerNumber, arm: Name)
  | remove_pin(name: Name, number: PlayerNumber)

// Whether the edit writes or removes the rule of this name. A `ramp` or a pin does neither.
pub spec fn Edit.replaces_rule(self, name: Name) -> Bool {
  self is :put_rule(other, _, _) | :remove_rule(other) and other == name
}

pub spec fn Edit.replaces_segment(self, name: Name) -> Bool {
  self is :put_segment(other, _) | :remove_segment(other) and other == name
}

// Whether the edit, which led here from `before`, changed no rule or segment that it doesn't name,
// apart from buckets and pins.
pub spec fn Rulebook.spares_the_rest(self, before: Rulebook, change: Edit) -> Bool {
  (every name, was in before.rules {
    change.replaces_rule(name) or (@rules.get(name) is some(now) and now.has_same_design(was))
  })
    and every name: Name {
      change.replaces_segment(name) or identical(@segments.get(name), before.segments.get(name))
    }
}

// The arm that a player is pinned to in an experiment, once the edit has been made to `before`.
spec fn Edit.pin_after(self, before: Rulebook, name: Name, number: PlayerNumber) -> Name? {
  match self {
    :put_pin(named, player, arm) if named == name and player == number => arm
    :remove_pin(named, player) if named == name and player == number => none
    :remove_rule(named) if named == name => none
    :put_rule(named, rule, _) if named == name => {
      arm = try before.pin(name, number)
      if rule.kind is :experiment(experiment) and experiment.arms.has(arm) { arm } else { none }
    }
    else => before.pin(name, number)
  }
}

// `published` has the rules whose buckets an experiment of the same name may take back.
pub fn Rulebook.apply(edit self, change: Edit, published: Map<Name, Rule>) {
  claim if are_apart(published) and (old self).buckets_agree_with(published) {
    @buckets_agree_with(published)
  }

  claim if fails { identical(self, old self) }
  claim every name, _ in old @rules {
    @rules.has(name) or (change is :remove_rule(removed) and removed == name)
  }

  claim @spares_the_rest(old self, change)
  claim if succeeds and change is :put_rule(name, rule, share) {
    @rules.get(name) is some(now) and now.has_same_design(rule) and now.share() == share
  }

  claim if succeeds and change is :ramp(name, share) {
    @rules.get(name) is some(now) and now.share() == share
  }

  claim if succeeds {
    every name: Name {
      every number: PlayerNumber {
        @pin(name, number) == change.pin_after(old self, name, number)
      }
    }
  }

  claim if change is :put_pin(_, number, _) | :remove_pin(_, number) {
    @only_repins(old self, number)
  }

  match change {
    :put_setting(name, value) => @put_setting(name, value)
    :remove_setting(name) => @remove_setting(name)
    :put_segment(name, segment) => @put_segment(name, segment)
    :remove_segment(name) => @remove_segment(name)
    :put_rule(name, rule, share) => @put_rule(name, rule, share, published)
    :ramp(name, share) => @ramp(name, share, published)
    :remove_rule(name) => @remove_rule(name)
    :put_pin(name, number, arm) => @put_pin(name, number, arm)
    :remove_pin(name, number) => @remove_pin(name, number)
  }
}

fn Rulebook.put_setting(edit self, name: Name, value: Value) {
  if @defaults.size >= max_settings and not @defaults.has(name) {
    fail Refusal.too_many("settings", max_settings)
  }

  @defaults[name] = value
}

fn Rulebook.remove_setting(edit self, name: Name) {
  if not @defaults.has(name) { fail Refusal.missing("setting", name) }
  @check_unused(rule => rule.settings().has(name))
  @defaults.retain((other, _) => other != name)
}

fn Rulebook.put_segment(edit self, name: Name, segment: Segment) {
  if name == everyone { fail Refusal.built_in }
  if @segments.size >= max_segments and not @segments.has(name) {
    fail Refusal.too_many("segments", max_segments)
  }

  @segments[name] = segment
}

fn Rulebook.remove_segment(edit self, name: Name) {
  if name == everyone { fail Refusal.built_in }
  if not @segments.has(name) { fail Refusal.missing("segment", name) }
  @check_unused(rule => rule.segment == name)
  @segments.retain((other, _) => other != name)
}

// A rule that replaces another of the same name takes its place in the order, and the pins to any
// arms that it still has.
fn Rulebook.put_rule(
  edit self,
  name: Name,
  take rule: Rule,
  share: Share,
  published: Map<Name, Rule>,
) {
  // Writing a rule again with a higher percentage keeps its players, just as `ramp` does, apart
  // from any whose pin goes with its arm.
  claim if (old @rules).get(name) is some(was)
      and share >= was.share()
      and was.segment == (old rule).segment
      and was.group() == (old rule).group() {
    every player: Player {
      if (old self).includes(name, player)
          and @pin(name, player.number) == (old self).pin(name, player.number) {
        @includes(name, player)
      }
    }
  }

  if rule.segment != everyone and not @segments.has(rule.segment) {
    fail Refusal.missing("segment", rule.segment)
  }

  for setting in rule.settings() {
    if not @defaults.has(setting) { fail Refusal.missing("setting", setting) }
  }

  if @rules.size >= max_rules and not @rules.has(name) { fail Refusal.too_many("rules", max_rules) }
  if edit rule.kind is :experiment(experiment) { experiment.pins = @kept_pins(name, experiment) }
  @place(name, rule, share, published)
}

fn Rulebook.ramp(edit self, name: Name, share: Share, published: Map<Name, Rule>) {
  // Raising a percentage never removes a player who was already included.
  claim if (old @rules).get(name) is some(was) and share >= was.share() {
    every player: Player {
      if (old self).includes(name, player) { @includes(name, player) }
    }
  }

  claim if (old @rules).get(name) is some(was) and was.kind is :rollout(_) { succeeds }
  claim if succeeds { @rules.get(name) is some(now) and now.share() == share }

  rule = @rules.get(name) else fail Refusal.missing("rule", name)
  @place(name, rule, share, published)
}

fn Rulebook.remove_rule(edit self, name: Name) {
  if not @rules.has(name) { fail Refusal.missing("rule", name) }
  @rules.retain((other, _) => other != name)
}

fn Rulebook.check_unused(self, is_user: fn(Rule) -> Bool) {
  for name, rule in @rules {
    if is_user(rule) { fail Refusal.in_use(name) }
  }
}
