// One rule: who it's for, and the values that it gives them. Where a method takes `name`, that's
// the rule's own.
import ./buckets { Bucket, Share }
import ./player { PlayerNumber }
import ./words { Name, Value, Values }

pub const max_values = 32
pub const max_arms = 8
pub const max_pins = 32

// The name of each pinned player's arm.
pub type Pins = Map<PlayerNumber, Name>

// A rollout has the buckets below its share.
pub data Rollout { values: Values, share: Share = 0 }

// An experiment has some of its group's buckets, listed in the order that it was given them. It
// splits their players evenly among its arms, apart from those who are pinned.
pub data Experiment {
  group: Name,
  arms: Map<Name, Values>,
  buckets: List<Bucket> = [],
  pins: Pins = Map(),
} where arms.size >= 2 and pins.all((_, arm) => arms.has(arm))

pub type Kind = rollout(Rollout) | experiment(Experiment)

pub data Rule { segment: Name, kind: Kind }

// Each set of values that the rule can give a player. A rollout has just one.
pub fn Rule.arms(self) -> List<Values> {
  claim result.size == @arm_count()
  claim every at, values in result {
    every setting: Name { values.get(setting) == @value_in(at, setting) }
  }

  match @kind {
    :rollout(rollout) => [rollout.values]
    :experiment(experiment) => experiment.arms.values()
  }
}

// Every setting that the rule gives anyone a value for. One may be listed twice.
pub fn Rule.settings(self) -> List<Name> {
  claim every setting: Name { result.has(setting) == @gives(setting) }

  @arms().flat_map(values => values.keys())
}

pub spec fn Rule.gives(self, setting: Name) -> Bool {
  any arm in 0..@arm_count() { @value_in(arm, setting) is not none }
}

// The settings that a level holds together. A rollout has none.
pub fn Rule.tested_settings(self) -> Set<Name> {
  claim every setting: Name { result.has(setting) == @tests(setting) }

  if @kind is :experiment(_) { Set.of(@settings()) } else { Set() }
}

// Whether the rule is an experiment that gives the setting.
pub spec fn Rule.tests(self, setting: Name) -> Bool { @kind is :experiment(_) and @gives(setting) }

pub spec fn Rule.arm_count(self) -> Int {
  if @kind is :experiment(experiment) { experiment.arms.size } else { 1 }
}

pub spec fn Rule.value_in(self, arm: Int, setting: Name) -> Value? {
  if not (0 <= arm < @arm_count()) { return none }
  match @kind {
    :rollout(rollout) => rollout.values.get(setting)
    :experiment(experiment) => experiment.arms.value_at(arm).get(setting)
  }
}

pub fn Rule.share(self) -> Size {
  match @kind {
    :rollout(rollout) => rollout.share
    :experiment(experiment) => experiment.buckets.size
  }
}

pub fn Rule.group(self) -> Name? {
  if @kind is :experiment(experiment) { experiment.group } else { none }
}

pub fn Rule.has_bucket(self, group: Name, bucket: Bucket) -> Bool {
  @kind is :experiment(experiment) and experiment.group == group and experiment.buckets.has(bucket)
}

pub fn Rule.pins(self) -> Pins {
  if @kind is :experiment(experiment) { experiment.pins } else { Map() }
}

pub spec fn Rule.pin(self, number: PlayerNumber) -> Name? {
  if @kind is :experiment(experiment) { experiment.pins.get(number) } else { none }
}

// Where the arm that the player is pinned to is in the list.
pub spec fn Rule.pin_place(self, number: PlayerNumber) -> Int? {
  :experiment(experiment) = @kind else return none
  experiment.arms.position(try experiment.pins.get(number))
}

pub fn Rule.pin_places(self) -> Map<PlayerNumber, Int> {
  claim every number: PlayerNumber { result.get(number) == @pin_place(number) }

  var places = Map<PlayerNumber, Int>()
  if @kind is :experiment(experiment) {
    for number, arm in experiment.pins { places[number] = experiment.place_of(arm) }
  }

  places
}

pub fn Rule.has_pin(self, number: PlayerNumber) -> Bool {
  @kind is :experiment(experiment) and experiment.pins.has(number)
}

pub fn Rule.has_pin_in(self, group: Name, number: PlayerNumber) -> Bool {
  @kind is :experiment(experiment) and experiment.pins.has(number) and experiment.group == group
}

// Whether both are experiments, and their arms differ in number, order or names.
pub fn Rule.has_other_arms(self, was: Rule) -> Bool {
  :experiment(now) = @kind else return false
  :experiment(earlier) = was.kind else return false
  now.arms.keys() != earlier.arms.keys()
}

// Whether the rule's buckets begin as those of `was` do, as far as both lists go. Unless both are
// experiments in one group, there's nothing to disagree about.
pub spec fn Rule.buckets_agree_with(self, was: Rule) -> Bool {
  :experiment(now) = @kind else return true
  :experiment(earlier) = was.kind else return true
  now.group != earlier.group or buckets.begin_alike(now.buckets, earlier.buckets)
}

// Whether both are experiments in one group, and one's buckets begin with all of the other's.
pub fn Rule.lines_up_with(self, other: Rule) -> Bool {
  claim result
    == (@group() is not none and @group() == other.group() and @buckets_agree_with(other))

  :experiment(ours) = @kind else return false
  :experiment(theirs) = other.kind else return false
  ours.group == theirs.group
    and (ours.buckets.starts_with(theirs.buckets) or theirs.buckets.starts_with(ours.buckets))
}

// A rule's design is its segment, its group, and its arms with their values. That's all of it but
// its buckets and pins.
pub spec fn Rule.has_same_design(self, was: Rule) -> Bool {
  @segment == was.segment and match (@kind, was.kind) {
    (:rollout(now), :rollout(earlier)) => identical(now.values, earlier.values)
    (:experiment(now), :experiment(earlier)) =>
      now.group == earlier.group and identical(now.arms, earlier.arms)
    else => false
  }
}

// Whether both pin the same players in the same group, to arms of the same names.
pub spec fn Rule.has_same_pins(self, was: Rule) -> Bool {
  @group() == was.group() and every number: PlayerNumber { @pin(number) == was.pin(number) }
}

// Whether the rule is `was`, except perhaps for one player's pin.
pub spec fn Rule.only_repins(self, was: Rule, number: PlayerNumber) -> Bool {
  :experiment(earlier) = was.kind else return identical(self, was)
  :experiment(now) = @kind else return false
  @has_same_design(was) and now.buckets == earlier.buckets and every other: PlayerNumber {
    other == number or now.pins.get(other) == earlier.pins.get(other)
  }
}

// Whether the rule is `was`, but with some buckets from `free` in place of as many of its own.
// Those before its first `wanted` one haven't moved.
pub spec fn Rule.is_moved_from(
  self,
  was: Rule,
  group: Name,
  wanted: [Bucket],
  free: [Bucket],
) -> Bool {
  :experiment(earlier) = was.kind else return identical(self, was)
  if earlier.group != group { return identical(self, was) }
  :experiment(now) = @kind else return false
  @has_same_design(was)
    and identical(now.pins, earlier.pins)
    and now.buckets.size == earlier.buckets.size
    and (every bucket in now.buckets { earlier.buckets.has(bucket) or free.has(bucket) })
    and every at in 0..(earlier.buckets.find_where(bucket => wanted.has(bucket))
        else earlier.buckets.size) {
          now.buckets[at] == earlier.buckets[at]
        }
}

// Gives up any of the group's `wanted` buckets, and takes as many from `free` instead.
pub fn Rule.vacate(edit self, group: Name, wanted: [Bucket], edit free: List<Bucket>) {
  claim @is_moved_from(old self, group, wanted, old free)
  claim every bucket in free { (old free).has(bucket) }
  claim every bucket in free {
    if @has_bucket(group, bucket) { (old self).has_bucket(group, bucket) }
  }

  claim every bucket in wanted {
    if @has_bucket(group, bucket) { (old free).has(bucket) }
  }

  if edit @kind is :experiment(experiment) and experiment.group == group {
    staying = experiment.buckets.filter(bucket => not wanted.has(bucket))
    given = copy free[..experiment.buckets.size - staying.size]
    free.retain(bucket => not given.has(bucket))

    // The filter leaves alone all that come before the first wanted bucket.
    spec first =
      experiment.buckets.find_where(bucket => wanted.has(bucket)) else experiment.buckets.size
    proof filter_all(experiment.buckets[..first], bucket => not wanted.has(bucket))
    experiment.buckets = staying + given
  }
}

pub fn Rule.is_apart_from(self, other: Rule) -> Bool {
  :experiment(experiment) = @kind else return true
  :experiment(rival) = other.kind else return true
  experiment.group != rival.group or experiment.buckets.all(bucket => not rival.buckets.has(bucket))
}

// Whether both are experiments in one group, and some player is pinned in both.
pub fn Rule.shares_a_pin(self, other: Rule) -> Bool {
  @kind is :experiment(experiment)
    and experiment.pins.any((number, _) => other.has_pin_in(experiment.group, number))
}

pub proof fn same_pins_stay_apart(was: Rule, rival_was: Rule, now: Rule, rival: Rule) {
  claim if now.has_same_pins(was)
      and rival.has_same_pins(rival_was)
      and not was.shares_a_pin(rival_was) {
    not now.shares_a_pin(rival) and not rival.shares_a_pin(now)
  }
}

// Whether the player's bucket is one of the rule's.
pub fn Rule.covers(self, name: Name, number: PlayerNumber) -> Bool {
  match @kind {
    :rollout(rollout) => buckets.in_rollout(name, number) < rollout.share
    :experiment(experiment) => experiment.buckets.has(buckets.in_group(experiment.group, number))
  }
}

// The name of the player's arm.
pub spec fn Experiment.arm_of(self, name: Name, number: PlayerNumber) -> Name {
  @pins.get(number) else @arms.key_at(buckets.arm(name, number, @arms.size))
}

// Where the player's arm is in the list.
pub fn Experiment.arm_place(self, name: Name, number: PlayerNumber) -> Size {
  claim result < @arms.size and @arms.key_at(result) == @arm_of(name, number)

  arm = @pins.get(number) else return buckets.arm(name, number, @arms.size)
  @place_of(arm)
}

fn Experiment.place_of(self, pinned_arm: Name) -> Size {
  @arms.position(pinned_arm) else panic("a pin names one of the arms")
}

// What the rule gives a player that it includes.
pub fn Rule.values_for(self, name: Name, number: PlayerNumber) -> read Values {
  claim match @kind {
    :rollout(rollout) => identical(result, rollout.values)
    :experiment(experiment) => identical(result, experiment.arms[experiment.arm_of(name, number)])
  }

  match @kind {
    :rollout(rollout) => rollout.values
    :experiment(experiment) => experiment.arms.value_at(experiment.arm_place(name, number))
  }
}
