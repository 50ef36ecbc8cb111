// A plain model of the rules, written from README.md. It calls none of the broker's code, and its
// shares go in quarters so that rules often meet.
import random
import siphash

pub const settings: List<Text> = ["a", "b", "c"]

const arm_names: List<Text> = ["x", "y", "z"]

// The players who may be pinned.
const testers: List<u64> = [0, 1, 2, 3, 4]

// A rollout if it has no group, and then it has one arm. Its values are RULE/GROUP/ARM/VARIATION,
// so a test can trace them.
data PlainRule {
  name: Text,
  group: Text?,
  is_for_vips: Bool,
  gives: List<Text>,
  arms: List<Text>,
  has_control: Bool,  // whether its first arm gives nothing
  variation: Int,
  quarters: List<Int>,
  pins: Map<u64, Text> = Map(),
}

pub type Model {
  defaults: Map<Text, Text> = Map(),
  vip_tier: Int = 0,
  rules: List<PlainRule> = [],
  published: List<PlainRule> = [],  // less those that have been removed since
}

pub fn Model.new() -> Model {
  Model { defaults: Map.of(settings, name => (copy name, Text("0"))) }
}

// The commands that make a rulebook match a new model.
pub const opening: [Str] = ["setting a 0", "setting b 0", "setting c 0", "segment vips tier=0"]

fn hash(text: Str) -> u64 { siphash.siphash([0; 16], text) }

pub fn Model.values_for(self, number: u64, tier: Int) -> Map<Text, Text> {
  var values = Map<Text, Text>()
  for setting, fallback in @defaults {
    winner = @rules.last_where(
      rule => rule.value_for(setting, number) is not none
        and rule.has_player(number, @rules)
        and (tier == @vip_tier or not rule.is_for_vips or rule.pins.has(number))
    )
    values[setting] = winner?.value_for(setting, number) else copy fallback
  }

  values
}

fn PlainRule.has_player(self, number: u64, rules: [PlainRule]) -> Bool {
  @pins.has(number) or (@has_bucket_of(number) and @rival_with_pin(number, rules) is none)
}

// The place of another experiment of its group in which the player is pinned.
fn PlainRule.rival_with_pin(self, number: u64, rules: [PlainRule]) -> Size? {
  rules.find_where(rule => rule.name != @name and rule.group == @group and rule.pins.has(number))
}

fn PlainRule.has_bucket_of(self, number: u64) -> Bool {
  salt = if @group is some(group) { "group {group}" } else { "rollout {@name}" }
  @quarters.has(Int(hash("{salt} {number}") % 1_000 / 250))
}

fn PlainRule.value_for(self, setting: Str, number: u64) -> Text? {
  @value_in(setting, @arms.find(@arm_of(number)) else panic("that's no arm"))
}

fn PlainRule.arm_of(self, number: u64) -> Text {
  @pins.get(number) else @arms[Int(hash("arm {@name} {number}") % u64(@arms.size))]
}

fn PlainRule.value_in(self, setting: Str, arm: Int) -> Text? {
  if not @gives.has(setting) or (arm == 0 and @has_control) { return none }
  "{@name}/{@group else "-"}/{@arms[arm]}/{@variation}"
}

fn PlainRule.command(self) -> Text {
  audience = "{if @is_for_vips { "vips" } else { "everyone" }} {@quarters.size * 25}%"
  group = @group else return "rollout {@name} {audience} {@pairs_in(0)}"
  arms = List.filled_by(@arms.size, arm => "{@arms[arm]} {@pairs_in(arm)}")
  "experiment {@name} in {group} {audience} {arms.join(" | ")}"
}

fn PlainRule.pairs_in(self, arm: Int) -> Text {
  @gives.filter_map(setting => "{setting}={try @value_in(setting, arm)}").join(" ")
}

// ## What a level holds, from NOTES.md

// Whether publishing this in place of `earlier` touches the setting.
pub fn Model.touches(self, earlier: Model, setting: Str) -> Bool {
  @defaults.get(setting) != earlier.defaults.get(setting)
    or @offers(setting) != earlier.offers(setting)
    or @rules.any(rule => rule.gives.has(setting) and @has_overtaken(earlier, rule.name))
}

// Each value that a rule gives the setting, in words that say who it's for.
fn Model.offers(self, setting: Str) -> Set<Text> {
  var offers = Set<Text>()
  for rule in @rules {
    segment: Text = if rule.is_for_vips { "tier {@vip_tier}" } else { "everyone" }
    pinned = rule.pins.filter_map((number, arm) => (number, try rule.arms.find(arm))).sorted()
    away =
      testers.filter(number => rule.has_bucket_of(number) and not rule.has_player(number, @rules))
    audience = "{segment} in {rule.quarters.sorted()} of {rule.group else "-"} +{pinned} -{away}"
    for arm in 0..rule.arms.size {
      value = rule.value_in(setting, arm) else continue
      offers.add("{rule.name} gives {value} to arm {arm} of {rule.arms.size} of {audience}")
    }
  }

  offers
}

// Whether the rule now wins over one that it lost to in `earlier`.
fn Model.has_overtaken(self, earlier: Model, name: Str) -> Bool {
  was_at = earlier.place_of(name) else return false
  at = @place_of(name) else return false
  earlier.rules[was_at + 1..].any(rival => @rules[..at].any(beaten => beaten.name == rival.name))
}

fn Model.place_of(self, name: Str) -> Size? { @rules.find_where(rule => rule.name == name) }

// Whether an experiment with this setting has started, gained buckets or gained the setting in
// this draft. One that was removed and written again has started, and so has one whose list of
// arms has changed, or that has a tester in an arm that they weren't in.
pub fn Model.starts_testing(self, earlier: Model, setting: Str) -> Bool {
  @rules.any(rule => {
    if rule.group is none or not rule.gives.has(setting) { return false }
    was = @published.first_where(other => other.name == rule.name) else return true
    not was.gives.has(setting)
      or (was.group is not none and was.arms != rule.arms)
      or rule.quarters.any(quarter => was.group != rule.group or not was.quarters.has(quarter))
      or testers.any(number => {
        was_in = was.group == rule.group and was.has_player(number, earlier.rules)
        rule.has_player(number, @rules)
          and not (was_in and was.arm_of(number) == rule.arm_of(number))
      })
  })
}

// Whether this draft makes an experiment that gave the setting stop giving any of its settings.
pub fn Model.stops_testing(self, earlier: Model, setting: Str) -> Bool {
  earlier.rules.any(was => {
    if was.group is none or not was.gives.has(setting) { return false }
    now = @rules.first_where(rule => rule.name == was.name) else return true
    now.group is none or was.gives.any(given => not now.gives.has(given))
  })
}

// The settings of each experiment.
pub fn Model.experiments(self) -> List<List<Text>> {
  @rules.filter(rule => rule.group is not none).map(rule => copy rule.gives)
}

// ## Edits

pub fn Model.begin_draft(edit self) { @published = @rules }

// The rules of `earlier` that this draft has removed or restarted.
pub fn Model.ended_rules(self, earlier: Model) -> List<Text> {
  names = earlier.rules.map(rule => copy rule.name)
  names.filter(name => not @published.any(rule => rule.name == name))
}

// Makes the draft what `wanted` was, and returns the experiments that restart. `ended` has the
// rules that have been removed or restarted since then.
pub fn Model.restore(edit self, wanted: Model, ended: [Text]) -> List<Text> {
  var restarted = List<Text>()
  for rule in wanted.rules {
    carries_on = not ended.has(rule.name) and @rules.any(now => {
      shared = min(now.quarters.size, rule.quarters.size)
      now.name == rule.name
        and now.group == rule.group
        and now.quarters[..shared] == rule.quarters[..shared]
    })

    if rule.group is not none and not carries_on { restarted.push(rule.name) }
  }

  published =
    @rules.filter(rule => wanted.place_of(rule.name) is not none and not restarted.has(rule.name))
  self = Model { ..wanted, published }
  restarted
}

// Makes a random edit, and returns the lines that make it.
pub fn Model.edit_at_random(edit self, edit rng: random.Rng) -> Text {
  choice = rng.below(16)
  if choice == 0 {
    setting = settings[rng.below(3)]
    @defaults[setting] = "{rng.below(2)}"
    "setting {setting} {@defaults[setting]}"
  } else if choice == 1 {
    @vip_tier = rng.below(2)
    "segment vips tier={@vip_tier}"
  } else if choice <= 3 and not @rules.is_empty() {
    "remove rule {@remove_rule(rng.below(@rules.size)).name}"
  } else if choice == 4 and not @rules.is_empty() {
    var rule = @remove_rule(rng.below(@rules.size))
    rule.quarters = @take_quarters(rule.name, rule.group, rule.quarters.size)
    rule.pins.clear()
    @rules.push(rule)
    "remove rule {rule.name}\n{rule.command()}"
  } else if choice == 5 and not @rules.is_empty() {
    @ramp_random_rule(edit rng)
  } else if choice == 6 and not @rules.is_empty() {
    @revise_random_rule(edit rng)
  } else if choice == 7 and not @defaults.is_empty() {
    @remove_setting(copy @defaults.keys()[rng.below(@defaults.size)])
  } else if choice == 8 and @rules.any(rule => rule.group is not none) {
    @rearrange_random_arms(edit rng)
  } else if choice >= 13 and @rules.any(rule => rule.group is not none) {
    @change_random_pin(edit rng)
  } else {
    @write_random_rule(edit rng)
  }
}

fn Model.remove_rule(edit self, at: Size) -> PlainRule {
  rule = @rules.remove(at)
  @published.retain(other => other.name != rule.name)
  rule
}

// The rules that need the setting go first.
fn Model.remove_setting(edit self, setting: Str) -> Text {
  var lines = ""
  while @rules.find_where(rule => rule.gives.has(setting)) is some(at) {
    lines.add("remove rule {@remove_rule(at).name}\n")
  }

  @defaults.swap_remove(setting)
  "{lines}remove setting {setting}"
}

// Brings back any of the settings that have been removed.
fn Model.define(edit self, needed: [Text]) -> Text {
  missing = needed.filter(setting => not @defaults.has(setting))
  for setting in missing { @defaults[setting] = "0" }

  missing.map(setting => "setting {setting} 0\n").join("")
}

fn random_settings(edit rng: random.Rng) -> List<Text> {
  first = rng.below(3)
  copy settings[first..].first_items(1 + rng.below(2))
}

fn Model.ramp_random_rule(edit self, edit rng: random.Rng) -> Text {
  at = rng.below(@rules.size)
  rule = copy @rules[at]
  quarters = @take_quarters(rule.name, rule.group, rng.below(5))
  @rules[at].quarters = quarters
  "ramp {rule.name} {quarters.size * 25}%"
}

// Changes a rule's values, and not who it's for.
fn Model.revise_random_rule(edit self, edit rng: random.Rng) -> Text {
  gives = random_settings(edit rng)
  definitions = @define(gives)
  edit rule = @rules[rng.below(@rules.size)]
  rule.gives = gives
  rule.variation = rng.below(2)
  rule.has_control = rule.group is not none and rng.below(2) == 0
  definitions + rule.command()
}

// Changes the number, order or names of an experiment's arms, and not its buckets or settings.
fn Model.rearrange_random_arms(edit self, edit rng: random.Rng) -> Text {
  at = @random_experiment(edit rng)
  edit rule = @rules[at]
  rule.arms = arm_names
  rng.shuffle(edit rule.arms)
  rule.arms.truncate(2 + rng.below(2))
  rule.pins.retain((_, arm) => rule.arms.has(arm))
  rule.command()
}

fn Model.random_experiment(self, edit rng: random.Rng) -> Size {
  places = List.filled_by(@rules.size, at => at).filter(at => @rules[at].group is not none)
  places[rng.below(places.size)]
}

fn Model.change_random_pin(edit self, edit rng: random.Rng) -> Text {
  at = @random_experiment(edit rng)
  rule = copy @rules[at]
  if not rule.pins.is_empty() and rng.below(2) == 0 {
    leaver = rule.pins.keys()[rng.below(rule.pins.size)]
    @rules[at].pins.swap_remove(leaver)
    return "remove pin {rule.name} {leaver}"
  }

  number = testers[rng.below(testers.size)]
  arm = rule.arms[rng.below(rule.arms.size)]
  @rules[at].pins[number] = arm
  "{@remove_rival_pins(copy @rules[at])}pin {rule.name} {number} {arm}"
}

// Makes way for the rule's pins in its group.
fn Model.remove_rival_pins(edit self, rule: PlainRule) -> Text {
  var lines = ""
  for number, _ in rule.pins {
    at = rule.rival_with_pin(number, @rules) else continue
    @rules[at].pins.swap_remove(number)
    lines.add("remove pin {@rules[at].name} {number}\n")
  }

  lines
}

fn Model.write_random_rule(edit self, edit rng: random.Rng) -> Text {
  name = "r{rng.below(3)}"
  group: Text? = match rng.below(5) {
    0 => none
    1 => "h"
    else => "g"
  }

  var rule = PlainRule {
    name,
    group,
    is_for_vips: rng.below(3) == 0,
    gives: random_settings(edit rng),
    arms: copy arm_names.first_items(if group is none { 1 } else { 2 + rng.below(2) }),
    has_control: group is not none and rng.below(3) == 0,
    variation: rng.below(2),
    quarters: @take_quarters(name, group, rng.below(5)),
  }

  if @place_of(name) is some(at) {
    rule.pins = @rules[at].pins.filter((_, arm) => group is not none and rule.arms.has(arm))
    @rules[at] = rule
  } else {
    @rules.push(rule)
  }

  @define(rule.gives) + @remove_rival_pins(rule) + rule.command()
}

// An experiment's published quarters come first, then any others that it has, and then its group's
// free ones. It gets fewer than `wanted` if the group has no room.
fn Model.take_quarters(edit self, name: Str, group: Text?, wanted: Size) -> List<Int> {
  if group is none { return copy [0, 1, 2, 3][..wanted] }
  rivals = @rules.filter(rule => rule.group == group and rule.name != name)
  count = min(wanted, 4 - rivals.sum(rule => rule.quarters.size))
  var own = List<Int>()
  for rule in @published + @rules {
    if rule.name != name or rule.group != group { continue }
    for quarter in rule.quarters { own.push_unique(quarter) }
  }

  own.truncate(count)
  taken = own + rivals.flat_map(rule => copy rule.quarters)
  var free = [0, 1, 2, 3].filter(quarter => not taken.has(quarter))
  for edit rival in @rules {
    if rival.name == name or rival.group != group { continue }
    size = rival.quarters.size
    rival.quarters.retain(quarter => not own.has(quarter))
    while rival.quarters.size < size { rival.quarters.push(free.remove(0)) }
  }

  own + free[..count - own.size]
}
