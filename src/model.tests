// A plain model of the rules, written from README.md. It calls none of the broker's code, and its
// shares go in quarters so that rules often meet.
import random
import siphash

pub const settings: List<Text> = ["a", "b", "c"]

// A rollout if it has no group. Its values begin with its name, so a test can trace them.
data PlainRule {
  name: Text,
  group: Text?,
  is_for_vips: Bool,
  gives: List<Text>,
  variation: Int,
  quarters: List<Int>,
}

pub type Model {
  defaults: Map<Text, Text> = Map(),
  vip_tier: Int = 0,
  rules: List<PlainRule> = [],
  published: List<PlainRule> = [],  // less those that have been removed since
}

pub fn Model.new() -> Model {
  Model { defaults: Map.of(settings, name => (copy name, Text("0"))) }
}

// The commands that make a rulebook match a new model.
pub const opening: [Str] = ["setting a 0", "setting b 0", "setting c 0", "segment vips tier=0"]

fn hash(text: Str) -> u64 { siphash.siphash([0; 16], text) }

pub fn Model.values_for(self, number: u64, tier: Int) -> Map<Text, Text> {
  var values = Map<Text, Text>()
  for setting, fallback in @defaults {
    winner = @rules.last_where(
      rule => rule.gives.has(setting)
        and rule.has_player(number)
        and (tier == @vip_tier or not rule.is_for_vips)
    )
    values[setting] = if winner is some(rule) { rule.value_for(number) } else { copy fallback }
  }

  values
}

fn PlainRule.has_player(self, number: u64) -> Bool {
  salt = if @group is some(group) { "group {group}" } else { "rollout {@name}" }
  @quarters.has(Int(hash("{salt} {number}") % 1_000 / 250))
}

fn PlainRule.value_for(self, number: u64) -> Text {
  @value_in(if @group is none { 0 } else { Int(hash("arm {@name} {number}") % 2) })
}

fn PlainRule.value_in(self, arm: Int) -> Text { "{@name}/{@group else "-"}/{arm + @variation}" }

fn PlainRule.command(self) -> Text {
  audience = "{if @is_for_vips { "vips" } else { "everyone" }} {@quarters.size * 25}%"
  arms = [0, 1].map(arm => @gives.map(setting => "{setting}={@value_in(arm)}").join(" "))
  group = @group else return "rollout {@name} {audience} {arms[0]}"
  "experiment {@name} in {group} {audience} x {arms[0]} | y {arms[1]}"
}

pub fn Model.begin_draft(edit self) { @published = @rules }

// Makes a random edit, and returns the lines that make it.
pub fn Model.edit_at_random(edit self, edit rng: random.Rng) -> Text {
  choice = rng.below(9)
  if choice == 0 {
    setting = settings[rng.below(3)]
    @defaults[setting] = "{rng.below(2)}"
    "setting {setting} {@defaults[setting]}"
  } else if choice == 1 {
    @vip_tier = rng.below(2)
    "segment vips tier={@vip_tier}"
  } else if choice <= 3 and not @rules.is_empty() {
    "remove rule {@remove_random_rule(edit rng).name}"
  } else if choice == 4 and not @rules.is_empty() {
    var rule = @remove_random_rule(edit rng)
    rule.quarters = @take_quarters(rule.name, rule.group, rule.quarters.size)
    @rules.push(rule)
    "remove rule {rule.name}\n{rule.command()}"
  } else {
    @write_random_rule(edit rng)
  }
}

fn Model.remove_random_rule(edit self, edit rng: random.Rng) -> PlainRule {
  rule = @rules.remove(rng.below(@rules.size))
  @published.retain(other => other.name != rule.name)
  rule
}

fn Model.write_random_rule(edit self, edit rng: random.Rng) -> Text {
  name = "r{rng.below(3)}"
  group: Text? = match rng.below(5) {
    0 => none
    1 => "h"
    else => "g"
  }

  first = rng.below(3)
  rule = PlainRule {
    name,
    group,
    is_for_vips: rng.below(3) == 0,
    gives: copy settings[first..].first_items(1 + rng.below(2)),
    variation: rng.below(2),
    quarters: @take_quarters(name, group, rng.below(5)),
  }

  if @rules.find_where(other => other.name == name) is some(at) {
    @rules[at] = rule
  } else {
    @rules.push(rule)
  }

  rule.command()
}

// An experiment's published quarters come first, then any others that it has, and then its group's
// free ones. It gets fewer than `wanted` if the group has no room.
fn Model.take_quarters(edit self, name: Str, group: Text?, wanted: Size) -> List<Int> {
  if group is none { return copy [0, 1, 2, 3][..wanted] }
  rivals = @rules.filter(rule => rule.group == group and rule.name != name)
  count = min(wanted, 4 - rivals.sum(rule => rule.quarters.size))
  var own = List<Int>()
  for rule in @published + @rules {
    if rule.name != name or rule.group != group { continue }
    for quarter in rule.quarters { own.push_unique(quarter) }
  }

  own.truncate(count)
  taken = own + rivals.flat_map(rule => copy rule.quarters)
  var free = [0, 1, 2, 3].filter(quarter => not taken.has(quarter))
  for edit rival in @rules {
    if rival.name == name or rival.group != group { continue }
    size = rival.quarters.size
    rival.quarters.retain(quarter => not own.has(quarter))
    while rival.quarters.size < size { rival.quarters.push(free.remove(0)) }
  }

  own + free[..count - own.size]
}
