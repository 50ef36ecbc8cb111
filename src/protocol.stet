// Turns the lines that clients send into requests, and writes the lines that games get. README.md
// describes them.
import ./buckets { bucket_count, Share }
import ./changes { Changes }
import ./player { max_traits, Player, PlayerNumber }
import ./refusal { Refusal }
import ./release { Timing, Version }
import ./rule { Experiment, Kind, max_arms, max_values, Rollout, Rule }
import ./rulebook { Edit, max_settings }
import ./segment { Comparison, Condition, max_choices, max_conditions, Segment, Test }
import ./words { Name, Value, Values }

pub const max_line_size = 128 << 10

// A game in a level may have a full set of removed settings, as well as those that replaced them.
const max_resumed_values = 2 * max_settings

const operator_bytes = ascii_set("=!<>")

// A connection's first line, which says who is calling.
pub type Greeting =
  | login(token: Text)
  | subscribe(Player)
  | resume(player: Player, values: Values, level_began: Version)

pub type GameRequest = ping | set_traits(Values) | start_level | finish_level

pub type DesignerRequest =
  | change(Edit)
  | show
  | show_version(Version)
  | history
  | restore(Version)
  | preview
  | publish(Timing?)
  | mistyped_publish  // It's refused, but answered as promptly as any other publish.
  | keep
  | discard

// Whether a line answers a request, or comes of a publish.
pub type UpdateKind = ok | push

// An update is one line, so a game never sees half of a publish.
pub fn update_line(kind: UpdateKind, version: Version, changed: Changes) -> Text {
  var line = "{kind.name} {version}"
  for name, change in changed {
    line.add(" {name}=")
    if change is some(value) { line.add(value) }
  }

  line + "\n"
}

pub fn parse_greeting(line: [u8]) -> Greeting {
  parts = split_words(line)
  match parts {
    ["login", token] => :login(token)
    ["subscribe", number, ..] => :subscribe(parse_player(number, parts[2..]))
    ["resume", number, version, ..] => parse_resume(number, version, parts[3..])
    else => fail Refusal.unknown_command
  }
}

// `rest` is the player's traits, then "|", and then the values that the game has.
fn parse_resume(number: Str, version: Str, rest: [Str]) -> Greeting {
  began = parse_version(version)
  bar = rest.find("|") else fail Refusal.expected("| after the traits")
  values = parse_values(rest[bar + 1..], "values", max_resumed_values)
  :resume(parse_player(number, rest[..bar]), values, began)
}

fn parse_version(word: Str) -> Version {
  if word.to_int() is some(number) and number >= 0 { return number }
  fail Refusal.expected("a version")
}

pub fn parse_game_request(line: [u8]) -> GameRequest {
  parts = split_words(line)
  match parts {
    ["ping"] => :ping
    ["start"] => :start_level
    ["finish"] => :finish_level
    ["traits", ..] => :set_traits(parse_values(parts[1..], "traits", max_traits))
    else => fail Refusal.unknown_command
  }
}

pub fn parse_designer_request(line: [u8]) -> DesignerRequest {
  parts = split_words(line)
  match parts {
    ["show"] => :show
    ["show", version] => :show_version(parse_version(version))
    ["history"] => :history
    ["restore", version] => :restore(parse_version(version))
    ["preview"] => :preview
    ["publish"] => :publish(none)
    ["publish", "now"] => :publish(:immediate)
    ["publish", "disruptive"] => :publish(:disruptive)
    ["publish", ..] => :mistyped_publish
    ["keep"] => :keep
    ["discard"] => :discard
    else => :change(parse_edit(parts))
  }
}

fn parse_edit(parts: [Str]) -> Edit {
  match parts {
    ["setting", name, value] => :put_setting(parse_name(name), parse_value(value))
    ["segment", name, _, ..] => :put_segment(parse_name(name), parse_segment(parts[2..]))
    ["target", name, segment, _, ..] => parse_rule(name, segment, "100%", parse_rollout(parts[3..]))
    ["rollout", name, segment, share, _, ..] =>
      parse_rule(name, segment, share, parse_rollout(parts[4..]))
    ["experiment", name, "in", group, segment, share, ..] =>
      parse_rule(name, segment, share, parse_experiment(group, parts[6..]))
    ["ramp", name, share] => :ramp(parse_name(name), parse_share(share))
    ["pin", name, number, arm] => :put_pin(parse_name(name), parse_number(number), parse_name(arm))
    ["remove", "setting", name] => :remove_setting(parse_name(name))
    ["remove", "segment", name] => :remove_segment(parse_name(name))
    ["remove", "rule", name] => :remove_rule(parse_name(name))
    ["remove", "pin", name, number] => :remove_pin(parse_name(name), parse_number(number))
    else => fail Refusal.unknown_command
  }
}

fn parse_rule(name: Str, segment: Str, share: Str, take kind: Kind) -> Edit {
  :put_rule(parse_name(name), Rule { segment: parse_name(segment), kind }, parse_share(share))
}

fn parse_rollout(pairs: [Str]) -> Kind {
  :rollout(Rollout { values: parse_values(pairs, "values", max_values) })
}

// Reads arms such as "control | cheap hint_price=30".
fn parse_experiment(group: Str, parts: [Str]) -> Kind {
  var arms = Map<Name, Values>()
  for arm in parts.split_where(word => word == "|") {
    name = arm.first() else fail Refusal.expected("an arm's name")
    earlier = arms.put(parse_name(name), parse_values(arm[1..], "values", max_values))
    if earlier is not none { fail Refusal.expected("each arm only once") }
  }

  if arms.size < 2 {
    fail Refusal.expected("at least two arms, with | between them")
  }

  if arms.size > max_arms { fail Refusal.too_many("arms", max_arms) }
  :experiment(Experiment { group: parse_name(group), arms })
}

fn parse_share(word: Str) -> Share {
  buckets.read_share(word) else fail Refusal.expected("0% to 100%, in steps of 0.1%")
}

fn parse_segment(conditions: [Str]) -> Segment {
  if conditions.size > max_conditions { fail Refusal.too_many("conditions", max_conditions) }
  Segment { conditions: conditions.map(word => parse_condition(word)) }
}

// Reads a word such as "level>=10" or "country=ca,us".
fn parse_condition(word: Str) -> Condition {
  at = word.find_in(operator_bytes) else fail Refusal.expected("a condition, such as level>=10")
  Condition { name: parse_name(word[..at]), must_be: parse_test(word[at..]) }
}

fn parse_test(text: Str) -> Test {
  if text.strip_prefix("=") is some(choices) { return :one_of(parse_choices(choices)) }
  if text.strip_prefix("!=") is some(choices) { return :none_of(parse_choices(choices)) }
  for comparison in Comparison.all {
    bound = text.strip_prefix(comparison.symbol) else continue
    number = bound.to_int() else fail Refusal.expected("a whole number from -2^63 to 2^63 - 1")
    return :compare(comparison, number)
  }

  fail Refusal.expected("one of = != < <= > >=")
}

fn parse_choices(text: Str) -> Set<Value> {
  if text.split(',').count() > max_choices { fail Refusal.too_many("choices", max_choices) }
  Set.of(text.split(',').map(choice => parse_choice(choice)))
}

// Refuses a slip such as "level=>10", which would compare with the text ">10". A saved segment may
// have such a choice, so this can't be a rule of the type.
fn parse_choice(word: Str) -> Value {
  if word.get(0) is some('<' | '>' | '!') {
    fail Refusal.expected(">= or <= or != as the operator, since a choice can't begin with < > !")
  }

  parse_value(word)
}

fn split_words(line: [u8]) -> List<Str> {
  text = line.utf8() else fail Refusal.unknown_command
  text.words().list()
}

fn parse_player(number: Str, traits: [Str]) -> Player {
  Player { number: parse_number(number), traits: parse_values(traits, "traits", max_traits) }
}

fn parse_number(word: Str) -> PlayerNumber {
  word.to_u64() else fail Refusal.expected("a player number")
}

// Reads words such as "hint_price=30".
fn parse_values(pairs: [Str], what: Str, limit: Int) -> Values {
  if pairs.size > limit { fail Refusal.too_many(what, limit) }
  var values = Values()
  for pair in pairs {
    (name, some(value)) = pair.cut('=') else fail Refusal.expected("NAME=VALUE")
    earlier = values.put(parse_name(name), parse_value(value))
    if earlier is not none { fail Refusal.expected("each name only once") }
  }

  values
}

fn parse_name(word: Str) -> Name {
  Name.of(word) else fail Refusal.expected("a name of 1 to 64 of a-z 0-9 _ . -")
}

fn parse_value(word: Str) -> Value {
  Value.of(word) else fail Refusal.expected("a value of 1 to 64 ASCII characters, without = , |")
}
