// A segment is the players whose traits meet all of its conditions.
import ./words { Name, Value, Values }

pub const max_conditions = 16
pub const max_choices = 256

// A symbol comes before any that's a prefix of it, since the parser tries them in order.
pub table Comparison | symbol: Str {
  at_most            | "<="
  at_least           | ">="
  below              | "<"
  above              | ">"
}

pub type Test =
  | one_of(Set<Value>)
  | none_of(Set<Value>)
  | compare(comparison: Comparison, bound: Int)

pub data Condition { name: Name, must_be: Test }
pub data Segment { conditions: List<Condition> = [] }

pub fn Segment.matches(self, traits: Values) -> Bool {
  @conditions.all(condition => condition.is_met(traits))
}

// The order of a player's traits doesn't matter, and nor does that of a condition's choices.
pub proof fn same_conditions_match_alike(
  first: Segment,
  second: Segment,
  traits: Values,
  again: Values,
) {
  require first == second, traits == again

  claim first.matches(traits) == second.matches(again)

  prove every at, condition in first.conditions {
    condition.is_met(traits) == second.conditions[at].is_met(again)
  }
}

// A player who lacks the trait meets no condition on it, not even a negative one.
fn Condition.is_met(self, traits: Values) -> Bool {
  value = traits.get(@name) else return false
  match @must_be {
    :one_of(choices) => choices.has(value)
    :none_of(choices) => not choices.has(value)
    :compare(comparison, bound) => comparison.is_met(value, bound)
  }
}

fn Comparison.is_met(self, value: Value, bound: Int) -> Bool {
  // Any whole number is compared exactly, however many digits it has, and nothing else is.
  claim match (parsed_int(value), self) {
    (some(number), :at_most) => result == (number <= bound)
    (some(number), :at_least) => result == (number >= bound)
    (some(number), :below) => result == (number < bound)
    (some(number), :above) => result == (number > bound)
    (none, _) => not result
  }

  number = value.parse_int() catch reason {
    // A number that's too large for an Int is beyond any bound, so its sign decides.
    return reason is :too_large and @holds(if value.starts_with("-") { -1 } else { 1 }, 0)
  }

  @holds(number, bound)
}

fn Comparison.holds(self, number: Int, bound: Int) -> Bool {
  match self {
    :at_most => number <= bound
    :at_least => number >= bound
    :below => number < bound
    :above => number > bound
  }
}
