// Compares two rulebooks, to find the settings that a publish could change for some player.
import ./changes
import ./rule { Rule }
import ./rulebook { Rulebook }
import ./words { Name, Values }

pub fn touched_settings(before: Rulebook, after: Rulebook) -> Set<Name> {
  var touched = Set.of(changes.between(before.defaults, after.defaults).keys())
  for name in Set.of(before.rules.keys() + after.rules.keys()) {
    old_arms = arms_of(before, name)
    new_arms = arms_of(after, name)
    if has_same_audience(before, after, name) and not has_moved_later(before, after, name) {
      for at, values in old_arms { touched.extend(changes.between(values, new_arms[at]).keys()) }
    } else {
      for values in old_arms + new_arms { touched.extend(values.keys()) }
    }
  }

  touched
}

// The settings through which an experiment could reach a bucket that it didn't before.
pub fn newly_tested_settings(before: Rulebook, after: Rulebook) -> Set<Name> {
  var tested = Set<Name>()
  for name, rule in after.rules {
    :experiment(experiment) = rule.kind else continue
    var settings = Set.of(rule.settings())
    if before.rules.get(name) is some(was)
        and experiment.buckets.all(bucket => was.has_bucket(experiment.group, bucket)) {
      settings.remove_all(Set.of(was.settings()))
    }

    tested.add_all(settings)
  }

  tested
}

fn arms_of(book: Rulebook, name: Name) -> List<Values> { book.rules.get(name)?.arms() else [] }

// Whether the rule is in both books, with the same players in the same arms.
fn has_same_audience(before: Rulebook, after: Rulebook, name: Name) -> Bool {
  was = before.rules.get(name) else return false
  now = after.rules.get(name) else return false
  before.segments.get(was.segment) == after.segments.get(now.segment) and has_same_buckets(was, now)
}

fn has_same_buckets(was: Rule, now: Rule) -> Bool {
  match (was.kind, now.kind) {
    (:rollout(a), :rollout(b)) => a.share == b.share
    (:experiment(a), :experiment(b)) =>
      a.group == b.group and Set.of(a.buckets) == Set.of(b.buckets) and a.arms.size == b.arms.size
    else => false
  }
}

// Whether the rule now wins over one that it lost to, as when it's removed and then written again.
fn has_moved_later(before: Rulebook, after: Rulebook, name: Name) -> Bool {
  before.rules.any(
    (other, _) => before.comes_before(name, other) and after.comes_before(other, name)
  )
}
