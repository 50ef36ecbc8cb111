// Extends what levels hold, beyond the settings that a disruptive publish touched. `held_before` is
// the field of `Release`: a setting can't change in a level that began before the version listed.
import ./release { Version }
import ./rulebook { Rulebook }
import ./words { Name }

pub fn mark(edit versions: Map<Name, Version>, settings: Set<Name>, version: Version) {
  claim every name: Name {
    versions.get(name) == if settings.has(name) { version } else { (old versions).get(name) }
  }

  for name in settings { versions[name] = version }
}

// ## Newly tested settings

// A held value may come from an experiment that has since given the player's bucket to another, or
// put them in another arm. If the new values went out, the player would be playing both. So a level
// that began before the latest disruptive publish also holds whatever experiments have started,
// grown or changed their arms during it. It holds those that have ended or lost a setting too,
// since the game may still have an arm that the rules no longer keep together.
pub fn hold_newly_tested(
  edit held_before: Map<Name, Version>,
  tested_since: Map<Name, Version>,
  last_disruptive: Version,
) {
  claim every name, was in old held_before { held_before.get(name) is some(now) and now >= was }
  claim every name, since in tested_since {
    held_before.get(name) is some(now) and now >= min(since, last_disruptive)
  }

  claim every name, now in held_before {
    (old held_before).get(name) == now
      or (tested_since.get(name) is some(since) and now == min(since, last_disruptive))
  }

  for name, since in tested_since {
    held_before[name] = max(held_before.get(name) else 0, min(since, last_disruptive))
  }
}

// ## Tied settings

// Whether one experiment gives both settings, in any of its arms and at any percentage.
pub spec fn are_tied(book: Rulebook, first: Name, second: Name) -> Bool {
  any _, rule in book.rules { rule.tests(first) and rule.tests(second) }
}

// Whether a chain of ties, perhaps an empty one, leads from one setting to the other. Then no set
// of whole experiments has the first without the last.
pub spec fn are_linked(book: Rulebook, first: Name, last: Name) -> Bool {
  opaque
  every settings: Set<Name> {
    if settings.has(first) and splits_no_experiment(book, settings) { settings.has(last) }
  }
}

spec fn splits_no_experiment(book: Rulebook, settings: Set<Name>) -> Bool {
  every inside in settings {
    every other: Name {
      if are_tied(book, inside, other) { settings.has(other) }
    }
  }
}

pub proof fn ties_make_links(book: Rulebook) {
  claim every setting: Name { are_linked(book, setting, setting) }
  claim every first: Name {
    every middle: Name {
      every last: Name {
        if are_linked(book, first, middle) and are_tied(book, middle, last) {
          are_linked(book, first, last)
        }
      }
    }
  }
}

// An arm's values were designed together, so a level that holds one of an experiment's settings
// holds them all. One of those may belong to another experiment too, so this repeats until nothing
// is added.
pub fn spread_along_ties(edit held_before: Map<Name, Version>, book: Rulebook) {
  claim only_spreads(old held_before, held_before, book)
  claim every first: Name {
    every second: Name {
      if are_tied(book, first, second) { held_before.get(first) == held_before.get(second) }
    }
  }

  proof ties_make_links(book)
  experiments = book.rules.values().map(rule => rule.tested_settings())
  loop {
    invariant only_spreads(old held_before, held_before, book)

    var has_spread = false
    for at, settings in experiments {
      invariant only_spreads(old held_before, held_before, book)
      invariant has_spread or every done in experiments[..at] { are_held_alike(held_before, done) }

      if hold_together(edit held_before, settings) { has_spread = true }
    }

    if not has_spread { return }
  }
}

// Whether no hold has been shortened, and each is one that a linked setting already had.
spec fn only_spreads(
  before: Map<Name, Version>,
  after: Map<Name, Version>,
  book: Rulebook,
) -> Bool {
  (every name, was in before { after.get(name) is some(now) and now >= was })
    and every name, now in after {
      any source, was in before { was == now and are_linked(book, source, name) }
    }
}

spec fn are_held_alike(held_before: Map<Name, Version>, settings: Set<Name>) -> Bool {
  every first in settings {
    every second in settings { held_before.get(first) == held_before.get(second) }
  }
}

// Holds all of the settings wherever any of them is held. Returns false if they already were.
fn hold_together(edit held_before: Map<Name, Version>, settings: Set<Name>) -> Bool {
  claim are_held_alike(held_before, settings)
  claim result or identical(held_before, old held_before)
  claim every name, was in old held_before { held_before.get(name) is some(now) and now >= was }
  claim every name, now in held_before {
    (old held_before).get(name) == now
      or (settings.has(name) and any source in settings { (old held_before).get(source) == now })
  }

  latest = settings.keys().filter_map(name => held_before.get(name)).max() else return false
  if settings.all(name => held_before.get(name) == latest) { return false }
  mark(edit held_before, settings, latest)
  true
}
