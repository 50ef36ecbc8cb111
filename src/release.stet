// The rules that are in force, and how a draft replaces them.
import server/store
import ./draft { Draft }
import ./holds { are_linked, are_tied, hold_newly_tested, mark, spread_along_ties }
import ./newly_tested { newly_tested_settings, newly_tests }
import ./refusal { Refusal }
import ./rulebook { Rulebook }
import ./touched { every_change_is_touched, is_same_for_all, touched_settings, touches }
import ./words { Name }

// How many times the rules have been published.
pub type Version = Int where it >= 0

pub type Timing = immediate | disruptive

pub type Release {
  pub readonly version: Version = 0,
  pub readonly book: Rulebook = Rulebook(),
  // A setting can't change in a level that began before the version listed for it. An entry
  // outlives its setting, since a removal can be disruptive too.
  pub readonly held_before: Map<Name, Version> = Map(),
  // The latest version in which an experiment took each setting to new buckets or arms, or stopped
  // giving it or another of its settings.
  pub readonly tested_since: Map<Name, Version> = Map(),
  pub readonly last_disruptive: Version = 0,
  // The version since which each rule has been neither removed nor restarted.
  created_in: Map<Name, Version> = Map(),
}
  claim @last_disruptive <= @version
  // A level holds nothing until there's a disruptive publish during it. Then it also holds whatever
  // has been newly tested since it began.
  claim every _, version in @held_before { version <= @last_disruptive }
  claim every name, since in @tested_since {
    since <= @version
      and @held_before.get(name) is some(version)
      and version >= min(since, @last_disruptive)
  }

pub Release is store.Row

pub fn Release.new() -> Release { Release {} }

pub fn Release.draft(self) -> Draft {
  claim result.base == @version and identical(result.published, @book.rules)

  Draft(@version, @book)
}

// An older broker didn't record this, but all of its rules were there when the history began.
pub fn Release.created(self, rule: Name) -> Version { @created_in.get(rule) else 0 }

// Whether the setting can't change in a level that began with this version.
pub spec fn Release.holds(self, name: Name, began: Version) -> Bool {
  @held_before.get(name) is some(version) and began < version
}

// Whether such a level holds all of each experiment's settings, or none of them.
pub spec fn Release.holds_whole_experiments(self, began: Version) -> Bool {
  every first: Name {
    every second: Name {
      if are_tied(@book, first, second) { @holds(first, began) == @holds(second, began) }
    }
  }
}

pub spec fn Release.is_newly_tested(self, name: Name, began: Version) -> Bool {
  @tested_since.get(name) is some(since) and began < since
}

// `chosen` is none for a plain `publish`, which mustn't undo a disruptive change unasked.
pub fn Release.timing_for(self, draft: Draft, chosen: Timing?) -> Timing {
  spec undoes_disruption = draft.restores is some(version) and version < @last_disruptive
  claim if draft.base != @version {
    fails Refusal.conflict
  } else if chosen is none and undoes_disruption {
    fails Refusal.disruptive
  } else {
    succeeds and result == (chosen else Timing.immediate)
  }

  if draft.base != @version { fail Refusal.conflict }
  if chosen is some(timing) { return timing }
  if draft.restores is some(version) and version < @last_disruptive { fail Refusal.disruptive }
  :immediate
}

pub fn Release.publish(edit self, draft: Draft, timing: Timing) {
  // No designer overwrites a publish that they haven't seen.
  claim succeeds == (draft.base == old @version)
  claim if succeeds {
    identical(@book, draft.book) and @version == old @version + 1
  }

  // A rule dates from the publish that last wrote it anew, or restarted it.
  claim if succeeds {
    every name, _ in @book.rules {
      @created(name) == if draft.creates(name) { @version } else { (old self).created(name) }
    }
  }

  // What a disruptive publish touches is held in every level that has begun, and no later publish
  // lets it go.
  claim if succeeds and timing is :disruptive {
    every name in touched_settings(old @book, draft.book) { @held_before.get(name) == @version }
  }

  claim every name, was in old @held_before { @held_before.get(name) is some(now) and now >= was }

  // That includes every setting whose value it changes for anyone.
  claim if succeeds and timing is :disruptive {
    every name: Name {
      is_same_for_all(old @book, @book, name) or @held_before.get(name) == @version
    }
  }

  // Every level holds all of an experiment's settings, or none of them.
  claim if succeeds {
    every began: Version { @holds_whole_experiments(began) }
  }

  // It records the latest disruptive version, and just the settings that are newly tested.
  claim if succeeds {
    @last_disruptive == if timing is :disruptive { @version } else { old @last_disruptive }
  }

  claim if succeeds {
    every name: Name {
      @tested_since.get(name)
        == if newly_tests(old @book, draft, name) {
          @version
        } else {
          (old @tested_since).get(name)
        }
    }
  }

  // Nothing is held for any other reason, apart from what's newly tested in a disrupted level, and
  // what experiments link to a held setting.
  claim every name: Name {
    every began: Version {
      if @holds(name, began) and not (old self).holds(name, began) {
        any source: Name {
          are_linked(@book, source, name)
            and ((old self).holds(source, began)
              or (timing is :disruptive and touches(old @book, @book, source))
              or (began < @last_disruptive and @is_newly_tested(source, began)))
        }
      }
    }
  }

  if draft.base != @version { fail Refusal.conflict }
  @version += 1
  if timing is :disruptive {
    proof every_change_is_touched(@book, draft.book)
    @last_disruptive = @version
    mark(edit @held_before, touched_settings(@book, draft.book), @version)
  }

  mark(edit @tested_since, newly_tested_settings(@book, draft), @version)
  hold_newly_tested(edit @held_before, @tested_since, @last_disruptive)
  spread_along_ties(edit @held_before, draft.book)
  @created_in = creations_after(@created_in, draft, @version)
  @book = draft.book
}

fn creations_after(
  before: Map<Name, Version>,
  draft: Draft,
  version: Version,
) -> Map<Name, Version> {
  claim every name, _ in draft.book.rules {
    result.get(name) == if draft.creates(name) { version } else { before.get(name) }
  }

  var after = before.filter((name, _) => draft.book.rules.has(name))
  for name, _ in draft.book.rules {
    if draft.creates(name) { after[name] = version }
  }

  after
}
