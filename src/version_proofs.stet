// Proves what holds from one published version to the next, whatever the draft tried on the way.
// The broker never runs this code.
import ./draft { Draft, is_carried_on }
import ./player { Player, PlayerNumber }
import ./release { Release, Timing, Version }
import ./rulebook { Edit, Rulebook }
import ./session { Session }
import ./words { Name }

// ## Raising a percentage

// If the rule is still in the same group, or still a rollout, and its percentage is no lower, it
// has each of its players who is in its segment and isn't pinned out.
spec fn raising_removes_nobody(before: Rulebook, after: Rulebook, name: Name) -> Bool {
  was = before.rules.get(name) else return true
  now = after.rules.get(name) else return true
  if now.share() < was.share() or now.group() != was.group() { return true }
  every player: Player {
    if before.includes(name, player)
        and after.is_in_segment(now.segment, player)
        and not is_pinned_out(before, after, name, player.number) {
      after.includes(name, player)
    }
  }
}

// Whether the player has lost their pin in the experiment, or has one elsewhere in its group. That
// can take them out of it at any percentage.
spec fn is_pinned_out(before: Rulebook, after: Rulebook, name: Name, number: PlayerNumber) -> Bool {
  (before.pin(name, number) is not none and after.pin(name, number) is none)
    or after.is_pinned_away(name, number)
}

spec fn removes_rule(edits: [Edit], name: Name) -> Bool {
  edits.any(change => change is :remove_rule(removed) and removed == name)
}

// What a designer does: begins a draft, tries any edits, of which some may be refused, and
// publishes.
pub fn next_release(current: Release, edits: [Edit], timing: Timing) -> Release {
  claim succeeds and result.version == current.version + 1

  // Raising a percentage removes nobody, unless it's an experiment that's removed on the way.
  claim succeeds and every name, was in current.book.rules {
    if was.kind is :rollout(_) or not removes_rule(edits, name) {
      raising_removes_nobody(current.book, result.book, name)
    }
  }

  // If a rule is only ramped, and ends no lower, its players stay and it gives them the same
  // values, unless their own pins have changed.
  claim succeeds and every name, was in current.book.rules {
    if every change in edits {
      not change.replaces_rule(name) and not change.replaces_segment(was.segment)
    } {
      result.book.rules.get(name) is some(now) and every player: Player {
        if now.share() >= was.share()
            and current.book.includes(name, player)
            and now.pin(player.number) == was.pin(player.number)
            and not result.book.is_pinned_away(name, player.number) {
          result.book.includes(name, player) and every setting: Name {
            result.book.offer(name, player, setting) == current.book.offer(name, player, setting)
          }
        }
      }
    }
  }

  var tried = current.draft()
  for at, change in edits {
    invariant tried.base == current.version
    invariant every name, was in current.book.rules {
      removes_rule(edits[..at], name)
        or (tried.published.get(name) is some(still) and identical(still, was))
    }

    invariant every name, was in current.book.rules {
      (any done in edits[..at] { done.replaces_rule(name) })
        or (tried.book.rules.get(name) is some(now) and now.has_same_design(was))
    }

    invariant every name: Name {
      (any done in edits[..at] { done.replaces_segment(name) })
        or identical(tried.book.segments.get(name), current.book.segments.get(name))
    }

    tried.apply(change) catch _ {}
  }

  var next = current
  next.publish(tried, timing)
  next
}

// Like `next_release`, for a draft that begins with a restore.
pub fn next_restored_release(
  current: Release,
  version: Version,
  book: Rulebook,
  edits: [Edit],
  timing: Timing,
) -> Release {
  // Raising a percentage removes nobody, unless it's an experiment that restarts or is removed.
  claim succeeds and every name, was in current.book.rules {
    if was.kind is :rollout(_)
        or (book.rules.get(name) is some(rule)
          and (rule.kind is :rollout(_) or is_carried_on(name, rule, version, current))
          and not removes_rule(edits, name)) {
      raising_removes_nobody(current.book, result.book, name)
    }
  }

  var tried = Draft.restore(current, version, book)
  spec remembered = tried.published
  for at, change in edits {
    invariant tried.base == current.version
    invariant every name, was in remembered {
      removes_rule(edits[..at], name)
        or (tried.published.get(name) is some(still) and identical(still, was))
    }

    tried.apply(change) catch _ {}
  }

  var next = current
  next.publish(tried, timing)
  next
}

// While an experiment has the same arms in the same order, a player who is in it gets the values of
// the same arm, unless their pin changes. Its percentage, its segment, its values, its other pins
// and the player's traits may all change.
pub proof fn players_keep_their_arm(
  before: Rulebook,
  after: Rulebook,
  name: Name,
  player: Player,
  later: Player,
) {
  require player.number == later.number, before.includes(name, player), after.includes(name, later)

  claim if before.rules[name].kind is :experiment(was)
      and after.rules[name].kind is :experiment(now)
      and was.arms.keys() == now.arms.keys()
      and was.pins.get(player.number) == now.pins.get(player.number) {
    arm = was.arm_of(name, player.number)
    every setting: Name {
      before.offer(name, player, setting) == was.arms[arm].get(setting)
        and after.offer(name, later, setting) == now.arms[arm].get(setting)
    }
  }
}

// ## Going back

// What a game has once `book`, which was published as `version`, is restored and published
// unedited.
pub fn after_going_back(
  take current: Release,
  take game: Session,
  version: Version,
  book: Rulebook,
  timing: Timing,
) -> Session {
  // Between levels, it has just what that version gave its player.
  claim succeeds
    and if (old game).level_began is none {
      every setting: Name {
        result.values.get(setting) == book.value_of((old game).player, setting)
      }
    }

  // In a level, whatever was held stays as it was.
  claim succeeds
    and if (old game).level_began is some(began) {
      every setting: Name {
        if (old current).holds(setting, began) {
          result.values.get(setting) == (old game).values.get(setting)
        }
      }
    }

  restored = Draft.restore(current, version, book)
  current.publish(restored, timing)
  _ = game.sync(current)
  game
}
