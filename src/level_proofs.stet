// Proves what holds for a game during a level. The broker never runs this code.
import ./changes { Changes }
import ./draft { Draft }
import ./holds { are_tied }
import ./newly_tested { newly_tests }
import ./player { Player }
import ./release { Release, Timing, Version }
import ./rulebook { groups_are_exclusive, Rulebook }
import ./session { Session }
import ./words { Name, Values }

// What a game that's up to date is sent for a disruptive publish, and then for finishing its level.
pub fn disrupt(take current: Release, take game: Session, draft: Draft) -> (Changes, Session) {
  require game.level_began is some(began) and began <= current.version
  require draft.base == current.version

  // It gets nothing in the level, and afterward it has the new values.
  claim succeeds and every setting: Name { not result.0.has(setting) }
  claim succeeds and every setting: Name {
    result.1.values.get(setting) == draft.book.value_of((old game).player, setting)
  }

  _ = game.sync(current)
  current.publish(draft, :disruptive)
  pushed = game.sync(current)
  game.finish_level()
  _ = game.sync(current)
  (pushed, game)
}

// ## A level never mixes two experiments of a group or two arms, and never splits an arm

// The version that created each rule, if that was during the level. It tells an experiment from an
// earlier one of the same name.
type Births = Map<Name, Version>

// The rules and traits from which a game last got a setting.
data Trace { setting: Name, book: Rulebook, births: Births, player: Player }

// A game in a level, with any two of its settings traced. The methods are all that can happen
// during one, and the claims hold after any number of them, in any order.
pub type Level {
  current: Release,
  births: Births,
  game: Session,
  began: Version,
  first: Trace,
  second: Trace,
}
  claim @first.explains(@game) and @second.explains(@game)
  claim not @first.clashes_with(@second)
  claim not @first.mixes_arms_with(@second)
  claim not @first.is_split_from(@second)
  claim @current.holds_whole_experiments(@began)
  // The rest says why.
  claim @game.level_began == @began and @began <= @current.version
  claim @first.has_only_new_rivals(@current, @births, @began)
  claim @second.has_only_new_rivals(@current, @births, @began)
  claim @first.has_only_new_arms(@current, @began) and @second.has_only_new_arms(@current, @began)
  claim @first.stays_tied(@current, @began) and @second.stays_tied(@current, @began)

spec fn Trace.explains(self, game: Session) -> Bool {
  @player.number == game.player.number
    and game.values.get(@setting) == @book.value_of(@player, @setting)
}

// Whether the value is from the experiment of this name, in this group.
spec fn Trace.is_from(self, name: Name, group: Name) -> Bool {
  @book.winner(@player, @setting) == name
    and @book.rules.get(name) is some(rule)
    and rule.group() == group
}

// Whether `rival` is another experiment than the one that had this name in the trace's rules.
spec fn Trace.tells_apart(self, name: Name, rival: Name, births: Births) -> Bool {
  name != rival or @births.get(name) != births.get(rival)
}

spec fn Trace.clashes_with(self, other: Trace) -> Bool {
  opaque
  any name: Name {
    any rival: Name {
      any group: Name {
        @tells_apart(name, rival, other.births)
          and @is_from(name, group)
          and other.is_from(rival, group)
      }
    }
  }
}

// If another of the group's experiments admits the player by now, all of its settings are newly
// tested. So if the level holds anything, it holds those.
spec fn Trace.has_only_new_rivals(self, current: Release, births: Births, began: Version) -> Bool {
  opaque
  every name: Name {
    every group: Name {
      if @is_from(name, group) {
        every rival, rule in current.book.rules {
          if @tells_apart(name, rival, births)
              and current.book.arm_in(rival, group, @player.number) is not none {
            every setting: Name {
              if rule.gives(setting) { current.is_newly_tested(setting, began) }
            }
          }
        }
      }
    }
  }
}

// The name of the arm that the value is from, if it's from the experiment of this name.
spec fn Trace.arm_in(self, name: Name) -> Name? {
  if @book.winner(@player, @setting) != name { return none }
  rule = @book.rules.get(name) else return none
  :experiment(experiment) = rule.kind else return none
  experiment.arm_of(name, @player.number)
}

spec fn Trace.mixes_arms_with(self, other: Trace) -> Bool {
  opaque
  any name: Name {
    @arm_in(name) is some(arm) and other.arm_in(name) is some(other_arm) and arm != other_arm
  }
}

// Likewise, if the value's experiment has the player in another arm by now, all of its settings are
// newly tested.
spec fn Trace.has_only_new_arms(self, current: Release, began: Version) -> Bool {
  opaque
  every name, rule in current.book.rules {
    if @arm_in(name) is some(arm)
        and rule.kind is :experiment(experiment)
        and current.book.admits(name, @player.number)
        and experiment.arm_of(name, @player.number) != arm {
      every setting: Name {
        if rule.gives(setting) { current.is_newly_tested(setting, began) }
      }
    }
  }
}

// Whether an experiment gave both settings when the game last got this one, and yet the other is
// from different rules or traits. That's how a game would come to have half of an arm.
spec fn Trace.is_split_from(self, other: Trace) -> Bool {
  opaque
  are_tied(@book, @setting, other.setting)
    and not (identical(@book, other.book) and identical(@player, other.player))
}

// Any setting that was tied to this one still is, or else both are newly tested. Either way, the
// level holds both or neither.
spec fn Trace.stays_tied(self, current: Release, began: Version) -> Bool {
  opaque
  every other: Name {
    if are_tied(@book, @setting, other) {
      are_tied(current.book, @setting, other)
        or (current.is_newly_tested(@setting, began) and current.is_newly_tested(other, began))
    }
  }
}

pub fn Level.start(current: Release, take game: Session, first: Name, second: Name) -> Level {
  claim succeeds == ((old game).level_began is none)

  game.start_level(current)
  _ = game.sync(current)
  one = Trace { setting: first, book: current.book, births: Map(), player: game.player }
  other = Trace { setting: second, book: current.book, births: Map(), player: game.player }
  proof fresh_values_agree(one, other)
  Level { current, births: Map(), began: current.version, first: one, second: other, game }
}

// The draft may be any at all, such as a restored one. The game needn't hear of it, as when it's
// slow or offline.
pub fn Level.publish(edit self, draft: Draft, timing: Timing) {
  spec before = @current
  spec earlier = @births
  @current.publish(draft, timing)
  @births = births_after(@births, draft, @current.version)

  // An experiment that's given the player, by their bucket or a pin, has its settings marked.
  proof rivals_stay_new(@first, before, earlier, draft, @current, @births, @began)
  proof rivals_stay_new(@second, before, earlier, draft, @current, @births, @began)

  // So does one that gives the player another arm.
  proof arms_stay_new(@first, before, draft, @current, @began)
  proof arms_stay_new(@second, before, draft, @current, @began)

  // And so does one that stops giving a setting.
  proof ties_stay(@first, before, draft, @current, @began)
  proof ties_stay(@second, before, draft, @current, @began)
}

fn births_after(take births: Births, draft: Draft, version: Version) -> Births {
  claim every name: Name {
    result.get(name) == if draft.creates(name) { version } else { (old births).get(name) }
  }

  for name, _ in draft.book.rules {
    if draft.creates(name) { births[name] = version }
  }

  births
}

pub fn Level.set_traits(edit self, traits: Values) { @game.set_traits(traits) }

pub fn Level.resume(edit self) {
  claim succeeds

  @game = Session.resume(copy @game.player, copy @game.values, @began, @current)
}

pub fn Level.hear(edit self) {
  _ = @game.sync(@current)
  first = @first.updated(@current, @births, @game.player, @began)
  second = @second.updated(@current, @births, @game.player, @began)
  proof {
    match (@current.holds(first.setting, @began), @current.holds(second.setting, @began)) {
      (true, true) => {}
      (true, false) => held_and_fresh_agree(first, second, @current, @began)
      (false, true) => held_and_fresh_agree(second, first, @current, @began)
      (false, false) => fresh_values_agree(first, second)
    }
  }

  proof tied_settings_move_together(@first, @second, first, second, @current, @game.player, @began)
  (@first, @second) = (first, second)
}

fn Trace.updated(self, current: Release, births: Births, player: Player, began: Version) -> Trace {
  claim if @has_only_new_rivals(current, births, began) {
    result.has_only_new_rivals(current, births, began)
  }

  claim if @has_only_new_arms(current, began) { result.has_only_new_arms(current, began) }
  claim if @stays_tied(current, began) { result.stays_tied(current, began) }

  if (current.held_before.get(@setting) else 0) > began { return self }
  Trace { setting: @setting, book: current.book, births, player }
}

// Whether `after` has the draft's rules, and what's newly tested in a level from `began` is what
// already was, plus what the draft newly tests. That's all that the next lemmas need of a publish.
spec fn records_draft(before: Release, draft: Draft, after: Release, began: Version) -> Bool {
  identical(after.book, draft.book) and every setting: Name {
    after.is_newly_tested(setting, began)
      == (before.is_newly_tested(setting, began) or newly_tests(before.book, draft, setting))
  }
}

proof fn rivals_stay_new(
  trace: Trace,
  before: Release,
  earlier: Births,
  draft: Draft,
  after: Release,
  births: Births,
  began: Version,
) {
  require trace.has_only_new_rivals(before, earlier, began)
  require records_draft(before, draft, after, began)
  require every name: Name { draft.creates(name) or births.get(name) == earlier.get(name) }

  claim trace.has_only_new_rivals(after, births, began)
}

proof fn arms_stay_new(
  trace: Trace,
  before: Release,
  draft: Draft,
  after: Release,
  began: Version,
) {
  require trace.has_only_new_arms(before, began)
  require records_draft(before, draft, after, began)

  claim trace.has_only_new_arms(after, began)
}

proof fn ties_stay(trace: Trace, before: Release, draft: Draft, after: Release, began: Version) {
  require trace.stays_tied(before, began)
  require records_draft(before, draft, after, began)

  claim trace.stays_tied(after, began)
}

// Whether the trace is what `was` becomes when the game is brought up to date.
spec fn Trace.follows(self, was: Trace, current: Release, player: Player, began: Version) -> Bool {
  @setting == was.setting
    and if current.holds(@setting, began) {
      identical(self, was)
    } else {
      identical(@book, current.book) and identical(@player, player)
    }
}

proof fn tied_settings_move_together(
  first_was: Trace,
  second_was: Trace,
  first: Trace,
  second: Trace,
  current: Release,
  player: Player,
  began: Version,
) {
  require first.follows(first_was, current, player, began)
  require second.follows(second_was, current, player, began)
  require not first_was.is_split_from(second_was), first_was.stays_tied(current, began)
  require current.holds_whole_experiments(began)

  claim not first.is_split_from(second)
}

proof fn fresh_values_agree(first: Trace, second: Trace) {
  require identical(first.book, second.book), identical(first.births, second.births)
  require first.player.number == second.player.number

  claim not first.clashes_with(second) and not first.mixes_arms_with(second)

  if first.book.winner(first.player, first.setting) is some(name)
      and first.book.winner(second.player, second.setting) is some(rival)
      and name != rival
      and first.book.rules[name].group() is some(group)
      and first.book.rules[rival].group() == group {
    groups_are_exclusive(first.book, name, rival, first.player, second.player)
  }
}

proof fn held_and_fresh_agree(held: Trace, fresh: Trace, current: Release, began: Version) {
  require current.holds(held.setting, began), held.has_only_new_rivals(current, fresh.births, began)
  require not current.holds(fresh.setting, began), identical(fresh.book, current.book)
  require held.player.number == fresh.player.number, held.has_only_new_arms(current, began)

  claim not held.clashes_with(fresh) and not fresh.clashes_with(held)
  claim not held.mixes_arms_with(fresh) and not fresh.mixes_arms_with(held)

  // The fresh value's experiment has admitted the player, to the same arm, since the level
  // began. So a held value can't be from another experiment or arm.
  prove not current.is_newly_tested(fresh.setting, began)

  if fresh.book.winner(fresh.player, fresh.setting) is some(rival) {
    prove current.book.offer(rival, fresh.player, fresh.setting) is not none
    prove current.book.rules[rival].gives(fresh.setting)
    if current.book.rules[rival].group() is some(group) {
      prove current.book.arm_in(rival, group, held.player.number) is not none
    }
  }
}
