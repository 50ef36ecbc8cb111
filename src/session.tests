// Plays long random histories of publishes, levels and lost connections, and checks what each game
// has against the model after every step.
import random
import ./helpers { edit_of, player_of, without_times }
import ./listing
import ./model { Model }
import ./plain_game { Level, PlainGame, preview_of }
import ./plain_history { PlainHistory }
import ./preview
import ./protocol
import ./release { Timing }
import ./roster { Presence }
import ./state { State }

type Game { session: Session, seen: PlainGame }

fn Game.new(number: u64) -> Game {
  seen = PlainGame { number }
  Game { session: Session(player_of(seen.who())), seen }
}

fn Game.who(self) -> Player { player_of(@seen.who()) }

fn Game.presence(self) -> Presence {
  Presence { player: Frozen.of(@who()), is_in_level: @seen.level is not none }
}

// Returns how many changes the game was sent.
fn Game.hear(edit self, current: Release, plain: Model) -> Size {
  changed = @session.sync(current)
  @seen.hear(protocol.update_line(:ok, current.version, changed).words().list()[2..], plain)
  changed.size
}

fn Game.reconnect(edit self, current: Release, plain: Model) {
  if @seen.level is some(level) {
    @session = Session.resume(@who(), @session.values, level.began, current)
  } else {
    @session = Session(@who())
    @seen.has.clear()
  }

  @seen.is_online = true
  _ = @hear(current, plain)
}

fn Game.start_level(edit self, current: Release) {
  @session.start_level(current)
  @seen.level = Level { began: current.version }
}

fn Game.finish_level(edit self) {
  @session.finish_level()
  @seen.level = none
}

fn Game.act(edit self, edit rng: random.Rng, current: Release, plain: Model) {
  if not @seen.is_online { return @reconnect(current, plain) }
  match rng.below(5) {
    0 => @seen.is_online = false
    1 => {
      before = @seen.has
      @reconnect(current, plain)
      expect @seen.has == before
    }
    2 => {
      @seen.tier = rng.below(2)
      @session.set_traits(@who().traits)
    }
    3 => @finish_level()
    else => if @seen.level is none { @start_level(current) }
  }
}

// What the broker has saved, and what the model expects its history to be.
type Versions { saved: State = State(), past: PlainHistory = PlainHistory() }

fn Versions.new() -> Versions {
  var versions = Versions {}, draft = Release().draft()
  for line in model.opening { draft.apply(edit_of(line)) }

  _ = versions.saved.publish(draft, none, "ann", Moment.epoch())
  versions
}

fn Versions.current(self) -> Frozen<Release> { @saved.release() }

fn Versions.expect_history(self) {
  expect without_times(listing.of_history(@saved.versions())) == @past.lines()
}

fn Versions.publish_at_random(
  edit self,
  edit rng: random.Rng,
  edit plain: Model,
  edit games: [Game],
) {
  earlier = plain
  current = @current()
  var draft = current.draft(), edits = 1 + rng.below(3)
  if @past.begin_draft(edit plain, edit rng) is some((version, restarted)) {
    draft = @saved.restore(version)
    expect draft.new_experiments().join(" ") == restarted.join(" ")
    edits -= 1
  }

  for _ in 0..edits {
    for line in plain.edit_at_random(edit rng).lines() { draft.apply(edit_of(line)) }
  }

  connected = games.filter(game => game.seen.is_online).map(game => game.presence())
  expect listing.of_preview(preview.count(connected, current.book, draft.book))
    == preview_of(games.map(game => game.seen), earlier, plain)

  timing: Timing = if rng.below(3) == 0 { :disruptive } else { :immediate }
  if @past.needs_timing() {
    expect current.timing_for(draft, none) fails :disruptive
  } else {
    expect current.timing_for(draft, none) is :immediate
  }

  _ = @saved.publish(draft, timing, "ann", Moment.epoch())
  @past.note_publish(earlier, plain, timing is :disruptive)
  for edit game in games {
    game.seen.note_publish(earlier, plain, timing is :disruptive)
    if timing is :disruptive and game.seen.level is not none and game.seen.is_online {
      expect game.hear(@current(), plain) == 0
    }
  }
}

test "through any history, games and previews agree with the model" {
  var rng = random.new(each(0..60)), versions = Versions(), plain = Model()

  // Player 0 has three devices, and player 1 has two.
  numbers: List<u64> = [0, 1, 2, 0, 3, 4, 1, 5, 0]
  var games = numbers.map(number => Game(number))
  for _ in 0..400 {
    for edit game in games {
      if game.seen.is_online { _ = game.hear(versions.current(), plain) }
    }

    if rng.below(3) == 0 {
      versions.publish_at_random(edit rng, edit plain, edit games)
    } else {
      at = rng.below(games.size)
      games[at].act(edit rng, versions.current(), plain)
    }
  }

  versions.expect_history()
}

// A long level soon holds every setting. A short one often holds only some of an experiment's.
test "through many short levels, games agree with the model" {
  var rng = random.new(each(0..20)), versions = Versions(), plain = Model()
  var games = List.filled_by(8, number => Game(u64(number)))
  for _ in 0..200 {
    for edit game in games {
      game.start_level(versions.current())
      _ = game.hear(versions.current(), plain)
      game.seen.is_online = rng.below(2) == 0
    }

    for _ in 0..3 {
      versions.publish_at_random(edit rng, edit plain, edit games)
      for edit game in games {
        if game.seen.is_online { _ = game.hear(versions.current(), plain) }
      }
    }

    for edit game in games {
      if not game.seen.is_online { game.reconnect(versions.current(), plain) }
      game.finish_level()
      _ = game.hear(versions.current(), plain)
    }
  }

  versions.expect_history()
}
