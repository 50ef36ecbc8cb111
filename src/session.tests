// Plays long random histories of publishes, levels and lost connections, and checks what each game
// has against the model after every step.
import random
import ./draft { Draft }
import ./helpers { book_of, edit_of, player_of }
import ./model { Model }
import ./preview { Preview }
import ./release { Timing }
import ./roster { Presence }

// What the model knows of a level that's being played.
data Level {
  began: Version,
  is_disrupted: Bool = false,  // whether there's been a disruptive publish during it
  touched: Set<Text> = Set(),  // by those publishes
  tested: Set<Text> = Set(),   // by experiments that started or grew during it
}

fn Level.holds(self, setting: Str) -> Bool {
  @touched.has(setting) or (@is_disrupted and @tested.has(setting))
}

fn Level.note_publish(edit self, earlier: Model, plain: Model, timing: Timing) {
  @tested.extend(model.settings.filter(setting => plain.starts_testing(earlier, setting)))
  if timing is :disruptive {
    @is_disrupted = true
    @touched.extend(model.settings.filter(setting => plain.touches(earlier, setting)))
  }
}

type Game {
  session: Session,
  tier: Int = 0,
  has: Values = Map(),  // built only from the changes that it was sent
  level: Level? = none,
  is_online: Bool = true,
}

fn Game.who(self) -> Player { player_of("{@session.player.number} tier={@tier}") }

fn Game.due(self, plain: Model) -> Map<Text, Text> {
  plain.values_for(@session.player.number, @tier)
}

// Returns how many changes the game was sent.
fn Game.hear(edit self, current: Release, plain: Model) -> Size {
  before = @has
  changed = @session.sync(current)
  for name, change in changed {
    expect @has.get(name) != change
    if change is some(value) { @has[name] = value } else { @has.swap_remove(name) }
  }

  @expect_right_values(before, plain)
  changed.size
}

fn Game.reconnect(edit self, current: Release, plain: Model) {
  if @level is some(level) {
    @session = Session.resume(@who(), @has, level.began, current)
  } else {
    @session = Session(@who())
    @has.clear()
  }

  @is_online = true
  _ = @hear(current, plain)
}

fn Game.act(edit self, edit rng: random.Rng, current: Release, plain: Model) {
  if not @is_online { return @reconnect(current, plain) }
  match rng.below(5) {
    0 => @is_online = false
    1 => {
      before = @has
      @reconnect(current, plain)
      expect @has == before
    }
    2 => {
      @tier = rng.below(2)
      @session.set_traits(@who().traits)
    }
    3 => {
      @session.finish_level()
      @level = none
    }
    else => if @level is none {
      @session.start_level(current)
      @level = Level { began: current.version }
    }
  }
}

// A setting that the level holds is as it was `before`, and every other is up to date.
fn Game.expect_right_values(self, before: Values, plain: Model) {
  due = @due(plain)
  expect @has.all((setting, _) => model.settings.has(setting))
  for setting in model.settings {
    if @level?.holds(setting) == true {
      expect @has.get(setting) == before.get(setting)
    } else {
      expect @has.get(setting) == due.get(setting)
    }
  }

  // Even with some held back, its values never come from two experiments of a group.
  for group in ["/g/", "/h/"] {
    experiments =
      @has.values().filter(value => value.contains(group)).map(value => Text(value.cut('/').0))
    expect Set.of(experiments).size <= 1
  }
}

fn Game.presence(self) -> Presence {
  Presence { player: Frozen.of(@who()), is_in_level: @level is not none }
}

fn count_players(games: [Game], is_counted: fn(Game) -> Bool) -> Size {
  Set.of(games.filter(is_counted).map(game => game.session.player.number)).size
}

fn plain_preview(games: [Game], earlier: Model, plain: Model) -> Preview {
  by_setting = Map.of(
    model.settings,
    setting => (
      Name.of(setting) else panic("that's no name"),
      Int(
        count_players(games, game => game.due(earlier).get(setting) != game.due(plain).get(setting))
      ),
    ),
  )
  affected = games.filter(game => game.due(earlier) != game.due(plain))
  Preview {
    players: count_players(games, _ => true),
    affected: count_players(affected, _ => true),
    in_level: count_players(affected, game => game.level is not none),
    by_setting: by_setting.filter((_, players) => players > 0),
  }
}

fn publish_at_random(
  edit rng: random.Rng,
  edit current: Release,
  edit plain: Model,
  edit games: [Game],
) {
  earlier = plain
  var draft = current.draft()
  plain.begin_draft()
  for _ in 0..=rng.below(3) {
    for line in plain.edit_at_random(edit rng).lines() { draft.apply(edit_of(line)) }
  }

  online = games.filter(game => game.is_online)
  counts = preview.count(online.map(game => game.presence()), current.book, draft.book)
  expect counts == plain_preview(online, earlier, plain)

  timing: Timing = if rng.below(3) == 0 { :disruptive } else { :immediate }
  current.publish(draft, timing)
  for edit game in games {
    edit level = game.level else continue
    level.note_publish(earlier, plain, timing)
    if timing is :disruptive and game.is_online { expect game.hear(current, plain) == 0 }
  }
}

test "through any history, games and previews agree with the model" {
  var rng = random.new(each(0..60)), current = Release(), plain = Model()
  current.publish(Draft(0, book_of(model.opening)), :immediate)

  // Player 0 has three devices, and player 1 has two.
  numbers: List<Int> = [0, 1, 2, 0, 3, 4, 1, 5, 0]
  var games = numbers.map(number => Game { session: Session(player_of("{number} tier=0")) })
  for _ in 0..400 {
    for edit game in games {
      if game.is_online { _ = game.hear(current, plain) }
    }

    if rng.below(3) == 0 {
      publish_at_random(edit rng, edit current, edit plain, edit games)
    } else {
      at = rng.below(games.size)
      games[at].act(edit rng, current, plain)
    }
  }
}
