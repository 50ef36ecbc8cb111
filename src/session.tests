// Plays long random histories of publishes, levels and lost connections, and checks what each game
// has against the model after every step.
import random
import ./draft { Draft }
import ./helpers { book_of, edit_of, player_of }
import ./model { Model }
import ./preview { Preview }
import ./release { Timing }
import ./roster { Presence }

type Game {
  session: Session,
  tier: Int = 0,
  has: Values = Map(),  // built only from the changes that it was sent
  level: Version? = none,
  is_disrupted: Bool = false,  // whether there's been a disruptive publish during this level
  is_online: Bool = true,
}

fn Game.who(self) -> Player { player_of("{@session.player.number} tier={@tier}") }

fn Game.due(self, plain: Model) -> Map<Text, Text> {
  plain.values_for(@session.player.number, @tier)
}

// Returns how many changes the game was sent.
fn Game.hear(edit self, current: Release) -> Size {
  changed = @session.sync(current)
  for name, change in changed {
    expect @has.get(name) != change
    if change is some(value) { @has[name] = value } else { @has.swap_remove(name) }
  }

  changed.size
}

fn Game.reconnect(edit self, current: Release) {
  if @level is some(began) {
    @session = Session.resume(@who(), @has, began, current)
  } else {
    @session = Session(@who())
    @has.clear()
  }

  @is_online = true
  _ = @hear(current)
}

fn Game.act(edit self, edit rng: random.Rng, current: Release) {
  if not @is_online { return @reconnect(current) }
  match rng.below(5) {
    0 => @is_online = false
    1 => {
      before = @has
      @reconnect(current)
      expect @has == before
    }
    2 => {
      @tier = rng.below(2)
      @session.set_traits(@who().traits)
    }
    3 => {
      @session.finish_level()
      @level = none
      @is_disrupted = false
    }
    else => if @level is none {
      @session.start_level(current)
      @level = current.version
    }
  }
}

fn Game.expect_right_values(self, plain: Model) {
  if not @is_disrupted {
    due = @due(plain)
    expect @has.size == due.size and @has.all((name, value) => due[name] == value)
  }

  // Even with some held back, its values never come from two experiments of a group.
  for group in ["/g/", "/h/"] {
    experiments =
      @has.values().filter(value => value.contains(group)).map(value => Text(value.cut('/').0))
    expect Set.of(experiments).size <= 1
  }
}

fn publish_at_random(
  edit rng: random.Rng,
  edit current: Release,
  edit plain: Model,
  edit games: [Game],
) {
  earlier = plain
  var draft = current.draft(), counts = Preview {}
  plain.begin_draft()
  for _ in 0..=rng.below(3) {
    for line in plain.edit_at_random(edit rng).lines() { draft.apply(edit_of(line)) }
  }

  for game in games {
    presence = Presence { player: Frozen.of(game.who()), is_in_level: game.level is not none }
    counts.add_player([presence], current.book, draft.book)
  }

  expect counts.affected == games.count(game => game.due(earlier) != game.due(plain))

  timing: Timing = if rng.below(3) == 0 { :disruptive } else { :immediate }
  current.publish(draft, timing)
  for edit game in games {
    if timing is :disruptive and game.level is not none {
      game.is_disrupted = true
      if game.is_online { expect game.hear(current) == 0 }
    }
  }
}

test "through any history, games have the values that the model gives them" {
  var rng = random.new(each(0..60)), current = Release(), plain = Model()
  current.publish(Draft(0, book_of(model.opening)), :immediate)
  var games = List.filled_by(6, at => Game { session: Session(player_of("{at} tier=0")) })
  for _ in 0..400 {
    for edit game in games {
      if not game.is_online { continue }
      _ = game.hear(current)
      game.expect_right_values(plain)
    }

    if rng.below(3) == 0 {
      publish_at_random(edit rng, edit current, edit plain, edit games)
    } else {
      at = rng.below(games.size)
      games[at].act(edit rng, current)
    }
  }
}
