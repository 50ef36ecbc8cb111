// What the model expects one game to have, and a preview to say of several. Like the model, it
// calls none of the broker's code.
import ./model { Model }

pub data Level {
  began: Int,
  is_disrupted: Bool = false,  // whether there's been a disruptive publish during it
  tested: Set<Text> = Set(),   // the settings that were newly tested during it
  held: Set<Text> = Set(),
}

pub data PlainGame {
  number: u64,
  tier: Int = 0,
  has: Map<Text, Text> = Map(),  // built only from the changes that it was sent
  level: Level? = none,
  is_online: Bool = true,
}

// Its number and traits, in the protocol's words.
pub fn PlainGame.who(self) -> Text { "{@number} tier={@tier}" }

fn PlainGame.due(self, plain: Model) -> Map<Text, Text> { plain.values_for(@number, @tier) }

pub fn PlainGame.note_publish(edit self, earlier: Model, plain: Model, is_disruptive: Bool) {
  edit level = @level else return
  level.tested.extend(model.settings.filter(setting => plain.starts_testing(earlier, setting)))
  level.tested.extend(model.settings.filter(setting => plain.stops_testing(earlier, setting)))
  if is_disruptive {
    level.is_disrupted = true
    level.held.extend(model.settings.filter(setting => plain.touches(earlier, setting)))
  }

  if level.is_disrupted { level.held.add_all(level.tested) }

  // No chain of experiments is longer than the list of settings.
  for _ in model.settings {
    for given in plain.experiments() {
      if given.any(setting => level.held.has(setting)) { level.held.extend(given) }
    }
  }
}

// Takes an update's `SETTING=VALUE` words. They have to bring every setting up to date, except
// those that the level holds, and repeat nothing.
pub fn PlainGame.hear(edit self, pairs: [Str], plain: Model) {
  for pair in pairs {
    (setting, some(value)) = pair.cut('=') else panic("that's no pair")
    expect model.settings.has(setting) and not @is_holding(setting)
    expect (@has.get(setting) else "") != value
    if value.is_empty() { @has.swap_remove(setting) } else { @has[setting] = value }
  }

  due = @due(plain)
  for setting in model.settings {
    if not @is_holding(setting) { expect @has.get(setting) == due.get(setting) }
  }

  // Even with some held back, its values never come from two experiments of a group.
  for group in ["/g/", "/h/"] {
    experiments =
      @has.values().filter(value => value.contains(group)).map(value => Text(value.cut('/').0))
    expect Set.of(experiments).size <= 1
  }

  // Nor do they come from two arms of one experiment, even if it has moved to another group.
  var arms = Map<Text, Text>()
  for _, value in @has {
    [experiment, "g" | "h", arm, _] = value.split('/').list() else continue
    expect arms.get_or_insert(experiment, arm) == arm
  }
}

fn PlainGame.is_holding(self, setting: Str) -> Bool { @level?.held.has(setting) else false }

// The reply to `preview`, if `plain` is the draft.
pub fn preview_of(games: [PlainGame], earlier: Model, plain: Model) -> Text {
  online = games.filter(game => game.is_online)
  var lines = ""
  for setting in model.settings {
    changed = online.filter(game => game.due(earlier).get(setting) != game.due(plain).get(setting))
    if not changed.is_empty() { lines.add("changes {setting} {players(changed)}\n") }
  }

  affected = online.filter(game => game.due(earlier) != game.due(plain))
  playing = affected.filter(game => game.level is not none)
  "{lines}ok players={players(online)} affected={players(affected)} in_level={players(playing)}\n"
}

fn players(games: [PlainGame]) -> Size { Set.of(games.map(game => game.number)).size }
