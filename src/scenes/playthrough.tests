// Plays random publishes, levels and power cuts on the whole broker, and checks it by the model.
import random
import server/scenarios { close }
import ../main { with_broker }
import ../model { Model }
import ../plain_game { Level, PlainGame, preview_of }
import ../plain_history { PlainHistory }
import ./clients { draft, history, publish, receive, restart_after, send }

with scenarios

// What the model expects of a running broker. A game's connection is named for its position.
type Playthrough {
  plain: Model = Model(),
  past: PlainHistory = PlainHistory(),
  version: Int = 1,
  games: List<PlainGame>,
}

// Sends a game's line, and checks the reply against the model.
fn Playthrough.ask(edit self, at: Size, line: Str) {
  reply = send("game-{at}", line)
  words = reply.words().list()
  expect words.first_items(2).join(" ") == "ok {@version}"
  @games[at].hear(words[2..], @plain)
}

fn Playthrough.connect(edit self, at: Size) {
  @games[at].is_online = true
  game = copy @games[at]
  if game.level is some(level) {
    values = game.has.map((setting, value) => "{setting}={value}").join(" ")
    @ask(at, "resume {game.number} {level.began} tier={game.tier} | {values}")
  } else {
    @games[at].has.clear()
    @ask(at, "subscribe {game.who()}")
  }
}

fn Playthrough.disconnect(edit self, at: Size) {
  close("game-{at}")
  @games[at].is_online = false
}

fn Playthrough.play(edit self, edit rng: random.Rng) {
  at = rng.below(@games.size)
  if not @games[at].is_online { return @connect(at) }
  match rng.below(5) {
    0 => @disconnect(at)
    1 => {
      @games[at].tier = rng.below(2)
      @ask(at, "traits tier={@games[at].tier}")
    }
    2 => {
      @games[at].level = none
      @ask(at, "finish")
    }
    else => if @games[at].level is none {
      @games[at].level = Level { began: @version }
      @ask(at, "start")
    }
  }
}

fn Playthrough.publish(edit self, edit rng: random.Rng) {
  earlier = @plain
  var edits = 1 + rng.below(3)
  if @past.begin_draft(edit @plain, edit rng) is some((version, restarted)) {
    expect send("ann", "restore {version}")
      == restarted.map(name => "restarts {name}\n").join("") + "ok"
    edits -= 1
  }

  for _ in 0..edits { draft(@plain.edit_at_random(edit rng).lines()) }

  expect send("ann", "preview") == preview_of(@games, earlier, @plain).trim_end()

  is_disruptive = rng.below(3) == 0
  @version += 1
  var command: Str = "publish"
  if @past.needs_timing() {
    expect send("ann", command).starts_with("error disruptive ")
    draft(["keep"])
    command = "publish now"
  }

  expect send("ann", if is_disruptive { "publish disruptive" } else { command }) == "ok {@version}"
  @past.note_publish(earlier, @plain, is_disruptive)
  for at, edit game in @games {
    game.note_publish(earlier, @plain, is_disruptive)
    if not game.is_online { continue }
    heard = receive("game-{at}")
    pairs = heard.trim_prefix("push {@version} ").words().list()
    expect heard.is_empty() or heard.starts_with("push {@version} ")
    game.hear(pairs, @plain)
  }
}

fn Playthrough.cut_the_power(edit self) {
  restart_after(:power_loss)
  expect history() == "{@past.lines()}ok {@version}"
  for at in 0..@games.size {
    if @games[at].is_online { @disconnect(at) }
    @connect(at)
  }
}

test "through any history, with power cuts, the broker's lines agree with the model" {
  seed = each(0..8)
  with_broker(() => {
    numbers: List<u64> = [0, 1, 0, 2]
    var rng = random.new(seed)
    var run = Playthrough { games: numbers.map(number => PlainGame { number, is_online: false }) }
    publish(model.opening)
    for _ in 0..150 {
      match rng.below(20) {
        0 => run.cut_the_power()
        1..=7 => run.publish(edit rng)
        else => run.play(edit rng)
      }
    }
  })
}
