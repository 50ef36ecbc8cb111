// These tests run the real main on a simulated network, disk and clock.
import random
import runtime
import tasks
import server/scenarios {
  checkpoint, close, send_sigterm, set_disk_fault, start, wait, write_bytes,
}
import ./model { Model }
import ./plain_game { Level, PlainGame, preview_of }
import ./plain_history { PlainHistory }
import ./scenes/clients {
  anns_token, bobs_token, draft, history, login, publish, receive, restart_after, send,
}
import ./scenes/setups { boards_for_all, with_players }

with scenarios

// Starts the broker, with a designer signed in on the connection "ann".
pub fn with_broker(files: [(Str, [u8])] = [], scene: fn()) {
  scenarios.run(
    main,
    settings: ["DESIGNERS=ann:{anns_token},bob:{bobs_token}", "--listen", "127.0.0.1:8090"],
    files: files,
    () => {
      login("ann")
      scene()
    },
  )
}

// ## Designers

test "a caller without a token is disconnected before their next line is run" {
  with_broker(() => {
    first = each("login wrong", "login", "setting hint_price 0", "")
    reply = write_bytes("stranger", "{first}\nsetting hint_price 0\npublish\n", 1s)
    expect reply.bytes().starts_with("error ") and reply.is_closed()
    expect send("ann", "show") == "ok 0"
  })
}

test "a draft is private until it's published, and can be discarded" {
  with_broker(() => {
    login("bo")
    draft(["setting hint_price 50", "setting lives 3"])
    expect send("ann", "show") == "setting hint_price 50\nsetting lives 3\nok 0"
    expect send("bo", "show") == "ok 0"
    expect send("ann", "publish") == "ok 1"

    expect send("bo", "remove setting lives\nshow") == "ok\nsetting hint_price 50\nok 1"
    expect send("bo", "discard\nshow") == "ok\nsetting hint_price 50\nsetting lives 3\nok 1"
    expect send("bo", "publish") == "error no_draft nothing has been edited"
  })
}

test "a draft with a refused line isn't published until its designer keeps it" {
  with_broker(() => {
    expect send("ann", each("seting lives 3", "remove setting lives")).starts_with("error ")
    draft(["setting hint_price 50"])
    for _ in 0..2 {
      expect send("ann", "publish").starts_with("error incomplete")
    }

    expect send("ann", "keep\npublish") == "ok\nok 1"
  })
}

test "when two designers publish at once, one is told of the conflict" {
  with_broker(() => {
    names = ["bo", "cy"]
    for name in names {
      login(name)
      expect send(name, "setting author {name}") == "ok"
    }

    replies = simulate(only: [], () => tasks.map(names, name => send(name, "publish")))
    winner = replies.find("ok 1") else panic("nobody published")
    expect replies[1 - winner].starts_with("error conflict")
    expect send("ann", "show") == "setting author {names[winner]}\nok 1"
    expect history() == "version 1 by=ann at=T timing=immediate touched=author\nok 1"
  })
}

test "whatever fails, a publish is saved whole or not at all, and a confirmed one is kept" {
  with_broker(() => {
    draft(["setting hint_price 50", "setting lives 3"])
    reply = simulate(() => send("ann", "publish"))
    restart_after(:power_loss)

    shown = send("ann", "show")
    was_saved = shown == "setting hint_price 50\nsetting lives 3\nok 1"
    expect was_saved or shown == "ok 0"
    line = "version 1 by=ann at=T timing=immediate touched=hint_price,lives"
    expect history() == if was_saved { "{line}\nok 1" } else { "ok 0" }
    if reply == "ok 1" { expect was_saved }
    if reply.starts_with("error try_later") { expect not was_saved }
  })
}

// ## Games

test "a game gets every setting at first, and then only those that change" {
  with_broker(() => {
    publish(["setting hint_price 50", "setting lives 3"])
    expect send("game", "subscribe 7 country=ca") == "ok 1 hint_price=50 lives=3"

    draft(["setting hint_price 30", "setting lives 3"])
    expect receive("game") == ""
    publish([])
    expect receive("game") == "push 2 hint_price=30"

    publish(["setting hint_price 30"])
    expect receive("game") == ""
    expect send("game", "ping") == "ok 3"

    publish(["remove setting lives", "setting theme dark"])
    expect receive("game") == "push 4 theme=dark lives="
  })
}

test "a rule is pushed only to its segment, which a player can enter and leave" {
  with_broker(() => {
    publish(["setting hint_price 50", "setting lives 3"])
    expect send("novice", "subscribe 1 level=9") == "ok 1 hint_price=50 lives=3"
    expect send("veteran", "subscribe 2 level=80") == "ok 1 hint_price=50 lives=3"

    publish(["segment veterans level>=10", "target loyalty veterans hint_price=30 lives=3"])
    expect receive("novice") == ""
    expect receive("veteran") == "push 2 hint_price=30"

    expect send("novice", "traits level=10") == "ok 2 hint_price=30"
    expect send("novice", "traits level=11") == "ok 2"
    expect send("novice", "traits") == "ok 2 hint_price=50"
  })
}

test "players get the same values after reconnecting, even to a restarted broker" {
  with_broker(() => {
    publish(["setting hint_price 50", "rollout sale everyone 50% hint_price=30"])
    first = List.filled_by(6, at => send("first-{at}", "subscribe {at} level=3 os=ios"))
    expect Set.of(first) == Set.of(["ok 1 hint_price=30", "ok 1 hint_price=50"])

    restart_after(:power_loss)
    expect List.filled_by(6, at => send("second-{at}", "subscribe {at} os=ios level=3")) == first
  })
}

test "a game can't use a designer's commands" {
  with_broker(() => {
    expect send("game", "subscribe 7") == "ok 0"
    for line in [
      "setting hint_price 0",
      "publish",
      "show",
      "show 1",
      "history",
      "restore 1",
      "pin boards 7 gentle",
      "preview",
      "login {anns_token}",
    ] {
      expect send("game", line).starts_with("error syntax")
    }

    expect send("game", "ping") == "ok 0"
  })
}

test "a bad subscription is refused" {
  with_broker(() => {
    rest = each("", "-1", "x", "18446744073709551616", "7 vip", "7 vip=", "7 a=1 a=2")
    expect send("game", "subscribe {rest}").starts_with("error syntax")
  })
}

test "games that subscribe during a publish all end up with its values" {
  with_broker(() => {
    publish(["setting lives 3"])
    draft(["setting lives 5"])
    lines = [("a", "subscribe 1"), ("ann", "publish"), ("b", "subscribe 2")]
    replies = simulate(only: [], () => tasks.map(lines, ((name, line)) => send(name, line)))
    for at in [0, 2] {
      heard = "{replies[at]}\n{receive(lines[at].0)}"
      expect heard.trim() is "ok 2 lives=5" | "ok 1 lives=3\npush 2 lives=5"
    }
  })
}

test "a publish that can't be saved reaches no game" {
  with_broker(() => {
    expect send("game", "subscribe 7") == "ok 0"
    draft(["setting lives 3"])
    set_disk_fault(:full)
    expect send("ann", "publish").starts_with("error ")
    expect send("game", "ping") == "ok 0"

    set_disk_fault(:ok)
    publish(["keep"])
    expect receive("game") == "push 1 lives=3"
  })
}

test "a publish that the store hasn't the memory for says so, and can be sent again" {
  with_broker(() => {
    expect send("game", "subscribe 7") == "ok 0"
    draft(["setting lives 3"])
    runtime.simulate_memory_shortage(true)
    expect send("ann", "publish").starts_with("error no_memory ")
    expect send("ann", "show") == "setting lives 3\nok 0"
    expect send("game", "ping") == "ok 0"
    expect send("late", "subscribe 8") == "bye no_memory"

    runtime.simulate_memory_shortage(false)
    expect send("ann", "publish").starts_with("error incomplete ")
    publish(["keep"])
    expect receive("game") == "push 1 lives=3"
  })
}

// ## Slips in conditions

test "a condition with a mistyped operator is refused, and the right spellings are shown" {
  with_players(boards_for_all, () => {
    before = send("ann", "show")
    slip = each("level=>10", "level=<10", "os=!ios", "level!=>10", "level=5,>10", "level=>=10")
    reply = send("ann", "segment v {slip}")
    expect reply.starts_with("error syntax ")
    expect [">=", "<=", "!="].all(operator => reply.contains(operator))
    expect send("ann", "show") == before
  })
}

test "an operator's characters may come later in a choice, or begin a trait or a value" {
  with_players(boards_for_all, () => {
    publish(["segment v level>=10 tag=a>b,c!", "target sale v price=<5"])
    expect send("2", "traits level=10 tag=a>b age=<13") == "ok 2 price=<5"
  })
}

// ## Previews

test "a preview counts the players whose values would change, and sends them nothing" {
  with_broker(() => {
    publish([
      "setting lives 3",
      "setting board easy",
      "segment vips vip=yes",
      "target perk vips lives=5",
    ])
    _ = send("vip", "subscribe 1 vip=yes\nstart")
    _ = send("phone", "subscribe 2\nstart")
    _ = send("tablet", "subscribe 2")
    _ = send("menu", "subscribe 3")
    expect send("ann", "preview") == "ok players=3 affected=0 in_level=0"

    draft(["setting lives 5"])
    expect send("ann", "preview") == "changes lives 2\nok players=3 affected=2 in_level=1"
    draft(["target challenge vips board=hard"])
    expect send("ann", "preview")
      == "changes board 1\nchanges lives 2\nok players=3 affected=3 in_level=2"

    games = ["vip", "phone", "tablet", "menu"]
    expect games.all(name => receive(name) == "")
    publish([], "publish disruptive")
    expect games.map(name => receive(name)) == ["", "", "push 2 lives=5", "push 2 lives=5"]
  })
}

test "a preview follows players as they change traits, finish levels and leave" {
  with_broker(() => {
    publish(["setting lives 3", "segment vips vip=yes"])
    draft(["target perk vips lives=5"])
    _ = send("game", "resume 1 1 | lives=3\ntraits vip=yes")
    expect send("ann", "preview") == "changes lives 1\nok players=1 affected=1 in_level=1"
    _ = send("game", "finish")
    expect send("ann", "preview") == "changes lives 1\nok players=1 affected=1 in_level=0"
    close("game")
    expect receive("ann") == ""
    expect send("ann", "preview") == "ok players=0 affected=0 in_level=0"
  })
}

test "a draft that can no longer be published isn't previewed" {
  with_broker(() => {
    login("bo")
    expect send("bo", "setting lives 9") == "ok"
    publish(["setting lives 3"])
    expect send("bo", "preview").starts_with("error conflict")
  })
}

// ## Random histories

// What the model expects of a running broker. A game's connection is named for its position.
type Playthrough {
  plain: Model = Model(),
  past: PlainHistory = PlainHistory(),
  version: Int = 1,
  games: List<PlainGame>,
}

// Sends a game's line, and checks the reply against the model.
fn Playthrough.ask(edit self, at: Size, line: Str) {
  reply = send("game-{at}", line)
  words = reply.words().list()
  expect words.first_items(2).join(" ") == "ok {@version}"
  @games[at].hear(words[2..], @plain)
}

fn Playthrough.connect(edit self, at: Size) {
  @games[at].is_online = true
  game = copy @games[at]
  if game.level is some(level) {
    values = game.has.map((setting, value) => "{setting}={value}").join(" ")
    @ask(at, "resume {game.number} {level.began} tier={game.tier} | {values}")
  } else {
    @games[at].has.clear()
    @ask(at, "subscribe {game.who()}")
  }
}

fn Playthrough.disconnect(edit self, at: Size) {
  close("game-{at}")
  @games[at].is_online = false
}

fn Playthrough.play(edit self, edit rng: random.Rng) {
  at = rng.below(@games.size)
  if not @games[at].is_online { return @connect(at) }
  match rng.below(5) {
    0 => @disconnect(at)
    1 => {
      @games[at].tier = rng.below(2)
      @ask(at, "traits tier={@games[at].tier}")
    }
    2 => {
      @games[at].level = none
      @ask(at, "finish")
    }
    else => if @games[at].level is none {
      @games[at].level = Level { began: @version }
      @ask(at, "start")
    }
  }
}

fn Playthrough.publish(edit self, edit rng: random.Rng) {
  earlier = @plain
  var edits = 1 + rng.below(3)
  if @past.begin_draft(edit @plain, edit rng) is some((version, restarted)) {
    expect send("ann", "restore {version}")
      == restarted.map(name => "restarts {name}\n").join("") + "ok"
    edits -= 1
  }

  for _ in 0..edits { draft(@plain.edit_at_random(edit rng).lines()) }

  expect send("ann", "preview") == preview_of(@games, earlier, @plain).trim_end()

  is_disruptive = rng.below(3) == 0
  @version += 1
  var command: Str = "publish"
  if @past.needs_timing() {
    expect send("ann", command).starts_with("error disruptive ")
    draft(["keep"])
    command = "publish now"
  }

  expect send("ann", if is_disruptive { "publish disruptive" } else { command }) == "ok {@version}"
  @past.note_publish(earlier, @plain, is_disruptive)
  for at, edit game in @games {
    game.note_publish(earlier, @plain, is_disruptive)
    if not game.is_online { continue }
    heard = receive("game-{at}")
    pairs = heard.trim_prefix("push {@version} ").words().list()
    expect heard.is_empty() or heard.starts_with("push {@version} ")
    game.hear(pairs, @plain)
  }
}

fn Playthrough.cut_the_power(edit self) {
  restart_after(:power_loss)
  expect history() == "{@past.lines()}ok {@version}"
  for at in 0..@games.size {
    if @games[at].is_online { @disconnect(at) }
    @connect(at)
  }
}

test "through any history, with power cuts, the broker's lines agree with the model" {
  seed = each(0..8)
  with_broker(() => {
    numbers: List<u64> = [0, 1, 0, 2]
    var rng = random.new(seed)
    var run = Playthrough { games: numbers.map(number => PlainGame { number, is_online: false }) }
    publish(model.opening)
    for _ in 0..150 {
      match rng.below(20) {
        0 => run.cut_the_power()
        1..=7 => run.publish(edit rng)
        else => run.play(edit rng)
      }
    }
  })
}

// ## The data folder

test "with DATA_THERE=1, the broker refuses a folder that has no data, and starts on its own" {
  with_broker(() => {
    publish(["setting moves 20"])
    send_sigterm()
    since = checkpoint()
    start(["DATA_THERE=1", "--listen", "127.0.0.1:8090", "--data", "elsewhere"])
    expect since.exit_codes() == [2] and since.was_logged("DATA_THERE")
    expect not since.output().contains("listening")

    start(["--listen", "127.0.0.1:8090", "--data", "data"])
    expect send("game", "subscribe 1") == "ok 1 moves=20"
  })
}

// ## Connections

test "a game that stops reading holds up nobody, and ends with the newest values" {
  with_broker(() => {
    for name in ["stalled", "alert"] { expect send(name, "subscribe 7") == "ok 0" }

    // Each push is 33 KB, so the stalled game's connection fills up.
    names = List.filled_by(256, at => at.zero_pad(64))
    var newest = ""
    for version in 1..=6 {
      value = version.zero_pad(64)
      edits = names.map(name => "setting {name} {value}\n").join("")
      expect send("ann", "{edits}publish").ends_with("ok {version}")
      newest = "push {version} {names.map(name => "{name}={value}").join(" ")}"
      expect receive("alert") == newest
    }

    heard = receive("stalled")
    expect heard.lines().size < 6 and heard.ends_with(newest)
  })
}

test "a game may stay silent for hours" {
  with_broker(() => {
    expect send("game", "subscribe 7") == "ok 0"
    wait(3h, jumps: 10)
    expect send("game", "ping") == "ok 0"
    expect receive("ann") == "bye idle"
  })
}

test "a line that's too long ends the connection" {
  with_broker(() => { expect send("ann", "x".repeat(131_073)) == "bye too_long" })
}

test "a shutdown says goodbye, and doesn't wait for idle clients" {
  with_broker(() => {
    since = checkpoint()
    send_sigterm()
    expect since.exit_codes() == [0]
    expect checkpoint().at - since.at < 1000
    expect receive("ann") == "bye shutdown"
  })
}
