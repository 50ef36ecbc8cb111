// Tries the built broker, with real sockets and a real disk.
//
// It runs in an empty folder, with the program's path in PROGRAM and a free port in PORT.
import error
import exec
import net
import settings
import streams
import system
import tasks

const token = "0123456789abcdef0123456789abcdef"
const crowd_size = 500  // This fits under the usual limit of 1,024 open files.

// Over twice what README.md says that the largest rules need.
const ample_memory: Setting = "2GB"

// A small server's. At 512 KB for each connection it takes 256, so that a crowd can fill it.
const modest_memory: Setting = "128MB"

// Enough to publish `bulky_segments`, but well under the 115 MB that it takes to go on replacing
// them (see Memory in README.md).
const short_memory: Setting = "64MB"

unique type Client { socket: net.Conn, lines: streams.LineReader }

fn Client.new(port: net.Port) -> Client {
  Client {
    socket: net.connect("127.0.0.1", port),
    lines: streams.LineReader.new_fail_fast(1 << 20),
  }
}

fn Client.send(self, line: Str) { @socket.add("{line}\n".bytes) }

fn Client.read_line(edit self) -> Text {
  if not @socket.next_line(edit @lines) { panic("the broker closed the connection") }
  @lines.line().utf8_lossy()
}

// Sends a line, and returns the first line that comes back.
fn Client.ask(edit self, line: Str) -> Text {
  @send(line)
  @read_line()
}

// Reads every line up to an `ok`. Returns none if the broker runs out of memory first, and says so.
fn Client.read_reply_unless_dropped(edit self) -> Text? {
  var reply = ""
  loop {
    line = @read_line()
    if line.starts_with("ok") { return reply + line }
    if line.starts_with("bye ") or line.starts_with("error ") {
      compare(line, "bye no_memory")
      return none
    }

    reply.add("{line}\n")
  }
}

// Sends a line, and returns its whole reply, or none if the broker runs out of memory first.
fn Client.ask_unless_dropped(edit self, line: Str) -> Text? {
  @send(line)
  @read_reply_unless_dropped()
}

fn compare(actual: Str, expected: Str) {
  if actual == expected { return }
  Log.line("expected {expected.first_bytes(200)}, but got {actual.first_bytes(200)}")
  panic("wrong reply")
}

// Runs `scene` against a broker of its own, which starts on the data that's been left in `folder`.
fn with_broker(port: net.Port, folder: Str, memory_limit: Setting, scene: fn() fails error.Error) {
  program = Env.get("PROGRAM") else panic("PROGRAM isn't set")
  command = exec.any_program(program, ["--listen", "127.0.0.1:{port}", "--data", "{folder}"])
  designers = exec.EnvVar { name: "DESIGNERS", value: system.any_setting("ann:{token}") }
  memory = exec.EnvVar { name: "STET_MEMORY", value: memory_limit }
  :started(broker) = exec.start(command, exec.Start {
    output: :pipe,
    error: :inherit,
    settings: [designers, memory],
  }) else panic("the broker didn't start")

  if Exec.stream(broker, :output)?.next() is none { panic("the broker didn't start") }
  scene()
  if exec.stop(broker, :term, 10s) is not :exited(0) { panic("the broker didn't stop cleanly") }
}

// `version` is the one that the broker should be at.
fn sign_in(port: net.Port, version: Int) -> Client {
  var designer = Client(port)
  compare(designer.ask("login {token}"), "ok {version}")
  designer
}

// ## Crowds

// Every other game is in a level when a disruptive change is published.
fn push_to_a_crowd(port: net.Port) {
  var designer = sign_in(port, 0), games = List<Client>()
  for number in 0..crowd_size {
    var game = Client(port)
    compare(game.ask("subscribe {number}"), "ok 0")
    if number % 2 == 0 { compare(game.ask("start"), "ok 0") }
    games.push(game)
  }

  compare(designer.ask("setting board hard"), "ok")
  compare(designer.ask("preview"), "changes board {crowd_size}")
  compare(
    designer.read_line(),
    "ok players={crowd_size} affected={crowd_size} in_level={crowd_size / 2}",
  )
  compare(designer.ask("publish disruptive"), "ok 1")
  for number, edit game in games {
    if number % 2 == 0 {
      compare(game.ask("finish"), "ok 1 board=hard")
    } else {
      compare(game.read_line(), "push 1 board=hard")
    }
  }

  compare(designer.ask("remove setting board"), "ok")
  compare(designer.ask("publish"), "ok 2")
}

// Connects games until one is turned away.
fn fill_with_games(port: net.Port, first_line: Str) -> List<Client> {
  var games = List<Client>()
  for _ in 0..crowd_size {
    var game = Client(port)
    reply = game.ask(first_line)
    if reply == "bye full" { return games }
    compare(reply, "ok 0")
    games.push(game)
  }

  panic("the broker never filled up")
}

// Callers without a token take all the room that they can, in each way that there is to stay.
fn publish_on_a_full_broker(port: net.Port) {
  var games = fill_with_games(port, "subscribe 7"), loiterers = List<Client>()
  games.append(fill_with_games(port, "resume 7 0 |"))
  if games.size < 200 { panic("too few games were let in") }  // There are 256 connections in all.
  for opening in ["", "subscribe 7", "subscribe 7\n", "login wrong\n"] {
    for _ in 0..32 {
      loiterer = Client(port)
      loiterer.socket.add(opening.bytes)
      loiterers.push(loiterer)
    }
  }

  _ = tasks.sleep(6s)  // A caller's place is safe for 5 s while they send their first line.
  var designer = sign_in(port, 0)
  compare(designer.ask("setting lives 3"), "ok")
  compare(designer.ask("publish"), "ok 1")
  for edit game in games { compare(game.read_line(), "push 1 lives=3") }
}

// ## The largest rules

// The versions that these scenes publish.
const small_version = 2  // It has no rules.
const largest_version = 3
const edited_version = 4    // The same, but for one default.
const restored_version = 5  // The largest version again.

// Publishing the largest rules is slow, so these scenes share a folder, and have to run in this
// order. Each has a new broker, which opens what the one before it saved.
fn try_the_largest_rules(port: net.Port) {
  folder = "largest"
  with_broker(port, folder, ample_memory, () => publish_two_small_versions(port))
  with_broker(port, folder, ample_memory, () => publish_the_largest_rules(port))
  with_broker(port, folder, ample_memory, () => read_back_and_edit_the_largest_rules(port))
  for players in [crowd_size, 1] {
    with_broker(port, folder, ample_memory, () => serve_games_during_a_preview(port, players))
  }

  with_broker(port, folder, ample_memory, () => go_back_to_the_largest_rules(port))
}

// A name or a value of the greatest length.
fn word(number: Int) -> Text { number.zero_pad(64) }

// A player's number of the greatest length.
fn tester(number: Int) -> Text { "1{number.zero_pad(19)}" }

fn pairs(count: Size, value: Int) -> Text {
  List.filled_by(count, at => "{word(at)}={word(value)}").join(" ")
}

// As many settings, segments, experiments and pins as are allowed, with lines near the longest.
fn largest_rules() -> List<Text> {
  choices = List.filled_by(120, at => word(at)).join(",")
  conditions = List.filled_by(16, at => "{word(at)}={choices}").join(" ")
  arms = List.filled_by(8, at => "{word(at)} {pairs(32, 1)}").join(" | ")
  var lines = List.filled_by(256, at => "setting {word(at)} {word(1)}")
    + List.filled_by(256, at => "segment {word(at)} {conditions}")
  for at in 0..256 {
    lines.push("experiment {word(at)} in {word(at)} {word(at)} 100% {arms}")
    for pin in 0..32 { lines.push("pin {word(at)} {tester(pin)} {word(pin % 8)}") }
  }

  lines
}

// These give a game a version to resume from, and the history something to drop.
fn publish_two_small_versions(port: net.Port) {
  var designer = sign_in(port, 0)
  compare(designer.ask("setting board hard"), "ok")
  compare(designer.ask("publish disruptive"), "ok 1")
  compare(designer.ask("remove setting board"), "ok")
  compare(designer.ask("publish"), "ok {small_version}")
}

fn publish_the_largest_rules(port: net.Port) {
  var designer = sign_in(port, small_version), game = Client(port)
  compare(game.ask("subscribe 18446744073709551615 {pairs(64, 1)}"), "ok {small_version}")
  for line in largest_rules() { compare(designer.ask(line), "ok") }

  compare(designer.ask("publish disruptive"), "ok {largest_version}")
  compare(game.read_line(), "push {largest_version} {pairs(256, 1)}")
}

// The command has to list the largest version.
fn Client.show_the_largest_rules(edit self, command: Str) {
  @send(command)
  for line in largest_rules() { compare(@read_line(), line) }

  compare(@read_line(), "ok {largest_version}")
}

fn read_back_and_edit_the_largest_rules(port: net.Port) {
  var designer = sign_in(port, largest_version), game = Client(port)
  designer.show_the_largest_rules("show")
  compare(
    game.ask("resume 7 {small_version} {pairs(64, 1)} | {pairs(256, 2)}"),
    "ok {largest_version}",
  )
  compare(game.ask("finish"), "ok {largest_version} {pairs(256, 1)}")

  // These games fit in the broker's memory only if they share the rules.
  var games = List<Client>()
  for number in 0..crowd_size {
    games.push(Client(port))
    compare(
      games[number].ask("subscribe {number} {pairs(64, 1)}"),
      "ok {largest_version} {pairs(256, 1)}",
    )
  }

  compare(designer.ask("setting {word(255)} 2"), "ok")
  compare(designer.ask("publish"), "ok {edited_version}")
  for edit other in games {
    compare(other.read_line(), "push {edited_version} {word(255)}=2")
  }
}

fn subscribe(port: net.Port, number: Int) -> Client {
  var game = Client(port)
  compare(game.ask("subscribe {number} {pairs(64, 1)}").first_bytes(3), "ok ")
  game
}

// With the largest rules, a crowd's preview takes far longer than a game's round trips. Here the
// crowd is the devices of `players` players.
fn serve_games_during_a_preview(port: net.Port, players: Size) {
  var designer = sign_in(port, edited_version), crowd = List<Client>()
  for at in 0..crowd_size { crowd.push(subscribe(port, at % players)) }

  compare(designer.ask("setting {word(255)} 3"), "ok")
  (previewed, pinged) = tasks.all(
    () => {
      compare(designer.ask("preview"), "changes {word(255)} {players}")
      Clock.monotonic()
    },
    () => {
      var game = subscribe(port, 0)
      for _ in 0..10 { compare(game.ask("ping"), "ok {edited_version}") }

      Clock.monotonic()
    },
  )
  if previewed < pinged { panic("a game had to wait for the preview") }
}

// Checks that the history has just these versions.
fn Client.compare_history(edit self, versions: [Int]) {
  @send("history")
  for version in versions {
    compare(@read_line().cut_text(" at=").0, "version {version} by=ann")
  }

  compare(@read_line(), "ok {versions[0]}")
}

// One copy of the largest rules is over the history's limit, so only the latest two are kept.
fn go_back_to_the_largest_rules(port: net.Port) {
  var designer = sign_in(port, edited_version), game = subscribe(port, 7)
  designer.compare_history([edited_version, largest_version])
  compare(designer.ask("restore {largest_version}"), "ok")
  designer.show_the_largest_rules("show {largest_version}")
  compare(designer.ask("publish"), "ok {restored_version}")
  compare(game.read_line(), "push {restored_version} {word(255)}={word(1)}")
  designer.compare_history([restored_version, edited_version])
}

// ## A full history, and a full group of pins

// The experiments have so many buckets that the history reaches its limit in bytes.
fn fill_the_history_of_a_small_broker(port: net.Port) {
  var designer = sign_in(port, 0)
  for at in 0..256 {
    compare(designer.ask("experiment e{at} in g{at} everyone 100% a | b"), "ok")
  }

  for version in 1..=110 {
    compare(designer.ask("setting lives {version}"), "ok")
    compare(designer.ask("publish"), "ok {version}")
  }

  compare(designer.ask("restore 11").first_bytes(21), "error unknown_version")
  compare(designer.ask("restore 80"), "ok")
}

// A publish has the most pins to compare when they're all in one group.
fn fill_a_group_with_pins(port: net.Port) {
  var designer = sign_in(port, 0), game = Client(port)
  compare(game.ask("subscribe {tester(256 * 32 - 1)}"), "ok 0")
  compare(designer.ask("setting board plain"), "ok")
  for at in 0..256 {
    compare(designer.ask("experiment e{at} in play everyone 0% a | b board={at}"), "ok")
  }

  compare(designer.ask("publish"), "ok 1")
  compare(game.read_line(), "push 1 board=plain")
  for at in 0..256 * 32 { compare(designer.ask("pin e{at / 32} {tester(at)} b"), "ok") }

  compare(designer.ask("publish"), "ok 2")
  compare(game.read_line(), "push 2 board=255")
  compare(designer.ask("restore 1"), "ok")
  compare(designer.ask("publish"), "ok 3")
  compare(game.read_line(), "push 3 board=plain")
}

// ## Short of memory

// These take some 400 KB to write, and over twenty times that in memory.
fn bulky_segments() -> List<Text> {
  choices = List.filled_by(256, at => "{at}").join(",")
  conditions = List.filled_by(16, at => "t{at}={choices}").join(" ")
  List.filled_by(32, at => "segment s{at} {conditions}")
}

// What `show` says of a draft that has those and a price.
fn bulky_draft(price: Int, version: Int) -> Text {
  "setting price {price}\n{bulky_segments().join("\n")}\nok {version}"
}

// The broker has room to publish the segments, but not to go on replacing them.
fn publish_while_memory_is_short(port: net.Port) {
  var designer = sign_in(port, 0), game = Client(port), version = 1
  compare(game.ask("subscribe 1"), "ok 0")
  for line in bulky_segments() { compare(designer.ask(line), "ok") }

  compare(designer.ask("publish"), "ok 1")
  for price in 1..=5 {
    designer = sign_in(port, version)
    compare(designer.ask("setting price {price}"), "ok")
    reply = designer.ask("publish")
    if reply.starts_with("error no_memory ") {
      compare(designer.ask_unless_dropped("show") else "bye", bulky_draft(price, version))
    } else {
      version += 1
      compare(reply, "ok {version}")
      compare(game.read_line(), "push {version} price={price}")
    }
  }

  compare(game.ask("ping"), "ok {version}")
}

fn has_room_for_the_segments(port: net.Port) -> Bool {
  var designer = sign_in(port, 0)
  bulky_segments().all(line => designer.ask_unless_dropped(line) is not none)
}

// A limit that leaves 1 to 2 MB beside a draft of the segments, where all of its text at once takes
// over 3 MB. It's found by trying, since the broker's code counts too, and what that takes depends
// on the build and the machine.
fn limit_that_the_segments_fill(port: net.Port) -> Setting {
  for megabytes in 16..=24 {
    var has_room = false
    memory_limit = system.any_setting("{megabytes}MB")

    // A trial publishes nothing, so the next finds the folder as empty as it did.
    with_broker(port, "trial", memory_limit, () => { has_room = has_room_for_the_segments(port) })
    if has_room { return system.any_setting("{megabytes + 1}MB") }
  }

  panic("a draft of the segments takes more memory than it used to")
}

// The draft fits, with no room for a copy of it, nor even for all of its text.
fn show_a_draft_that_fills_memory(port: net.Port) {
  var designer = sign_in(port, 0)
  compare(designer.ask("setting price 1"), "ok")
  for line in bulky_segments() { compare(designer.ask(line), "ok") }

  compare(designer.ask("publish").first_bytes(16), "error no_memory ")
  compare(designer.ask_unless_dropped("show") else "bye", bulky_draft(1, 0))
  for at in 1..32 { compare(designer.ask("remove segment s{at}"), "ok") }

  compare(designer.ask("keep"), "ok")
  compare(designer.ask("publish"), "ok 1")
}

// Each designer stays, with any draft, so that memory runs out at a different point for each limit.
// Returns the last version that was confirmed.
fn crowd_out_the_designers(port: net.Port) -> Int {
  var game = Client(port), stayers = List<Client>(), version = 0
  compare(game.ask("subscribe 1"), "ok 0")
  for price in 1..=6 {
    var designer = sign_in(port, version)
    edits: List<Text> = ["setting price {price}"]
    if not (edits + bulky_segments()).all(line => designer.ask_unless_dropped(line) is not none) {
      continue
    }

    // Some send their next line before the reply comes, as a script does.
    next: Text? = if price % 2 == 1 { none } else if version > 0 { "show 1" } else { "preview" }
    reply = designer.ask(if next is some(line) { "publish\n{line}" } else { "publish" })
    is_refused = reply.starts_with("error no_memory ")
    if not is_refused {
      version += 1
      compare(reply, "ok {version}")
      compare(game.read_line(), "push {version} price={price}")
    }

    compare(game.ask("ping"), "ok {version}")
    if next is not none and designer.read_reply_unless_dropped() is none { continue }
    if is_refused {
      // A draft can leave so little room that even sending takes too much.
      shown = designer.ask_unless_dropped("show") else continue
      compare(shown, bulky_draft(price, version))
    }

    stayers.push(designer)
  }

  version
}

// Wherever memory runs out, the designer is told, and just the confirmed publishes are saved.
fn run_out_of_memory(port: net.Port, megabytes: Int) {
  var version = 0
  folder = "memory-{megabytes}"
  memory_limit = system.any_setting("{megabytes}MB")
  with_broker(port, folder, memory_limit, () => { version = crowd_out_the_designers(port) })
  with_broker(port, folder, ample_memory, () => { _ = sign_in(port, version) })
}

// Each of these has a folder of its own, so they can run in any order.
fn main() {
  port = settings.port("PORT") else panic("PORT isn't set")
  with_broker(port, "crowd", ample_memory, () => push_to_a_crowd(port))
  with_broker(port, "full", modest_memory, () => publish_on_a_full_broker(port))
  try_the_largest_rules(port)
  with_broker(port, "history", modest_memory, () => fill_the_history_of_a_small_broker(port))
  with_broker(port, "pins", modest_memory, () => fill_a_group_with_pins(port))
  with_broker(port, "short", short_memory, () => publish_while_memory_is_short(port))
  filled_memory = limit_that_the_segments_fill(port)
  with_broker(port, "filled", filled_memory, () => show_a_draft_that_fills_memory(port))

  // From too little for one draft to enough for a publish, in steps far smaller than a draft.
  for megabytes in 16..=80 by 2 { run_out_of_memory(port, megabytes) }
}
