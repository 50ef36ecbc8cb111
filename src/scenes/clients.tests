// Plays the broker's clients in a scene. Each connection has a name, and opens when it's first
// used.
import server/scenarios { close, power_loss, start, write_bytes }
import ../helpers { without_times }

pub const anns_token = "0123456789abcdef0123456789abcdef"
pub const bobs_token = "fedcba9876543210fedcba9876543210"

// Sends lines on the connection, which stays open, and returns what arrives.
pub fn send(connection: Str, lines: Str) -> Text {
  write_bytes(connection, "{lines}\n", 10s).bytes().utf8_lossy().trim_end()
}

pub fn receive(connection: Str) -> Text {
  write_bytes(connection, "", 1s).bytes().utf8_lossy().trim_end()
}

// What each of these players has been sent, on the connection that's named for their number.
pub fn pushes(players: [Int] = [1, 2, 3, 4]) -> List<Text> {
  players.map(number => receive("{number}"))
}

// Signs in as ann, whatever the connection is called.
pub fn login(connection: Str) {
  expect send(connection, "login {anns_token}").starts_with("ok ")
}

pub fn draft(edits: [Str]) {
  for line in edits { expect send("ann", line) == "ok" }
}

pub fn publish(edits: [Str], command: Str = "publish") {
  draft(edits)
  expect send("ann", command).starts_with("ok ")
}

// Publishes the edits, and passes over what that sends players 1 to 4.
pub fn move_on(edits: [Str], command: Str = "publish") {
  publish(edits, command)
  _ = pushes()
}

// The reply to `history`, with T for each time.
pub fn history(connection: Str = "ann") -> Text { without_times(send(connection, "history")) }

// A kill spares what was written but not yet synced, and a power loss may not.
pub type Crash = kill | power_loss

// Starts the broker again on its data, and signs ann back in.
pub fn restart_after(crash: Crash) {
  match crash {
    :kill => scenarios.kill()
    :power_loss => power_loss()
  }

  start([])
  close("ann")
  login("ann")
}
