// A scene runs the real main on a simulated network, disk and clock. Those here are about the
// process and its connections, and scenes/ has a file for each other subject.
import server/scenarios { checkpoint, send_sigterm, start, wait }
import ./scenes/clients { anns_token, bobs_token, login, publish, receive, send }

with scenarios

// Starts the broker, with a designer signed in on the connection "ann".
pub fn with_broker(files: [(Str, [u8])] = [], scene: fn()) {
  scenarios.run(
    main,
    settings: ["DESIGNERS=ann:{anns_token},bob:{bobs_token}", "--listen", "127.0.0.1:8090"],
    files: files,
    () => {
      login("ann")
      scene()
    },
  )
}

// ## The data folder

test "with DATA_THERE=1, the broker refuses a folder that has no data, and starts on its own" {
  with_broker(() => {
    publish(["setting moves 20"])
    send_sigterm()
    since = checkpoint()
    start(["DATA_THERE=1", "--listen", "127.0.0.1:8090", "--data", "elsewhere"])
    expect since.exit_codes() == [2] and since.was_logged("DATA_THERE")
    expect not since.output().contains("listening")

    start(["--listen", "127.0.0.1:8090", "--data", "data"])
    expect send("game", "subscribe 1") == "ok 1 moves=20"
  })
}

// ## Connections

test "a game that stops reading holds up nobody, and ends with the newest values" {
  with_broker(() => {
    for name in ["stalled", "alert"] { expect send(name, "subscribe 7") == "ok 0" }

    // Each push is 33 KB, so the stalled game's connection fills up.
    names = List.filled_by(256, at => at.zero_pad(64))
    var newest = ""
    for version in 1..=6 {
      value = version.zero_pad(64)
      edits = names.map(name => "setting {name} {value}\n").join("")
      expect send("ann", "{edits}publish").ends_with("ok {version}")
      newest = "push {version} {names.map(name => "{name}={value}").join(" ")}"
      expect receive("alert") == newest
    }

    heard = receive("stalled")
    expect heard.lines().size < 6 and heard.ends_with(newest)
  })
}

test "a game may stay silent for hours" {
  with_broker(() => {
    expect send("game", "subscribe 7") == "ok 0"
    wait(3h, jumps: 10)
    expect send("game", "ping") == "ok 0"
    expect receive("ann") == "bye idle"
  })
}

test "a line that's too long ends the connection" {
  with_broker(() => { expect send("ann", "x".repeat(131_073)) == "bye too_long" })
}

test "a shutdown says goodbye, and doesn't wait for idle clients" {
  with_broker(() => {
    since = checkpoint()
    send_sigterm()
    expect since.exit_codes() == [0]
    expect checkpoint().at - since.at < 1000
    expect receive("ann") == "bye shutdown"
  })
}
