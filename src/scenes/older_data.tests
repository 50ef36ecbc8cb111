// Opens the data that older brokers saved.
import server/scenarios
import ../main { with_broker }
import ./clients { history, publish, restart_after, send }
import ./setups { boards, boards_for_half_of_veterans }

with scenarios

// The log of an older broker, less its padding. Version 1 has the rules of `boards_for_all`
// without `lives`, and version 2 adds `segment v level=>10` and `target sale v price=30`.
const log_with_slip: [u8] = embed "saved_slip.bin"

test "a slip that's already saved is shown, means what it did, and doesn't stop a publish" {
  with_broker(files: [("data/state.1", log_with_slip)], () => {
    expect send("ann", "show").lines().has("segment v level=>10")
    expect send("text", "subscribe 2 level=>10") == "ok 2 difficulty=hard moves=30 price=30"
    expect send("number", "subscribe 2 level=11") == "ok 2 difficulty=hard moves=30 price=50"
    expect send("ann", "setting moves 25\npublish") == "ok\nok 3"
  })
}

test "an older broker's experiments carry on until they're removed, and its slips are restored" {
  with_broker(files: [("data/state.1", log_with_slip)], () => {
    shown = send("ann", "show")
    publish(["ramp boards 10%", "remove rule sale", "remove segment v"])
    publish(["restore 2"])
    expect send("ann", "show") == shown.replace("ok 2", "ok 4")
    publish(["remove rule boards", boards()])
    expect send("ann", "restore 2") == "restarts boards\nok"
  })
}

// The log of a broker that kept no history, less its padding. It published `setting price 50`, and
// then `setting price 40`.
const log_without_history: [u8] = embed "saved_without_history.bin"

test "the history of an older broker's data begins with its current version" {
  with_broker(files: [("data/state.1", log_without_history)], () => {
    expect history() == "version 2\nok 2"
    expect send("ann", "show 1").starts_with("error unknown_version ")
    publish(["discard", "setting price 5"])
    restart_after(:power_loss)
    expect history() == "version 3 by=ann at=T timing=immediate touched=price\nversion 2\nok 3"
    expect send("ann", "show 2") == "setting price 40\nok 2"
    publish(["restore 2"])
    expect send("game", "subscribe 1") == "ok 4 price=40"
  })
}

// The log of a broker that had no pins, less its padding. It published the rules of
// `boards_for_half_of_veterans`, and then `ramp boards 0%`.
const log_without_pins: [u8] = embed "saved_without_pins.bin"

test "data from before pins opens with its history, and its experiments take pins" {
  with_broker(files: [("data/state.1", log_without_pins)], () => {
    expect history().lines() == [
      "version 2 by=ann at=T timing=disruptive touched=difficulty,moves",
      "version 1 by=ann at=T timing=immediate touched=difficulty,moves",
      "ok 2",
    ]

    publish(["restore 1", "pin boards 2 gentle"], "publish now")
    restart_after(:power_loss)
    expect send("ann", "show 1") == "{boards_for_half_of_veterans.listing()}\nok 1"
    expect send("ann", "show")
      == "{boards_for_half_of_veterans.listing()}\npin boards 2 gentle\nok 3"
  })
}
