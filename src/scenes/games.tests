// What a game is sent between levels.
import tasks
import server/scenarios
import ../main { with_broker }
import ./clients { anns_token, draft, publish, receive, restart_after, send }
import ./setups { one_veteran, with_players }

with scenarios

test "a game gets every setting at first, and then only those that change" {
  with_broker(() => {
    publish(["setting hint_price 50", "setting lives 3"])
    expect send("game", "subscribe 7 country=ca") == "ok 1 hint_price=50 lives=3"

    draft(["setting hint_price 30", "setting lives 3"])
    expect receive("game") == ""
    publish([])
    expect receive("game") == "push 2 hint_price=30"

    publish(["setting hint_price 30"])
    expect receive("game") == ""
    expect send("game", "ping") == "ok 3"

    publish(["remove setting lives", "setting theme dark"])
    expect receive("game") == "push 4 theme=dark lives="
  })
}

test "a rule is pushed only to its segment, which a player can enter and leave" {
  with_broker(() => {
    publish(["setting hint_price 50", "setting lives 3"])
    expect send("novice", "subscribe 1 level=9") == "ok 1 hint_price=50 lives=3"
    expect send("veteran", "subscribe 2 level=80") == "ok 1 hint_price=50 lives=3"

    publish(["segment veterans level>=10", "target loyalty veterans hint_price=30 lives=3"])
    expect receive("novice") == ""
    expect receive("veteran") == "push 2 hint_price=30"

    expect send("novice", "traits level=10") == "ok 2 hint_price=30"
    expect send("novice", "traits level=11") == "ok 2"
    expect send("novice", "traits") == "ok 2 hint_price=50"
  })
}

test "values are text, so another spelling of the same number is a change" {
  with_players(one_veteran, () => {
    publish(["target sale everyone price=40"])
    expect receive("1") == "push 2 price=40"
    publish(["target sale everyone price=040"])
    expect receive("1") == "push 3 price=040"
  })
}

test "too many traits change nothing" {
  with_players(one_veteran, () => {
    traits = List.filled_by(65, at => "t{at}=1")
    expect send("1", "traits {traits.join(" ")}") == "error limit at most 64 traits"
    expect send("1", "ping") == "ok 1"
    expect send("1", "traits {traits[..64].join(" ")}") == "ok 1 difficulty=normal moves=20"
  })
}

test "players get the same values after reconnecting, even to a restarted broker" {
  with_broker(() => {
    publish(["setting hint_price 50", "rollout sale everyone 50% hint_price=30"])
    first = List.filled_by(6, at => send("first-{at}", "subscribe {at} level=3 os=ios"))
    expect Set.of(first) == Set.of(["ok 1 hint_price=30", "ok 1 hint_price=50"])

    restart_after(:power_loss)
    expect List.filled_by(6, at => send("second-{at}", "subscribe {at} os=ios level=3")) == first
  })
}

test "a game can't use a designer's commands" {
  with_broker(() => {
    expect send("game", "subscribe 7") == "ok 0"
    for line in [
      "setting hint_price 0",
      "publish",
      "show",
      "show 1",
      "history",
      "restore 1",
      "pin boards 7 gentle",
      "preview",
      "login {anns_token}",
    ] {
      expect send("game", line).starts_with("error syntax")
    }

    expect send("game", "ping") == "ok 0"
  })
}

test "a bad subscription is refused" {
  with_broker(() => {
    rest = each("", "-1", "x", "18446744073709551616", "7 vip", "7 vip=", "7 a=1 a=2")
    expect send("game", "subscribe {rest}").starts_with("error syntax")
  })
}

test "games that subscribe during a publish all end up with its values" {
  with_broker(() => {
    publish(["setting lives 3"])
    draft(["setting lives 5"])
    lines = [("a", "subscribe 1"), ("ann", "publish"), ("b", "subscribe 2")]
    replies = simulate(only: [], () => tasks.map(lines, ((name, line)) => send(name, line)))
    for at in [0, 2] {
      heard = "{replies[at]}\n{receive(lines[at].0)}"
      expect heard.trim() is "ok 2 lives=5" | "ok 1 lives=3\npush 2 lives=5"
    }
  })
}
