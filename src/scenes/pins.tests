// Pinning a player to an arm. Pins that meet a level are in levels.tests.
import server/scenarios
import ./clients { draft, move_on, publish, pushes, receive, restart_after, send }
import ./setups {
  boards, boards_for_half_of_veterans, gentle, hints_and_boards, one_veteran, with_players,
}

with scenarios

fn pins_in(command: Str) -> List<Text> {
  send("ann", command).lines().filter(line => line.starts_with("pin ")).map(line => Text(line))
}

test "a pin brings its player into an arm, can be replaced, and can be removed" {
  with_players(boards_for_half_of_veterans, () => {
    draft(["pin boards 2 gentle"])
    expect send("ann", "preview")
      == "changes difficulty 1\nchanges moves 1\nok players=4 affected=1 in_level=0"
    publish([])
    expect pushes() == ["", "push 2 difficulty=easy moves=15", "", ""]
    publish(["pin boards 2 tough"])
    expect pushes() == ["", "push 3 difficulty=hard moves=30", "", ""]
    publish(["remove pin boards 2"])
    expect pushes() == ["", "push 4 difficulty=normal moves=20", "", ""]
  })
}

test "a player who is in the experiment anyway goes back to their own arm when their pin goes" {
  with_players(boards_for_half_of_veterans, () => {
    publish(["pin boards 1 gentle", "pin boards 3 tough"])
    expect pushes() == ["push 2 difficulty=easy moves=15", "", "", ""]
    publish(["remove pin boards 1", "remove pin boards 3"])
    expect pushes() == ["push 3 difficulty=hard moves=30", "", "", ""]
  })
}

test "a pin holds at 0%, outside the segment, and for a player who connects after a restart" {
  with_players(boards_for_half_of_veterans, () => {
    publish(["pin boards 4 tough", "pin boards 18446744073709551615 gentle", "ramp boards 0%"])
    normal = "push 2 difficulty=normal moves=20"
    expect pushes() == [normal, "", normal, "push 2 difficulty=hard moves=30"]
    expect send("4", "traits level=1") == "ok 2"
    restart_after(:kill)
    expect send("last", "subscribe 18446744073709551615") == "ok 2 difficulty=easy moves=15"
  })
}

test "a later rule wins over a pin" {
  with_players(boards_for_half_of_veterans, () => {
    generous = "target generous everyone moves=40"
    publish([generous, "pin boards 2 tough"])
    more = "push 2 moves=40"
    expect pushes() == [more, "push 2 difficulty=hard moves=40", more, more]
    expect send("ann", "show")
      == "{boards_for_half_of_veterans.listing()}\npin boards 2 tough\n{generous}\nok 2"
  })
}

test "pins follow their arms by name, go with their experiment, and are restored with it" {
  with_players(boards_for_half_of_veterans, () => {
    move_on(["pin boards 10 gentle", "pin boards 4 tough", "pin boards 2 gentle"])
    pins: List<Text> = ["pin boards 2 gentle", "pin boards 4 tough", "pin boards 10 gentle"]
    expect pins_in("show") == pins

    rewritten = boards("veterans 0%", ["plain", gentle])
    publish([rewritten])
    normal = "push 3 difficulty=normal moves=20"
    expect pushes() == [normal, "", normal, normal]
    expect pins_in("show") == [pins[0], pins[2]]
    expect pins_in("show 2") == pins

    publish(["remove rule boards", rewritten])
    expect pushes() == ["", "push 4 difficulty=normal moves=20", "", ""]
    expect pins_in("show").is_empty()

    expect send("ann", "restore 2") == "restarts boards\nok"
    publish([])
    hard = "push 5 difficulty=hard moves=30"
    expect pushes() == [hard, "push 5 difficulty=easy moves=15", hard, hard]
  })
}

test "a pinned player leaves the experiment that has their bucket, until the pin goes" {
  with_players(hints_and_boards, () => {
    publish(["pin boards 3 gentle"])
    expect pushes() == ["", "", "push 2 difficulty=easy moves=15 price=50", ""]
    expect send("ann", "pin hints 3 cheap\ndiscard")
      == "error pinned player 3 is pinned in boards, which is in the same group\nok"
    publish(["remove pin boards 3"])
    expect pushes() == ["", "", "push 3 difficulty=normal moves=20 price=40", ""]
  })
}

test "a pin needs an experiment, one of its arms, a player's number and room" {
  with_players(boards_for_half_of_veterans, () => {
    draft(["target generous everyone moves=40"])
    for line in [
      "pin nothing 2 gentle",
      "pin generous 2 gentle",
      "pin boards 2 medium",
      "remove pin boards 2",
      "remove pin generous 2",
      "remove pin nothing 2",
    ] {
      expect send("ann", line).starts_with("error missing ")
    }

    for number in ["me", "18446744073709551616"] {
      expect send("ann", "pin boards {number} gentle").starts_with("error syntax ")
    }

    for number in 101..=132 { draft(["pin boards {number} gentle"]) }

    expect send("ann", "pin boards 133 gentle").starts_with("error limit ")
    draft(["pin boards 101 tough", "remove pin boards 102", "pin boards 133 gentle"])
    expect pins_in("show")[..2] == ["pin boards 101 tough", "pin boards 103 gentle"]
  })
}

test "a pin that has several faults gets the first" {
  with_players(one_veteran, () => {
    draft(["experiment hints in play everyone 0% full | cheap price=40", "pin boards 1 gentle"])
    for number in 101..=132 { draft(["pin hints {number} cheap"]) }

    expect send("ann", "pin hints 1 none").starts_with("error missing ")
    expect send("ann", "pin hints 1 cheap").starts_with("error limit ")
    draft(["remove pin hints 101"])
    expect send("ann", "pin hints 1 cheap").starts_with("error pinned ")
    expect receive("1") == ""
  })
}

test "a pin that's dropped with its arm or its experiment doesn't come back with it" {
  with_players(boards_for_half_of_veterans, () => {
    publish(["pin boards 2 tough"])
    draft(["ramp boards 10%", boards("veterans 50%")])
    expect pins_in("show") == ["pin boards 2 tough"]
    tried = each(
      "remove rule boards",
      "rollout boards veterans 50% moves=30",
      "target boards veterans moves=30",
      boards("veterans 50%", ["gentle", "hard"]),
    )
    draft([tried, boards("veterans 50%")])
    expect pins_in("show").is_empty()
  })
}
