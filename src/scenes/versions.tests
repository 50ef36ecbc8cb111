// The history of versions, and going back to one. Restores that meet a level are in levels.tests.
import tasks
import time
import server/scenarios { wait }
import ../main { with_broker }
import ./clients {
  bobs_token, draft, history, move_on, publish, pushes, receive, restart_after, send,
}
import ./setups { hints, hints_and_boards, one_veteran, with_players }

with scenarios

// ## History

test "the history says who published each version, when and how, and what it touched" {
  with_players(hints_and_boards, () => {
    expect send("bob", "login {bobs_token}") == "ok 1"
    publish(["remove rule hints"], "publish disruptive")
    wait(90s)
    earliest = Clock.now()
    expect send("bob", "setting price 50\npublish") == "ok\nok 3"
    draft(["setting price 45"])
    expect history().lines() == [
      "version 3 by=bob at=T timing=immediate touched=",
      "version 2 by=ann at=T timing=disruptive touched=price",
      "version 1 by=ann at=T timing=immediate touched=difficulty,moves,price",
      "ok 3",
    ]

    listed = send("ann", "history")
    at = time.parse(listed.words().list()[3].trim_prefix("at=")) else panic("that's no time")
    expect earliest.round_down(1s) <= at <= Clock.now()
    expect send("ann", "publish") == "ok 4"
    restart_after(:power_loss)
    expect send("ann", "history").lines()[1..4] == listed.lines()[..3]
  })
}

test "whatever fails, a publish and the version that it replaced are kept together" {
  with_broker(() => {
    publish(["setting price 50"])
    first = Text(send("ann", "history").cut('\n').0)
    draft(["setting price 40"])
    reply = simulate(() => send("ann", "publish"))
    restart_after(:power_loss)

    was_saved = send("ann", "show") == "setting price 40\nok 2"
    if reply == "ok 2" { expect was_saved }
    expect send("ann", "show 1") == "setting price 50\nok 1"
    listed = send("ann", "history")
    expect listed.ends_with("{first}\nok {if was_saved { 2 } else { 1 }}")
    expect listed.starts_with("version 2 by=ann ") == was_saved
  })
}

test "a version is shown as it was then, even after a restart, and the draft is left alone" {
  with_players(hints_and_boards, () => {
    publish(["remove rule hints", "segment vips vip=yes", hints])
    second = send("ann", "show")
    publish(["remove rule boards", "remove setting moves"])
    third = send("ann", "show")
    restart_after(:power_loss)

    draft(["setting price 45"])
    expect send("ann", "show 1") == "{hints_and_boards.listing()}\nok 1"
    expect send("ann", "show 2") == second
    expect send("ann", "show 3") == third
    expect send("ann", "show") == third.replace("setting price 50", "setting price 45")
  })
}

test "a version that isn't kept can't be shown or restored, and that stops a publish" {
  with_broker(() => {
    expect send("ann", "show 0").starts_with("error unknown_version ")
    draft(["discard"])
    for price in ["50", "40"] { publish(["setting price {price}"]) }

    command = each("show", "restore")
    (version, code) = each(
      ("0", "unknown_version"),
      ("3", "unknown_version"),
      ("9223372036854775807", "unknown_version"),
      ("last", "syntax"),
      ("-1", "syntax"),
      ("1.0", "syntax"),
      ("1 2", "syntax"),
    )
    expect send("ann", "{command} {version}").starts_with("error {code} ")
    draft(["setting price 45"])
    expect send("ann", "publish").starts_with("error incomplete ")
  })
}

test "the latest 100 versions are kept" {
  with_broker(() => {
    for version in 1..=101 { publish(["setting price {version}"]) }

    restart_after(:power_loss)
    expect send("ann", "show 1").starts_with("error unknown_version ")
    rest = "by=ann at=T timing=immediate touched=price"
    expect history() == List.filled_by(100, at => "version {101 - at} {rest}\n").join("") + "ok 101"
    for version in 2..=101 {
      expect send("ann", "show {version}") == "setting price {version}\nok {version}"
    }
  })
}

// ## Going back

test "a removed experiment is restored with its players, as a new version" {
  with_players(hints_and_boards, () => {
    expect send("bob", "login {bobs_token}") == "ok 1"
    move_on(["remove rule hints"])
    expect send("bob", "remove rule boards\nsetting price 5\npublish") == "ok\nok\nok 3"
    _ = pushes()

    expect send("ann", "restore 2") == "restarts boards\nok"
    expect send("ann", "show") == send("ann", "show 2").replace("ok 2", "ok 3")
    expect send("ann", "preview").lines() == [
      "changes difficulty 2",
      "changes moves 2",
      "changes price 4",
      "ok players=4 affected=4 in_level=0",
    ]

    expect send("ann", "publish") == "ok 4"
    expect pushes() == [
      "push 4 price=50",
      "push 4 difficulty=hard moves=30 price=50",
      "push 4 price=50",
      "push 4 difficulty=easy moves=15 price=50",
    ]

    expect send("ann", "show 1") == "{hints_and_boards.listing()}\nok 1"
    expect history().lines() == [
      "version 4 by=ann at=T timing=immediate touched=difficulty,moves,price restores=2",
      "version 3 by=bob at=T timing=immediate touched=difficulty,moves,price",
      "version 2 by=ann at=T timing=immediate touched=price",
      "version 1 by=ann at=T timing=immediate touched=difficulty,moves,price",
      "ok 4",
    ]

    listed = send("ann", "history")
    restart_after(:kill)
    expect send("ann", "history") == listed

    // It has the same buckets as in version 2, but has been restarted since.
    expect send("ann", "restore 2\ndiscard\nrestore 4") == "restarts boards\nok\nok\nok"
  })
}

test "the current version can be restored, as a new one that touches nothing" {
  with_players(one_veteran, () => {
    expect send("ann", "restore 1\npublish") == "ok\nok 2"
    expect history().lines()[0] == "version 2 by=ann at=T timing=immediate touched= restores=1"
    expect receive("1") == ""
  })
}

test "an experiment carries on if it has only shrunk, but restarts if it has other buckets" {
  with_players(hints_and_boards, () => {
    move_on(["remove rule hints", "ramp boards 10%"])
    expect send("ann", "restore 1") == "restarts hints\nok"
    move_on(["discard", "ramp boards 0%"])
    move_on(["ramp boards 10%"])
    expect send("ann", "restore 1") == "restarts hints\nrestarts boards\nok"
    publish([])
    expect pushes() == [
      "push 5 difficulty=normal moves=20",
      "push 5 difficulty=hard moves=30",
      "push 5 price=40",
      "push 5 difficulty=easy moves=15",
    ]
  })
}

test "an experiment restarts if it's now in another group or a rollout, but not once it's back" {
  with_players(hints_and_boards, () => {
    publish([each(hints.replace("play", "shop"), "rollout hints everyone 50% price=40")])
    expect send("ann", "restore 1") == "restarts hints\nok"
    publish(["discard", hints])
    expect send("ann", "restore 1") == "ok"
  })
}

test "an experiment that carries on takes its published buckets back from one that restarts" {
  with_players(hints_and_boards, () => {
    move_on(["remove rule hints", "ramp boards 80%"])
    expect send("ann", "restore 1") == "restarts hints\nok"
    publish(["ramp hints 20%", "ramp boards 80%"])
    expect pushes() == ["", "", "push 3 price=40", ""]
    expect history()
      .starts_with("version 3 by=ann at=T timing=immediate touched=price restores=1\n")
  })
}

test "a restored version has its rules in their order, so the same one wins" {
  with_broker(() => {
    publish(["setting price 50", "target a everyone price=1", "target b everyone price=2"])
    publish(["remove rule a", "target a everyone price=1"])
    expect send("game", "subscribe 1") == "ok 2 price=1"
    publish(["restore 1"])
    expect receive("game") == "push 3 price=2"
  })
}

test "a restore loses no edits, can conflict, and needs a version that's still kept" {
  with_players(hints_and_boards, () => {
    expect send("bob", "login {bobs_token}") == "ok 1"
    for line in ["restore 0", "restore 2", "show 2"] {
      expect send("ann", line).starts_with("error unknown_version ")
    }

    expect send("ann", "restore last").starts_with("error syntax ")
    draft(["discard", "setting price 45"])
    for version in [1, 2] {
      expect send("ann", "restore {version}").starts_with("error has_draft ")
    }

    expect send("ann", "show 1").lines().has("setting price 50")
    expect send("ann", "show").lines().has("setting price 45")
    expect send("ann", "publish").starts_with("error incomplete ")

    draft(["discard", "restore 1"])
    expect send("bob", "setting price 50\npublish") == "ok\nok 2"
    expect send("ann", "publish").starts_with("error conflict ")
    expect history().starts_with("version 2 by=bob at=T timing=immediate touched=\n")

    for version in 3..=101 {
      expect send("bob", "setting price 50\npublish") == "ok\nok {version}"
    }

    rest = "by=bob at=T timing=immediate touched="
    expect history("bob")
      == List.filled_by(100, at => "version {101 - at} {rest}\n").join("") + "ok 101"
    expect send("bob", "show 2").ends_with("\nok 2")
    expect send("bob", "restore 1").starts_with("error unknown_version ")
  })
}

test "an edited restore needs that choice too, but any other refusal comes first" {
  with_players(hints_and_boards, () => {
    expect send("bob", "login {bobs_token}") == "ok 1"
    publish(["setting moves 25"], "publish disruptive")
    publish(["setting price 60"])
    draft(["restore 1", "setting moves 25"])
    expect send("ann", "publish").starts_with("error disruptive ")
    expect send("ann", "publish").starts_with("error incomplete ")
    expect send("bob", "setting price 70\npublish now") == "ok\nok 4"
    expect send("ann", "keep\npublish").starts_with("ok\nerror conflict ")
    publish(["discard", "setting price 80"])
  })
}

test "when a restore races a disruptive publish, only one of them is published" {
  with_broker(() => {
    expect send("ann", "setting moves 20\npublish\nsetting moves 25\npublish\nrestore 1")
      == "ok\nok 1\nok\nok 2\nok"
    expect send("bob", "login {bobs_token}\nsetting moves 30") == "ok 2\nok"
    (anns, bobs) = simulate(
      only: [],
      () => tasks.all(() => send("ann", "publish"), () => send("bob", "publish disruptive")),
    )
    if anns == "ok 3" {
      expect bobs.starts_with("error conflict ")
      expect history()
        .starts_with("version 3 by=ann at=T timing=immediate touched=moves restores=1\n")
    } else {
      expect anns.starts_with("error conflict ") and bobs == "ok 3"
      expect history().starts_with("version 3 by=bob at=T timing=disruptive touched=moves\n")
    }
  })
}
