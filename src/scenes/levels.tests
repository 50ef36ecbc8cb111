// What a level holds back from a game, and what the game gets when it finishes.
import tasks
import server/scenarios { close }
import ../main { with_broker }
import ./clients { draft, history, move_on, publish, pushes, receive, restart_after, send }
import ./setups {
  boards, boards_for_all, boards_for_half_of_veterans, gentle, hints_and_boards, one_veteran, tough,
  with_players,
}

with scenarios

// Leaves "game" in a level that began with version 1, and a harder board waiting for it.
fn disrupt_a_level() {
  publish(["setting board easy", "setting hint_price 50"])
  expect send("game", "subscribe 7\nstart") == "ok 1 board=easy hint_price=50\nok 1"
  expect send("menu", "subscribe 8") == "ok 1 board=easy hint_price=50"
  publish(["setting board hard"], "publish disruptive")
  expect receive("menu") == "push 2 board=hard"
  expect receive("game") == ""
}

// Each of these players starts a level on version 1.
fn start_levels(players: [Int]) {
  for number in players { expect send("{number}", "start") == "ok 1" }
}

// Player 1 starts a level, and then the edit is published as disruptive.
fn start_and_disrupt(line: Str) {
  expect send("1", "start").starts_with("ok ")
  publish([line], "publish disruptive")
}

fn hold_difficulty() { publish(["setting difficulty medium"], "publish disruptive") }

fn swap_arms() { publish([boards(arms: [tough, gentle])]) }

// ## A disruptive change waits for the end of the level

test "a disruptive change waits for the end of the level, and other settings don't" {
  with_broker(() => {
    disrupt_a_level()
    publish(["setting hint_price 30"])
    expect receive("game") == "push 3 hint_price=30"
    expect send("game", "start").starts_with("error in_level")
    expect send("game", "traits vip=yes") == "ok 3"
    expect send("game", "finish\nfinish") == "ok 3 board=hard\nok 3"
  })
}

test "an ordinary change to a held setting waits too, but only in levels that hold it" {
  with_broker(() => {
    disrupt_a_level()
    expect send("menu", "start") == "ok 2"
    publish(["setting board easy"])
    expect receive("menu") == "push 3 board=easy"
    expect send("game", "finish") == "ok 3"
  })
}

test "adding or removing a setting can be disruptive" {
  with_broker(() => {
    disrupt_a_level()
    publish(["remove setting board", "setting timer 60"], "publish disruptive")
    expect send("game", "ping\nfinish") == "ok 3\nok 3 timer=60 board="
  })
}

test "a level that's resumed after a restart still holds its disruptive changes" {
  with_broker(() => {
    disrupt_a_level()
    publish(["setting hint_price 30"])
    restart_after(:power_loss)
    expect send("again", "resume 7 1 os=ios | board=easy hint_price=50") == "ok 3 hint_price=30"
    expect send("again", "finish") == "ok 3 board=hard"
    expect send("lost", "resume 7 4 | board=easy").starts_with("error unknown_version")
  })
}

test "each device has its own level" {
  with_players(one_veteran, () => {
    start_and_disrupt("setting difficulty medium")
    publish(["ramp boards 0%"])
    expect send("tablet", "subscribe 1 level=80") == "ok 3 difficulty=medium moves=20 price=50"
    expect send("1", "ping") == "ok 3"
    expect send("1", "finish") == "ok 3 difficulty=medium moves=20"
  })
}

test "a level that starts during a disruptive publish gets it before the start or after the finish" {
  with_broker(() => {
    expect send("game", "subscribe 7") == "ok 0"
    draft(["setting board hard"])
    (started, _) = simulate(
      only: [],
      () => tasks.all(() => send("game", "start"), () => send("ann", "publish disruptive")),
    )
    expect send("game", "ping") == "ok 1"
    expect (started, send("game", "finish")) is ("ok 0", "ok 1 board=hard")
      | ("ok 1 board=hard", "ok 1")
      | ("push 1 board=hard\nok 1", "ok 1")
  })
}

test "a disruptive pin waits for the end of its player's level" {
  with_players(boards_for_half_of_veterans, () => {
    expect send("2", "start") == "ok 1"
    publish(["pin boards 2 gentle", "pin boards 4 tough"], "publish disruptive")
    expect pushes() == ["", "", "", "push 2 difficulty=hard moves=30"]
    expect send("2", "finish") == "ok 2 difficulty=easy moves=15"
    expect history()
      .starts_with("version 2 by=ann at=T timing=disruptive touched=difficulty,moves\n")
  })
}

test "a disruptive pin also holds the values of the experiment that its player leaves" {
  with_players(hints_and_boards, () => {
    expect send("3", "start") == "ok 1"
    publish(["pin boards 3 gentle"], "publish disruptive")
    expect send("3", "ping\nfinish\nstart") == "ok 2\nok 2 difficulty=easy moves=15 price=50\nok 2"
    publish(["remove pin boards 3"], "publish disruptive")
    expect send("3", "ping\nfinish") == "ok 3\nok 3 difficulty=normal moves=20 price=40"
  })
}

test "undoing a disruptive change needs a choice of timing, and can wait for levels too" {
  with_players(hints_and_boards, () => {
    move_on(["setting moves 25"], "publish disruptive")
    expect send("1", "start") == "ok 2"
    draft(["restore 1"])
    expect send("ann", "publish").starts_with("error disruptive ")
    expect send("ann", "publish disruptive").starts_with("error incomplete ")
    expect send("ann", "keep\npublish disruptive") == "ok\nok 3"
    expect pushes() == ["", "", "push 3 moves=20", ""]
    expect send("1", "finish") == "ok 3 moves=20"
    expect history()
      .starts_with("version 3 by=ann at=T timing=disruptive touched=moves restores=1\n")
  })
}

test "going back releases nothing that a level is holding" {
  with_players(hints_and_boards, () => {
    expect send("1", "start") == "ok 1"
    move_on(["setting moves 25"], "publish disruptive")
    expect send("3", "start") == "ok 2"
    move_on(["setting moves 22", "setting price 60"])

    publish(["restore 2"])
    back = "push 4 price=50"
    expect pushes() == [back, back, "push 4 moves=25", back]
    publish(["restore 1"], "publish now")
    expect pushes() == ["", "", "push 5 moves=20", ""]
    expect send("1", "finish") == "ok 5"
    expect history()
      .starts_with("version 5 by=ann at=T timing=immediate touched=moves restores=1\n")
  })
}

// ## A level never mixes two experiments of a group

const boards_trial = "experiment boards in fun everyone 100% a board=hard | b board=hard"
const hints_trial = "experiment hints in fun everyone 100% a hint_price=0 | b hint_price=0"

test "a player who still has one experiment's values doesn't get those of the next in its group" {
  with_broker(() => {
    publish(["setting board easy", "setting hint_price 50", boards_trial])
    expect send("game", "subscribe 7\nstart") == "ok 1 board=hard hint_price=50\nok 1"
    publish(["remove rule boards"], "publish disruptive")
    publish([hints_trial])
    expect send("game", "ping\nfinish") == "ok 3\nok 3 board=easy hint_price=0"
  })
}

test "one experiment replaces another at once, unless a game misses that until some of it is held" {
  with_broker(() => {
    publish(["setting board easy", "setting hint_price 50", boards_trial], "publish disruptive")
    expect send("game", "subscribe 7\nstart") == "ok 1 board=hard hint_price=50\nok 1"
    publish(["remove rule boards", hints_trial])
    expect receive("game") == "push 2 board=easy hint_price=0"

    publish(["setting board medium"], "publish disruptive")
    expect send("away", "resume 8 1 | board=hard hint_price=50") == "ok 3"
    expect send("away", "finish") == "ok 3 board=medium hint_price=0"
  })
}

test "a player who still has a removed experiment's values doesn't get its namesake's" {
  with_broker(() => {
    first = "experiment trial in fun everyone 100% a board=hard lives=1 | b board=hard lives=1"
    second = "experiment trial in fun everyone 100% a board=tiny lives=9 | b board=tiny lives=9"
    publish(["setting board easy", "setting lives 3", first])
    expect send("game", "subscribe 7\nstart") == "ok 1 board=hard lives=1\nok 1"
    publish(["setting board medium"], "publish disruptive")
    publish(["remove rule trial", second])
    expect send("game", "ping\nfinish") == "ok 3\nok 3 board=tiny lives=9"
  })
}

test "a level that holds an experiment's value gets none from the namesake that's restored" {
  with_players(hints_and_boards, () => {
    arms = ["gentle difficulty=soft moves=10", "tough difficulty=brutal moves=40"]
    move_on(["remove rule boards", boards("everyone 50%", arms)])
    expect send("2", "start") == "ok 2"
    move_on(["setting difficulty medium"], "publish disruptive")
    expect send("ann", "restore 1\npublish now") == "restarts boards\nok\nok 4"
    normal = "push 4 difficulty=normal"
    expect pushes() == [normal, "", normal, "push 4 difficulty=easy moves=15"]
    expect send("2", "finish") == "ok 4 difficulty=hard moves=30"
  })
}

test "a level that holds a pinned value gets none from the experiment that its player returns to" {
  with_players(hints_and_boards, () => {
    move_on(["pin boards 3 gentle"])
    expect send("3", "start") == "ok 2"
    hold_difficulty()
    publish([each("remove pin boards 3", "remove rule boards")])
    expect receive("3") == ""
    expect send("3", "finish") == "ok 4 difficulty=medium moves=20 price=40"
  })
}

// ## A level never mixes two arms

test "a level that holds one of an experiment's settings holds them all if its arms are swapped" {
  with_players(boards_for_all, () => {
    start_levels([1, 4])
    hold_difficulty()
    swap_arms()
    expect pushes([1, 2, 4]) == ["", "push 3 difficulty=easy moves=15", ""]
    expect send("1", "finish") == "ok 3 difficulty=easy moves=15"
    expect send("4", "finish") == "ok 3 difficulty=hard moves=30"
  })
}

test "a level holds an experiment's settings when it gains an arm, but no others" {
  with_players(boards_for_all, () => {
    start_levels([1, 4])
    hold_difficulty()
    publish([boards(arms: [gentle, tough, "wild difficulty=chaos moves=5"]), "setting price 40"])
    expect pushes([1, 2, 4])
      == ["push 3 price=40", "push 3 difficulty=easy moves=15 price=40", "push 3 price=40"]
    expect send("1", "finish") == "ok 3 difficulty=easy moves=15"
    expect send("4", "finish") == "ok 3 difficulty=chaos moves=5"
  })
}

test "a level holds an experiment's settings when an arm is renamed, even another player's" {
  with_players(boards_for_all, () => {
    start_levels([1, 4])
    hold_difficulty()
    publish([boards(arms: ["mild difficulty=easy moves=15", "tough difficulty=hard moves=35"])])
    expect pushes([1, 2, 4]) == ["", "push 3 moves=35", ""]
    expect send("1", "finish") == "ok 3 moves=35"
    expect send("4", "finish") == "ok 3"
  })
}

test "swapped arms reach a level at once if it has seen no disruptive publish" {
  with_players(boards_for_all, () => {
    start_levels([1, 4])
    swap_arms()
    easy = "push 2 difficulty=easy moves=15"
    expect pushes([1, 2, 4]) == [easy, easy, "push 2 difficulty=hard moves=30"]
  })
}

test "a new value in the same arms waits in a level that holds another of their settings" {
  with_players(boards_for_all, () => {
    start_levels([1, 4])
    hold_difficulty()
    publish([boards(arms: [gentle, "tough difficulty=hard moves=35"])])
    expect pushes([1, 2, 4]) == ["", "push 3 moves=35", ""]
    expect send("1", "finish") == "ok 3 moves=35"
  })
}

test "a game that missed a swap of arms resumes in its old arm, even after a restart" {
  with_players(boards_for_all, () => {
    start_levels([1, 4])
    close("1")
    swap_arms()
    hold_difficulty()
    expect receive("2") == "push 2 difficulty=easy moves=15"
    expect receive("4") == "push 2 difficulty=hard moves=30"

    restart_after(:power_loss)
    expect send("again", "resume 1 1 | difficulty=hard moves=30 price=50 lives=3") == "ok 3"
    expect send("again", "finish") == "ok 3 difficulty=easy moves=15"
  })
}

test "a level that holds one arm's value gets none from the arm that a pin or its removal gives" {
  with_players(boards_for_all, () => {
    start_levels([1, 4])
    hold_difficulty()
    publish(["pin boards 1 gentle"])
    expect send("1", "ping\nfinish\nstart") == "ok 3\nok 3 difficulty=easy moves=15\nok 3"
    publish(["setting difficulty normal"], "publish disruptive")
    publish(["remove pin boards 1"])
    expect send("1", "ping\nfinish") == "ok 5\nok 5 difficulty=hard moves=30"
  })
}

// ## A level holds a whole experiment

test "a level that holds one of an arm's values gets none from the target that replaces it" {
  with_players(boards_for_all, () => {
    start_and_disrupt("setting difficulty medium")
    publish(["target winner everyone difficulty=easy moves=15", "setting price 40"])
    expect receive("1") == "push 3 price=40"
    expect receive("2") == "push 3 difficulty=easy moves=15 price=40"
    expect send("1", "finish") == "ok 3 difficulty=easy moves=15"
    expect history().lines()[1] == "version 2 by=ann at=T timing=disruptive touched=difficulty"
  })
}

test "a level keeps its whole arm when that's revised and then ramped down" {
  with_players(boards_for_all, () => {
    start_and_disrupt("setting difficulty medium")
    publish([boards(arms: [gentle, "tough difficulty=hard moves=35"])])
    publish(["ramp boards 0%"])
    expect receive("2") == "push 3 moves=35\npush 4 difficulty=medium moves=20"
    expect send("1", "finish") == "ok 4 difficulty=medium moves=20"
  })
}

test "a level keeps its whole arm when its pin is removed" {
  with_players(boards_for_all, () => {
    publish(["ramp boards 0%", "pin boards 1 tough"])
    start_and_disrupt("setting difficulty medium")
    publish(["remove pin boards 1"])
    expect receive("2") == "push 2 difficulty=normal moves=20\npush 3 difficulty=medium"
    expect send("1", "finish") == "ok 4 difficulty=medium moves=20"
  })
}

test "new traits take effect in a level, but don't split an arm that it holds" {
  with_players(one_veteran, () => {
    publish(["target sale veterans price=40"])
    expect receive("1") == "push 2 price=40"
    start_and_disrupt("setting difficulty medium")
    expect send("1", "traits level=1") == "ok 3 price=50"
    expect send("1", "finish") == "ok 3 difficulty=medium moves=20"
  })
}

test "a level holds a setting that a restore takes from an experiment" {
  with_players(one_veteran, () => {
    publish([boards("veterans 100%", ["{gentle} price=45", "{tough} price=60"])])
    expect receive("1") == "push 2 price=60"
    start_and_disrupt("setting music on")
    expect send("ann", "restore 1\npublish now") == "ok\nok 4"
    expect receive("1") == ""
    expect send("1", "finish") == "ok 4 price=50"
  })
}

test "a hold carries on through an experiment that shares a setting, even at 0%" {
  with_players(boards_for_all, () => {
    publish(["experiment bonus in shop everyone 0% plain | rich moves=40 lives=5"])
    start_and_disrupt("setting difficulty medium")
    publish(["setting lives 4", "setting price 40"])
    expect receive("1") == "push 4 price=40"
    expect receive("2") == "push 4 price=40 lives=4"
    expect send("1", "finish") == "ok 4 lives=4"
  })
}

test "a hold carries on along a chain of experiments, from either end, but not to later levels" {
  with_broker(() => {
    for at in 0..6 { draft(["setting s{at} 0"]) }

    for at in [2, 0, 3, 1] {
      draft(["experiment e{at} in g everyone 0% a s{at}=1 | b s{at + 1}=1"])
    }

    publish([])
    expect send("1", "subscribe 1").starts_with("ok 1 ")
    start_and_disrupt("setting s{each(0, 4)} 2")
    expect send("2", "subscribe 2\nstart").ends_with("\nok 2")
    for at in 0..6 { draft(["setting s{at} 3"]) }

    publish([])
    expect receive("1") == "push 3 s5=3"
    expect receive("2") == "push 3 s0=3 s1=3 s2=3 s3=3 s4=3 s5=3"
    expect send("1", "finish") == "ok 3 s0=3 s1=3 s2=3 s3=3 s4=3"
  })
}

test "a level that holds something else gets a ramp down at once, but not an experiment's end" {
  with_players(boards_for_all, () => {
    (line, pushed, finished) = each(
      ("ramp boards 0%", "push 3 difficulty=normal moves=20", "ok 3 music=on"),
      ("remove rule boards", "", "ok 3 difficulty=normal moves=20 music=on"),
    )
    start_and_disrupt("setting music on")
    publish([line])
    expect receive("1") == pushed
    expect receive("2") == "push 2 music=on\npush 3 difficulty=normal moves=20"
    expect send("1", "finish") == finished
  })
}

test "a setting that's held because it's newly tested holds its other experiments too" {
  with_players(boards_for_all, () => {
    start_and_disrupt("setting music on")
    publish(["experiment next in shop everyone 100% same | wild difficulty=chaos"])
    publish(["ramp boards 0%"])
    expect send("1", "finish") == "ok 4 difficulty=normal moves=20 music=on"
  })
}

test "a game that missed an experiment's removal resumes with its whole arm, even after a restart" {
  with_players(boards_for_all, () => {
    expect send("1", "start") == "ok 1"
    close("1")
    publish(["remove rule boards"])
    hold_difficulty()
    expect receive("2") == "push 2 difficulty=normal moves=20\npush 3 difficulty=medium"

    restart_after(:power_loss)
    expect send("again", "resume 1 1 | difficulty=hard moves=30 price=50 lives=3") == "ok 3"
    expect send("again", "finish") == "ok 3 difficulty=medium moves=20"
  })
}

test "rollouts and targets tie no settings together" {
  with_players(boards_for_all, () => {
    audience = each("target deal everyone", "rollout deal everyone 99.9%")
    publish(["{audience} price=40 lives=5"])
    expect receive("1") == "push 2 price=40 lives=5"
    start_and_disrupt("setting price 60")
    publish(["remove rule deal"])
    expect receive("1") == "push 4 lives=3"
    expect send("1", "finish") == "ok 4 price=60"
  })
}
