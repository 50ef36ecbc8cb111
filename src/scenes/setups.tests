// The published rules and connected players that many scenes begin with.
import ../main { with_broker }
import ./clients { publish, send }

// `players` has each player's number, and the values that the rules give them.
pub data Setup { rules: List<Text>, traits: Text = "", players: List<(Int, Text)> }

// Publishes the rules as version 1, and connects each player, between levels. Their connection is
// named for their number.
pub fn with_players(setup: Setup, scene: fn()) {
  with_broker(() => {
    publish(setup.rules)
    for (number, values) in setup.players {
      expect send("{number}", "subscribe {number} {setup.traits}".trim_end()) == "ok 1 {values}"
    }

    scene()
  })
}

pub const gentle = "gentle difficulty=easy moves=15"
pub const tough = "tough difficulty=hard moves=30"

// The experiment that most scenes play. With its usual arms, it puts players 1 to 3 in `tough` and
// player 4 in `gentle`, if it has their buckets. Those are 97, 799, 415 and 997.
pub fn boards(audience: Str = "everyone 100%", arms: [Str] = [gentle, tough]) -> Text {
  "experiment boards in play {audience} {arms.join(" | ")}"
}

// A rival of `boards`, in the same group.
pub const hints = "experiment hints in play everyone 50% full | cheap price=40"

pub const boards_for_all: Setup = Setup {
  rules: [
    "setting difficulty normal",
    "setting moves 20",
    "setting price 50",
    "setting lives 3",
    boards(),
  ],
  players: [
    (1, "difficulty=hard moves=30 price=50 lives=3"),
    (2, "difficulty=hard moves=30 price=50 lives=3"),
    (4, "difficulty=easy moves=15 price=50 lives=3"),
  ],
}

// Players 1 and 3 are in `hints`, and 2 and 4 in `boards`.
pub const hints_and_boards: Setup = Setup {
  rules: [
    "setting difficulty normal",
    "setting moves 20",
    "setting price 50",
    hints,
    boards("everyone 50%"),
  ],
  players: [
    (1, "difficulty=normal moves=20 price=50"),
    (2, "difficulty=hard moves=30 price=50"),
    (3, "difficulty=normal moves=20 price=40"),
    (4, "difficulty=easy moves=15 price=50"),
  ],
}

// All four are veterans, but only 1 and 3 are in the experiment.
pub const boards_for_half_of_veterans: Setup = Setup {
  rules: [
    "setting difficulty normal",
    "setting moves 20",
    "segment veterans level>=50",
    boards("veterans 50%"),
  ],
  traits: "level=80",
  players: [
    (1, "difficulty=hard moves=30"),
    (2, "difficulty=normal moves=20"),
    (3, "difficulty=hard moves=30"),
    (4, "difficulty=normal moves=20"),
  ],
}

pub const one_veteran: Setup = Setup {
  rules: [
    "setting difficulty normal",
    "setting moves 20",
    "setting price 50",
    "segment veterans level>=50",
    boards("veterans 100%"),
  ],
  traits: "level=80",
  players: [(1, "difficulty=hard moves=30 price=50")],
}

// What `show` lists for the setup's rules, without its last line.
pub fn Setup.listing(self) -> Text { @rules.join("\n") }
