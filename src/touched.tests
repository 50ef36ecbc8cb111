import ./helpers { book_of, edited }

test "an edit touches just the settings that it could change" {
  book = book_of([
    "setting a 1",
    "setting b 1",
    "setting c 1",
    "segment vips vip=yes",
    "rollout sale vips 10% a=2 b=2",
    "experiment trial in shop everyone 10% x b=3 | y c=3",
  ])
  (edits, expected) = each(
    ("setting a 1", ""),
    ("setting a 2", "a"),
    ("setting d 2", "d"),
    ("segment whales spent>99", ""),
    ("segment vips vip=gold", "a b"),
    ("ramp sale 20%", "a b"),
    ("rollout sale vips 10% a=2 b=9", "b"),
    ("rollout sale everyone 10% a=2 b=2", "a b"),
    ("remove rule sale", "a b"),
    ("remove rule sale;rollout sale vips 10% a=2 b=2", "a b"),
    ("ramp trial 5%", "b c"),
    ("ramp trial 0%;experiment rival in shop everyone 10% x | y;ramp trial 10%", ""),
    (
      "remove rule trial;experiment rival in shop everyone 10% x | y;"
        + "experiment trial in shop everyone 10% x b=3 | y c=3",
      "b c",
    ),
    ("experiment trial in shop everyone 10% x b=3 | y", "c"),
    ("experiment trial in shop everyone 10% x b=3 | y c=3 | z", "b c"),
    ("experiment trial in board everyone 10% x b=3 | y c=3", "b c"),
  )
  touched = touched_settings(book, edited(book, edits.split(';').list()))
  expect touched.keys().sorted().join(" ") == expected
}

test "an edit to a rule at 0% touches its settings, though it reaches nobody" {
  book = book_of(["setting a 1", "setting b 1", "rollout paused everyone 0% a=2"])
  line = each("rollout paused everyone 0% a=3", "remove rule paused")
  expect touched_settings(book, edited(book, [line])).keys() == ["a"]
}

test "an experiment that's written again, and gets its buckets in another order, touches nothing" {
  trial = "experiment trial in shop everyone 20% x | y a=2"
  crowded = book_of([
    "setting a 1",
    "experiment rival in shop everyone 10% x | y",
    "experiment trial in shop everyone 10% x | y a=2",
  ])
  book = edited(crowded, ["remove rule rival", trial])
  again = edited(book, ["remove rule trial", trial])
  expect again != book
  expect touched_settings(book, again).is_empty()
}

// Player 2's bucket belongs to `second`, 3's to `first`, and 1's to neither.
pub fn pinned_shop() -> Rulebook {
  book_of([
    "setting a 1",
    "setting b 1",
    "setting c 1",
    "experiment first in shop everyone 30% x a=2 | y a=3",
    "experiment second in shop everyone 20% x b=2 | y b=3",
    "experiment trial in shop everyone 0% x c=2 | y c=3",
    "pin trial 3 x",
  ])
}

test "a pin touches its experiment's settings, and those of the one that has its player's bucket" {
  (edits, expected) = each(
    ("pin trial 3 x", ""),
    ("remove pin trial 3;pin trial 3 x", ""),
    ("pin trial 3 y", "c"),
    ("pin trial 1 x", "c"),
    ("pin trial 2 x", "b c"),
    ("pin second 2 y", "b"),
    ("remove pin trial 3", "a c"),
    ("remove rule trial", "a c"),
    ("remove pin trial 3;pin second 3 x", "b c"),
    ("experiment trial in board everyone 0% x c=2 | y c=3", "a c"),
    ("experiment trial in shop everyone 0% z c=2 | y c=3", "a c"),
    ("experiment trial in shop everyone 0% x c=2 | z c=3", ""),
    ("experiment trial in shop everyone 0% y c=2 | x c=3", "c"),
  )
  touched = touched_settings(pinned_shop(), edited(pinned_shop(), edits.split(';').list()))
  expect touched.keys().sorted().join(" ") == expected
}
