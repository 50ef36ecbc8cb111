import ./helpers { book_of, edit_of }
import ./touched { pinned_shop }

test "a change of pins newly tests an experiment only if it brings a player into an arm" {
  (edits, expected) = each(
    ("pin trial 3 x", ""),
    ("pin trial 3 y", "c"),
    ("pin trial 2 x", "c"),
    ("pin second 2 x", "b"),
    ("pin second 2 y", ""),
    ("remove pin trial 3", "a"),
    ("remove rule trial", "a c"),
    ("target trial everyone c=2", "a c"),
    ("remove pin trial 3;pin second 3 x", "b"),
    ("experiment trial in board everyone 0% x c=2 | y c=3", "a c"),
  )
  var draft = Draft(0, pinned_shop())
  for line in edits.split(';') { draft.apply(edit_of(line)) }

  expect newly_tested_settings(pinned_shop(), draft).keys().sorted().join(" ") == expected
}

test "an experiment that stops giving a setting newly tests all that it gave" {
  book = book_of([
    "setting a 1",
    "setting b 1",
    "setting c 1",
    "experiment trial in shop everyone 0% x a=2 b=2 | y b=3",
    "rollout sale everyone 10% b=4 c=4",
  ])
  (edits, expected) = each(
    ("remove rule trial", "a b"),
    ("rollout trial everyone 0% a=2 b=2", "a b"),
    ("experiment trial in shop everyone 0% x b=2 | y b=3", "a b"),
    ("remove rule trial;experiment trial in shop everyone 0% x c=2 | y", "a b c"),
    ("experiment trial in shop everyone 0% x b=2 | y a=3", ""),
    ("remove rule sale", ""),
  )
  var draft = Draft(0, book)
  for line in edits.split(';') { draft.apply(edit_of(line)) }

  expect newly_tested_settings(book, draft).keys().sorted().join(" ") == expected
}
