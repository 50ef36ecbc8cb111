// Lets tests write rules and players in the protocol's own words.
import ./draft { Draft }
import ./player { Player }
import ./protocol
import ./rulebook { Edit, Rulebook }

pub fn edit_of(line: Str) -> Edit {
  request = protocol.parse_designer_request(line) catch _ { panic("the test's line is malformed") }
  :change(change) = request else panic("the test's line isn't an edit")
  change
}

// The lines are one draft, made while `book` is published.
pub fn edited(book: Rulebook, lines: [Str]) -> Rulebook {
  var draft = Draft(0, book)
  for line in lines { draft.apply(edit_of(line)) }

  draft.book
}

pub fn book_of(lines: [Str]) -> Rulebook { edited(Rulebook(), lines) }

// Puts T for each time in the lines of `history`.
pub fn without_times(lines: Str) -> Text {
  lines.split(' ').map(word => Text(if word.starts_with("at=") { "at=T" } else { word })).join(" ")
}

// Takes a number and traits, as in "7 country=ca".
pub fn player_of(words: Str) -> Player {
  greeting = protocol.parse_greeting("subscribe {words}") catch _ { panic("that's no player") }
  :subscribe(found) = greeting else panic("that's no subscription")
  found
}
