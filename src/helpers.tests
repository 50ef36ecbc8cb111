// Lets tests write rules and players in the protocol's own words.
import ./player { Player }
import ./protocol
import ./rulebook { Edit, Rulebook }

pub fn edit_of(line: Str) -> Edit {
  request = protocol.parse_designer_request(line) catch _ { panic("the test's line is malformed") }
  :change(change) = request else panic("the test's line isn't an edit")
  change
}

pub fn edited(take book: Rulebook, lines: [Str]) -> Rulebook {
  for line in lines { book.apply(edit_of(line)) }

  book
}

pub fn book_of(lines: [Str]) -> Rulebook { edited(Rulebook(), lines) }

// Takes a number and traits, as in "7 country=ca".
pub fn player_of(words: Str) -> Player {
  greeting = protocol.parse_greeting("subscribe {words}") catch _ { panic("that's no player") }
  :subscribe(found) = greeting else panic("that's no subscription")
  found
}
