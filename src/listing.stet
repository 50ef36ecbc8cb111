// Writes the lines that a designer is shown.
import ./rulebook { Rulebook }

// The rules, as the commands that define them.
pub fn of_rulebook(book: Rulebook) -> Text {
  var text = ""
  for name, value in book.defaults { text.add("setting {name} {value}\n") }

  text
}
