test "a malformed edit is refused" {
  line = each(
    "setting Price 1",
    "segment some level",
    "segment some level>ten",
    "segment some level>9223372036854775808",
    "segment some level!3",
    "segment some =3",
    "segment some country=ca,",
    "target sale everyone price",
    "target sale everyone price=1 price=2",
    "rollout sale everyone 10 price=1",
    "experiment e in shop everyone 10%",
    "experiment e in shop everyone 10% only price=1",
    "experiment e in shop everyone 10% a | a",
    "experiment e in shop everyone 10% a | | b",
    "experiment e in shop everyone 10% a | price=1",
    "pin e -1 a",
    "pin e 1 A",
    "remove pin e me",
  )
  expect parse_designer_request(line) fails :expected(_)
}

fn is_accepted(condition: Str) -> Bool {
  _ = parse_designer_request("segment some {condition}") catch reason {
    expect reason.reply().starts_with("error syntax ")
    return false
  }

  true
}

test "of all the ways to spell an operator, just the six in README.md are accepted" {
  marks = ["", "=", "!", "<", ">"]
  for at in 0..marks.size.pow(4) {
    spelling = List.filled_by(4, place => marks[at / marks.size.pow(place) % marks.size]).join("")
    is_operator = spelling is "=" | "!=" | "<" | "<=" | ">" | ">="
    for operand in ["10", "-3"] {
      expect is_accepted("level{spelling}{operand}") == is_operator
    }

    for operand in ["ios", "ca,us"] {
      expect is_accepted("os{spelling}{operand}") == (spelling is "=" | "!=")
    }
  }
}

test "a choice is any value that doesn't begin as an operator does, wherever it is in the list" {
  form = each("t=#", "t!=#", "t=#,b", "t!=a,#", "t=a,#,b")
  for byte in u8('!')..='~' {
    mark = "{Char(byte)}"
    if mark == "," { continue }  // That would make two choices.
    fits_a_value = not "=|".contains(mark)
    expect is_accepted(form.replace("#", "x{mark}")) == fits_a_value
    for choice in [mark, "{mark}x"] {
      expect is_accepted(form.replace("#", choice)) == (fits_a_value and not "<>!".contains(mark))
    }
  }
}

test "each list is accepted up to its limit, and no further" {
  (opening, item, separator, limit) = each(
    ("segment some ", "t#=1", " ", 16),
    ("segment some t=", "#", ",", 256),
    ("target sale everyone ", "s#=1", " ", 32),
    ("experiment e in shop everyone 1% ", "arm#", " | ", 8),
  )
  items = List.filled_by(limit + 1, at => item.replace("#", "{at}"))
  expect parse_designer_request(opening + items[..limit].join(separator)) is :change(_)
  expect parse_designer_request(opening + items.join(separator)) fails :too_many(_, _)
}

test "resume takes 512 values at most" {
  pairs = List.filled_by(513, at => "s{at}=1")
  expect parse_greeting("resume 7 1 | {pairs[..512].join(" ")}") is :resume(_, _, _)
  expect parse_greeting("resume 7 1 | {pairs.join(" ")}") fails :too_many(_, 512)
}

test "no line makes a parser panic" (rest: List<u8>) {
  for opening in [
    "",
    "subscribe 7 ",
    "traits ",
    "segment s t",
    "ramp r ",
    "pin e ",
    "experiment e in g s 1% ",
  ] {
    line = concat([opening, rest])
    _ = parse_greeting(line) catch _ {}
    _ = parse_game_request(line) catch _ {}
    _ = parse_designer_request(line) catch _ {}
  }
}
