test "a malformed edit is refused" {
  line = each(
    "setting Price 1",
    "segment some level",
    "segment some level>ten",
    "segment some level>9223372036854775808",
    "segment some level!3",
    "segment some =3",
    "segment some country=ca,",
    "target sale everyone price",
    "target sale everyone price=1 price=2",
    "rollout sale everyone 10 price=1",
    "experiment e in shop everyone 10%",
    "experiment e in shop everyone 10% only price=1",
    "experiment e in shop everyone 10% a | a",
    "experiment e in shop everyone 10% a | | b",
    "experiment e in shop everyone 10% a | price=1",
  )
  expect parse_designer_request(line) fails :expected(_)
}

test "each list is accepted up to its limit, and no further" {
  (opening, item, separator, limit) = each(
    ("segment some ", "t#=1", " ", 16),
    ("segment some t=", "#", ",", 256),
    ("target sale everyone ", "s#=1", " ", 32),
    ("experiment e in shop everyone 1% ", "arm#", " | ", 8),
  )
  items = List.filled_by(limit + 1, at => item.replace("#", "{at}"))
  expect parse_designer_request(opening + items[..limit].join(separator)) is :change(_)
  expect parse_designer_request(opening + items.join(separator)) fails :too_many(_, _)
}

test "resume takes 512 values at most" {
  pairs = List.filled_by(513, at => "s{at}=1")
  expect parse_greeting("resume 7 1 | {pairs[..512].join(" ")}") is :resume(_, _, _)
  expect parse_greeting("resume 7 1 | {pairs.join(" ")}") fails :too_many(_, 512)
}

test "no line makes a parser panic" (rest: List<u8>) {
  for opening in [
    "",
    "subscribe 7 ",
    "traits ",
    "segment s t",
    "ramp r ",
    "experiment e in g s 1% ",
  ] {
    line = concat([opening, rest])
    _ = parse_greeting(line) catch _ {}
    _ = parse_game_request(line) catch _ {}
    _ = parse_designer_request(line) catch _ {}
  }
}
