import ./helpers { book_of }

test "the rules are shown as they were written" {
  lines = [
    "setting price 50",
    "setting lives 3",
    "segment some country=ca,us os!=ios a<1 b<=2 c>-3 d>=4",
    "target sale some price=30 lives=5",
    "rollout gentle everyone 12.5% lives=4",
    "rollout paused some 0% lives=9",
    "experiment pricing in shop some 20% control | cheap price=20 lives=2",
    "pin pricing 9 control",
    "pin pricing 18446744073709551615 cheap",
    "target last everyone lives=1",
  ]
  var shown = ""
  write_rulebook(book_of(lines), line => shown.add(line))
  expect shown.lines() == lines
}

test "a version's line has the time in whole seconds, and its settings sorted" {
  at = Moment.from_ms(1_799_441_470_999)
  touched: List<Name> = ["price", "moves"]
  publish = Publish { designer: "ann", at, timing: :disruptive, touched: Set.of(touched) }
  expect of_history([(3, publish), (2, none)]).lines() == [
    "version 3 by=ann at=2027-01-08T20:51:10Z timing=disruptive touched=moves,price",
    "version 2",
  ]
}
