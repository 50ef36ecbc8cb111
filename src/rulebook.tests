import ./helpers { book_of, edited, player_of }

fn price(book: Rulebook, who: Str) -> Text { book.values_for(player_of(who))["price"] }

// ## Segments

test "a segment has the players who meet all of its conditions" {
  (conditions, traits, is_in) = each(
    ("country=ca,us", "country=us", true),
    ("country=ca,us", "country=fr", false),
    ("country!=ca,us", "country=fr", true),
    ("country!=ca,us", "country=ca", false),
    ("country!=ca,us", "", false),
    ("level>=10", "level=10", true),
    ("level>=10", "level=9", false),
    ("level>10", "level=10", false),
    ("level>10", "level=11", true),
    ("level<=10", "level=10", true),
    ("level<=10", "level=11", false),
    ("level<10", "level=10", false),
    ("level<10", "level=-2", true),
    ("level<10", "level=low", false),
    ("score>=1000", "score=18446744073709551615", true),
    ("score<=9223372036854775807", "score=9223372036854775808", false),
    ("score>9223372036854775807", "score=+9223372036854775808", true),
    ("score<-9223372036854775808", "score=-9223372036854775809", true),
    ("score>=-9223372036854775808", "score=-9223372036854775809", false),
    ("score>=1000", "score=99999999999999999999x", false),
    ("level>=10 level<20 vip=yes", "vip=yes level=15", true),
    ("level>=10 level<20 vip=yes", "vip=yes level=20", false),
  )
  book = book_of(["setting price 50", "segment some {conditions}", "target sale some price=30"])
  expect price(book, "7 {traits}") == if is_in { "30" } else { "50" }
}

// ## Rules

test "the later rule wins, and a rule that's rewritten keeps its place" {
  book = book_of([
    "setting price 50",
    "target first everyone price=1",
    "target second everyone price=2",
    "target third everyone price=3",
    "target first everyone price=4",
  ])
  expect price(book, "7") == "3"
  expect price(edited(book, ["remove rule first"]), "7") == "3"
  expect price(edited(book, ["remove rule third", "remove rule second"]), "7") == "4"
}

test "a rule can't be left naming what doesn't exist" {
  book = book_of(["setting price 50", "segment vips vip=yes", "target sale vips price=30"])
  expect edited(book, ["target other whales price=1"]) fails :missing("segment", "whales")
  expect edited(book, ["target other vips lives=1"]) fails :missing("setting", "lives")
  expect edited(book, ["remove setting price"]) fails :in_use("sale")
  expect edited(book, ["remove segment vips"]) fails :in_use("sale")
  expect edited(book, ["remove segment everyone"]) fails :built_in
  expect edited(book, ["segment everyone vip=yes"]) fails :built_in
  expect edited(book, ["remove rule other"]) fails :missing("rule", "other")
  expect edited(book, ["remove rule sale", "remove segment vips", "remove setting price"])
    == Rulebook()
}

test "a full rulebook takes nothing new, but can still be edited" {
  (command, rest) = each(("setting", "1"), ("segment", "a=1"), ("target", "everyone n0=1"))
  var book = book_of(["setting n0 1"])
  for at in 0..256 { book = edited(book, ["{command} n{at} {rest}"]) }

  expect edited(book, ["{command} n256 {rest}"]) fails :too_many(_, 256)
  expect edited(book, ["{command} n255 {rest}"]) == book
}

// ## Rollouts

// Those of the first 2,000 players that the rule includes.
fn members(book: Rulebook, name: Name) -> Set<Int> {
  Set.of(List
    .filled_by(2_000, at => at)
    .filter(at => book.includes(name, Player { number: u64(at) })))
}

test "a rollout only gains players as it's raised, whether by ramp or by writing it again" {
  (before, after) = each(("ramp sale", ""), ("rollout sale everyone", "price=20"))
  var book = book_of(["setting price 50", "rollout sale everyone 0% price=30"])
  expect members(book, "sale").is_empty()
  for percent in [1, 10, 50, 100] {
    earlier = members(book, "sale")
    book = edited(book, ["{before} {percent}% {after}"])
    expect members(book, "sale").has_all(earlier)
    expect (members(book, "sale").size - percent * 20).abs() <= 60
  }

  expect members(book, "sale").size == 2_000
}

test "a rollout reaches a player once it passes their bucket, if they're in its segment" {
  book = book_of(["setting price 50", "segment vips vip=yes", "rollout sale vips 43.1% price=30"])
  expect price(book, "0 vip=yes") == "50"

  raised = edited(book, ["ramp sale 43.2%"])
  expect price(raised, "0 vip=yes") == "30"
  expect price(raised, "0") == "50"
}

// ## Experiments

fn experiment(name: Str, group: Str, percent: Int) -> Text {
  "experiment {name} in {group} everyone {percent}% control | cheap price={name}"
}

fn shop() -> Rulebook {
  book_of(["setting price 50", experiment("a", "shop", 30), experiment("b", "shop", 30)])
}

test "a group's experiments share out its players, and can't have more than all of them" {
  book = edited(shop(), [experiment("c", "shop", 40)])
  for number in 0..500 {
    expect ["a", "b", "c"].count(name => book.includes(name, Player { number: u64(number) })) == 1
  }

  expect edited(book, ["ramp a 30.1%"]) fails :group_full(300)
  expect edited(book, [experiment("d", "shop", 1)]) fails :group_full(0)
  expect members(edited(book, [experiment("d", "board", 100)]), "d").size == 2_000
}

test "resizing an experiment disturbs no other, and a raise can be undone" {
  grown = edited(shop(), ["ramp a 60%"])
  expect members(grown, "a").has_all(members(shop(), "a"))
  expect members(grown, "b") == members(shop(), "b")

  undone = edited(shop(), ["remove rule a", "ramp b 90%", experiment("b", "shop", 30)])
  expect members(undone, "b") == members(shop(), "b")
}

test "an experiment that ends or moves frees its buckets" {
  ending = each("remove rule a", "ramp a 0%", "experiment a in board everyone 30% x | y")
  expect members(edited(shop(), [ending, "ramp b 100%"]), "b").size == 2_000
}

test "an experiment gets its players back from as many rivals as there can be" {
  published = edited(shop(), ["remove rule a", "ramp b 49%"])
  rivals = List.filled_by(255, at => "experiment r{at} in shop everyone 0.2% x | y")
  book = edited(published, ["ramp b 0%"] + rivals + ["ramp b 49%"])
  expect members(book, "b") == members(published, "b")
  for number in 0..100 {
    expect book.rules.count((name, _) => book.includes(name, Player { number: u64(number) })) == 1
  }
}

test "a segment that was only tried costs an experiment no players" {
  published = edited(shop(), ["remove rule a", "segment vips vip=yes"])
  tried = "experiment b in shop vips 1% x | y"
  expect edited(published, [tried, experiment("b", "shop", 30)]) == published
}

test "arms are even, and players keep theirs as the experiment grows" {
  book = shop()
  grown = edited(book, ["ramp a 70%"])
  inside = members(book, "a")
  expect inside.all(number => price(grown, "{number}") == price(book, "{number}"))
  expect (inside.count(number => price(book, "{number}") == "a") - inside.size / 2).abs() <= 40
}

// ## Pins

test "a player is pinned in one experiment of a group at most, even if an experiment moves" {
  book = edited(shop(), [experiment("c", "board", 0), "pin a 7 cheap", "pin c 7 cheap"])
  expect edited(book, ["pin b 7 control"]) fails :pinned(7, "a")
  expect edited(book, [experiment("c", "shop", 0)]) fails :pinned(7, "a")
  expect edited(book, ["remove pin a 7", "pin b 7 control"]).rules["b"].has_pin(7)
  expect edited(book, ["remove pin a 7", experiment("c", "shop", 0)]).rules["c"].has_pin(7)
  expect not edited(book, ["experiment c in shop everyone 0% x | y"]).rules["c"].has_pin(7)
}

test "a pin takes just its player from the rest of its group, and no buckets" {
  book = edited(shop(), ["ramp a 70%", experiment("c", "shop", 0), experiment("d", "board", 100)])
  pins = List.filled_by(32, at => "pin c {at} cheap")
  pinned = edited(book, pins)
  testers = Set.of(List.filled_by(32, at => at))
  expect members(pinned, "c") == testers and pinned.rules["c"].share() == 0
  expect members(pinned, "a") == members(book, "a").difference(testers)
  expect members(pinned, "b") == members(book, "b").difference(testers)
  expect members(pinned, "d").size == 2_000
}
