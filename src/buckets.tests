// These numbers come from a separate implementation of SipHash-2-4.
test "players keep their buckets from one build to the next" {
  expect List.filled_by(6, number => in_rollout("sale", u64(number)))
    == [431, 281, 7, 715, 539, 693]
  expect List.filled_by(6, number => in_group("shop", u64(number)))
    == [856, 868, 440, 170, 465, 109]
  expect List.filled_by(6, number => arm("pricing", u64(number), 2)) == [0, 0, 0, 1, 0, 1]
}

test "buckets are even, and one rollout's say nothing about another's" {
  numbers = List.filled_by(20_000, number => u64(number))
  first = numbers.filter(number => in_rollout("a", number) < 100)
  expect 1_850 <= first.size <= 2_150
  expect 150 <= first.count(number => in_rollout("b", number) < 100) <= 250
}

expect read_share("12.5%") == 125
expect read_share(each("10", "%", "100.1%", "-1%", "0.05%", "99999999999999999999%")) is none

test "every share reads back as it's written" {
  for share in 0..=1_000 { expect read_share(share_text(share)) == share }
}
