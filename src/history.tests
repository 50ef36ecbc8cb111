import ./helpers { edit_of }

fn anns_publish() -> Publish {
  Publish { designer: "ann", at: Moment.epoch(), timing: :immediate, touched: Set() }
}

// Publishes each line by itself, and lists the earlier versions that are then kept.
fn kept_after(lines: [Text], max_bytes: Size) -> List<Version> {
  var history = History(), current = Release()
  for line in lines {
    replaced = current
    var draft = current.draft()
    draft.apply(edit_of(line))
    current.publish(draft, :immediate)
    history.add(anns_publish(), replaced, max_bytes)
  }

  kept = history.earlier_versions().reversed()
  expect history.publishes.all().keys() == kept + [current.version]
  kept
}

// A segment that takes a little over `size` bytes.
fn segment_of(size: Size) -> Text {
  "segment some t={List.filled_by(size / 50, at => at.zero_pad(50)).join(",")}"
}

test "past the limit in bytes the oldest versions go, but never the latest two" {
  lines = List.filled(6, segment_of(1_000))
  (limit, kept) = each((0, "5"), (1_500, "5"), (3_900, "3 4 5"), (9_000, "1 2 3 4 5"))
  expect kept_after(lines, limit).map(version => "{version}").join(" ") == kept
}

test "a small version goes with a larger one after it, so the history has no gaps" {
  lines = [50, 50, 5_000, 50, 50, 50].map(size => segment_of(size))
  expect kept_after(lines[..4], 2_000) == [3]
  expect kept_after(lines, 2_000) == [4, 5]
}
