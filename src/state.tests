// These tests break each rule on purpose. The broker never does, so nothing else would notice if
// one were weakened.
import ./helpers { edit_of }

// Each line is published by itself.
fn state_of(lines: [Str]) -> State {
  var state = State {}
  for line in lines {
    var draft = state.release().draft()
    draft.apply(edit_of(line))
    _ = state.publish(draft, :immediate, "ann", Moment.epoch())
  }

  state
}

fn allows(before: State, after: State) -> Bool {
  var tx = saved_state.fake_tx("", Moment.epoch())
  saved_state.run_rules(before, after, edit tx)
  tx.broken_rule is none
}

fn is_allowed(before: [Str], after: [Str]) -> Bool { allows(state_of(before), state_of(after)) }

test "the version never goes back" {
  expect is_allowed(["setting lives 3"], ["setting lives 3", "setting lives 5"])
  expect not is_allowed(["setting lives 3", "setting lives 5"], ["setting lives 3"])
}

test "the rules change only with the version" {
  expect is_allowed(["setting lives 3"], ["setting lives 3"])
  expect not is_allowed(["setting lives 3"], ["setting lives 5"])
}

test "every publish is in the history" {
  before = state_of(["setting lives 3"])
  after = state_of(["setting lives 3", "setting lives 5"])
  expect allows(before, after)
  expect not allows(before, State { ..after, history: copy before.history })
}

test "a kept version never changes" {
  before = state_of(["setting lives 3", "setting lives 5"])
  first = before.history.publish_of(1) else panic("version 1 isn't kept")
  second = before.history.publish_of(2) else panic("version 2 isn't kept")
  (publish, replaced, is_same) = each(
    (second, state_of(["setting lives 3"]).release(), true),
    (second, state_of(["setting lives 4"]).release(), false),
    (Publish { ..first, designer: "bob" }, State {}.release(), false),
  )
  var after = copy before
  after.history.add(publish, replaced)
  expect allows(before, after) == is_same
}
