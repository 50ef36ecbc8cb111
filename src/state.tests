// These tests break each rule on purpose. The broker never does, so nothing else would notice if
// one were weakened.
import ./helpers { edit_of }

// Each line is published by itself.
fn state_of(lines: [Str]) -> State {
  var state = State {}
  for line in lines {
    var draft = state.release().draft()
    draft.apply(edit_of(line))
    _ = state.publish(draft, :immediate)
  }

  state
}

fn is_allowed(before: [Str], after: [Str]) -> Bool {
  var tx = saved_state.fake_tx("", Moment.epoch())
  saved_state.run_rules(state_of(before), state_of(after), edit tx)
  tx.broken_rule is none
}

test "the version never goes back" {
  expect is_allowed(["setting lives 3"], ["setting lives 3", "setting lives 5"])
  expect not is_allowed(["setting lives 3", "setting lives 5"], ["setting lives 3"])
}

test "the rules change only with the version" {
  expect is_allowed(["setting lives 3"], ["setting lives 3"])
  expect not is_allowed(["setting lives 3"], ["setting lives 5"])
}
