// Which players an experiment keeps, when a draft tries other percentages and groups for it.
import server/scenarios
import ../main { with_broker }
import ./clients { draft, publish, pushes, send }

with scenarios

const shoppers: List<Int> = [2, 3, 4, 9, 12]  // Their buckets are 440, 170, 465, 89 and 319.

const second_trial = "experiment second in shop everyone 20% low price=30 | high price=70"
const third_trial = "experiment third in shop everyone 80% a lives=5 | b lives=5"

// Leaves `second` published with buckets 300 to 499, and lower ones free.
fn with_shoppers(scene: fn()) {
  with_broker(() => {
    publish([
      "setting price 50",
      "setting lives 3",
      "experiment first in shop everyone 30% a | b",
      second_trial,
    ])
    publish(["remove rule first"])
    expect shoppers.map(number => send("{number}", "subscribe {number}"))
      == [70, 50, 70, 50, 30].map(price => "ok 2 price={price} lives=3")
    scene()
  })
}

test "an experiment that's raised keeps its players, though the draft tried a lower percentage" {
  with_shoppers(() => {
    draft(["ramp second 3%", "ramp second 30%"])
    expect send("ann", "preview") == "changes price 1\nok players=5 affected=1 in_level=0"
    publish([])
    expect pushes(shoppers) == ["", "", "", "push 3 price=30", ""]
  })
}

test "an experiment that's written again as it was published has the same players" {
  with_shoppers(() => {
    tried = each(
      "ramp second 0%",
      "experiment second in board everyone 20% low price=30 | high price=70",
      "rollout second everyone 20% price=30",
    )
    draft([tried, second_trial])
    expect send("ann", "preview") == "ok players=5 affected=0 in_level=0"
    publish([])
    expect pushes(shoppers) == ["", "", "", "", ""]
  })
}

test "an experiment that ends up lower keeps those that lowering it in one step would" {
  with_shoppers(() => {
    publish(["ramp second 0%", "ramp second 15%"])
    expect pushes(shoppers) == ["", "", "push 3 price=50", "", ""]
  })
}

test "an experiment gets its players back from one that started meanwhile, which gets others" {
  with_shoppers(() => {
    draft(["ramp second 3%", third_trial, "ramp second 20%"])
    expect send("ann", "preview") == "changes lives 2\nok players=5 affected=2 in_level=0"
    publish([])
    expect pushes(shoppers) == ["", "push 3 lives=5", "", "push 3 lives=5", ""]
  })
}

test "getting its players back can't take an experiment's group over 100%" {
  with_shoppers(() => {
    draft(["ramp second 3%", third_trial])
    expect send("ann", "ramp second 20.1%")
      == "error group_full the group can give this experiment 20% at most"
  })
}

test "a lowering that's published gives up its buckets" {
  with_shoppers(() => {
    publish(["ramp second 3%"])
    expect pushes(shoppers) == ["push 3 price=50", "", "push 3 price=50", "", ""]
    publish(["ramp second 30%"])
    expect pushes(shoppers) == ["", "push 4 price=70", "", "push 4 price=30", ""]
  })
}

test "an experiment that's removed and written again is a new one" {
  with_shoppers(() => {
    publish(["remove rule second", second_trial])
    expect pushes(shoppers) == [
      "push 3 price=50", "push 3 price=70", "push 3 price=50", "push 3 price=30", "push 3 price=50",
    ]
  })
}
