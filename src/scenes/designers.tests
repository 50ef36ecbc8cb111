// A designer's work: signing in, drafting, publishing and previewing.
import runtime
import tasks
import server/scenarios { close, set_disk_fault, write_bytes }
import ../main { with_broker }
import ./clients { draft, history, login, publish, receive, restart_after, send }
import ./setups { boards_for_all, one_veteran, with_players }

with scenarios

// ## Drafts

test "a caller without a token is disconnected before their next line is run" {
  with_broker(() => {
    first = each("login wrong", "login", "setting hint_price 0", "")
    reply = write_bytes("stranger", "{first}\nsetting hint_price 0\npublish\n", 1s)
    expect reply.bytes().starts_with("error ") and reply.is_closed()
    expect send("ann", "show") == "ok 0"
  })
}

test "a draft is private until it's published, and can be discarded" {
  with_broker(() => {
    login("bo")
    draft(["setting hint_price 50", "setting lives 3"])
    expect send("ann", "show") == "setting hint_price 50\nsetting lives 3\nok 0"
    expect send("bo", "show") == "ok 0"
    expect send("ann", "publish") == "ok 1"

    expect send("bo", "remove setting lives\nshow") == "ok\nsetting hint_price 50\nok 1"
    expect send("bo", "discard\nshow") == "ok\nsetting hint_price 50\nsetting lives 3\nok 1"
    expect send("bo", "publish") == "error no_draft nothing has been edited"
  })
}

test "a draft with a refused line isn't published until its designer keeps it" {
  with_broker(() => {
    expect send("ann", each("seting lives 3", "remove setting lives")).starts_with("error ")
    draft(["setting hint_price 50"])
    for _ in 0..2 {
      expect send("ann", "publish").starts_with("error incomplete")
    }

    expect send("ann", "keep\npublish") == "ok\nok 1"
  })
}

test "a full rollout is shown as a target, until it's ramped down" {
  with_players(one_veteran, () => {
    earlier = one_veteran.listing()
    draft(["rollout sale everyone 100% price=40"])
    expect send("ann", "show") == "{earlier}\ntarget sale everyone price=40\nok 1"
    draft(["ramp sale 12.5%"])
    expect send("ann", "show") == "{earlier}\nrollout sale everyone 12.5% price=40\nok 1"
    expect receive("1") == ""
  })
}

test "a condition with a mistyped operator is refused, and the right spellings are shown" {
  with_players(boards_for_all, () => {
    before = send("ann", "show")
    slip = each("level=>10", "level=<10", "os=!ios", "level!=>10", "level=5,>10", "level=>=10")
    reply = send("ann", "segment v {slip}")
    expect reply.starts_with("error syntax ")
    expect [">=", "<=", "!="].all(operator => reply.contains(operator))
    expect send("ann", "show") == before
  })
}

test "an operator's characters may come later in a choice, or begin a trait or a value" {
  with_players(boards_for_all, () => {
    publish(["segment v level>=10 tag=a>b,c!", "target sale v price=<5"])
    expect send("2", "traits level=10 tag=a>b age=<13") == "ok 2 price=<5"
  })
}

// ## Publishing

test "a mistyped publish is refused, and publishes nothing" {
  with_broker(() => {
    draft(["setting lives 3"])
    expect send("ann", each("publish later", "publish now disruptive"))
      == "error syntax no command has that form here"
    expect send("ann", "publish").starts_with("error incomplete ")
    expect history() == "ok 0"
  })
}

test "when two designers publish at once, one is told of the conflict" {
  with_broker(() => {
    names = ["bo", "cy"]
    for name in names {
      login(name)
      expect send(name, "setting author {name}") == "ok"
    }

    replies = simulate(only: [], () => tasks.map(names, name => send(name, "publish")))
    winner = replies.find("ok 1") else panic("nobody published")
    expect replies[1 - winner].starts_with("error conflict")
    expect send("ann", "show") == "setting author {names[winner]}\nok 1"
    expect history() == "version 1 by=ann at=T timing=immediate touched=author\nok 1"
  })
}

test "whatever fails, a publish is saved whole or not at all, and a confirmed one is kept" {
  with_broker(() => {
    draft(["setting hint_price 50", "setting lives 3"])
    reply = simulate(() => send("ann", "publish"))
    restart_after(:power_loss)

    shown = send("ann", "show")
    was_saved = shown == "setting hint_price 50\nsetting lives 3\nok 1"
    expect was_saved or shown == "ok 0"
    line = "version 1 by=ann at=T timing=immediate touched=hint_price,lives"
    expect history() == if was_saved { "{line}\nok 1" } else { "ok 0" }
    if reply == "ok 1" { expect was_saved }
    if reply.starts_with("error try_later") { expect not was_saved }
  })
}

test "a publish that can't be saved reaches no game" {
  with_broker(() => {
    expect send("game", "subscribe 7") == "ok 0"
    draft(["setting lives 3"])
    set_disk_fault(:full)
    expect send("ann", "publish").starts_with("error ")
    expect send("game", "ping") == "ok 0"

    set_disk_fault(:ok)
    publish(["keep"])
    expect receive("game") == "push 1 lives=3"
  })
}

test "a publish that the store hasn't the memory for says so, and can be sent again" {
  with_broker(() => {
    expect send("game", "subscribe 7") == "ok 0"
    draft(["setting lives 3"])
    runtime.simulate_memory_shortage(true)
    expect send("ann", "publish").starts_with("error no_memory ")
    expect send("ann", "show") == "setting lives 3\nok 0"
    expect send("game", "ping") == "ok 0"
    expect send("late", "subscribe 8") == "bye no_memory"

    runtime.simulate_memory_shortage(false)
    expect send("ann", "publish").starts_with("error incomplete ")
    publish(["keep"])
    expect receive("game") == "push 1 lives=3"
  })
}

// ## Previews

test "a preview counts the players whose values would change, and sends them nothing" {
  with_broker(() => {
    publish([
      "setting lives 3",
      "setting board easy",
      "segment vips vip=yes",
      "target perk vips lives=5",
    ])
    _ = send("vip", "subscribe 1 vip=yes\nstart")
    _ = send("phone", "subscribe 2\nstart")
    _ = send("tablet", "subscribe 2")
    _ = send("menu", "subscribe 3")
    expect send("ann", "preview") == "ok players=3 affected=0 in_level=0"

    draft(["setting lives 5"])
    expect send("ann", "preview") == "changes lives 2\nok players=3 affected=2 in_level=1"
    draft(["target challenge vips board=hard"])
    expect send("ann", "preview")
      == "changes board 1\nchanges lives 2\nok players=3 affected=3 in_level=2"

    games = ["vip", "phone", "tablet", "menu"]
    expect games.all(name => receive(name) == "")
    publish([], "publish disruptive")
    expect games.map(name => receive(name)) == ["", "", "push 2 lives=5", "push 2 lives=5"]
  })
}

test "a preview follows players as they change traits, finish levels and leave" {
  with_broker(() => {
    publish(["setting lives 3", "segment vips vip=yes"])
    draft(["target perk vips lives=5"])
    _ = send("game", "resume 1 1 | lives=3\ntraits vip=yes")
    expect send("ann", "preview") == "changes lives 1\nok players=1 affected=1 in_level=1"
    _ = send("game", "finish")
    expect send("ann", "preview") == "changes lives 1\nok players=1 affected=1 in_level=0"
    close("game")
    expect receive("ann") == ""
    expect send("ann", "preview") == "ok players=0 affected=0 in_level=0"
  })
}

test "a draft that can no longer be published isn't previewed" {
  with_broker(() => {
    login("bo")
    expect send("bo", "setting lives 9") == "ok"
    publish(["setting lives 3"])
    expect send("bo", "preview").starts_with("error conflict")
  })
}
