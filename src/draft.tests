// Tries drafts that keep resizing, moving and removing a few experiments, and checks them against
// the rules that they began with.
import random
import ./buckets { Bucket, Share, share_text }
import ./helpers { book_of, edit_of }

const names: List<Text> = ["a", "b", "c", "d"]
const groups: List<Text> = ["shop", "board"]

// What a designer last asked for. It's a rollout if it has no group.
data Wish { group: Text?, share: Share }

fn line_for(name: Str, wish: Wish) -> Text {
  group = wish.group else return "rollout {name} everyone {share_text(wish.share)} price=1"
  "experiment {name} in {group} everyone {share_text(wish.share)} x | y price=1"
}

fn buckets_of(book: Rulebook, name: Name) -> List<Bucket> {
  if book.rules[name].kind is :experiment(experiment) { experiment.buckets } else { [] }
}

type Trial {
  draft: Draft,
  wishes: Map<Text, Wish> = Map(),
  published: Rulebook,
  removed: Set<Text> = Set(),
}

fn Trial.act(edit self, edit rng: random.Rng) {
  name = names[rng.below(names.size)]
  share: Share = [0, 1, 30, 200, 250, 333, 500, 800][rng.below(8)]
  match (rng.below(12), @wishes.get(name)) {
    (0, _) => {
      @published = @draft.book
      @draft = Draft(@draft.base + 1, @published)
      @removed.clear()
    }
    (1, some(_)) => {
      @draft.apply(edit_of("remove rule {name}"))
      @wishes.swap_remove(name)
      @removed.add(name)
    }
    (2..=6, some(earlier)) =>
      @ask("ramp {name} {share_text(share)}", name, Wish { ..earlier, share })
    (choice, _) => {
      group: Text? = if choice == 7 {
        none
      } else {
        groups[if choice == 8 { 1 } else { 0 }]
      }

      wish = Wish { group, share }
      @ask(line_for(name, wish), name, wish)
    }
  }
}

// An edit is refused just when it would take its group over 100%.
fn Trial.ask(edit self, line: Str, name: Str, wish: Wish) {
  rivals = @wishes.filter((other, rival) => other != name and rival.group == wish.group)
  room = 1_000 - rivals.values().sum(rival => rival.share)
  if wish.group is not none and wish.share > room {
    expect @draft.apply(edit_of(line)) fails :group_full(left) and left == room
  } else {
    @draft.apply(edit_of(line))
    @wishes[name] = wish
  }
}

// Each experiment has its whole percentage, in buckets that it shares with no other.
fn Trial.expect_whole_shares(self) {
  for name, wish in @wishes { expect @draft.book.rules[name].share() == wish.share }
  for group in groups {
    inside = @wishes.filter((_, wish) => wish.group == group)
    taken = inside.keys().flat_map(name => buckets_of(@draft.book, name))
    expect Set.of(taken).size == taken.size
  }
}

// The order matters too, since it decides which players a later lowering keeps.
fn Trial.expect_no_lost_players(self) {
  for name, was in @published.rules {
    if @removed.has(name) or @wishes[name].group != was.group() { continue }
    kept = buckets_of(@published, name).first_items(@wishes[name].share)
    expect buckets_of(@draft.book, name).starts_with(kept)
  }
}

test "whatever a draft tries, a published experiment keeps the players that fit in it" {
  published = book_of(["setting price 50"])
  var rng = random.new(each(0..20)), trial = Trial { draft: Draft(0, published), published }
  for _ in 0..150 {
    trial.act(edit rng)
    trial.expect_whole_shares()
    trial.expect_no_lost_players()
  }
}
