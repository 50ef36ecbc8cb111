// A designer's own copy of the rules, with their edits, to be published over version `base`.
import ./player { PlayerNumber }
import ./release { Release, Version }
import ./rule { Rule }
import ./rulebook { are_apart, Edit, Rulebook }
import ./words { Name }

pub type Draft {
  pub readonly base: Version,
  pub readonly book: Rulebook,
  // The rules at `base`, less any that the draft has removed or restarted. One that's then written
  // again is new.
  pub readonly published: Map<Name, Rule>,
  pub readonly restores: Version? = none,  // the version that it began as, if that was asked for
}
  claim are_apart(@published)
  claim every name, _ in @published { @book.rules.has(name) }
  // Whatever has been tried, each experiment is as if it had been resized in one step.
  claim @book.buckets_agree_with(@published)

pub fn Draft.new(base: Version, book: Rulebook) -> Draft {
  claim result.base == base and identical(result.book, book)
  claim identical(result.published, book.rules) and result.restores is none

  Draft { base, book, published: book.rules }
}

// Begins a draft as `book`, which was published as `version`. Each of its experiments either
// carries on from the published one, or counts as removed and written again.
pub fn Draft.restore(current: Release, version: Version, book: Rulebook) -> Draft {
  claim result.base == current.version and result.restores == version
  claim identical(result.book, book)
  claim every name, rule in book.rules {
    if rule.kind is :experiment(_) {
      result.creates(name) == not is_carried_on(name, rule, version, current)
    } else {
      result.creates(name) == not current.book.rules.has(name)
    }
  }

  claim every name, was in result.published {
    current.book.rules.get(name) is some(now) and identical(was, now)
  }

  published = current.book.rules.filter((name, now) => {
    book.rules.get(name) is some(rule)
      and (rule.group() is none or (current.created(name) <= version and rule.lines_up_with(now)))
  })

  Draft { base: current.version, book, published, restores: version }
}

// Whether an experiment of `version` is published in the same group, hasn't been removed or
// restarted since, and has buckets that begin the same way.
pub spec fn is_carried_on(name: Name, rule: Rule, version: Version, current: Release) -> Bool {
  now = current.book.rules.get(name) else return false
  now.group() == rule.group() and current.created(name) <= version and rule.buckets_agree_with(now)
}

// In the rules' order.
pub fn Draft.new_experiments(self) -> List<Name> {
  claim every name: Name {
    result.has(name) == (@creates(name) and @book.rules[name].kind is :experiment(_))
  }

  @book.rules.keys().filter(name => @book.rules[name].group() is not none and @creates(name))
}

// Whether the draft has a new rule of this name, perhaps in place of one that it removed.
pub fn Draft.creates(self, name: Name) -> Bool {
  @book.rules.has(name) and not @published.has(name)
}

pub fn Draft.apply(edit self, change: Edit) {
  claim if fails { identical(self, old self) }
  claim @base == old @base and @restores == old @restores
  claim @book.spares_the_rest(old @book, change)
  claim if succeeds and change is :put_rule(name, _, share) | :ramp(name, share) {
    @book.rules.get(name) is some(now) and now.share() == share
  }

  // Only removing a rule makes the draft forget how it was published.
  claim every name, was in old @published {
    (change is :remove_rule(removed) and removed == name)
      or (@published.get(name) is some(still) and identical(still, was))
  }

  // And it never remembers one again, so whatever takes a removed rule's name is new.
  claim every name, _ in @published {
    (old @published).has(name)
      and not (succeeds and change is :remove_rule(removed) and removed == name)
  }

  @book.apply(change, @published)
  if change is :remove_rule(name) { @published.swap_remove(name) }
}

// From one published version to the next, raising a percentage removes no player, and lowering one
// adds none. So at the same percentage, a rule has just the same players.
pub proof fn only_the_last_percentage_counts(draft: Draft, name: Name, number: PlayerNumber) {
  require draft.published.has(name)
  require draft.published[name].group() == draft.book.rules[name].group()

  spec was = draft.published[name]
  spec now = draft.book.rules[name]
  claim if now.share() >= was.share() and was.covers(name, number) { now.covers(name, number) }
  claim if now.share() <= was.share() and now.covers(name, number) { was.covers(name, number) }
}
