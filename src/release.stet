// The rules that are in force, and the drafts that may replace them.
import server/store
import ./refusal { Refusal }
import ./rulebook { Rulebook }

// How many times the rules have been published.
pub type Version = Int where it >= 0

pub type Release { pub readonly version: Version = 0, pub readonly book: Rulebook = Rulebook() }

pub Release is store.Row

pub fn Release.new() -> Release { Release {} }

// A designer's own copy of the rules at version `base`, with their edits.
pub data Draft { base: Version, book: Rulebook }

pub fn Release.draft(self) -> Draft { Draft { base: @version, book: @book } }

pub fn Release.publish(edit self, draft: Draft) {
  // No designer overwrites a publish that they haven't seen.
  claim succeeds == (draft.base == old @version)
  claim if succeeds {
    identical(@book, draft.book) and @version == old @version + 1
  }

  if draft.base != @version { fail Refusal.conflict }
  @version += 1
  @book = draft.book
}
