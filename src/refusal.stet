// Why a line was refused, and what the client is told.
import ./buckets { Share, share_text }
import ./player { PlayerNumber }
import ./words { Name }

pub type Refusal =
  | unknown_command
  | expected(what: Text)
  | too_many(what: Text, limit: Int)
  | missing(what: Text, name: Name)
  | not_pinned(number: PlayerNumber)
  | in_use(rule: Name)
  | built_in
  | group_full(room: Share)
  | pinned(number: PlayerNumber, experiment: Name)
  | in_level
  | unknown_version
  | not_kept
  | denied
  | no_draft
  | has_draft
  | incomplete
  | conflict
  | disruptive
  | try_later
  | no_memory
  | unconfirmed

// The word after "error" is for programs, and the rest is for people.
pub fn Refusal.reply(self) -> Text {
  reason: Text = match self {
    :unknown_command => "syntax no command has that form here"
    :expected(what) => "syntax expected {what}"
    :too_many(what, limit) => "limit at most {limit} {what}"
    :missing(what, name) => "missing there is no {what} {name}"
    :not_pinned(number) => "missing there is no pin for player {number}"
    :in_use(rule) => "in_use the rule {rule} needs it"
    :built_in => "built_in the segment everyone can't be changed"
    :group_full(room) => "group_full the group can give this experiment {share_text(room)} at most"
    :pinned(number, experiment) =>
      "pinned player {number} is pinned in {experiment}, which is in the same group"
    :in_level => "in_level finish this level first"
    :unknown_version => "unknown_version that version was never published, so subscribe instead"
    :not_kept => "unknown_version that version isn't in the history"
    :denied => "denied that isn't a designer's token"
    :no_draft => "no_draft nothing has been edited"
    :has_draft => "has_draft there is already a draft, so publish or discard it first"
    :incomplete => "incomplete a line was refused, so keep or discard the draft first"
    :conflict => "conflict the rules were published since this draft began, so discard it"
    :disruptive =>
      "disruptive it undoes a disruptive version, so keep it and publish disruptive or now"
    :try_later => "try_later nothing was changed"
    :no_memory => "no_memory the broker is short of memory, so the draft is kept but not published"
    :unconfirmed => "unconfirmed the draft may or may not have been published"
  }

  "error {reason}\n"
}
