// Serves a designer who has signed in. Their edits go into a draft that nobody else sees, and
// take effect together when it's published.
import cores
import error
import shared_state
import server/listener
import server/rules
import server/saved_state
import ./draft { Draft }
import ./listing
import ./preview { Preview }
import ./protocol { DesignerRequest, max_line_size }
import ./refusal { Refusal }
import ./release { Timing, Version }
import ./roster
import ./rulebook { Edit }
import ./state { current_release, database }
import ./words { Name }

type Desk {
  designer: Text,
  draft: Draft? = none,
  // A script sends `publish` without reading the earlier replies. If one of its lines was refused,
  // this stops the rest from going out without it.
  has_refused_line: Bool = false,
}

pub fn serve(edit connection: listener.Connection, designer: Str) {
  var desk = Desk { designer }
  connection.idle_timeout = 1h
  connection.send("ok {current_release().version}\n")
  loop {
    connection.mark_idle()
    line = connection.read_line(max_line_size)
    if line.trim().is_empty() { continue }
    reply = desk.answer(protocol.parse_designer_request(line)) catch reason {
      desk.has_refused_line = true
      reason.reply()
    }

    connection.send(reply)
  }
}

fn Desk.answer(edit self, request: DesignerRequest) -> Text {
  match request {
    :change(change) => @apply(change)
    :show => {
      view = @view()
      return "{listing.of_rulebook(view.book)}ok {view.base}\n"
    }
    :show_version(version) =>
      return "{listing.of_rulebook(database.state().book(version))}ok {version}\n"
    :history => {
      saved = database.state()
      return "{listing.of_history(saved.versions())}ok {saved.release().version}\n"
    }
    :restore(version) => return @restore(version).map(name => "restarts {name}\n").join("") + "ok\n"
    :preview => return listing.of_preview(@preview())
    :publish(timing) => return "ok {@publish(timing)}\n"
    :keep => @has_refused_line = false
    :discard => self = Desk { designer: @designer }
  }

  "ok\n"
}

// The draft, or the published rules if nothing has been edited.
fn Desk.view(self) -> Draft { @draft else current_release().draft() }

fn Desk.apply(edit self, change: Edit) {
  if edit @draft is some(draft) { return draft.apply(change) }
  var first = current_release().draft()
  first.apply(change)
  @draft = first
}

// Returns the experiments that restart.
fn Desk.restore(edit self, version: Version) -> List<Name> {
  if @draft is not none { fail Refusal.has_draft }
  draft = database.state().restore(version)
  restarted = draft.new_experiments()
  @draft = draft
  restarted
}

// Counts those who are connected as it begins. Games go on being served meanwhile.
fn Desk.preview(self) -> Preview {
  // It changes nothing, and sends nothing to any game.
  claim never uses saved_state.Database.change
  claim never uses shared_state.change
  claim never uses network

  current = current_release()
  draft = @view()
  if draft.base != current.version { fail Refusal.conflict }
  connected = roster.everyone()
  cores.compute(() => preview.count(connected, current.book, draft.book))
    else fail Refusal.try_later
}

// Returns the new version once it's on disk.
fn Desk.publish(edit self, timing: Timing?) -> Version fails Refusal {
  // A publish is one change, and is confirmed only if the store has saved it.
  claim saved_state.Database.change.calls.size <= 1
  claim if succeeds { saved_state.Database.change returned _ }

  draft = @draft else fail Refusal.no_draft
  if @has_refused_line { fail Refusal.incomplete }
  version = database.change(rules.no_caller(), (state, tx) => {
    next = state.publish(draft, timing, @designer, tx.now)
    tx.log_after_commit("{@designer} published version {next}")
    next
  }) catch error.Error(failure) {
    Log.line("can't save a publish: {failure}")
    fail if failure.had_no_effect() { Refusal.try_later } else { Refusal.unconfirmed }
  }

  @draft = none
  version
}
