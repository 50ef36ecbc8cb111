// Serves a designer who has signed in. Their edits go into a draft that nobody else sees, and
// take effect together when it's published.
import cores
import error
import shared_state
import tasks
import server/listener
import server/rules
import server/saved_state
import ./draft { Draft }
import ./listing
import ./preview { Preview }
import ./protocol { DesignerRequest, max_line_size }
import ./refusal { Refusal }
import ./release { Timing, Version }
import ./roster
import ./rulebook { Edit, Rulebook }
import ./state { current_release, database }
import ./words { Name }

// `show` sends its lines once it has this many bytes of them.
const piece_size = 16 << 10

type Desk {
  designer: Text,
  draft: Draft? = none,
  // A script sends `publish` without reading the earlier replies. If one of its lines was refused,
  // this stops the rest from going out without it.
  has_refused_line: Bool = false,
}

pub fn serve(edit connection: listener.Connection, designer: Str) {
  var desk = Desk { designer }
  connection.idle_timeout = 1h
  connection.send("ok {current_release().version}\n")
  loop {
    connection.mark_idle()
    line = connection.read_line(max_line_size)
    if not line.trim().is_empty() { desk.serve_line(edit connection, line) }
  }
}

fn Desk.serve_line(edit self, edit connection: listener.Connection, line: [u8]) {
  request = protocol.parse_designer_request(line) catch reason {
    return @refuse(edit connection, reason)
  }

  @answer(edit connection, request) catch Refusal(reason) { @refuse(edit connection, reason) }

  // Replies to a script are held back, and would be lost if memory ran out on its next line.
  if request is :publish(_) | :mistyped_publish { connection.flush() }
}

fn Desk.refuse(edit self, edit connection: listener.Connection, reason: Refusal) {
  @has_refused_line = true
  connection.send(reason.reply())
}

// Carries out the request and sends its whole reply, or else is refused before it sends anything.
fn Desk.answer(edit self, edit connection: listener.Connection, request: DesignerRequest) {
  match request {
    :change(change) => {
      @apply(change)
      connection.send("ok\n")
    }
    :show => if @draft is some(draft) {
      send_rules(edit connection, draft.book, draft.base)
    } else {
      current = current_release()
      send_rules(edit connection, current.book, current.version)
    }
    :show_version(version) => {
      book = database.state().book(version)
      send_rules(edit connection, book, version)
    }
    :history => connection.send(history_reply())
    :restore(version) => connection.send(listing.of_restore(@restore(version)))
    :preview => connection.send(listing.of_preview(@preview()))
    :publish(timing) => connection.send("ok {@publish(timing)}\n")
    :mistyped_publish => fail Refusal.unknown_command
    :keep => {
      @has_refused_line = false
      connection.send("ok\n")
    }
    :discard => {
      self = Desk { designer: @designer }
      connection.send("ok\n")
    }
  }
}

// Sends the reply to `show` in pieces. That takes next to no memory, so a designer can still copy
// out a draft that there's no room to publish.
fn send_rules(edit connection: listener.Connection, book: Rulebook, version: Version) {
  var piece = ""
  listing.write_rulebook(book, line => {
    piece.add(line)
    if piece.size >= piece_size {
      connection.send(piece)
      piece.clear()
    }
  })

  connection.send("{piece}ok {version}\n")
}

fn history_reply() -> Text {
  saved = database.state()
  "{listing.of_history(saved.versions())}ok {saved.release().version}\n"
}

fn Desk.apply(edit self, change: Edit) {
  if edit @draft is some(draft) { return draft.apply(change) }
  var first = current_release().draft()
  first.apply(change)
  @draft = first
}

// Returns the experiments that restart.
fn Desk.restore(edit self, version: Version) -> List<Name> {
  if @draft is not none { fail Refusal.has_draft }
  draft = database.state().restore(version)
  restarted = draft.new_experiments()
  @draft = draft
  restarted
}

// Counts those who are connected as it begins. Games go on being served meanwhile.
fn Desk.preview(self) -> Preview {
  // It changes nothing, and sends nothing to any game.
  claim never uses saved_state.Database.change
  claim never uses shared_state.change
  claim never uses network

  current = current_release()
  draft = @draft else current.draft()
  if draft.base != current.version { fail Refusal.conflict }
  connected = roster.everyone()
  cores.compute(() => preview.count(connected, current.book, draft.book))
    else fail Refusal.try_later
}

// Returns the new version once it's on disk.
fn Desk.publish(edit self, timing: Timing?) -> Version fails Refusal {
  // A publish is one change, and is confirmed only if the store has saved it.
  claim save.calls.size <= 1
  claim never uses saved_state.Database.change except [save]
  claim if succeeds { saved_state.Database.change returned _ }

  draft = @draft else fail Refusal.no_draft
  if @has_refused_line { fail Refusal.incomplete }

  // If the save runs out of memory, that stops only the save, and not this connection.
  version = tasks.isolated(() => save(draft, timing, @designer)) catch failure {
    fail match failure {
      // The draft conflicts, or needs a choice of timing.
      Refusal(reason) => reason
      // The store gave up, as when the disk fails or it sees that memory is short.
      error.Error(report) =>
        failed_save("{report}", not report.had_no_effect(), report.cause is :no_memory)
      // The save was stopped partway, as when memory ran out.
      tasks.StopReport(stop) => failed_save("{stop}", stop.had_side_effect, stop.reason is :memory)
    }
  }

  @draft = none
  version
}

fn save(draft: Draft, timing: Timing?, designer: Str) -> Version {
  claim saved_state.Database.change.calls.size <= 1
  claim if succeeds { saved_state.Database.change returned _ }

  database.change(rules.no_caller(), (state, tx) => {
    next = state.publish(draft, timing, designer, tx.now)
    tx.log_after_commit("{designer} published version {next}")
    next
  })
}

// Logs why a save failed, and returns what to tell the designer.
fn failed_save(why: LogLine, may_be_saved: Bool, is_out_of_memory: Bool) -> Refusal {
  Log.line("can't save a publish: {why}")
  if may_be_saved { :unconfirmed } else if is_out_of_memory { :no_memory } else { :try_later }
}
