// Serves a game. Each connection works out its own values from the latest release, so there's no
// queue of pushes. A game that falls behind holds up nobody, and skips to the newest values.
import server/config
import server/listener
import ./protocol { max_line_size }
import ./release { Version }
import ./roster { Presence }
import ./session { Session }
import ./state { current_release, database }

pub fn serve(edit connection: listener.Connection, take game: Session, max_games: Int) {
  if roster.size() >= max_games or not config.has_memory_for_growth() {
    fail listener.EndReason.full
  }

  seat = roster.join(presence_of(game))
  connection.idle_timeout = forever  // A game may only listen. TCP keepalive drops a dead one.
  var version = send_changes(edit connection, edit game, :ok)
  loop {
    if current_release().version != version {
      version = send_changes(edit connection, edit game, :push)
    }

    line = read_line_until_publish(edit connection, version) else continue
    carry_out(edit game, protocol.parse_game_request(line)) catch reason {
      connection.send(reason.reply())
      continue
    }

    seat.update(presence_of(game))

    // Nothing waits in between, so the reply to `start` has the version that the level began with.
    version = send_changes(edit connection, edit game, :ok)
  }
}

fn presence_of(game: Session) -> Presence {
  Presence { player: Frozen.of(game.player), is_in_level: game.level_began is not none }
}

fn carry_out(edit game: Session, request: protocol.GameRequest) {
  match request {
    :ping => {}
    :set_traits(traits) => game.set_traits(traits)
    :start_level => game.start_level(current_release())
    :finish_level => game.finish_level()
  }
}

// Returns the version that the game is now up to date with. An empty push isn't sent.
fn send_changes(
  edit connection: listener.Connection,
  edit game: Session,
  kind: protocol.UpdateKind,
) -> Version {
  // The release is dropped before the send, or a stalled game would keep an old one in memory.
  (version, changed) = current_release().read(current => (current.version, game.sync(current)))
  if kind is :ok or not changed.is_empty() {
    connection.send(protocol.update_line(kind, version, changed))
  }

  version
}

// Returns none if a version other than `version` may have been published.
fn read_line_until_publish(edit connection: listener.Connection, version: Version) -> List<u8>? {
  news = database.watch(saved => saved.release().version != version) catch failure {
    Log.line("can't watch for a publish: {failure}")
    fail listener.EndReason.aborted
  }

  connection.mark_idle()
  connection.read_line_or(max_line_size, news.key, () => news.is_due())
}
