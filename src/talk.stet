// Reads a connection's first line, and hands it to the code for that kind of caller.
import net
import server/auth_throttle
import server/config
import server/listener
import ./designer
import ./game
import ./protocol { max_line_size }
import ./refusal { Refusal }
import ./session { Session }
import ./state { current_release }

pub const options: listener.Options = listener.Options {
  request_read_timeout: 30s,
  shutdown_timeout: 4s,
  files_per_connection: 0,
  memory_per_connection: 256 << 10,  // a game with every setting and trait, and a full line
}

// Games may stay for ever, so they have to leave some connections for designers.
const reserved_connections = 16

fn max_games() -> Int { options.effective_max_connections() - reserved_connections }

pub fn handle_connection(edit connection: listener.Connection, tokens: config.Tokens) {
  connection.mark_idle()
  line = connection.read_line(max_line_size)

  // A bad first line closes the connection, since the client may be speaking some other protocol.
  greeting = protocol.parse_greeting(line) catch reason { return connection.send(reason.reply()) }
  match greeting {
    :subscribe(player) => game.serve(edit connection, Session(player), max_games())
    :resume(player, values, began) => {
      resumed = Session.resume(player, values, began, current_release()) catch reason {
        return connection.send(reason.reply())
      }

      game.serve(edit connection, resumed, max_games())
    }
    :login(token) => match auth_throttle.verify_token_text(connection.socket, token, tokens) {
      :valid(name) => designer.serve(edit connection, name)
      :invalid => connection.send(Refusal.denied.reply())
      :try_later => connection.send(Refusal.try_later.reply())
    }
  }
}

pub fn send_goodbye(socket: net.Conn, reason: listener.EndReason) {
  why = match reason {
    :full => if config.has_memory_for_growth() { "full" } else { "no_memory" }
    :stopped(:memory) => "no_memory"  // It may follow part of a line, as README.md warns.
    :idle => "idle"
    :draining => "shutdown"
    :too_long => "too_long"
    :stopped(_) | :closed | :aborted => return
  }

  _ = Net.write(socket, "bye {why}\n")
}
