// DESIGNERS=name:token,… broker --listen HOST:PORT [--data DIR]
//
// Works out each connected player's settings from the rules that designers publish, and pushes the
// ones that change. README.md describes the protocol.
import cli
import net
import system
import tasks
import server/auth_throttle
import server/config
import server/listener
import server/saved_state
import ./designer
import ./roster { Roster }
import ./state { database }
import ./talk

// Only a connection that has given a designer's token saves anything, and only by publishing.
claim before saved_state.Database.change(_, _, _) inside talk.handle_connection {
  auth_throttle.verify_token_text returned :valid(_)
}

claim never uses saved_state.Database.change except [designer.Desk.publish]

data Options is cli.Cli {
  listen: net.Address,  // where games and designers connect
  data: cli.File?,      // the folder that holds the published rules (data by default)
}

fn run_listener(address: net.Address, tokens: config.Tokens) {
  has_listened = listener.serve(
    address.host,
    address.port,
    talk.options,
    port => Console.line("listening on {address.line_with_port(port)}"),
    connection => talk.handle_connection(edit connection, tokens),
    talk.send_goodbye,
  )
  if not has_listened { tasks.quit(1) }
}

fn main() {
  system.private_file_modes()  // so that this machine's other users can't read what it saves
  options = cli.read<Options>("broker")
  tokens = config.tokens_from_env("DESIGNERS")
  folder: Path = options.data?.path() else "data"
  with saved_state.Store = database.open_in(folder, state.options), Roster = roster.new() {
    database.upkeep().run(() => run_listener(options.listen, tokens))
  }
}
