// Tries the built broker, with real sockets and a real disk.
//
// It runs in an empty folder, with the program's path in PROGRAM and a free port in PORT.
import error
import exec
import net
import settings
import streams

const token = "0123456789abcdef0123456789abcdef"

unique type Client { socket: net.Conn, lines: streams.LineReader }

fn Client.new(port: net.Port) -> Client {
  Client {
    socket: net.connect("127.0.0.1", port),
    lines: streams.LineReader.new_fail_fast(1 << 20),
  }
}

fn Client.receive(edit self) -> Text {
  if not @socket.next_line(edit @lines) { panic("the broker closed the connection") }
  @lines.line().utf8_lossy()
}

fn Client.ask(edit self, line: Str) -> Text {
  @socket.add("{line}\n".bytes)
  @receive()
}

fn compare(actual: Str, expected: Str) {
  if actual == expected { return }
  Log.line("expected {expected.first_bytes(200)}, but got {actual.first_bytes(200)}")
  panic("wrong reply")
}

// Runs `scene` against a broker of its own. Each one starts on the data that the last one left.
fn with_broker(port: net.Port, scene: fn() fails error.Error) {
  program = Env.get("PROGRAM") else panic("PROGRAM isn't set")
  command = exec.any_program(program, ["--listen", "127.0.0.1:{port}"])
  designers = exec.EnvVar { name: "DESIGNERS", value: "ann:0123456789abcdef0123456789abcdef" }
  :started(broker) = exec.start(command, exec.Start {
    output: :pipe,
    error: :inherit,
    settings: [designers],
  }) else panic("the broker didn't start")

  if Exec.stream(broker, :output)?.next() is none { panic("the broker didn't start") }
  scene()
  if exec.stop(broker, :term, 10s) is not :exited(0) { panic("the broker didn't stop cleanly") }
}

fn main() {
  port = settings.port("PORT") else panic("PORT isn't set")
  with_broker(port, () => {
    var designer = Client(port)
    compare(designer.ask("login {token}"), "ok 0")
    compare(designer.ask("setting hint_price 50"), "ok")
    compare(designer.ask("publish"), "ok 1")
  })

  with_broker(port, () => {
    var designer = Client(port)
    compare(designer.ask("login {token}"), "ok 1")
    compare(designer.ask("show"), "setting hint_price 50")
  })
}
