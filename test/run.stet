// Checks the built server for what a simulation can't show: real sockets, speed and size.
// It runs with the program's path in PROGRAM and a free port in PORT.
import exec
import net
import settings
import streams
import unix

type Client { socket: net.Conn, lines: streams.LineReader = streams.LineReader.new(1 << 20) }

fn Client.new(port: net.Port) -> Client { Client { socket: net.connect("127.0.0.1", port) } }

fn Client.send(self, line: Str) { @socket.add("{line}\n") }

fn Client.receive(edit self) -> Text {
  if not @socket.next_line(edit @lines) { panic("the server closed the connection") }
  @lines.line().utf8_lossy()
}

fn check_start(line: Str, start: Str) {
  if not line.starts_with(start) { panic("expected {start}, but got {line}") }
}

fn check_many_clients(port: net.Port) {
  var clients = List<Client>()
  for _ in 0..200 { clients.push(Client.new(port)) }
  for client in clients { client.send("position") }
  for edit client in clients { check_start(client.receive(), "position ") }
}

// A client that has closed its sending side still gets its replies, but not for half a line.
fn check_half_close(port: net.Port) {
  var client = Client.new(port)
  client.socket.add("position\nposition\nposition")
  Net.shutdown(client.socket)
  for _ in 0..2 { check_start(client.receive(), "position ") }
  if client.socket.next_line(edit client.lines) { panic("half a line was answered") }
}

fn check_watching(port: net.Port) {
  var client = Client.new(port)
  client.send("watch")
  Net.shutdown(client.socket)
  check_start(client.receive(), "watching")
  for _ in 0..2 { check_start(client.receive(), "position ") }
}

// Returns a booking of the most points allowed, one a second.
fn largest_booking(start: Int, point: fn(Int) -> Text) -> Text {
  "book largest " + List.filled_by(3600, i => "{start + i},{point(i)}").join(" ")
}

// Fills the schedule with the largest passes, and reads them back without waiting for each reply.
// Returns the key of pass 1.
fn check_largest_schedule(port: net.Port) -> Text {
  var client = Client.new(port)
  start = Clock.now().seconds() + 3600

  // The planner is slowest when it may leave out any point, and has to leave out most of them.
  client.send(largest_booking(start, i => "{i * 9000 % 36_000},8000"))
  first = client.receive()
  check_start(first, "booked 1 ")

  for id in 2..=1001 {
    client.send(largest_booking(start + id * 4000, i => "{30_000 + i},{5000 + i}"))
    check_start(
      client.receive(),
      if id <= 1000 { "booked {id} upright 0 " } else { "rejected full" },
    )
  }

  client.send("list")
  for id in 1..=1000 { client.send("plan {id}") }

  // Its unread replies don't hold up another client.
  var other = Client.new(port)
  other.send("position")
  check_start(other.receive(), "position ")

  check_start(client.receive(), "passes 1000")
  for id in 1..=1000 { check_start(client.receive(), "pass {id} largest ") }
  for id in 1..=1000 { check_start(client.receive(), "plan {id} ") }
  first.words().last() else panic("a booking has a key")
}

// Ann's hundred commands don't go ahead of Bob's one. The server is stopped while they send, so
// that it finds them all at once, which a simulated one never does.
fn check_taking_turns(server: exec.Child, port: net.Port, key: Str) {
  var ann = Client.new(port), bob = Client.new(port)
  bob.send("position")
  check_start(bob.receive(), "position ")

  if Exec.signal(server, :stop, false) is not :done { panic("the server couldn't be stopped") }
  bob.send("cancel 1 {key}")
  ann.send("position\n".repeat(99) + "cancel 1 {key}")
  if Exec.signal(server, :cont, false) is not :done { panic("the server couldn't be resumed") }

  check_start(bob.receive(), "canceled 1")
  for _ in 0..99 { check_start(ann.receive(), "position ") }
  check_start(ann.receive(), "unknown 1")
}

fn main() {
  program = Env.get("PROGRAM") else panic("PROGRAM isn't set")
  port = settings.port("PORT") else panic("PORT isn't set")
  command = exec.any_program(program, ["--listen", "127.0.0.1:{port}"])
  :started(server) = exec.start(command, exec.Start { output: :pipe, error: :inherit })
    else panic("the server didn't start")
  if Exec.stream(server, :output)?.next() is none { panic("the server didn't start") }

  check_many_clients(port)
  check_half_close(port)
  check_watching(port)
  key = check_largest_schedule(port)
  if Process.system() is not :windows { check_taking_turns(server, port, key) }

  // On Windows, :term is a kill.
  stopped = exec.stop(server, :term, 10s)
  if stopped is not :exited(0) and Process.system() is not :windows {
    panic("the server didn't stop cleanly")
  }
}
