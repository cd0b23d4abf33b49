// Checks the built server for what a simulation can't show: real sockets, speed and size.
// It runs with the program's path in PROGRAM and a free port in PORT.
import crc
import exec
import io
import net
import settings
import streams
import tasks
import unix

type Client { socket: net.Conn, lines: streams.LineReader = streams.LineReader.new(1 << 20) }

fn Client.new(port: net.Port) -> Client { Client { socket: net.connect("127.0.0.1", port) } }

fn Client.send(self, line: Str) { @socket.add("{line}\n") }

fn Client.receive(edit self) -> Text {
  if not @socket.next_line(edit @lines) { panic("the server closed the connection") }
  @lines.line().utf8_lossy()
}

fn check_start(line: Str, start: Str) {
  if not line.starts_with(start) { panic("expected {start}, but got {line}") }
}

fn Client.receive_key(edit self, start: Str) -> Text {
  line = @receive()
  check_start(line, start)
  line.words().last() else panic("a booking has a key")
}

fn check_many_clients(port: net.Port) {
  var clients = List<Client>()
  for _ in 0..200 { clients.push(Client.new(port)) }
  for client in clients { client.send("position") }
  for edit client in clients { check_start(client.receive(), "position ") }
}

// A client that has closed its sending side still gets its replies, but not for half a line.
fn check_half_close(port: net.Port) {
  var client = Client.new(port)
  client.socket.add("position\nposition\nposition")
  Net.shutdown(client.socket)
  for _ in 0..2 { check_start(client.receive(), "position ") }
  if client.socket.next_line(edit client.lines) { panic("half a line was answered") }
}

fn check_watching(port: net.Port) {
  var client = Client.new(port)
  client.send("watch")
  Net.shutdown(client.socket)
  check_start(client.receive(), "watching")
  for _ in 0..2 { check_start(client.receive(), "position ") }
}

// Returns a booking of the most points allowed, one a second.
fn largest_booking(start: Int, point: fn(Int) -> Text) -> Text {
  "book largest " + List.filled_by(3600, i => "{start + i},{point(i)}").join(" ")
}

// Fills the schedule with the largest passes, and reads them back without waiting for each reply.
// Returns the keys, in order of id.
fn check_largest_schedule(port: net.Port) -> List<Text> {
  var client = Client.new(port)
  start = Clock.now().seconds() + 3600

  // The planner is slowest when it may leave out any point, and has to leave out most of them.
  client.send(largest_booking(start, i => "{i * 9000 % 36_000},8000"))
  var keys: List<Text> = [client.receive_key("booked 1 ")]

  for id in 2..=1001 {
    client.send(largest_booking(start + id * 4000, i => "{30_000 + i},{5000 + i}"))
    if id <= 1000 {
      keys.push(client.receive_key("booked {id} upright 0 "))
    } else {
      check_start(client.receive(), "rejected full")
    }
  }

  client.send("list")
  for id in 1..=1000 { client.send("plan {id}") }

  // Its unread replies don't hold up another client.
  var other = Client.new(port)
  other.send("position")
  check_start(other.receive(), "position ")

  check_start(client.receive(), "passes 1000")
  for id in 1..=1000 { check_start(client.receive(), "pass {id} largest ") }
  for id in 1..=1000 { check_start(client.receive(), "plan {id} ") }
  keys
}

// One client's hundred commands don't go ahead of another's one, whichever is served first in a
// round.
fn check_taking_turns(server: exec.Child, port: net.Port, keys: [Text]) {
  var clients = [Client.new(port), Client.new(port)]
  for edit client in clients {
    client.send("position")
    check_start(client.receive(), "position ")
  }

  for (id, quiet, busy) in [(1, 0, 1), (2, 1, 0)] {
    cancel = "cancel {id} {keys[id - 1]}"

    // The server is stopped meanwhile, so that it finds all these lines at once.
    if Exec.signal(server, :stop, false) is not :done { panic("the server couldn't be stopped") }
    _ = tasks.sleep(100ms)
    clients[quiet].send(cancel)
    clients[busy].send("position\n".repeat(99) + cancel)
    if Exec.signal(server, :cont, false) is not :done { panic("the server couldn't be resumed") }

    check_start(clients[quiet].receive(), "canceled {id}")
    for _ in 0..99 { check_start(clients[busy].receive(), "position ") }
    check_start(clients[busy].receive(), "unknown {id}")
  }
}

// Returns once the server is listening.
fn start_server(port: net.Port, folder: Str? = none) -> exec.Child {
  program = Env.get("PROGRAM") else panic("PROGRAM isn't set")
  var arguments: List<Text> = ["--listen", "127.0.0.1:{port}"]
  if folder is some(name) { arguments.push("--data={name}") }
  command = exec.any_program(program, arguments)
  :started(server) = exec.start(command, exec.Start { output: :pipe, error: :inherit })
    else panic("the server didn't start")
  if Exec.stream(server, :output)?.next() is none { panic("the server didn't start") }
  server
}

// Returns a checksum of every pass and its plan.
fn read_full_schedule(port: net.Port) -> u32 {
  var client = Client.new(port), checksum = u32(0)
  client.send("list")
  for id in 1..=1000 { client.send("plan {id}") }
  check_start(client.receive(), "passes 1000")
  for _ in 0..2000 { checksum = crc.crc32c(checksum, client.receive()) }
  checksum
}

// The largest schedule comes back within ten seconds of a kill, and canceling it empties the
// folder.
fn check_largest_restart(port: net.Port) {
  killed = start_server(port, "kept")
  keys = check_largest_schedule(port)
  before = read_full_schedule(port)
  _ = exec.stop(killed, :kill, 10s)

  began = Clock.monotonic()
  server = start_server(port, "kept")
  if Clock.monotonic() - began > 10s { panic("a full schedule took over ten seconds to load") }
  if read_full_schedule(port) != before { panic("the schedule has changed") }

  var client = Client.new(port)
  for i, key in keys {
    client.send("cancel {i + 1} {key}")
    check_start(client.receive(), "canceled {i + 1}")
  }

  if io.list("kept").sum(entry => entry.stat.size) > 1000 { panic("passes have piled up") }
  _ = exec.stop(server, :term, 10s)
}

// Client n books a pass behind n long replies, and asks for more after it. They're all so slow that
// they read only once the server has gone, and still each is told of any pass that was kept.
fn check_stop_with_slow_readers(port: net.Port) {
  stopped = start_server(port, "slow")
  start = Clock.now().seconds() + 3600
  var first = Client.new(port), clients = List<Client>()
  first.send(largest_booking(start, i => "{30_000 + i},5000"))
  _ = first.receive_key("booked 1 ")
  for n in 1..=12 {
    client = Client.new(port)
    client.send("plan 1\n".repeat(n) + "book slow {start + n * 4000},0,0" + "\nplan 1".repeat(12))
    clients.push(client)
  }

  // Clients take turns, so after this many the others have got as far as they can.
  for _ in 0..50 {
    first.send("position")
    check_start(first.receive(), "position ")
  }

  if exec.stop(stopped, :term, 10s) is not :exited(0) { panic("the server didn't stop cleanly") }
  var told = 0
  for edit client in clients {
    while client.socket.next_line(edit client.lines) {
      if client.lines.line().starts_with("booked ") { told += 1 }
    }
  }

  if told == 0 { panic("no slow reader was told of a booking") }
  server = start_server(port, "slow")
  var lister = Client.new(port)
  lister.send("list")
  if lister.receive() != "passes {1 + told}" { panic("a pass was kept without a reply") }
  _ = exec.stop(server, :term, 10s)
}

fn main() {
  port = settings.port("PORT") else panic("PORT isn't set")
  server = start_server(port)
  check_many_clients(port)
  check_half_close(port)
  check_watching(port)
  keys = check_largest_schedule(port)
  if Process.system() is not :windows { check_taking_turns(server, port, keys) }

  // On Windows, :term is a kill.
  stopped = exec.stop(server, :term, 10s)
  if stopped is not :exited(0) and Process.system() is not :windows {
    panic("the server didn't stop cleanly")
  }

  check_largest_restart(port)
  if Process.system() is not :windows { check_stop_with_slow_readers(port) }
}
