// These tests run the real main on a simulated network and clock.
import net
import tasks
import unix
import server/scenarios {
  checkpoint, close, kill, power_loss, send_sigterm, set_disk_fault, wait, write_bytes,
}
import ./motion { Waypoint }
import ./samples { at }

const server_port = 8090

fn command_line(options: Str, folder: Str? = "data", port: Int = server_port) -> Text {
  data_option = if folder is some(name) { "--data {name}" } else { "" }
  "--listen 127.0.0.1:{port} {data_option} {options}"
}

// Runs a scene, whose server has these options and no folder.
pub fn with_server(options: Str = "", scene: fn()) {
  line = command_line(options, folder: none)
  scenarios.run(main, settings: line.words().list(), scene)
}

// Runs a scene, whose server has these options and the new folder `data`.
pub fn with_data(options: Str = "", scene: fn()) { with_server("--data data {options}", scene) }

// Starts the server again on `data`, and returns once it listens. End the last one first, by
// `kill`, `power_loss` or `send_sigterm`.
pub fn start_server(options: Str = "") {
  scenarios.start(command_line(options).words().map(word => Text(word)))
}

// The same, for a test that has to signal the process, or doesn't know whether it will start.
pub fn start_process(options: Str = "") -> scenarios.HostProcess {
  server = scenarios.start_command(command_line(options))
  expect scenarios.becomes_true(5s, () => {
    server.stdout().contains("listening") or server.exit_code() is not none
  })

  server
}

// Runs a server that has to exit with that code before it listens, and returns why it did.
pub fn failed_start(
  options: Str = "",
  folder: Str? = "data",
  port: Int = server_port,
  exit_code: Int = 1,
) -> Text {
  result = scenarios.run_command(command_line(options, folder, port))
  expect result.exit_code == exit_code and result.stdout == ""
  result.stderr
}

// Sends text on the named connection, which stays open, and returns what arrives within a second.
pub fn send(connection: Str, text: Str) -> Text {
  write_bytes(connection, text, 1s).bytes().utf8_lossy()
}

// Opens a bare socket, for a test that has to choose when it reads or half closes.
pub fn connect() -> net.Conn { net.connect("127.0.0.1", server_port) }

pub fn now() -> Int { checkpoint().at / 1000 }

pub fn format_points(points: [Waypoint]) -> Text {
  points
    .map(point => "{point.time},{point.direction.azimuth},{point.direction.elevation}")
    .join(" ")
}

// Returns the command that books these points under the name ISS.
pub fn book_line(points: [Waypoint]) -> Text { "book ISS {format_points(points)}\n" }

// Sends one line on a new connection, since an old one doesn't outlast a restart. The reply is
// empty if the server goes away first.
pub fn ask(line: Str, connection: Str = "once", timeout: Duration = 1s) -> Text {
  reply = write_bytes(connection, "{line}\n", timeout).bytes().utf8_lossy()
  close(connection)
  reply
}

// Books a name and its points, and returns the key. The pass has to get this id, and any MODE and
// SKIPPED that are given.
pub fn book(id: Int, pass: Str, mode_and_skipped: Str? = none) -> Text {
  reply = ask("book {pass}")
  expect reply.starts_with("booked {id} ")
  if mode_and_skipped is some(words) { expect reply.starts_with("booked {id} {words} ") }
  last_word(reply)
}

// Waits until just after the start of that second.
pub fn wait_until(time: Int) { wait_until_ms(time * 1000 + 50) }

pub fn wait_until_ms(ms: Int) { wait(Duration.from_ms(ms - checkpoint().at)) }

// A low satellite that goes from east to west through the zenith, with a point every 30 seconds.
pub fn sparse_overhead_pass(start: Int) -> List<Waypoint> {
  [
    at(start, 9000, 5000),
    at(start + 30, 9000, 7500),
    at(start + 60, 27_000, 7500),
    at(start + 90, 27_000, 5000),
  ]
}

pub fn last_word(line: Str) -> Text { line.words().last() else panic("the line is blank") }

// Books pass 1, and returns the reply to `plan 1`, which is about as much as a socket holds.
pub fn book_longest_pass(start: Int) -> Text {
  points = List.filled_by(3600, i => at(start + i, i, 0))
  _ = send("ann", book_line(points))
  "plan 1 {format_points(points)}\n"
}

// With any longer timeout, this would read until the server had nothing left to send.
pub fn send_without_reading(connection: Str, text: Str) {
  expect write_bytes(connection, text, 0s).bytes().is_empty()
}

test "a shutdown still sends the reply that a slow client was waiting for" with scenarios {
  with_server(() => {
    plan = book_longest_pass(now() + 600)

    // One reply fills the socket, one waits in the buffer, and the third is held back.
    send_without_reading("slow", "plan 1\n".repeat(3))
    wait(5s)
    (_, received) = tasks.all(
      () => send_sigterm(),
      () => {
        wait(300ms)
        send("slow", "")
      },
    )

    expect received == plan.repeat(3)
  })
}

// This only listens, so it doesn't count as traffic.
pub fn is_closed(connection: Str) -> Bool { write_bytes(connection, "", 1s).is_closed() }

test "a shutdown closes idle connections, and doesn't wait for them" with scenarios {
  with_server(() => {
    expect send("ann", "position\n") != ""
    since = checkpoint()
    send_sigterm()
    expect since.exit_codes() == [0]
    expect checkpoint().at - since.at < 2000
    expect is_closed("ann")
  })
}

pub fn stay_down(from: Int, until: Int) {
  wait_until(from)
  kill()
  wait_until(until)
  start_server()
}

test "a shutdown lets a save that's under way finish, and exits with 0" with scenarios {
  with_data(() => {
    time = now() + 3600
    since = checkpoint()
    set_disk_fault(:slow(500ms))
    send_without_reading("ann", "book a {time},0,1000\n")
    wait(each(200ms, 700ms, 1200ms, 1700ms))
    send_sigterm()
    expect since.exit_codes() == [0]
    set_disk_fault(:ok)
    power_loss()
    start_server()
    expect ask("list") == "passes 1\npass 1 a {time} {time} upright 0\n"
  })
}

// Each is a number of seconds after `time`, and what a watcher and `position` both get then.
pub fn expect_positions(time: Int, positions: [(Int, Str)]) {
  for (seconds, position) in positions {
    second = time + seconds
    line = "position {second},{position}\n"
    if now() < second - 1 { wait_until(second - 1) }
    expect send("watcher", "watch\n").ends_with("watching\n")
    wait_until(second)
    expect send("watcher", "position\nunwatch\n") == "{line}{line}not_watching\n"
  }

  close("watcher")
}

// `listed` has the line that `list` gives for each pass, and `book_d` would book a fourth.
pub data ThreePasses { time: Int, keys: List<Text>, listed: List<Text>, book_d: Text }

pub fn book_a_b_and_c() -> ThreePasses {
  time = now() + 3600
  var keys = List<Text>(), listed = List<Text>()
  for i, (name, direction) in [("a", "9000,1000"), ("b", "27000,2000"), ("c", "0,3000")] {
    start = time + 600 * i
    keys.push(book(i + 1, "{name} {start},{direction}"))
    listed.push("pass {i + 1} {name} {start} {start} upright 0\n")
  }

  ThreePasses { time, keys, listed, book_d: "book d {time + 1800},0,1000" }
}

pub fn ThreePasses.list_of(self, ids: [Int]) -> Text {
  "passes {ids.size}\n" + ids.map(id => @listed[id - 1]).join("")
}

fn read_to_end(connection: Str) -> Text {
  reply = scenarios.write_bytes_until(connection, "", 10s, _ => false)
  expect reply.is_closed()
  close(connection)
  reply.bytes().utf8_lossy()
}

// Stops the server 100 ms into a save, and starts it again. Returns all that the client was sent.
fn stop_while_saving(line: Str, signal: unix.SignalKind) -> Text {
  kill()
  server = start_process()
  set_disk_fault(:slow(200ms))
  send_without_reading("ann", "{line}\n")
  wait(100ms)
  server.signal(signal)
  received = read_to_end("ann")
  expect server.wait_for_exit(5s) == 0
  set_disk_fault(:ok)
  start_server()
  received
}

test "a booking that's being saved at a stop gets its key" with scenarios {
  with_data(() => {
    reply = stop_while_saving(book_a_b_and_c().book_d, :term)
    expect reply.starts_with("booked 4 upright 0 ") and reply.lines().size == 1
    expect ask("cancel 4 {last_word(reply)}") == "canceled 4\n"
  })
}

test "a cancel that's being saved at a stop gets its reply" with scenarios {
  with_data(() => {
    passes = book_a_b_and_c()
    expect stop_while_saving("cancel 1 {passes.keys[0]}", :int) == "canceled 1\n"
    expect ask("list") == passes.list_of([2, 3])
  })
}

// Returns the second word of each line that begins with this one.
pub fn ids_after(word: Str, lines: Str) -> List<Int> {
  lines.lines().filter_map(line => line.strip_prefix("{word} ")?.words().first()?.to_int())
}

test "a stop keeps just what a busy client was told, and doesn't wait for one that won't read"
    with scenarios {
  with_data(() => {
    time = book_a_b_and_c().time
    kill()
    server = start_process()
    send_without_reading("deaf", "list\n".repeat(2000))
    wait(1s)

    set_disk_fault(:slow(10ms))
    busy = connect()
    busy.add(List.filled_by(500, i => "book busy {time + 1800 + 600 * i},0,1000\n").join(""))
    var received = List<u8>()
    while received.count(byte => byte == '\n') < 10 {
      received.extend(busy.next() else panic("the server closed the connection"))
    }

    since = checkpoint()
    server.signal(:term)
    while busy.next() is some(bytes) { received.extend(bytes) }
    expect server.wait_for_exit(5s) == 0 and checkpoint().at - since.at < 5000
    told = ids_after("booked", received.utf8_lossy())
    expect 10 <= told.size < 500

    set_disk_fault(:ok)
    start_server()
    expect ids_after("pass", ask("list")) == [1, 2, 3] + told
  })
}

type Errand = book | cancel | list

// A booking takes four syncs, and README.md gives a stop's save four seconds.
type Milliseconds = Int where 0 <= it <= 900

// Client `i` owns pass `i + 1`, and no two bookings collide.
fn ThreePasses.lines_for(self, i: Int, errands: [Errand]) -> Text {
  var lines = ""
  for turn, errand in errands {
    lines += match errand {
      :book => "book new {@time + 1800 + 600 * (3 * turn + i)},0,1000\n"
      :cancel => "cancel {i + 1} {@keys[i]}\n"
      :list => "list\n"
    }
  }

  lines
}

test "whenever a stop comes, what's kept is just what the clients were told" (
  errands: [[Errand; 3]; 3],
  sync_time: Milliseconds,
  delay: Milliseconds,
  is_interrupt: Bool,
) with scenarios {
  with_data(() => {
    passes = book_a_b_and_c()
    kill()
    server = start_process()
    sockets = List.filled_by(3, _ => connect())
    wait(100ms)
    set_disk_fault(:slow(Duration.from_ms(sync_time)), optional: true)
    for i, socket in sockets { socket.add(passes.lines_for(i, errands[i])) }
    wait(Duration.from_ms(delay))
    server.signal(if is_interrupt { :int } else { :term })

    var told = ""
    for socket in sockets {
      while socket.next() is some(bytes) { told += bytes.utf8_lossy() }
    }

    expect server.wait_for_exit(5s) == 0
    set_disk_fault(:ok)
    power_loss()
    start_server()
    canceled = ids_after("canceled", told)
    expect ids_after("pass", ask("list")).sorted()
      == ([1, 2, 3] + ids_after("booked", told)).filter(id => not canceled.has(id)).sorted()
  })
}

pub fn saved_file(name: Str) -> List<u8> {
  scenarios.read_file_bytes("data/{name}") else panic("there's no such file")
}

// Doing this again puts the file right.
pub fn change_a_byte(name: Str) {
  var contents = saved_file(name)
  contents[contents.size / 2] ^= 1
  scenarios.write_file("data/{name}", contents)
}
