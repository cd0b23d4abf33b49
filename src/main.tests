// Helpers for the scenes, which run the real main on a simulated network, disk and clock.
//
// The scenes are in src/scenes, a file for each subject. A helper stays at the top of its subject's
// file until a second file needs it, and then comes here.
import net
import server/scenarios { checkpoint, close, kill, wait, write_bytes }
import ./motion { Waypoint }
import ./samples { at }

// ---- Starting the server ----

const server_port = 8090

fn command_line(options: Str, folder: Str? = "data", port: Int = server_port) -> Text {
  data_option = if folder is some(name) { "--data {name}" } else { "" }
  "--listen 127.0.0.1:{port} {data_option} {options}"
}

// Runs a scene, whose server has these options and no folder.
pub fn with_server(options: Str = "", scene: fn()) {
  line = command_line(options, folder: none)
  scenarios.run(main, settings: line.words().list(), scene)
}

// Runs a scene, whose server has these options and the new folder `data`.
pub fn with_data(options: Str = "", scene: fn()) { with_server("--data data {options}", scene) }

// Starts the server again on `data`, and returns once it listens. End the last one first, by
// `kill`, `power_loss` or `send_sigterm`.
pub fn start_server(options: Str = "") {
  scenarios.start(command_line(options).words().map(word => Text(word)))
}

// The same, for a test that has to signal the process, or doesn't know whether it will start.
pub fn start_process(options: Str = "") -> scenarios.HostProcess {
  server = scenarios.start_command(command_line(options))
  expect scenarios.becomes_true(5s, () => {
    server.stdout().contains("listening") or server.exit_code() is not none
  })

  server
}

// Runs a server that has to exit with that code before it listens, and returns why it did.
pub fn failed_start(
  options: Str = "",
  folder: Str? = "data",
  port: Int = server_port,
  exit_code: Int = 1,
) -> Text {
  result = scenarios.run_command(command_line(options, folder, port))
  expect result.exit_code == exit_code and result.stdout == ""
  result.stderr
}

// Kills the server at one second, and starts it with the default options at another.
pub fn stay_down(from: Int, until: Int) {
  wait_until(from)
  kill()
  wait_until(until)
  start_server()
}

// ---- Time ----

pub fn now() -> Int { checkpoint().at / 1000 }

// Waits until just after the start of that second.
pub fn wait_until(time: Int) { wait_until_ms(time * 1000 + 50) }

pub fn wait_until_ms(ms: Int) { wait(Duration.from_ms(ms - checkpoint().at)) }

// ---- Talking to the server ----

// Sends one line on a new connection, since an old one doesn't outlast a restart. The reply is
// empty if the server goes away first.
pub fn ask(line: Str, connection: Str = "once", timeout: Duration = 1s) -> Text {
  reply = write_bytes(connection, "{line}\n", timeout).bytes().utf8_lossy()
  close(connection)
  reply
}

// Sends text on the named connection, which stays open, and returns what arrives within a second.
pub fn send(connection: Str, text: Str) -> Text {
  write_bytes(connection, text, 1s).bytes().utf8_lossy()
}

// With any longer timeout, this would read until the server had nothing left to send.
pub fn send_without_reading(connection: Str, text: Str) {
  expect write_bytes(connection, text, 0s).bytes().is_empty()
}

// This only listens, so it doesn't count as traffic.
pub fn is_closed(connection: Str) -> Bool { write_bytes(connection, "", 1s).is_closed() }

// Opens a bare socket, for a test that has to choose when it reads or half closes.
pub fn connect() -> net.Conn { net.connect("127.0.0.1", server_port) }

// Each is a number of seconds after `time`, and what a watcher and `position` both get then.
pub fn expect_positions(time: Int, positions: [(Int, Str)]) {
  for (seconds, position) in positions {
    second = time + seconds
    line = "position {second},{position}\n"
    if now() < second - 1 { wait_until(second - 1) }
    expect send("watcher", "watch\n").ends_with("watching\n")
    wait_until(second)
    expect send("watcher", "position\nunwatch\n") == "{line}{line}not_watching\n"
  }

  close("watcher")
}

pub fn last_word(line: Str) -> Text { line.words().last() else panic("the line is blank") }

// Returns the second word of each line that begins with this one.
pub fn ids_after(word: Str, lines: Str) -> List<Int> {
  lines.lines().filter_map(line => line.strip_prefix("{word} ")?.words().first()?.to_int())
}

// ---- Passes ----

// Books a name and its points, and returns the key. The pass has to get this id, and any MODE and
// SKIPPED that are given.
pub fn book(id: Int, pass: Str, mode_and_skipped: Str? = none) -> Text {
  reply = ask("book {pass}")
  expect reply.starts_with("booked {id} ")
  if mode_and_skipped is some(words) { expect reply.starts_with("booked {id} {words} ") }
  last_word(reply)
}

// Returns the command that books these points as ISS, for a test that has to `send` it itself.
pub fn book_line(points: [Waypoint]) -> Text { "book ISS {format_points(points)}\n" }

pub fn format_points(points: [Waypoint]) -> Text {
  points
    .map(point => "{point.time},{point.direction.azimuth},{point.direction.elevation}")
    .join(" ")
}

// A low satellite that goes from east to west through the zenith, with a point every 30 seconds.
pub fn sparse_overhead_pass(start: Int) -> List<Waypoint> {
  [
    at(start, 9000, 5000),
    at(start + 30, 9000, 7500),
    at(start + 60, 27_000, 7500),
    at(start + 90, 27_000, 5000),
  ]
}

// Books pass 1, and returns the reply to `plan 1`, which is about as much as a socket holds.
pub fn book_longest_pass(start: Int) -> Text {
  points = List.filled_by(3600, i => at(start + i, i, 0))
  _ = send("ann", book_line(points))
  "plan 1 {format_points(points)}\n"
}

// `listed` has the line that `list` gives for each pass, and `book_d` would book a fourth.
pub data ThreePasses { time: Int, keys: List<Text>, listed: List<Text>, book_d: Text }

// Books passes 1 to 3, which are ten minutes apart. The first is at `time`, an hour from now.
pub fn book_a_b_and_c() -> ThreePasses {
  time = now() + 3600
  var keys = List<Text>(), listed = List<Text>()
  for i, (name, direction) in [("a", "9000,1000"), ("b", "27000,2000"), ("c", "0,3000")] {
    start = time + 600 * i
    keys.push(book(i + 1, "{name} {start},{direction}"))
    listed.push("pass {i + 1} {name} {start} {start} upright 0\n")
  }

  ThreePasses { time, keys, listed, book_d: "book d {time + 1800},0,1000" }
}

pub fn ThreePasses.list_of(self, ids: [Int]) -> Text {
  "passes {ids.size}\n" + ids.map(id => @listed[id - 1]).join("")
}

// ---- The folder ----

pub fn saved_file(name: Str) -> List<u8> {
  scenarios.read_file_bytes("data/{name}") else panic("there's no such file")
}

// Doing this again puts the file right.
pub fn change_a_byte(name: Str) {
  var contents = saved_file(name)
  contents[contents.size / 2] ^= 1
  scenarios.write_file("data/{name}", contents)
}
