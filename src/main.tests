// These tests run the real main on a simulated network and clock.
import file_details
import io
import net
import tasks
import unix
import server/scenarios {
  checkpoint, close, kill, move_clock, power_loss, send_sigterm, set_disk_fault, wait, write_bytes,
}
import ./motion { Waypoint }
import ./samples { at, copy_files, files_in }

const server_port = 8090

fn command_line(options: Str, folder: Str? = "data", port: Int = server_port) -> Text {
  data_option = if folder is some(name) { "--data {name}" } else { "" }
  "--listen 127.0.0.1:{port} {data_option} {options}"
}

// Runs a scene, whose server has these options and no folder.
pub fn with_server(options: Str = "", scene: fn()) {
  line = command_line(options, folder: none)
  scenarios.run(main, settings: line.words().list(), scene)
}

// Runs a scene, whose server has these options and the new folder `data`.
pub fn with_data(options: Str = "", scene: fn()) { with_server("--data data {options}", scene) }

// Starts the server again on `data`, and returns once it listens. End the last one first, by
// `kill`, `power_loss` or `send_sigterm`.
pub fn start_server(options: Str = "") {
  scenarios.start(command_line(options).words().map(word => Text(word)))
}

// The same, for a test that has to signal the process, or doesn't know whether it will start.
pub fn start_process(options: Str = "") -> scenarios.HostProcess {
  server = scenarios.start_command(command_line(options))
  expect scenarios.becomes_true(5s, () => {
    server.stdout().contains("listening") or server.exit_code() is not none
  })

  server
}

// Runs a server that has to exit with that code before it listens, and returns why it did.
pub fn failed_start(
  options: Str = "",
  folder: Str? = "data",
  port: Int = server_port,
  exit_code: Int = 1,
) -> Text {
  result = scenarios.run_command(command_line(options, folder, port))
  expect result.exit_code == exit_code and result.stdout == ""
  result.stderr
}

// Sends text on the named connection, which stays open, and returns what arrives within a second.
pub fn send(connection: Str, text: Str) -> Text {
  write_bytes(connection, text, 1s).bytes().utf8_lossy()
}

// Opens a bare socket, for a test that has to choose when it reads or half closes.
pub fn connect() -> net.Conn { net.connect("127.0.0.1", server_port) }

pub fn now() -> Int { checkpoint().at / 1000 }

pub fn format_points(points: [Waypoint]) -> Text {
  points
    .map(point => "{point.time},{point.direction.azimuth},{point.direction.elevation}")
    .join(" ")
}

// Returns the command that books these points under the name ISS.
pub fn book_line(points: [Waypoint]) -> Text { "book ISS {format_points(points)}\n" }

// Sends one line on a new connection, since an old one doesn't outlast a restart. The reply is
// empty if the server goes away first.
pub fn ask(line: Str, connection: Str = "once", timeout: Duration = 1s) -> Text {
  reply = write_bytes(connection, "{line}\n", timeout).bytes().utf8_lossy()
  close(connection)
  reply
}

// Books a name and its points, and returns the key. The pass has to get this id, and any MODE and
// SKIPPED that are given.
pub fn book(id: Int, pass: Str, mode_and_skipped: Str? = none) -> Text {
  reply = ask("book {pass}")
  expect reply.starts_with("booked {id} ")
  if mode_and_skipped is some(words) { expect reply.starts_with("booked {id} {words} ") }
  last_word(reply)
}

// Waits until just after the start of that second.
pub fn wait_until(time: Int) { wait_until_ms(time * 1000 + 50) }

pub fn wait_until_ms(ms: Int) { wait(Duration.from_ms(ms - checkpoint().at)) }

// A low satellite that goes from east to west through the zenith, with a point every 30 seconds.
pub fn sparse_overhead_pass(start: Int) -> List<Waypoint> {
  [
    at(start, 9000, 5000),
    at(start + 30, 9000, 7500),
    at(start + 60, 27_000, 7500),
    at(start + 90, 27_000, 5000),
  ]
}

pub fn last_word(line: Str) -> Text { line.words().last() else panic("the line is blank") }

// Books pass 1, and returns the reply to `plan 1`, which is about as much as a socket holds.
pub fn book_longest_pass(start: Int) -> Text {
  points = List.filled_by(3600, i => at(start + i, i, 0))
  _ = send("ann", book_line(points))
  "plan 1 {format_points(points)}\n"
}

// With any longer timeout, this would read until the server had nothing left to send.
pub fn send_without_reading(connection: Str, text: Str) {
  expect write_bytes(connection, text, 0s).bytes().is_empty()
}

test "a shutdown still sends the reply that a slow client was waiting for" with scenarios {
  with_server(() => {
    plan = book_longest_pass(now() + 600)

    // One reply fills the socket, one waits in the buffer, and the third is held back.
    send_without_reading("slow", "plan 1\n".repeat(3))
    wait(5s)
    (_, received) = tasks.all(
      () => send_sigterm(),
      () => {
        wait(300ms)
        send("slow", "")
      },
    )

    expect received == plan.repeat(3)
  })
}

// This only listens, so it doesn't count as traffic.
pub fn is_closed(connection: Str) -> Bool { write_bytes(connection, "", 1s).is_closed() }

test "a shutdown closes idle connections, and doesn't wait for them" with scenarios {
  with_server(() => {
    expect send("ann", "position\n") != ""
    since = checkpoint()
    send_sigterm()
    expect since.exit_codes() == [0]
    expect checkpoint().at - since.at < 2000
    expect is_closed("ann")
  })
}

pub fn stay_down(from: Int, until: Int) {
  wait_until(from)
  kill()
  wait_until(until)
  start_server()
}

test "a shutdown lets a save that's under way finish, and exits with 0" with scenarios {
  with_data(() => {
    time = now() + 3600
    since = checkpoint()
    set_disk_fault(:slow(500ms))
    send_without_reading("ann", "book a {time},0,1000\n")
    wait(each(200ms, 700ms, 1200ms, 1700ms))
    send_sigterm()
    expect since.exit_codes() == [0]
    set_disk_fault(:ok)
    power_loss()
    start_server()
    expect ask("list") == "passes 1\npass 1 a {time} {time} upright 0\n"
  })
}

// Each is a number of seconds after `time`, and what a watcher and `position` both get then.
pub fn expect_positions(time: Int, positions: [(Int, Str)]) {
  for (seconds, position) in positions {
    second = time + seconds
    line = "position {second},{position}\n"
    if now() < second - 1 { wait_until(second - 1) }
    expect send("watcher", "watch\n").ends_with("watching\n")
    wait_until(second)
    expect send("watcher", "position\nunwatch\n") == "{line}{line}not_watching\n"
  }

  close("watcher")
}

// `listed` has the line that `list` gives for each pass, and `book_d` would book a fourth.
pub data ThreePasses { time: Int, keys: List<Text>, listed: List<Text>, book_d: Text }

pub fn book_a_b_and_c() -> ThreePasses {
  time = now() + 3600
  var keys = List<Text>(), listed = List<Text>()
  for i, (name, direction) in [("a", "9000,1000"), ("b", "27000,2000"), ("c", "0,3000")] {
    start = time + 600 * i
    keys.push(book(i + 1, "{name} {start},{direction}"))
    listed.push("pass {i + 1} {name} {start} {start} upright 0\n")
  }

  ThreePasses { time, keys, listed, book_d: "book d {time + 1800},0,1000" }
}

pub fn ThreePasses.list_of(self, ids: [Int]) -> Text {
  "passes {ids.size}\n" + ids.map(id => @listed[id - 1]).join("")
}

fn read_to_end(connection: Str) -> Text {
  reply = scenarios.write_bytes_until(connection, "", 10s, _ => false)
  expect reply.is_closed()
  close(connection)
  reply.bytes().utf8_lossy()
}

// Stops the server 100 ms into a save, and starts it again. Returns all that the client was sent.
fn stop_while_saving(line: Str, signal: unix.SignalKind) -> Text {
  kill()
  server = start_process()
  set_disk_fault(:slow(200ms))
  send_without_reading("ann", "{line}\n")
  wait(100ms)
  server.signal(signal)
  received = read_to_end("ann")
  expect server.wait_for_exit(5s) == 0
  set_disk_fault(:ok)
  start_server()
  received
}

test "a booking that's being saved at a stop gets its key" with scenarios {
  with_data(() => {
    reply = stop_while_saving(book_a_b_and_c().book_d, :term)
    expect reply.starts_with("booked 4 upright 0 ") and reply.lines().size == 1
    expect ask("cancel 4 {last_word(reply)}") == "canceled 4\n"
  })
}

test "a cancel that's being saved at a stop gets its reply" with scenarios {
  with_data(() => {
    passes = book_a_b_and_c()
    expect stop_while_saving("cancel 1 {passes.keys[0]}", :int) == "canceled 1\n"
    expect ask("list") == passes.list_of([2, 3])
  })
}

// Returns the second word of each line that begins with this one.
fn ids_after(word: Str, lines: Str) -> List<Int> {
  lines.lines().filter_map(line => line.strip_prefix("{word} ")?.words().first()?.to_int())
}

test "a stop keeps just what a busy client was told, and doesn't wait for one that won't read"
    with scenarios {
  with_data(() => {
    time = book_a_b_and_c().time
    kill()
    server = start_process()
    send_without_reading("deaf", "list\n".repeat(2000))
    wait(1s)

    set_disk_fault(:slow(10ms))
    busy = connect()
    busy.add(List.filled_by(500, i => "book busy {time + 1800 + 600 * i},0,1000\n").join(""))
    var received = List<u8>()
    while received.count(byte => byte == '\n') < 10 {
      received.extend(busy.next() else panic("the server closed the connection"))
    }

    since = checkpoint()
    server.signal(:term)
    while busy.next() is some(bytes) { received.extend(bytes) }
    expect server.wait_for_exit(5s) == 0 and checkpoint().at - since.at < 5000
    told = ids_after("booked", received.utf8_lossy())
    expect 10 <= told.size < 500

    set_disk_fault(:ok)
    start_server()
    expect ids_after("pass", ask("list")) == [1, 2, 3] + told
  })
}

type Errand = book | cancel | list

// A booking takes four syncs, and README.md gives a stop's save four seconds.
type Milliseconds = Int where 0 <= it <= 900

// Client `i` owns pass `i + 1`, and no two bookings collide.
fn ThreePasses.lines_for(self, i: Int, errands: [Errand]) -> Text {
  var lines = ""
  for turn, errand in errands {
    lines += match errand {
      :book => "book new {@time + 1800 + 600 * (3 * turn + i)},0,1000\n"
      :cancel => "cancel {i + 1} {@keys[i]}\n"
      :list => "list\n"
    }
  }

  lines
}

test "whenever a stop comes, what's kept is just what the clients were told" (
  errands: [[Errand; 3]; 3],
  sync_time: Milliseconds,
  delay: Milliseconds,
  is_interrupt: Bool,
) with scenarios {
  with_data(() => {
    passes = book_a_b_and_c()
    kill()
    server = start_process()
    sockets = List.filled_by(3, _ => connect())
    wait(100ms)
    set_disk_fault(:slow(Duration.from_ms(sync_time)), optional: true)
    for i, socket in sockets { socket.add(passes.lines_for(i, errands[i])) }
    wait(Duration.from_ms(delay))
    server.signal(if is_interrupt { :int } else { :term })

    var told = ""
    for socket in sockets {
      while socket.next() is some(bytes) { told += bytes.utf8_lossy() }
    }

    expect server.wait_for_exit(5s) == 0
    set_disk_fault(:ok)
    power_loss()
    start_server()
    canceled = ids_after("canceled", told)
    expect ids_after("pass", ask("list")).sorted()
      == ([1, 2, 3] + ids_after("booked", told)).filter(id => not canceled.has(id)).sorted()
  })
}

fn saved_file(name: Str) -> List<u8> {
  scenarios.read_file_bytes("data/{name}") else panic("there's no such file")
}

fn cut_short(name: Str) { scenarios.write_file("data/{name}", saved_file(name)[..20]) }

// Doing this again puts the file right.
pub fn change_a_byte(name: Str) {
  var contents = saved_file(name)
  contents[contents.size / 2] ^= 1
  scenarios.write_file("data/{name}", contents)
}

test "a damaged or missing pass can be dropped, and the dish goes as if it had been canceled"
    with scenarios {
  with_data(() => {
    passes = book_a_b_and_c()
    send_sigterm()
    if each(true, false) { cut_short("pass-1") } else { scenarios.remove_file("data/pass-1") }
    wait(2m)
    refusal = failed_start()
    expect refusal.contains("data/pass-1") and refusal.contains("--drop 1")

    since = checkpoint()
    start_server("--drop 1")
    expect since.log_lines() == ["info: booking dropped id=1", "info: passes restored count=2"]
    expect ask("position").ends_with(",27000,2000 waiting 2\n")
    expect ask("list") == passes.list_of([2, 3])

    kill()
    start_server()
    expect ask("list") == passes.list_of([2, 3])
    expect ask("plan 2") == "plan 2 {passes.time + 600},27000,2000\n"
    expect ask("plan 3") == "plan 3 {passes.time + 1200},0,3000\n"
    expect ask(passes.book_d).starts_with("booked 4 ")
    for id in 2..=3 {
      expect ask("cancel {id} {passes.keys[id - 1]}") == "canceled {id}\n"
    }
  })
}

test "every damaged pass has to be dropped, and until then none is" with scenarios {
  with_data(() => {
    passes = book_a_b_and_c()
    send_sigterm()
    for name in ["pass-1", "pass-3"] { change_a_byte(name) }
    expect failed_start("--drop 1").contains("data/pass-3")
    _ = failed_start()
    for name in ["pass-1", "pass-3"] { change_a_byte(name) }
    start_server()
    expect ask("list") == passes.list_of([1, 2, 3])

    send_sigterm()
    for name in ["pass-1", "pass-3"] { change_a_byte(name) }
    start_server("--drop 1 --drop 3")
    expect ask("list") == passes.list_of([2])
  })
}

test "no drop gets past a damaged index" with scenarios {
  with_data(() => {
    _ = book_a_b_and_c()
    send_sigterm()
    change_a_byte("schedule")
    expect failed_start("--drop 1 --drop 2 --drop 3").contains("damaged: data/schedule")
  })
}

type Harm = cut_short | changed | removed | a_folder | a_link | forbidden | another_pass

fn do_harm(harm: Harm, name: Str, another_pass: [u8]) {
  path: Path = "data/{name}"
  if harm is :removed | :a_folder | :a_link { io.remove(path) }
  match harm {
    :cut_short => cut_short(name)
    :changed => change_a_byte(name)
    :removed => {}
    :a_folder => io.make_folders("{path}/inside")
    :a_link => file_details.make_symlink("nowhere", path)
    :forbidden => file_details.chmod(path, 0)
    :another_pass => scenarios.write_file("data/{name}", another_pass)
  }
}

type Fate { harm: Harm?, is_dropped: Bool }
type OverCount = Int where 0 <= it <= 3

test "whatever befalls some passes, dropping those brings back all the others" (
  fates: [Fate; 3],
  over: OverCount,
) with scenarios {
  with_data(() => {
    passes = book_a_b_and_c()
    kill()
    move_clock(Duration.from_seconds(3300 + 600 * over))
    files = [saved_file("pass-2"), saved_file("pass-3"), saved_file("pass-1")]
    var drops = ""
    for i, fate in fates {
      if fate.harm is some(harm) { do_harm(harm, "pass-{i + 1}", files[i]) }
      if fate.is_dropped { drops += " --drop {i + 1}" }
    }

    // The start fails, and says what else to drop.
    if fates.any(fate => fate.harm is not none and not fate.is_dropped) {
      names = io.list_names("data")
      refusal = failed_start(drops)
      expect names.all(name => io.list_names("data").has(name))
      for i, fate in fates {
        is_in_the_way = fate.harm is not none and not fate.is_dropped
        expect refusal.contains("data/pass-{i + 1}") == is_in_the_way
        expect refusal.contains("--drop {i + 1}") == is_in_the_way
        if is_in_the_way { drops += " --drop {i + 1}" }
      }
    }

    since = checkpoint()
    start_server(drops)
    var kept = List<Int>()
    for i, fate in fates {
      is_due = i >= over
      is_dropped = fate.harm is not none or (fate.is_dropped and is_due)
      expect since.was_logged("booking dropped id={i + 1}") == is_dropped
      if is_due and not is_dropped { kept.push(i + 1) }
    }

    expect ask("list") == passes.list_of(kept)
    kill()
    start_server()
    expect ask("list") == passes.list_of(kept)
    for id in kept {
      expect ask("cancel {id} {passes.keys[id - 1]}") == "canceled {id}\n"
    }
  })
}

fn warnings_in(log: [Text]) -> List<Text> { log.filter(line => line.starts_with("warn: ")) }

test "a start on an index that's one booking old warns of that booking, once" with scenarios {
  with_data(() => {
    passes = book_a_b_and_c()
    old_schedule = saved_file("schedule")
    expect ask(passes.book_d).starts_with("booked 4 ")
    send_sigterm()
    scenarios.write_file("data/schedule", old_schedule)
    is_whole = each(true, false)
    if not is_whole { cut_short("pass-4") }

    name = if is_whole { ` name="d"` } else { "" }
    since = checkpoint()
    start_server()
    warning = "warn: pass not restored, since it isn't in the schedule{name} id=4"
    expect warnings_in(since.log_lines()) == [warning]
    expect ask("list") == passes.list_of([1, 2, 3])

    // Neither of the next two starts adds a warning.
    send_sigterm()
    start_server()

    key = book(4, "e {passes.time + 2400},0,1000")
    expect ask("cancel 4 {key}") == "canceled 4\n"
    power_loss()
    start_server()
    expect warnings_in(since.log_lines()) == [warning]
  })
}

type Turn = book | cancel_latest
type History = List<Turn> where it.size <= 6

test "whichever old index is put back, no pass goes missing without a word" (
  before: History,
  after: History,
) with scenarios {
  with_data(() => {
    time = now() + 3600
    var booked = List<(Int, Text)>(), last_id = 0, old_schedule = List<u8>()
    for history in [before, after] {
      old_schedule = saved_file("schedule")
      for turn in history {
        if turn is :book {
          last_id += 1
          key = book(last_id, "sat-{last_id} {time + last_id},0,1000")
          booked.push((last_id, key))
        } else if booked.pop() is some((id, key)) {
          expect ask("cancel {id} {key}") == "canceled {id}\n"
        }
      }
    }

    kill()
    scenarios.write_file("data/schedule", old_schedule)
    server = start_process()
    if server.wait_for_exit(1s) is some(code) {
      expect code == 1 and not after.is_empty() and after != [:book]
      for (id, _) in booked { expect io.exists("data/pass-{id}") }
      return
    }

    listed = ids_after("pass", ask("list"))
    warnings = server.stderr().lines().filter(line => line.starts_with("warn: "))
    missing = booked.filter(((id, _)) => not listed.has(id))
    expect warnings.size == missing.size
    for (id, key) in missing {
      expect warnings.any(line => line.ends_with(`name="sat-` + "{id}\" id={id}"))
      expect not server.stderr().contains(key)
    }
  })
}

test "a backup that's copied over later passes is refused for the latest of them" with scenarios {
  with_data(() => {
    passes = book_a_b_and_c()
    copy_files("data", "backup")
    expect ask(passes.book_d).starts_with("booked 4 ")
    _ = book(5, "e {passes.time + 2400},0,1000")
    send_sigterm()
    copy_files("backup", "data")
    before = files_in("data")
    expect failed_start().contains("data/pass-5 is newer than data/schedule")
    expect files_in("data") == before

    for name in io.list_names("data") { io.remove("data/{name}") }
    copy_files("backup", "data")
    start_server()
    expect ask("list") == passes.list_of([1, 2, 3])
  })
}

test "a file called pass-0 is left alone, and one called pass-2027 is named" with scenarios {
  with_data(() => {
    passes = book_a_b_and_c()
    send_sigterm()
    scenarios.write_file("data/pass-0", "text")
    start_server()
    expect ask("list") == passes.list_of([1, 2, 3])
    expect ask(passes.book_d).starts_with("booked 4 ")
    expect scenarios.read_file("data/pass-0") == "text"

    send_sigterm()
    scenarios.write_file("data/pass-2027", "text")
    expect failed_start().contains("data/pass-2027 is newer than data/schedule")
  })
}

test "a folder with nothing but a file called pass-0 is a new one" with scenarios {
  with_data(() => {
    send_sigterm()
    io.remove("data/schedule")
    scenarios.write_file("data/pass-0", "text")
    start_server()
    expect ask("list") == "passes 0\n" and scenarios.read_file("data/pass-0") == "text"
  })
}
