// Starting on a folder whose files are damaged, out of date or not the server's.
import file_details
import io
import server/scenarios { checkpoint, kill, move_clock, power_loss, send_sigterm, wait }
import ../main {
  ask, book, book_a_b_and_c, change_a_byte, failed_start, ids_after, now, saved_file, start_process,
  start_server, with_data,
}
import ../samples { copy_files, files_in }

with scenarios

fn cut_short(name: Str) { scenarios.write_file("data/{name}", saved_file(name)[..20]) }

type Harm = cut_short | changed | removed | a_folder | a_link | forbidden | another_pass

fn do_harm(harm: Harm, name: Str, another_pass: [u8]) {
  path: Path = "data/{name}"
  if harm is :removed | :a_folder | :a_link { io.remove(path) }
  match harm {
    :cut_short => cut_short(name)
    :changed => change_a_byte(name)
    :removed => {}
    :a_folder => io.make_folders("{path}/inside")
    :a_link => file_details.make_symlink("nowhere", path)
    :forbidden => file_details.chmod(path, 0)
    :another_pass => scenarios.write_file("data/{name}", another_pass)
  }
}

type Fate { harm: Harm?, is_dropped: Bool }
type OverCount = Int where 0 <= it <= 3
type Turn = book | cancel_latest
type History = List<Turn> where it.size <= 6

fn warnings_in(log: [Text]) -> List<Text> { log.filter(line => line.starts_with("warn: ")) }

test "a damaged or missing pass can be dropped, and the dish goes as if it had been canceled" {
  with_data(() => {
    passes = book_a_b_and_c()
    send_sigterm()
    if each(true, false) { cut_short("pass-1") } else { scenarios.remove_file("data/pass-1") }
    wait(2m)
    refusal = failed_start()
    expect refusal.contains("data/pass-1") and refusal.contains("--drop 1")

    since = checkpoint()
    start_server("--drop 1")
    expect since.log_lines() == ["info: booking dropped id=1", "info: passes restored count=2"]
    expect ask("position").ends_with(",27000,2000 waiting 2\n")
    expect ask("list") == passes.list_of([2, 3])

    kill()
    start_server()
    expect ask("list") == passes.list_of([2, 3])
    expect ask("plan 2") == "plan 2 {passes.time + 600},27000,2000\n"
    expect ask("plan 3") == "plan 3 {passes.time + 1200},0,3000\n"
    expect ask(passes.book_d).starts_with("booked 4 ")
    for id in 2..=3 {
      expect ask("cancel {id} {passes.keys[id - 1]}") == "canceled {id}\n"
    }
  })
}

test "every damaged pass has to be dropped, and until then none is" {
  with_data(() => {
    passes = book_a_b_and_c()
    send_sigterm()
    for name in ["pass-1", "pass-3"] { change_a_byte(name) }
    expect failed_start("--drop 1").contains("data/pass-3")
    _ = failed_start()
    for name in ["pass-1", "pass-3"] { change_a_byte(name) }
    start_server()
    expect ask("list") == passes.list_of([1, 2, 3])

    send_sigterm()
    for name in ["pass-1", "pass-3"] { change_a_byte(name) }
    start_server("--drop 1 --drop 3")
    expect ask("list") == passes.list_of([2])
  })
}

test "whatever befalls some passes, dropping those brings back all the others" (
  fates: [Fate; 3],
  over: OverCount,
) {
  with_data(() => {
    passes = book_a_b_and_c()
    kill()
    move_clock(Duration.from_seconds(3300 + 600 * over))
    files = [saved_file("pass-2"), saved_file("pass-3"), saved_file("pass-1")]
    var drops = ""
    for i, fate in fates {
      if fate.harm is some(harm) { do_harm(harm, "pass-{i + 1}", files[i]) }
      if fate.is_dropped { drops += " --drop {i + 1}" }
    }

    // The start fails, and says what else to drop.
    if fates.any(fate => fate.harm is not none and not fate.is_dropped) {
      names = io.list_names("data")
      refusal = failed_start(drops)
      expect names.all(name => io.list_names("data").has(name))
      for i, fate in fates {
        is_in_the_way = fate.harm is not none and not fate.is_dropped
        expect refusal.contains("data/pass-{i + 1}") == is_in_the_way
        expect refusal.contains("--drop {i + 1}") == is_in_the_way
        if is_in_the_way { drops += " --drop {i + 1}" }
      }
    }

    since = checkpoint()
    start_server(drops)
    var kept = List<Int>()
    for i, fate in fates {
      is_due = i >= over
      is_dropped = fate.harm is not none or (fate.is_dropped and is_due)
      expect since.was_logged("booking dropped id={i + 1}") == is_dropped
      if is_due and not is_dropped { kept.push(i + 1) }
    }

    expect ask("list") == passes.list_of(kept)
    kill()
    start_server()
    expect ask("list") == passes.list_of(kept)
    for id in kept {
      expect ask("cancel {id} {passes.keys[id - 1]}") == "canceled {id}\n"
    }
  })
}

test "of two passes from different folders that don't fit together, either can be dropped" {
  with_data(() => {
    passes = book_a_b_and_c()
    time = passes.time
    send_sigterm()
    io.rename("data", "first")
    start_server()
    _ = book(1, "x {time + 5000},0,1000")
    _ = book(2, "y {time},0,1000")
    send_sigterm()
    io.copy_file("data/pass-2", "first/pass-2")
    io.remove_tree("data")
    io.rename("first", "data")

    refusal = "what's saved is damaged: pass-2 doesn't fit with the rest "
      + "(--drop 2 would give that pass up)"
    for options in ["", "--drop 3"] { expect failed_start(options) == "error: {refusal}\n" }

    if each(true, false) {
      start_server("--drop 1")
      expect ask("list") == "passes 2\npass 2 y {time} {time} upright 0\n{passes.listed[2]}"
    } else {
      start_server("--drop 2")
      expect ask("list") == passes.list_of([1, 3])
    }
  })
}

test "no drop gets past a damaged index" {
  with_data(() => {
    _ = book_a_b_and_c()
    send_sigterm()
    change_a_byte("schedule")
    expect failed_start("--drop 1 --drop 2 --drop 3").contains("damaged: data/schedule")
  })
}

test "a start on an index that's one booking old warns of that booking, once" {
  with_data(() => {
    passes = book_a_b_and_c()
    old_schedule = saved_file("schedule")
    expect ask(passes.book_d).starts_with("booked 4 ")
    send_sigterm()
    scenarios.write_file("data/schedule", old_schedule)
    is_whole = each(true, false)
    if not is_whole { cut_short("pass-4") }

    name = if is_whole { ` name="d"` } else { "" }
    since = checkpoint()
    start_server()
    warning = "warn: pass not restored, since it isn't in the schedule{name} id=4"
    expect warnings_in(since.log_lines()) == [warning]
    expect ask("list") == passes.list_of([1, 2, 3])

    // Neither of the next two starts adds a warning.
    send_sigterm()
    start_server()

    key = book(4, "e {passes.time + 2400},0,1000")
    expect ask("cancel 4 {key}") == "canceled 4\n"
    power_loss()
    start_server()
    expect warnings_in(since.log_lines()) == [warning]
  })
}

test "whichever old index is put back, no pass goes missing without a word" (
  before: History,
  after: History,
) {
  with_data(() => {
    time = now() + 3600
    var booked = List<(Int, Text)>(), last_id = 0, old_schedule = List<u8>()
    for history in [before, after] {
      old_schedule = saved_file("schedule")
      for turn in history {
        if turn is :book {
          last_id += 1
          key = book(last_id, "sat-{last_id} {time + last_id},0,1000")
          booked.push((last_id, key))
        } else if booked.pop() is some((id, key)) {
          expect ask("cancel {id} {key}") == "canceled {id}\n"
        }
      }
    }

    kill()
    scenarios.write_file("data/schedule", old_schedule)
    server = start_process()
    if server.wait_for_exit(1s) is some(code) {
      expect code == 1 and not after.is_empty() and after != [:book]
      for (id, _) in booked { expect io.exists("data/pass-{id}") }
      return
    }

    listed = ids_after("pass", ask("list"))
    warnings = server.stderr().lines().filter(line => line.starts_with("warn: "))
    missing = booked.filter(((id, _)) => not listed.has(id))
    expect warnings.size == missing.size
    for (id, key) in missing {
      expect warnings.any(line => line.ends_with(`name="sat-` + "{id}\" id={id}"))
      expect not server.stderr().contains(key)
    }
  })
}

test "a backup that's copied over later passes is refused for the latest of them" {
  with_data(() => {
    passes = book_a_b_and_c()
    copy_files("data", "backup")
    expect ask(passes.book_d).starts_with("booked 4 ")
    _ = book(5, "e {passes.time + 2400},0,1000")
    send_sigterm()
    copy_files("backup", "data")
    before = files_in("data")
    expect failed_start().contains("data/pass-5 is newer than data/schedule")
    expect files_in("data") == before

    for name in io.list_names("data") { io.remove("data/{name}") }
    copy_files("backup", "data")
    start_server()
    expect ask("list") == passes.list_of([1, 2, 3])
  })
}

test "a file called pass-0 is left alone, and one called pass-2027 is named" {
  with_data(() => {
    passes = book_a_b_and_c()
    send_sigterm()
    scenarios.write_file("data/pass-0", "text")
    start_server()
    expect ask("list") == passes.list_of([1, 2, 3])
    expect ask(passes.book_d).starts_with("booked 4 ")
    expect scenarios.read_file("data/pass-0") == "text"

    send_sigterm()
    scenarios.write_file("data/pass-2027", "text")
    expect failed_start().contains("data/pass-2027 is newer than data/schedule")
  })
}

test "a folder with nothing but a file called pass-0 is a new one" {
  with_data(() => {
    send_sigterm()
    io.remove("data/schedule")
    scenarios.write_file("data/pass-0", "text")
    start_server()
    expect ask("list") == "passes 0\n" and scenarios.read_file("data/pass-0") == "text"
  })
}

test "a start names a newer file before a damaged pass, and that before speeds that are too slow" {
  with_data(() => {
    passes = book_a_b_and_c()
    send_sigterm()
    whole = saved_file("pass-1")
    cut_short("pass-1")
    scenarios.write_file("data/pass-9", "text")
    expect failed_start("--azimuth-speed 1")
      == "error: the file data/pass-9 is newer than data/schedule "
        + "(a backup has to be put into an empty folder)\n"

    scenarios.remove_file("data/pass-9")
    expect failed_start("--azimuth-speed 1")
      == "error: what's saved is damaged: data/pass-1 is missing or has been changed "
        + "(--drop 1 would give that pass up)\n"
    expect failed_start("--azimuth-speed 1 --drop 1")
      == "error: at these speeds the mount can't follow or reach pass 2\n"

    scenarios.write_file("data/pass-1", whole)
    start_server()
    expect ask("list") == passes.list_of([1, 2, 3])
  })
}

test "a start logs a pass that it clears away, then each drop once, and then the count" {
  with_data(() => {
    passes = book_a_b_and_c()
    old_schedule = saved_file("schedule")
    expect ask(passes.book_d).starts_with("booked 4 ")
    send_sigterm()
    scenarios.write_file("data/schedule", old_schedule)
    cut_short("pass-1")

    since = checkpoint()
    start_server("--drop 3 --drop 4 --drop 1 --drop 3")
    expect since.log_lines() == [
      `warn: pass not restored, since it isn't in the schedule name="d" id=4`,
      "info: booking dropped id=3",
      "warn: drop ignored, since it isn't booked id=4",
      "info: booking dropped id=1",
      "info: passes restored count=1",
    ]

    expect io.list_names("data") == ["pass-2", "schedule"]
  })
}
