// Saving each change, and what clients are told when the disk or the folder fails.
import io
import tasks
import server/scenarios { checkpoint, kill, power_loss, set_disk_fault, wait, write_bytes }
import ../main {
  ask, book, book_a_b_and_c, expect_positions, format_points, ids_after, now, send,
  sparse_overhead_pass, start_server, wait_until, with_data, with_server,
}
import ../samples { copy_files, files_in }

with scenarios

// The pass with this name is a single point, at this time.
fn is_listed(passes: Str, name: Str, time: Int) -> Bool {
  passes.contains(" {name} {time} {time} upright 0\n")
}

test "bookings, cancels, keys and ids outlast a power cut" {
  with_data(() => {
    time = now() + 3600
    first_key = book(1, "iss {format_points(sparse_overhead_pass(time))}", "flipped 0")
    second_key = book(2, "b {time + 600},0,1000")
    expect ask("cancel 2 {second_key}") == "canceled 2\n"
    power_loss()
    since = checkpoint()
    start_server()
    expect since.log_lines() == ["info: passes restored count=1"]
    expect ask("list") == "passes 1\npass 1 iss {time} {time + 90} flipped 0\n"
    expect ask("plan 1")
      == "plan 1 {time},9000,5000 {time + 30},9000,7500 "
        + "{time + 60},9000,10500 {time + 90},9000,13000\n"

    expect ask("book next {time + 119},27000,5000") == "rejected collides 1\n"
    third_key = book(3, "next {time + 120},27000,5000")
    expect ask("cancel 1 {first_key}") == "canceled 1\n"
    expect ask("cancel 3 {third_key}") == "canceled 3\n"
    for _ in 0..2 {
      kill()
      start_server()
    }

    expect ask("list") == "passes 0\n"
    _ = book(4, "a {time},0,1000")
  })
}

test "passes that were booked out of order come back earliest first" {
  with_data(() => {
    passes = book_a_b_and_c()
    _ = book(4, "d {passes.time + 300},0,1000")
    expect ask("cancel 2 {passes.keys[1]}") == "canceled 2\n"
    _ = book(5, "e {passes.time + 900},0,1000")
    kill()
    start_server()
    expect ids_after("pass", ask("list")) == [1, 4, 5, 3]
  })
}

test "without a folder, nothing is written and a restart forgets the bookings" {
  with_server(() => {
    time = now() + 3600
    key = book(1, "a {time},0,1000")
    expect scenarios.count_writes_containing(key) == 0
    kill()
    scenarios.start([])
    expect ask("list") == "passes 0\n"
    _ = book(1, "a {time},0,1000")
  })
}

test "a change that can't be saved isn't made, and the server goes on" {
  with_data(() => {
    time = now() + 3600
    key = book(1, "a {time},0,1000")
    first = "pass 1 a {time} {time} upright 0\n"
    since = checkpoint()
    set_disk_fault(each(:full, :error))
    expect ask("book b {time + 600},0,1000") == "rejected not_saved\n"
    expect ask("book b {time},0,1000") == "rejected collides 1\n"
    expect ask("cancel 1 {key}") == "not_saved 1\n"
    expect ask("cancel 1 {"0".repeat(32)}") == "unknown 1\n"
    expect ask("list") == "passes 1\n{first}"
    expect since.was_logged(`booking rejected name="b" reason="not_saved"`)
    expect since.was_logged("cancel rejected reason=not_saved") and not since.was_logged(key)

    wait_until(time - 3000)
    expect send("watcher", "watch\n") == "watching\n"
    wait(2s)
    expect send("watcher", "")
      == "position {time - 2999},0,1000 waiting 1\nposition {time - 2998},0,1000 waiting 1\n"

    set_disk_fault(:ok)
    _ = book(2, "b {time + 600},0,1000")
    kill()
    start_server()
    expect ask("list") == "passes 2\n{first}pass 2 b {time + 600} {time + 600} upright 0\n"
  })
}

test "a server that can't tell whether a change was saved exits without answering" {
  with_data(() => {
    time = now() + 3600
    key = book(1, "a {time},0,1000")

    // Only the change's last sync fails.
    (line, good_syncs) = each(("book b {time + 600},0,1000\n", 3), ("cancel 1 {key}\n", 1))
    since = checkpoint()
    set_disk_fault(:error_after(good_syncs))
    reply = write_bytes("ann", line + "list\n", 1s)
    expect reply.bytes().is_empty() and reply.is_closed()
    wait(2s)
    expect since.exit_codes() == [1] and since.was_logged("can't tell whether a change was saved")
  })
}

test "nothing is saved while the folder is away, and the server goes on" {
  with_data(() => {
    passes = book_a_b_and_c()
    before = files_in("data")
    io.rename("data", "old")
    is_copied = each(true, false)
    if is_copied { copy_files("old", "data") }

    since = checkpoint()
    expect ask(passes.book_d) == "rejected not_saved\n"
    expect ask("book e {passes.time},9000,1000") == "rejected collides 1\n"
    expect ask("cancel 1 {passes.keys[0]}") == "not_saved 1\n"
    expect since.log_lines().count(line => line.contains("the folder that the server started on"))
      == 2
    expect ask("list") == passes.list_of([1, 2, 3])
    expect_positions(passes.time, [(-3500, "9000,1000 waiting 1"), (-3499, "9000,1000 waiting 1")])
    expect files_in("old") == before
    expect if is_copied { files_in("data") == before } else { not io.exists("data") }

    io.remove_tree("data")
    io.rename("old", "data")
    expect ask(passes.book_d).starts_with("booked 4 ")
    kill()
    start_server()
    expect ask("list").starts_with("passes 4\n")
  })
}

test "whatever fails, clients that act at once were told the truth" {
  with_data(() => {
    time = now() + 86_400
    kept_key = book(1, "kept {time},0,1000")
    gone_key = book(2, "gone {time + 100},0,1000")
    lines: List<Text> = [
      "book ann {time + 200},0,1000",
      "book bob {time + 300},0,1000",
      "cancel 2 {gone_key}",
    ]
    replies = simulate(except: [:clock_jump], () => {
      tasks.map_index(3, i => ask(lines[i], connection: "client-{i}", timeout: 20s))
    })

    // What's listed now has to last too, even if it rests on a sync that failed.
    passes = ask("list")
    power_loss()
    start_server()
    expect ask("list") == passes and is_listed(passes, "kept", time)

    if replies[2] != "" {
      expect replies[2]
        == if is_listed(passes, "gone", time + 100) { "not_saved 2\n" } else { "canceled 2\n" }
    }

    // No id has been left free for a later pass.
    ids = passes.lines()[1..].filter_map(line => line.words().get(1)?.to_int())
    _ = book(max(ids.max() else 0, 2) + 1, "last {time + 400},0,1000")

    for i, name in ["ann", "bob"] {
      start = time + 200 + 100 * i
      match replies[i].words().list() {
        ["booked", id, "upright", "0", key] => {
          expect passes.contains("pass {id} {name} {start} {start} upright 0\n")
          expect ask("plan {id}") == "plan {id} {start},0,1000\n"
          expect ask("cancel {id} {key}") == "canceled {id}\n"
        }
        ["rejected", "not_saved"] => expect not is_listed(passes, name, start)
        else => expect replies[i] == ""
      }
    }

    expect ask("cancel 1 {kept_key}") == "canceled 1\n"
  })
}
