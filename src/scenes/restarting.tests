// Starting again on a folder that's intact: the gap, new options, drops, and starts that fail.
import codec
import net
import server/scenarios { checkpoint, kill, move_clock, power_loss, send_sigterm, set_disk_fault }
import ../main {
  ask, book, book_a_b_and_c, change_a_byte, expect_positions, failed_start, now, start_process,
  start_server, stay_down, wait_until, with_data,
}

with scenarios

// What the server left on its disk before it had --park, once it had booked pass A for this time.
const old_pass_time = 1_799_338_788
const old_key = "58d85e53867e226e603e227e86a9e5f3"

const old_index =
  "843d0da645339d93d7820718d8c6828c2f40c800001b14ad3f6b4101828c2f40c819580219580201ed70c1c7"

const old_pass = "86431bdf304943d85d79a099cba2020718d8c6828c2f40c819b0041970171b24bb3f6b828c2f40c8"
  + "19b00419581b1b2ebb3f6b4161000158203538643835653533383637653232366536303365323237"
  + "6538366139653566330085ba3c23"

test "the dish carries on while the server is down" {
  with_data(() => {
    time = now()
    _ = book(1, "a {time + 10},0,1000 {time + 30},2000,3000")
    stay_down(time + 15, time + 19)
    wait_until(time + 20)
    expect ask("position") == "position {time + 20},1000,2000 tracking 1\n"
    stay_down(time + 25, time + 39)
    wait_until(time + 40)
    expect ask("list") == "passes 0\n"
    expect ask("position") == "position {time + 40},2000,3000 idle\n"
    expect scenarios.read_file_bytes("data/pass-1") is none
  })
}

test "the dish stays where a cancel left it, across a restart" {
  with_data(() => {
    time = now()
    key = book(1, "a {time + 10},0,1000 {time + 30},2000,3000")
    wait_until(time + 15)
    expect ask("cancel 1 {key}") == "canceled 1\n"
    expect ask("position") == "position {time + 15},500,1500 idle\n"
    stay_down(time + 39, time + 40)
    expect ask("position") == "position {time + 40},500,1500 idle\n"
  })
}

test "the dish goes through each gap at the speeds of the run before it" {
  with_data("--azimuth-speed 100", () => {
    time = now() + 2
    wait_until(time)
    _ = book(1, "a {time + 3600},17000,0")
    kill()
    wait_until(time + 10)
    start_server("--azimuth-speed 200")
    stay_down(time + 12, time + 20)
    wait_until(time + 21)
    expect ask("position") == "position {time + 21},3600,0 slewing 1\n"
  })
}

test "new options leave a kept plan alone, and apply to new bookings" {
  with_data(() => {
    time = now() + 3600
    _ = book(1, "z {time},0,8000 {time + 1},9000,8900 {time + 2},0,8000", "upright 1")
    kill()
    start_server("--keyhole 0 --azimuth-speed 9000 --elevation-speed 900")
    expect ask("list") == "passes 1\npass 1 z {time} {time + 2} upright 1\n"
    expect ask("plan 1") == "plan 1 {time},0,8000 {time + 2},0,8000\n"
    _ = book(2, "z {time + 600},0,8000 {time + 601},9000,8900 {time + 602},0,8000", "upright 0")
  })
}

test "a folder from before there was parking still opens" {
  with_data(() => {
    time = old_pass_time
    move_clock(Duration.from_seconds(time - 200 - now()))
    kill()
    for (name, hex) in [("schedule", old_index[..]), ("pass-1", old_pass[..])] {
      scenarios.write_file("data/{name}", codec.from_hex(hex) else panic("it's hex"))
    }

    wait_until(time - 100)
    start_server("--park 0,9000")
    expect ask("list") == "passes 1\npass 1 a {time} {time + 10} upright 0\n"
    expect_positions(time, [(-99, "5400,1800 parking")])
    expect ask("cancel 1 {old_key}") == "canceled 1\n"
  })
}

test "speeds that would lose a pass stop the start, unless that pass is dropped" {
  with_data(() => {
    time = now() + 3600
    _ = book(1, "a {time},0,1000 {time + 10},4000,1000")
    _ = book(2, "b {time + 20},9000,1000")
    first = "pass 1 a {time} {time + 10} upright 0\n"
    both = "passes 2\n{first}pass 2 b {time + 20} {time + 20} upright 0\n"
    kill()
    start_server("--azimuth-speed 500")
    expect ask("list") == both

    kill()
    expect failed_start("--azimuth-speed 499").ends_with("can't follow or reach pass 2\n")
    expect failed_start("--azimuth-speed 399 --drop 2").ends_with("can't follow or reach pass 1\n")
    start_server()
    expect ask("list") == both

    since = checkpoint()
    kill()
    start_server("--azimuth-speed 499 --drop 2 --drop 7")
    expect since.log_lines() == [
      "info: booking dropped id=2",
      "warn: drop ignored, since it isn't booked id=7",
      "info: passes restored count=1",
    ]

    expect ask("list") == "passes 1\n{first}"
    power_loss()
    start_server()
    expect ask("list") == "passes 1\n{first}"
    _ = book(3, "c {time + 600},0,1000")
  })
}

test "a pass that's dropped while it's under way leaves the dish where it is" {
  with_data(() => {
    time = now()
    _ = book(1, "a {time + 10},0,1000 {time + 30},2000,3000")
    kill()
    wait_until(time + 15)
    start_server("--drop 1")
    stay_down(time + 20, time + 40)
    expect ask("position") == "position {time + 40},500,1500 idle\n"
  })
}

test "the dish heads for an intact pass until the start that drops it" {
  with_data(() => {
    _ = book_a_b_and_c()
    send_sigterm()
    wait_until(now() + 120)
    start_server("--drop 1")
    expect ask("position").ends_with(",9000,1000 slewing 2\n")
  })
}

test "a start drops nothing if its folder or its port is taken, or a pass is damaged" {
  with_data(() => {
    passes = book_a_b_and_c().list_of([1, 2, 3])
    expect failed_start("--drop 1", port: 9000).contains("another server is using")
    expect ask("list") == passes

    send_sigterm()
    holder = net.listen("127.0.0.1", 9000)
    expect failed_start("--drop 1", port: 9000).contains("9000")
    _ = take holder
    start_server()
    expect ask("list") == passes

    send_sigterm()
    change_a_byte("pass-1")
    expect failed_start(each("", "--drop 2")).contains("damaged: data/pass-1")
    change_a_byte("pass-1")
    start_server()
    expect ask("list") == passes
  })
}

test "a start drops nothing if the disk fails, whichever sync is the first to" {
  with_data(() => {
    passes = book_a_b_and_c().list_of([1, 2, 3])
    kill()
    var good_syncs = 0
    loop {
      set_disk_fault(:error_after(good_syncs), optional: true)
      server = start_process("--drop 1")
      code = server.wait_for_exit(5s) else break
      expect code == 1 and not server.stderr().contains("dropped")

      set_disk_fault(:ok)
      start_server()
      expect ask("list") == passes
      kill()
      good_syncs += 1
    }

    expect good_syncs >= 2 and ask("list").starts_with("passes 2\n")
  })
}

test "whatever fails during a start, no other pass is lost" {
  with_data(() => {
    others = book_a_b_and_c().list_of([2, 3])
    kill()
    simulate(except: [:clock_jump], () => start_server("--drop 1 --azimuth-speed 500"))

    // The port opens before the start is saved, so it takes an answer to show that that's done.
    expect ask("list", connection: "ann", timeout: 20s) == others
    power_loss()
    start_server()
    expect ask("list") == others
  })
}
