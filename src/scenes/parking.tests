// Where the dish is between passes, with a park direction or without, and across a restart.
import server/scenarios { kill }
import ../main {
  ask, book, expect_positions, failed_start, format_points, now, send, sparse_overhead_pass,
  start_server, stay_down, wait_until, with_data, with_server,
}

with scenarios

fn book_pass_a(time: Int) -> Text {
  book(1, "a {time},6000,1200 {time + 10},7000,1200", "upright 0")
}

test "the dish starts out looking north" {
  with_server(() => {
    time = now()
    expect send("ann", "position\r\n") == "position {time},0,0 idle\n"
  })
}

test "without a park direction, the dish waits at a pass's start and stays at its end" {
  with_server(() => {
    time = now() + 3600
    _ = book_pass_a(time)
    expect_positions(time, [(-61, "6000,1200 waiting 1"), (11, "7000,1200 idle")])
  })
}

test "with nothing booked, the dish parks the short way round, and stays" {
  with_server("--park 30000,9000", () => {
    expect_positions(now(), [
      (5, "33000,3000 parking"),
      (14, "30000,8400 parking"),
      (15, "30000,9000 parked"),
      (3600, "30000,9000 parked"),
    ])
    expect ask("list") == "passes 0\n"
  })
}

test "the dish is parked until a minute before a pass, and parks again after it" {
  with_server("--park 0,9000", () => {
    time = now() + 3600
    _ = book_pass_a(time)
    expect_positions(time, [
      (-61, "0,9000 parked"),
      (-60, "0,9000 slewing 1"),
      (-55, "3000,6000 slewing 1"),
      (-47, "6000,1200 waiting 1"),
      (10, "7000,1200 tracking 1"),
      (11, "6400,1800 parking"),
      (22, "0,8400 parking"),
      (23, "0,9000 parked"),
    ])
  })
}

test "the dish doesn't park between passes that are a minute apart" {
  with_server("--park 0,9000", () => {
    time = now() + 3600
    _ = book(1, "a {time},6000,1200")
    _ = book(2, "b {time + 60},6000,1200")
    for seconds in 1..=59 { expect_positions(time, [(seconds, "6000,1200 waiting 2")]) }
  })
}

test "the dish turns back from parking when the next pass is a minute away" {
  with_server("--park 0,9000", () => {
    time = now() + 3600
    _ = book(1, "a {time},6000,1200")
    _ = book(2, "b {time + 65},6000,1200")
    expect_positions(time, [
      (4, "3600,3600 parking"),
      (5, "3000,4200 slewing 2"),
      (10, "6000,1200 waiting 2"),
    ])
  })
}

test "a dish that's over the top comes back, even to the same part of the sky" {
  with_server("--park 27000,5000", () => {
    time = now() + 3600
    _ = book(1, "iss {format_points(sparse_overhead_pass(time))}", "flipped 0")
    expect_positions(time, [(90, "9000,13000 tracking 1")])
    for i in 1..=29 {
      expect_positions(time, [(90 + i, "{9000 + 600 * i},{max(13_000 - 600 * i, 5000)} parking")])
    }

    expect_positions(time, [(120, "27000,5000 parked")])
  })
}

test "a cancel sends the dish to park, and too_soon goes by where it then is" {
  with_server("--park 0,9000", () => {
    time = now() + 3600
    key = book_pass_a(time)
    wait_until(time + 5)
    expect ask("cancel 1 {key}") == "canceled 1\n"
    expect ask("position") == "position {time + 5},6500,1200 parking\n"
    expect_positions(time, [(6, "5900,1800 parking")])

    wait_until(time + 100)
    expect ask("book b {time + 114},0,0") == "rejected too_soon\n"
    _ = book(2, "b {time + 115},0,0")
    expect_positions(time, [(101, "0,8400 slewing 2")])
  })
}

test "a dish that needs more than a minute sets off in time for its pass" {
  with_server("--park 0,9000 --elevation-speed 50", () => {
    time = now() + 3600
    _ = book_pass_a(time)
    expect_positions(time, [
      (-157, "0,9000 parked"),
      (-156, "0,9000 slewing 1"),
      (-1, "6000,1250 slewing 1"),
      (0, "6000,1200 tracking 1"),
    ])
  })
}

test "the dish goes through a gap by the old park direction, and then by the new" {
  with_data("--park 0,9000", () => {
    time = now() + 3600
    _ = book_pass_a(time)
    wait_until(time - 100)
    kill()
    wait_until(time + 15)
    if each(true, false) {
      start_server("--park 12000,0")
      expect_positions(time, [(16, "4600,3600 parking")])
    } else {
      start_server()
      expect_positions(time, [(16, "4000,4200 idle"), (100, "4000,4200 idle")])
    }
  })
}

test "a start saves its park direction, or the lack of one, for the next gap" {
  with_data("--park 0,9000", () => {
    time = now() + 3600
    (options, position) = each(("--park 12000,0", "12000,0 idle"), ("", "0,9000 idle"))
    wait_until(time)
    kill()
    start_server(options)
    stay_down(time + 1, time + 100)
    expect_positions(time, [(101, position)])
  })
}

test "a start that fails leaves the old park direction in force" {
  with_data("--park 0,9000", () => {
    time = now() + 3600
    _ = book_pass_a(time)
    kill()
    expect failed_start("--park 12000,0 --azimuth-speed 99").ends_with("reach pass 1\n")
    wait_until(time - 100)
    start_server()
    expect_positions(time, [(-99, "600,8400 slewing 1")])
  })
}
