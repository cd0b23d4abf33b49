// Which plan a pass gets: flips, spins and points that are left out.
import server/scenarios { checkpoint, close }
import ../main {
  book_line, format_points, now, send, sparse_overhead_pass, wait_until, with_server,
}
import ../motion { Waypoint }
import ../samples { at, flyover }

with scenarios

// Books a pass, which has to get this id and mode and leave no point out, and checks its plan.
fn expect_plan(id: Int, mode: Str, points: [Waypoint], commands: [Waypoint]) {
  expect send("ann", book_line(points)).starts_with("booked {id} {mode} 0 ")
  expect send("ann", "plan {id}\n") == "plan {id} {format_points(commands)}\n"
}

fn there_and_back(start: Int) -> List<Waypoint> {
  [at(start, 0, 7000), at(start + 30, 13_000, 8000), at(start + 60, 0, 7000)]
}

test "an overhead pass is flipped, logged, and tracked after its client has left" {
  with_server(() => {
    start = now() + 60
    since = checkpoint()
    expect send("ann", book_line(flyover(start, 8800))).starts_with("booked 1 flipped 8 ")
    expect since.log_lines() == [
      `info: flip decided name="ISS" mode="flipped" id=1 skipped=8 `
        + "start={start} end={start + 240} points=241 peak=8800",
    ]

    expect send("bob", "list\n") == "passes 1\npass 1 ISS {start} {start + 240} flipped 8\n"
    close("ann")
    wait_until(start + 130)
    expect send("bob", "position\n") == "position {start + 130},25916,10052 tracking 1\n"
  })
}

test "a pass that flips and comes back is called flipped, even at the zenith" {
  with_server(() => {
    time = now() + 60
    since = checkpoint()
    points = [at(time, 0, 8800), at(time + 1, 18_000, each(8800, 9000)), at(time + 2, 0, 8800)]
    expect send("ann", book_line(points)).starts_with("booked 1 flipped 0 ")
    expect send("bob", "list\n") == "passes 1\npass 1 ISS {time} {time + 2} flipped 0\n"
    expect since.was_logged(`mode="flipped"`)
  })
}

test "an overhead pass goes over the top, even if the azimuth has time to spin" {
  with_server(() => {
    time = now() + 3600
    since = checkpoint()
    expect send("ann", book_line(sparse_overhead_pass(time))).starts_with("booked 1 flipped 0 ")
    expect since.was_logged(`mode="flipped" id=1 skipped=0`)
    expect send("ann", "plan 1\n")
      == "plan 1 {time},9000,5000 {time + 30},9000,7500 "
        + "{time + 60},9000,10500 {time + 90},9000,13000\n"

    wait_until(time + 45)
    expect send("bob", "position\n") == "position {time + 45},9000,9000 tracking 1\n"
  })
}

test "after a flip that saved a spin, the next pass waits for the azimuth to come back" {
  with_server(() => {
    time = now() + 3600
    _ = send("ann", book_line(sparse_overhead_pass(time)))
    expect send("bob", book_line([at(time + 119, 27_000, 5000)])) == "rejected collides 1\n"
    expect send("bob", book_line([at(time + 120, 27_000, 5000)])).starts_with("booked 2 upright 0 ")
  })
}

test "a spin is a turn of more than 12000, even across north" {
  with_server(() => {
    time = now() + 3600
    within = [at(time, 30_000, 7500), at(time + 30, 6000, 7500)]
    expect_plan(1, "upright", within, within)

    beyond = [at(time + 600, 30_000, 7500), at(time + 630, 6001, 7500)]
    expect_plan(2, "flipped", beyond, [beyond[0], at(time + 630, 24_001, 10_500)])
  })
}

test "a spin has a point at elevation 4500 or more" {
  with_server(() => {
    time = now() + 3600
    low = [at(time, 0, 4499), at(time + 60, 18_000, 4499)]
    expect_plan(1, "upright", low, low)

    high = [at(time + 600, 0, 4499), at(time + 660, 18_000, 4500)]
    expect_plan(2, "flipped", high, [high[0], at(time + 660, 0, 13_500)])
  })
}

test "turning over twice beats spinning" {
  with_server("--elevation-speed 100", () => {
    time = now() + 3600
    points = there_and_back(time)
    expect_plan(1, "flipped", points, [points[0], at(time + 30, 31_000, 10_000), points[2]])
  })
}

test "spinning beats leaving a point out" {
  with_server("--elevation-speed 99", () => {
    points = there_and_back(now() + 3600)
    expect_plan(1, "upright", points, points)
  })
}
