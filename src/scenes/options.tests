// The options: their defaults, and the values that are refused.
import io
import server/scenarios
import ../main { ask, book, book_line, expect_positions, failed_start, now, send, with_server }
import ../samples { at, flyover }

with scenarios

test "by default each axis turns 600 a second, and the keyhole is the sky above 7500" {
  with_server(() => {
    time = now() + 60
    for points in [
      [at(time, 0, 0), at(time + 1, 0, 0), at(time + 2, 601, 0)],
      [at(time, 0, 0), at(time + 1, 0, 0), at(time + 2, 0, 601)],
      [at(time, 0, 7500), at(time + 1, 9000, 7500), at(time + 2, 0, 7500)],
    ] {
      expect send("ann", book_line(points)) == "rejected too_fast\n"
    }

    swerve = [at(time, 0, 7500), at(time + 1, 9000, 7501), at(time + 2, 0, 7500)]
    expect send("ann", book_line(swerve)).starts_with("booked 1 upright 1 ")
    flat_out = [at(time + 60, 0, 0), at(time + 61, 600, 600)]
    expect send("ann", book_line(flat_out)).starts_with("booked 2 upright 0 ")
  })
}

test "the options set the mount's limits" {
  with_server("--azimuth-speed 1000 --elevation-speed 200 --keyhole 0", () => {
    time = now() + 60
    expect send("ann", book_line(flyover(time, 8800))) == "rejected too_fast\n"
    expect send("ann", book_line([at(time, 0, 0), at(time + 1, 0, 201)])) == "rejected too_fast\n"
    _ = book(1, "ISS {time},0,0 {time + 1},1000,200")
  })
}

test "the speeds and the keyhole may be at the ends of their ranges" {
  with_server("--azimuth-speed 18000 --elevation-speed 1 --keyhole 9000", () => {
    time = now() + 3600
    _ = book(1, "x {time},0,0 {time + 1},0,5000 {time + 2},18000,2", "upright 1")
    expect ask("plan 1") == "plan 1 {time},0,0 {time + 2},18000,2\n"
  })
}

test "a bad option is named, and no folder is made" {
  with_server(() => {
    for (option, value) in [
      ("--azimuth-speed", "0"),
      ("--elevation-speed", "18001"),
      ("--keyhole", "9001"),
      ("--drop", "x"),
    ] {
      refusal = failed_start("{option} {value}", folder: "new", port: 9000, exit_code: 2)
      expect refusal.lines()[0].contains(option) and not io.exists("new")
    }
  })
}

test "a park direction is two numbers that are in range" {
  with_server("--park 35999,0", () => {
    expect_positions(now(), [(1, "35999,0 parked")])
    for park in ["36000,0", "0,9001", "9000", "0,0,0", "-1,0", "0,-1", "0.5,0", "0,", ",", ""] {
      refusal = failed_start("--park={park}", folder: none, port: 9000, exit_code: 2)
      expect refusal.contains("--park")
    }
  })
}

test "dropping a pass without a folder is a bad option" {
  with_server(() => {
    refusal = failed_start("--drop 1", folder: none, port: 9000, exit_code: 2)
    expect refusal.contains("--drop needs --data")
  })
}

test "the server doesn't start if its folder is a file" {
  with_server(() => {
    scenarios.write_file("taken", "text")
    expect failed_start(folder: "taken", port: 9000).contains("taken")
  })
}
