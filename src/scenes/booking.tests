// Booking and listing passes, and the reasons for a rejection.
import tasks
import server/scenarios { checkpoint, write_bytes }
import ../main {
  ask, book_a_b_and_c, book_line, format_points, now, send, wait_until, with_data, with_server,
}
import ../samples { at, flyover }

with scenarios

test "anyone can see the passes in order, and their plans, until they're over" {
  with_server(() => {
    time = now() + 60
    expect send("bob", "list\n") == "passes 0\n"
    _ = send("ann", book_line([at(time + 100, 9000, 8800), at(time + 101, 27_000, 8800)]))
    _ = send("ann", book_line([at(time, 0, 0), at(time + 5, 100, 100)]))
    later = "pass 1 ISS {time + 100} {time + 101} flipped 0\n"
    expect send("bob", "list\n") == "passes 2\npass 2 ISS {time} {time + 5} upright 0\n{later}"
    expect send("bob", "plan 1\n") == "plan 1 {time + 100},9000,8800 {time + 101},9000,9200\n"

    wait_until(time + 6)
    expect send("bob", "list\nplan 2\n") == "passes 1\n{later}unknown 2\n"
  })
}

test "a low pass stays upright, and one that collides with it is rejected and logged" {
  with_server(() => {
    start = now() + 60
    expect send("ann", book_line(flyover(start, 4000))).starts_with("booked 1 upright 0 ")
    since = checkpoint()
    expect send("bob", book_line(flyover(start + 250, 3000))) == "rejected collides 1\n"
    expect since.log_lines() == [
      `warn: booking rejected name="ISS" reason="collides 1" `
        + "start={start + 250} end={start + 490} points=241 peak=3000",
    ]

    expect send("bob", book_line(flyover(start + 270, 3000))).starts_with("booked 2 upright 0 ")
    expect send("cy", book_line(flyover(start + 400, 3000))) == "rejected collides 2\n"
  })
}

test "of clients that book the same time at once, just one gets it" {
  with_server(() => {
    time = now() + 600
    replies = simulate(only: [], () => {
      tasks.map_index(4, i => send("client-{i}", "book ISS {time + i},0,0 {time + 10},0,0\n"))
    })

    expect replies.count(reply => reply.starts_with("booked 1 ")) == 1
    expect replies.count(reply => reply == "rejected collides 1\n") == 3
  })
}

test "a bad booking is rejected and logged, and the connection stays open" {
  with_server(() => {
    time = now() + 60
    since = checkpoint()
    for (rest, reason) in [
      ("é {time},0,0", "bad_name"),
      ("a", "no_points"),
      ("a {time},36000,0", "bad_point"),
      ("a {time},0,9001", "bad_point"),
      ("a {time},0,0 {time},0,0", "out_of_order"),
      ("a {time},0,0 {time + 86_401},0,0", "too_long"),
      ("a {format_points(List.filled_by(3601, i => at(time + i, 0, 0)))}", "too_many_points"),
      ("a {time - 61},0,0", "too_soon"),
      ("a {time},0,0 {time + 1},601,0", "too_fast"),
    ] {
      expect send("ann", "book {rest}\n") == "rejected {reason}\n"
    }

    expect since.log_lines().count(line => line.contains("booking rejected")) == 9
  })
}

test "a booking with two things wrong is rejected for the one that's checked first" {
  with_data(() => {
    time = book_a_b_and_c().time
    for (pass, reason) in [
      ("1,2,3 oops", "bad_name"),
      ("x {time},0,9001 {time},0,0", "bad_point"),
      ("x {time},0,0 {time + 90_000},0,0 {time + 90_000},0,0", "out_of_order"),
      ("x {time - 7200},0,0 {time + 90_000},0,0", "too_long"),
      ("x {time - 7200},0,0 {time - 7199},601,0", "too_soon"),
      ("x {time},0,0 {time + 1},601,0", "too_fast"),
    ] {
      expect ask("book {pass}") == "rejected {reason}\n"
    }
  })
}

test "a booking whose name was left out is rejected and logged" {
  with_server(() => {
    time = now() + 3600
    first = "{time},9000,1000"
    second = "{time + 10},9000,1100"
    since = checkpoint()
    expect send("ann", "book {first} {second}\n") == "rejected bad_name\n"
    expect send("ann", "book {first}\n") == "rejected bad_name\n"
    rejection = `warn: booking rejected name="` + first + `" reason="bad_name"`
    expect since.log_lines()
      == ["{rejection} start={time + 10} end={time + 10} points=1 peak=1100", rejection]
    expect send("ann", "list\n") == "passes 0\n"

    expect send("ann", "book 25544 {first}\n").starts_with("booked 1 upright 0 ")
    expect send("ann", "book 7,8 {time + 10},9000,1000\n").starts_with("booked 2 upright 0 ")
  })
}

test "a booking or a key that isn't UTF-8 is refused like any other bad one" {
  with_server(() => {
    time = now() + 60
    latin1_e: List<u8> = [0xe9]
    since = checkpoint()
    for (before, after, reply) in [
      ("book M", "t {time},0,0\n", "rejected bad_name\n"),
      ("book caf", " {time},0,0\n", "rejected bad_name\n"),
      ("book a {time},0,0", "\n", "rejected bad_point\n"),
      ("cancel 1 ", "\n", "unknown 1\n"),
    ] {
      answer = write_bytes("ann", concat([before, latin1_e, after]), 1s)
      expect answer.bytes().utf8_lossy() == reply and not answer.is_closed()
    }

    expect since.log_lines().count(line => line.contains("booking rejected")) == 3
  })
}

test "a bad name can't put control characters in the log" {
  with_server(() => {
    since = checkpoint()
    expect send("ann", "book a\u{1b}[2J\"\u{7f}\n") == "rejected bad_name\n"
    [line] = since.log_lines() else panic("one line is logged")
    expect line.bytes.all(byte => byte is ' '..='~') and line.ends_with(`reason="bad_name"`)
  })
}
