// Reading lines, clients that are slow to read, and the limits on connections.
import error
import tasks
import server/scenarios { close, wait, write_bytes }
import ../main {
  ask, book, book_a_b_and_c, book_longest_pass, connect, is_closed, now, send, send_without_reading,
  with_data, with_server,
}

with scenarios

test "a command may arrive in pieces, or with others" {
  with_server(() => {
    expect send("ann", "posi") == ""
    expect send("ann", "tion\nposition\nposition\n").count("position ") == 3
  })
}

test "extra spaces, leading zeros and a needless unwatch do no harm" {
  with_data(() => {
    time = book_a_b_and_c().time
    expect ask("unwatch") == "not_watching\n"
    expect ask("  plan \t 002  ") == "plan 2 {time + 600},27000,2000\n"
    _ = book(4, "d {time + 1800},00100,01000")
    expect ask("plan 4") == "plan 4 {time + 1800},100,1000\n"
    expect ask("plan 0") == "unknown 0\n"
  })
}

test "capitals, a sign or a missing word make a bad command" {
  with_data(() => {
    _ = book_a_b_and_c()
    reply = write_bytes("ann", each("LIST\n", "plan -1\n", "cancel 1\n"), 1s)
    expect reply.bytes() == "error bad_command\n" and reply.is_closed()
  })
}

test "a line that isn't a command closes the connection" {
  with_server(() => {
    reply = write_bytes("ann", each("POST / HTTP/1.1\r\n", "position 1\n", "\n") + "position\n", 1s)
    expect reply.bytes() == "error bad_command\n"
    expect reply.is_closed()
  })
}

test "nothing after a bad line is obeyed" {
  with_server(() => {
    _ = send("page", "POST / HTTP/1.1\r\n\r\nbook ISS {now() + 60},0,0\n")
    close("page")
    wait(3s)
    expect send("ann", "list\n") == "passes 0\n"
  })
}

test "nothing after a bad line is obeyed while its sender stays connected" {
  with_server(() => {
    send_without_reading("page", "POST / HTTP/1.1\r\nbook ISS {now() + 60},0,0\n")
    wait(3s)
    expect send("ann", "list\n") == "passes 0\n"
  })
}

test "a line that's too long closes the connection" {
  with_server(() => {
    reply = write_bytes("ann", "x".repeat(131_100), 1s)
    expect reply.bytes() == "error line_too_long\n"
    expect reply.is_closed()
  })
}

test "a line may be up to 128 KiB long, with its newline" {
  with_server(() => {
    expect send("ann", "list".pad_end(131_071) + "\n") == "passes 0\n"
    expect send("ann", "list".pad_end(131_072) + "\n") == "error line_too_long\n"
  })
}

test "a client that's slow to read loses no replies, and holds nobody up" {
  with_server(() => {
    plan = book_longest_pass(now() + 60)
    send_without_reading("slow", "plan 1\n".repeat(8))
    expect send("bob", "position\n").starts_with("position ")

    wait(10s)
    expect send("slow", "") == plan.repeat(8)
  })
}

test "the server stops reading from a client that sends without reading" {
  with_server(() => {
    _ = book_longest_pass(now() + 600)
    socket = connect()
    expect tasks.limit_waits(5s, () => socket.add("plan 1\n".repeat(100_000))) fails error.Error {
      cause: :timed_out,
      ..,
    }
  })
}

test "a slow client gets all its replies before the error for a bad line" {
  with_server(() => {
    plan = book_longest_pass(now() + 600)
    count = each(1..=4)
    send_without_reading("slow", "plan 1\n".repeat(count) + "oops\nlist\n")
    wait(1s)
    expect send("slow", "") == plan.repeat(count) + "error bad_command\n"
  })
}

test "a connection is closed after an hour with no traffic, and no sooner" {
  with_server(() => {
    for client in ["quiet", "busy"] { expect send(client, "list\n") == "passes 0\n" }
    expect send("watcher", "watch\n") == "watching\n"
    wait(1h - 5s)
    expect not is_closed("quiet")
    expect send("busy", "list\n") == "passes 0\n"

    wait(5s)
    expect is_closed("quiet")
    expect not is_closed("busy") and not is_closed("watcher")
  })
}

test "a connection is closed after a minute in which it takes none of its replies" {
  with_server(() => {
    plan = book_longest_pass(now() + 600)
    (pause, is_kept) = each((57s, true), (63s, false))
    send_without_reading("slow", "plan 1\n".repeat(8))
    wait(pause)
    rest = write_bytes("slow", "", 1s)
    expect rest.is_closed() == not is_kept
    expect (rest.bytes().utf8_lossy() == plan.repeat(8)) == is_kept
  })
}

test "256 clients are served at once, and the next waits for one to leave" {
  with_server(() => {
    for i in 0..256 { expect send("client {i}", "list\n") == "passes 0\n" }
    expect send("late", "list\n") == ""
    close("client 0")
    expect send("late", "") == "passes 0\n"
  })
}
