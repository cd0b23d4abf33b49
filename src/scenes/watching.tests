// The positions that a watcher is sent, and their place among its replies.
import random
import server/scenarios { close, wait, write_bytes }
import ../main {
  book_line, book_longest_pass, connect, now, send, send_without_reading, wait_until, wait_until_ms,
  with_server,
}
import ../samples { at }

with scenarios

fn waiting_positions(first: Int, last: Int) -> Text {
  List.filled_by(last + 1 - first, i => "position {first + i},0,0 waiting 1\n").join("")
}

test "watchers see each second of a trip over the top, until they unwatch" {
  with_server(() => {
    time = now() + 60
    _ = send("ann", book_line([at(time, 100, 8000), at(time + 4, 18_100, 8000)]))
    wait_until(time - 2)
    for watcher in ["ann", "bob"] { expect send(watcher, "watch\n") == "watching\n" }

    wait_until(time + 5)
    expected: List<Text> = [
      "position {time - 1},100,8000 waiting 1",
      "position {time},100,8000 tracking 1",
      "position {time + 1},100,8500 tracking 1",
      "position {time + 2},100,9000 tracking 1",
      "position {time + 3},100,9500 tracking 1",
      "position {time + 4},100,10000 tracking 1",
      "position {time + 5},100,10000 idle",
    ]
    for watcher in ["ann", "bob"] { expect send(watcher, "") == expected.join("\n") + "\n" }

    expect send("ann", "unwatch\n") == "not_watching\n"
    close("bob")
    wait(5s)
    expect send("ann", "") == ""
  })
}

test "a watcher gets the position that comes due while long replies are on their way" {
  with_server(() => {
    plan = book_longest_pass(now() + 600)
    time = now() + 2
    wait_until(time)
    expect send("bob", "watch\n") == "watching\n"

    // The replies take a tenth of a second to cross, in which a new second begins.
    wait_until_ms(time * 1000 + 950)
    send_without_reading("bob", "plan 1\n".repeat(3))
    wait_until(time + 1)
    expect send("bob", "") == plan.repeat(3) + waiting_positions(time + 1, time + 1)
  })
}

test "a watcher that reads within a second gets every position, whatever else it asks" {
  var rng = random.new(each(1..=3))
  with_server(() => {
    start = now() + 600
    exchanges: List<(Text, Text)> = [
      ("plan 1\n", book_longest_pass(start)),
      ("plan 2\n", "unknown 2\n"),
      ("list\n", "passes 1\npass 1 ISS {start} {start + 3599} upright 0\n"),
      ("watch\n", "watching\n"),
    ]

    time = now() + 2
    wait_until(time)
    var received = send("bob", "watch\n"), replies = "watching\n"
    for _ in 0..40 {
      var lines = ""
      for _ in 0..rng.below(12) {
        (line, reply) = exchanges[rng.below(exchanges.size)]
        lines += line
        replies += reply
      }

      received += write_bytes("bob", lines, 0s).bytes().utf8_lossy()
      wait(Duration.from_ms(rng.below(800)))
      received += send("bob", "")
    }

    end = now() + 1
    wait_until(end)
    all_lines = (received + send("bob", "")).lines().map(line => "{line}\n")
    expect all_lines.filter(line => not line.starts_with("position ")).join("") == replies
    expect all_lines.filter(line => line.starts_with("position ")).join("")
      == waiting_positions(time + 1, end)
  })
}

test "a watcher that falls behind misses positions, but no replies, and then catches up" {
  with_server(() => {
    plan = book_longest_pass(now() + 600)
    time = now() + 2
    wait_until(time)
    expect send("bob", "watch\n") == "watching\n"
    send_without_reading("slow", "watch\n" + "plan 1\nplan 2\n".repeat(8))

    wait_until(time + 10)

    // The third plan was held back, and the latest position behind it.
    pair = "{plan}unknown 2\n"
    latest = waiting_positions(time + 10, time + 10)
    expect send("slow", "") == "watching\n{pair.repeat(2)}{plan}{latest}unknown 2\n{pair.repeat(5)}"
    expect send("bob", "") == waiting_positions(time + 1, time + 10)

    wait_until(time + 12)
    expect send("slow", "") == waiting_positions(time + 11, time + 12)
  })
}

test "a watcher whose buffer fills with positions misses some, and stays connected" {
  with_server(() => {
    start = now() + 600
    plan = book_longest_pass(start)
    time = now() + 2
    wait_until(time)

    // These replies leave room for just a few positions.
    send_without_reading("slow", "watch\nplan 1\nplan 1\n" + "plan 2\n".repeat(350))
    replies = "watching\n" + plan.repeat(2) + "unknown 2\n".repeat(350)
    wait_until(time + 20)
    positions = copy send("slow", "").strip_prefix(replies) else panic("a reply is missing")
    count = positions.count("\n") - 1
    expect 0 < count < 19
    expect positions
      == waiting_positions(time + 1, time + count) + waiting_positions(time + 20, time + 20)

    wait_until(time + 22)
    expect send("slow", "") == waiting_positions(time + 21, time + 22)
  })
}

test "no position follows not_watching, even one that was held back" {
  with_server(() => {
    _ = book_longest_pass(now() + 600)

    // With some of these, there's room left for `not_watching` but not for another position.
    socket = connect()
    socket.add("watch\nplan 1\nplan 1\n" + "plan 2\n".repeat(each(350..354)))
    wait(20s)
    socket.add("unwatch\n")
    Net.shutdown(socket)
    wait(2s)

    var received = List<u8>()
    while socket.next() is some(bytes) { received.extend(bytes) }
    expect received.ends_with(" waiting 1\nnot_watching\n")
  })
}
