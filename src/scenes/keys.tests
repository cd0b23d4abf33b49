// Canceling a pass, and keeping its key secret.
import codec
import server/scenarios { checkpoint, close, move_clock }
import ../main { book_line, last_word, now, send, wait_until, with_server }
import ../samples { at }

with scenarios

// Ann books a pass, and Bob sends each kind of command before, during and after it. Returns her
// key, and all that he was sent and that was logged.
fn watch_anns_pass(time: Int) -> (Text, Text) {
  wait_until(time - 10)
  since = checkpoint()
  key = last_word(send("ann", book_line([at(time, 0, 0), at(time + 5, 1000, 1000)])))
  var seen = send("bob", "watch\n")
  for moment in [time - 5, time + 2, time + 8] {
    wait_until(moment)
    seen += send("bob", "list\nplan 1\nposition\ncancel 1 {"0".repeat(32)}\ncancel 1 f\n")
    seen += send("bob", book_line([at(time + 4, 0, 0)]))
  }

  for client in ["ann", "bob"] { close(client) }
  (key, seen + since.log_lines().join("\n"))
}

test "only a booking's own key cancels it, and the key isn't logged" {
  with_server(() => {
    points = [at(now() + 60, 0, 0)]
    since = checkpoint()
    key = last_word(send("ann", book_line(points)))
    other_key = last_word(send("bob", book_line([at(now() + 600, 0, 0)])))
    expect send("bob", "cancel 1 {other_key}\n") == "unknown 1\n"
    expect send("bob", book_line(points)) == "rejected collides 1\n"
    expect send("ann again", "cancel 1 {key}\ncancel 1 {key}\n") == "canceled 1\nunknown 1\n"
    expect send("bob", book_line(points)).starts_with("booked 3 ")
    expect not since.was_logged(key)
    expect since.log_lines().count(line => line == "info: booking canceled id=1") == 1
  })
}

test "a key is 32 hex digits, and each of them varies" {
  with_server(() => {
    time = now() + 600
    keys = List.filled_by(20, i => last_word(send("ann", book_line([at(time + i, 0, 0)]))))
    expect keys.all(key => codec.from_hex(key)?.size == 16)
    expect Set.of(keys).size == 20
    for digit in 0..32 { expect Set.of(keys.map(key => key[digit])).size > 5 }
  })
}

test "part of a key doesn't cancel a pass, and nor does more than the key" {
  with_server(() => {
    key = last_word(send("ann", book_line([at(now() + 60, 0, 0)])))
    for guess in [key.first_bytes(31), key.last_bytes(31), "{key}0", "{key.first_bytes(31)}x"] {
      expect send("bob", "cancel 1 {guess}\n") == "unknown 1\n"
    }

    expect send("ann", "cancel 1 {key}\n") == "canceled 1\n"
  })
}

test "nothing that another client sees, or that's logged, depends on a key" {
  with_server(() => {
    time = now() + 60
    (key, seen) = watch_anns_pass(time)
    expect seen.contains("tracking 1") and seen.contains("rejected collides 1")

    // The same minute again, on a new server that draws another key.
    move_clock(-60s)
    scenarios.start([])
    (other_key, seen_again) = watch_anns_pass(time)
    expect other_key != key and seen_again == seen
  })
}
