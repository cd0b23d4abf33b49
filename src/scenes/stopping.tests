// Stopping at a signal: the save that is under way, and the replies that are owed.
import tasks
import unix
import server/scenarios { checkpoint, close, kill, power_loss, send_sigterm, set_disk_fault, wait }
import ../main {
  ThreePasses, ask, book_a_b_and_c, book_longest_pass, connect, ids_after, is_closed, last_word,
  now, send, send_without_reading, start_process, start_server, with_data, with_server,
}

with scenarios

fn read_to_end(connection: Str) -> Text {
  reply = scenarios.write_bytes_until(connection, "", 10s, _ => false)
  expect reply.is_closed()
  close(connection)
  reply.bytes().utf8_lossy()
}

// Stops the server 100 ms into a save, and starts it again. Returns all that the client was sent.
fn stop_while_saving(line: Str, signal: unix.SignalKind) -> Text {
  kill()
  server = start_process()
  set_disk_fault(:slow(200ms))
  send_without_reading("ann", "{line}\n")
  wait(100ms)
  server.signal(signal)
  received = read_to_end("ann")
  expect server.wait_for_exit(5s) == 0
  set_disk_fault(:ok)
  start_server()
  received
}

type Errand = book | cancel | list

// A booking takes four syncs, and README.md gives a stop's save four seconds.
type Milliseconds = Int where 0 <= it <= 900

// Client `i` owns pass `i + 1`, and no two bookings collide.
fn ThreePasses.lines_for(self, i: Int, errands: [Errand]) -> Text {
  var lines = ""
  for turn, errand in errands {
    lines += match errand {
      :book => "book new {@time + 1800 + 600 * (3 * turn + i)},0,1000\n"
      :cancel => "cancel {i + 1} {@keys[i]}\n"
      :list => "list\n"
    }
  }

  lines
}

test "a shutdown closes idle connections, and doesn't wait for them" {
  with_server(() => {
    expect send("ann", "position\n") != ""
    since = checkpoint()
    send_sigterm()
    expect since.exit_codes() == [0]
    expect checkpoint().at - since.at < 2000
    expect is_closed("ann")
  })
}

test "a shutdown still sends the reply that a slow client was waiting for" {
  with_server(() => {
    plan = book_longest_pass(now() + 600)

    // One reply fills the socket, one waits in the buffer, and the third is held back.
    send_without_reading("slow", "plan 1\n".repeat(3))
    wait(5s)
    (_, received) = tasks.all(
      () => send_sigterm(),
      () => {
        wait(300ms)
        send("slow", "")
      },
    )

    expect received == plan.repeat(3)
  })
}

test "a shutdown lets a save that's under way finish, and exits with 0" {
  with_data(() => {
    time = now() + 3600
    since = checkpoint()
    set_disk_fault(:slow(500ms))
    send_without_reading("ann", "book a {time},0,1000\n")
    wait(each(200ms, 700ms, 1200ms, 1700ms))
    send_sigterm()
    expect since.exit_codes() == [0]
    set_disk_fault(:ok)
    power_loss()
    start_server()
    expect ask("list") == "passes 1\npass 1 a {time} {time} upright 0\n"
  })
}

test "a booking that's being saved at a stop gets its key" {
  with_data(() => {
    reply = stop_while_saving(book_a_b_and_c().book_d, :term)
    expect reply.starts_with("booked 4 upright 0 ") and reply.lines().size == 1
    expect ask("cancel 4 {last_word(reply)}") == "canceled 4\n"
  })
}

test "a cancel that's being saved at a stop gets its reply" {
  with_data(() => {
    passes = book_a_b_and_c()
    expect stop_while_saving("cancel 1 {passes.keys[0]}", :int) == "canceled 1\n"
    expect ask("list") == passes.list_of([2, 3])
  })
}

test "a stop keeps just what a busy client was told, and doesn't wait for one that won't read" {
  with_data(() => {
    time = book_a_b_and_c().time
    kill()
    server = start_process()
    send_without_reading("deaf", "list\n".repeat(2000))
    wait(1s)

    set_disk_fault(:slow(10ms))
    busy = connect()
    busy.add(List.filled_by(500, i => "book busy {time + 1800 + 600 * i},0,1000\n").join(""))
    var received = List<u8>()
    while received.count(byte => byte == '\n') < 10 {
      received.extend(busy.next() else panic("the server closed the connection"))
    }

    since = checkpoint()
    server.signal(:term)
    while busy.next() is some(bytes) { received.extend(bytes) }
    expect server.wait_for_exit(5s) == 0 and checkpoint().at - since.at < 5000
    told = ids_after("booked", received.utf8_lossy())
    expect 10 <= told.size < 500

    set_disk_fault(:ok)
    start_server()
    expect ids_after("pass", ask("list")) == [1, 2, 3] + told
  })
}

test "whenever a stop comes, what's kept is just what the clients were told" (
  errands: [[Errand; 3]; 3],
  sync_time: Milliseconds,
  delay: Milliseconds,
  is_interrupt: Bool,
) {
  with_data(() => {
    passes = book_a_b_and_c()
    kill()
    server = start_process()
    sockets = List.filled_by(3, _ => connect())
    wait(100ms)
    set_disk_fault(:slow(Duration.from_ms(sync_time)), optional: true)
    for i, socket in sockets { socket.add(passes.lines_for(i, errands[i])) }
    wait(Duration.from_ms(delay))
    server.signal(if is_interrupt { :int } else { :term })

    var told = ""
    for socket in sockets {
      while socket.next() is some(bytes) { told += bytes.utf8_lossy() }
    }

    expect server.wait_for_exit(5s) == 0
    set_disk_fault(:ok)
    power_loss()
    start_server()
    canceled = ids_after("canceled", told)
    expect ids_after("pass", ask("list")).sorted()
      == ([1, 2, 3] + ids_after("booked", told)).filter(id => not canceled.has(id)).sorted()
  })
}
