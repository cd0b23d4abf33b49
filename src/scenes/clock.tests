// A clock that jumps ahead, or is set back.
import server/scenarios { kill, move_clock, wait }
import ../main {
  ask, book, book_a_b_and_c, book_line, now, send, start_server, wait_until, with_data, with_server,
}
import ../samples { at }

with scenarios

test "positions keep coming if the clock is set back, and the dish waits for it" {
  with_server(() => {
    time = now() + 2
    wait_until(time)
    expect send("ann", "watch\n") == "watching\n"
    move_clock(-1h)
    wait(3s)
    expect send("ann", "") == "position {time},0,0 idle\n".repeat(3)
  })
}

test "if the clock jumps ahead, the passes that it jumps over are done" {
  with_server(() => {
    time = now() + 60
    _ = send("ann", book_line([at(time, 1000, 0), at(time + 10, 2000, 0)]))
    _ = send("ann", book_line([at(time + 20, 2000, 0), at(time + 30, 3000, 500)]))
    _ = send("ann", book_line([at(time + 100, 12_000, 500)]))
    wait_until(time - 10)
    move_clock(42s)
    expect send("bob", "position\nlist\n")
      == "position {time + 32},4200,500 slewing 3\n"
        + "passes 1\npass 3 ISS {time + 100} {time + 100} upright 0\n"
  })
}

test "a restart cures a clock that had jumped ahead, and keeps what was booked" {
  with_data(() => {
    time = now() + 3600
    move_clock(24h)
    _ = book(1, "late {time + 86_400},0,1000")
    move_clock(-24h)
    kill()
    start_server()
    wait_until(time - 3000)
    expect ask("position") == "position {time - 3000},0,1000 waiting 1\n"
    expect ask("list") == "passes 1\npass 1 late {time + 86_400} {time + 86_400} upright 0\n"
    _ = book(2, "a {time},0,1000", "upright 0")
  })
}

test "a restart brings back the passes that the clock jumped over, unless a change was saved" {
  with_data(() => {
    passes = book_a_b_and_c()
    move_clock(3900s)
    expect ask("list") == passes.list_of([2, 3])
    move_clock(-3900s)
    expect ask("list") == passes.list_of([2, 3])
    expect ask("book x {passes.time - 600},0,1000") == "rejected too_soon\n"

    is_canceled = each(false, true)
    if is_canceled { expect ask("cancel 3 {passes.keys[2]}") == "canceled 3\n" }
    kill()
    start_server()
    expect ask("list") == if is_canceled { passes.list_of([2]) } else { passes.list_of([1, 2, 3]) }
  })
}
