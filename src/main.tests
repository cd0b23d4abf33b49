// These tests run the real main on a simulated network and clock.
import tasks
import server/scenarios { checkpoint, send_sigterm, write_bytes, write_bytes_until }

fn with_server(options: [Str] = [], scenario: fn()) {
  var settings: List<Str> = ["--listen", "127.0.0.1:8090"]
  settings.extend(options)
  scenarios.run(main, settings: settings, scenario)
}

// Sends text on the named connection, which stays open, and returns what arrives within a second.
fn send(connection: Str, text: Str) -> Text {
  write_bytes(connection, text, 1s).bytes().utf8_lossy()
}

fn now() -> Int { checkpoint().at / 1000 }

test "the dish starts out looking north" with scenarios {
  with_server(() => {
    time = now()
    expect send("ann", "position\r\n") == "position {time},0,0 idle\n"
  })
}

test "a command may arrive in pieces, or with others" with scenarios {
  with_server(() => {
    expect send("ann", "posi") == ""
    expect send("ann", "tion\nposition\nposition\n").count("position ") == 3
  })
}

test "a line that isn't a command closes the connection" with scenarios {
  with_server(() => {
    reply = write_bytes("ann", each("POST / HTTP/1.1\r\n", "position 1\n", "\n") + "position\n", 1s)
    expect reply.bytes() == "error bad_command\n"
    expect reply.is_closed()
  })
}

test "a line that's too long closes the connection" with scenarios {
  with_server(() => {
    reply = write_bytes("ann", "x".repeat(131_100), 1s)
    expect reply.bytes() == "error line_too_long\n"
    expect reply.is_closed()
  })
}

test "a shutdown closes idle connections, and doesn't wait for them" with scenarios {
  with_server(() => {
    expect send("ann", "position\n") != ""
    since = checkpoint()
    send_sigterm()
    expect since.exit_codes() == [0]
    expect checkpoint().at - since.at < 2000
    expect write_bytes("ann", "", 1s).is_closed()
  })
}
