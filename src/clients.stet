// Serves every connection in one loop. Each round answers at most one line from each client, so
// one that sends a great many doesn't hold up the others.
import conns { Conns }
import net
import streams
import tasks
import server/mailbox
import ./owner { Requests }
import ./protocol
import ./stopping

const limits = conns.Limits {
  max_unsent_bytes: 64 << 10,
  max_connections: 256,
  idle_timeout: 1h,
  write_timeout: 60s,
}

type Client {
  id: Int,
  socket: net.ConnId,
  lines: streams.LineReader = streams.LineReader.new_fail_fast(protocol.max_line_size),
  input: List<u8> = [],
  has_backlog: Bool = false,  // It may have sent lines that haven't been answered.
  has_finished_sending: Bool = false,
  is_watching: Bool = false,
  is_closing: Bool = false,
  held_reply: Text? = none,     // A reply that didn't fit behind those that it has yet to read.
  held_position: Text? = none,  // The latest position, if that didn't fit. It follows `held_reply`.
}

type Clients {
  connections: Conns<Int> = Conns<Int>.new(limits),
  by_id: Map<Int, Client> = Map(),
  last_id: Int = 0,
  last_streamed: Moment = Moment.epoch(),
}

// Serves until the task is canceled.
pub fn serve(listener: net.Conn) {
  var clients = Clients {}
  while not tasks.is_canceled() {
    clients.wait(listener)
    while clients.connections.next() is some(event) { clients.handle(event) }
    for _, edit client in clients.by_id { client.take_turn(edit clients.connections) }
    clients.stream_position()
  }

  clients.close_all()
}

fn Clients.wait(edit self, listener: net.Conn) {
  until_next_second = @last_streamed + 1s - Clock.now()
  is_busy = @by_id.any((_, client) => client.is_ready())
  timeout = if is_busy { 0s } else { min(until_next_second, 1s) }
  tasks.limit_waits(timeout, () => @connections.wait_and_accept([listener.id()]))
}

fn Clients.handle(edit self, take event: conns.Event<Int>) {
  match take event {
    :accepted(socket, _) => {
      @last_id += 1
      client = Client { id: @last_id, socket: socket.id() }
      if @connections.add(@last_id, socket) { @by_id[@last_id] = client }
    }
    :data(id, bytes) => {
      edit client = client_of(edit @by_id, id)
      client.input.extend(bytes)
      client.has_backlog = true
      @connections.pause(id, true)  // No more is read until these lines have been answered.
    }
    :read_closed(id) => {
      edit client = client_of(edit @by_id, id)
      client.has_finished_sending = true
      client.has_backlog = true
    }
    :writable(id) => client_of(edit @by_id, id).send_held(edit @connections)
    :closed(id, _) => _ = @by_id.swap_remove(id)
  }
}

fn client_of(by_id: Map<Int, Client>, id: Int) -> edit Client {
  by_id.get(id) else panic("a connection has a client until it closes")
}

// Sends the position to each watcher, once in each second. If the last one is still held, this one
// takes its place.
fn Clients.stream_position(edit self) {
  second = Clock.now().round_down(1s)
  if second == @last_streamed { return }
  @last_streamed = second

  // The owner only stops answering when the server is shutting down.
  position = mailbox.call(Requests, :position, is_read_only: true) catch _ { return }
  line = protocol.format(position)
  for _, edit client in @by_id {
    if not client.is_watching { continue }
    client.held_position = line
    client.send_held(edit @connections)
  }
}

// The last step of a stop, which gives the replies that are still waiting a moment to go out.
fn Clients.close_all(edit self) {
  for _, edit client in @by_id {
    client.close(edit @connections, "")
    stopping.make_room(client.socket)
  }

  tasks.uncanceled(stopping.time_for_replies, () => {
    while not @connections.is_empty() and not tasks.is_canceled() {
      @connections.wait()
      while @connections.next() is not none {}
    }
  })
}

// Its next line waits for whatever is held, so that no later reply can overtake that.
fn Client.is_ready(self) -> Bool {
  @has_backlog and @held_reply is none and @held_position is none and not @is_closing
}

fn Client.take_turn(edit self, edit connections: Conns<Int>) {
  if not @is_ready() { return }

  // A last line without its newline is dropped, since it may be a command that was cut short.
  has_line = @lines.next_from_buffer(edit @input, ended: false) catch _ {
    return @close(edit connections, "error line_too_long\n")
  }

  if not has_line {
    @has_backlog = false
    connections.pause(@id, false)
    if @has_finished_sending and not @is_watching { @close(edit connections, "") }
    return
  }

  // The client may be speaking another protocol, as a web page that posts to this port would.
  command =
    protocol.parse(@lines.line()) else return @close(edit connections, "error bad_command\n")
  match take command {
    :ask(request) => {
      // A stop waits for the reply, since the owner finishes a change that it has begun. The
      // call fails if the owner has stopped.
      reply = stopping.let_finish(() => mailbox.call(Requests, request)) catch _ {
        return @close(edit connections, "")
      }

      @send(edit connections, protocol.format(reply))
    }
    :watch => {
      @is_watching = true
      @send(edit connections, "watching\n")
    }
    :unwatch => {
      @is_watching = false
      @send(edit connections, "not_watching\n")
    }
  }
}

fn Client.send(edit self, edit connections: Conns<Int>, take reply: Text) {
  if connections.send(@id, reply) is :full { @held_reply = reply }
}

fn Client.send_held(edit self, edit connections: Conns<Int>) {
  if @held_reply.take() is some(reply) { @send(edit connections, reply) }
  if @held_reply is none
      and @held_position is some(line)
      and connections.send(@id, line) is not :full {
    @held_position = none
  }
}

// Closes the connection once its replies and `last_words` have gone out, and answers it no more.
fn Client.close(edit self, edit connections: Conns<Int>, last_words: Str) {
  rest = (@held_reply.take() else "") + last_words
  connections.set_max_unsent(@id, connections.unsent_bytes(@id) + rest.size)
  _ = connections.send(@id, rest)
  connections.pause(@id, false)
  connections.close(@id)
  @is_closing = true
}
