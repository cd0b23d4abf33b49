// How the server stops. A stop mustn't keep a change without telling its client, so:
//
// 1. A SIGTERM or SIGINT cancels every task, and `main` gives them `time_limit` to end.
// 2. The owner finishes the request that it has taken, and the clients' loop waits for that reply.
//    A start that's being saved is finished too. Each of the three runs in `let_finish`.
// 3. The owner takes no more requests, and its `OpenMailbox` closes the mailbox. Otherwise the loop
//    would wait in step 2 for the reply to a request that the owner never took.
// 4. The loop's `close_all` closes each connection behind the replies that it's owed. It calls
//    `make_room` so that the system can take those, and waits up to `time_for_replies`.
//
// Steps 2 and 4 come one after the other, so a save has whatever time the replies don't need.
import net
import sockets { Sockets }

// After this, the signal kills the server. Raising it wouldn't give a save any longer, since
// `as_cleanup` has its own limit of five seconds from the cancel.
pub const time_limit = 5s

// A connection that still has replies to hand to the system after this is reset.
pub const time_for_replies = 1s

// README.md promises a save this long.
expect time_limit - time_for_replies == 4s

// More than a client can be owed, which is its buffer in clients.stet and one reply that's held.
const room_for_replies = 1 << 20

// Linux may grant little more than this, so asking could shrink a buffer that has grown past it.
const granted_buffer_size = 400_000

// Runs work that a stop mustn't cut short.
pub fn let_finish<R: Any, E>(work: fn() -> R fails E) -> R fails E { as_cleanup(work) }

// Has the system take all that's waiting for a client, however slowly it reads. The system goes on
// delivering that after the server has exited. If it refuses, the client has to read in time.
pub fn make_room(socket: net.ConnId) {
  _ = Sockets.set_option(socket, :unsent_limit, :number(room_for_replies))
  if Sockets.get_option(socket, :send_buffer) is :ok(:number(size)) and size < granted_buffer_size {
    _ = Sockets.set_option(socket, :send_buffer, :number(room_for_replies))
  }
}
