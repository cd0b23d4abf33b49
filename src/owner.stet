// The one task that holds the mount. It answers requests one at a time, so they never interleave.
import server/mailbox
import ./motion { Second, Speeds }
import ./mount { Mount }
import ./plan { Keyhole }
import ./protocol { Reply, Request }

pub shared port Requests = mailbox.Mailbox<Request, Reply>

// Answers requests until the task is canceled.
pub fn run(speeds: Speeds, keyhole: Keyhole) {
  var mount = Mount(speeds, keyhole, now())
  mailbox.serve(Requests, request => {
    mount.advance(now())
    answer(mount, request)
  })
}

fn now() -> Second {
  Second.of(Clock.now().seconds()) else panic("the clock isn't between the years 1970 and 9999")
}

fn answer(mount: Mount, request: Request) -> Reply {
  match request {
    :position => :position(mount.dish, mount.activity())
  }
}
