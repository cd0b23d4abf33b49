// The one task that holds the mount. It answers requests one at a time, so they never interleave.
part privacy

import codec
import logging
import server/mailbox
import ./motion { Second, Speeds, Waypoint }
import ./mount { Mount }
import ./plan { Keyhole, is_way_to_track }
import ./protocol { Reason, Reply, Request }
import ./schedule { Booking }
import ./track { Track }

pub shared port Requests = mailbox.Mailbox<Request, Reply>

// Answers requests until the task is canceled.
pub fn run(speeds: Speeds, keyhole: Keyhole) {
  var mount = Mount(speeds, keyhole, now())
  mailbox.serve(Requests, request => {
    mount.advance(now())
    answer(edit mount, request)
  })
}

fn now() -> Second {
  Second.of(Clock.now().seconds()) else panic("the clock isn't between the years 1970 and 9999")
}

fn answer(edit mount: Mount, request: Request) -> Reply {
  // A pass is dropped just when it's canceled with its own id and key.
  claim every booking in old mount.schedule.bookings {
    mount.schedule.bookings.has(booking) == (request != :cancel(booking.id, booking.key))
  }

  // A client is told `canceled` just when its id and key were right, and so its pass is gone.
  claim if request is :cancel(id, key) {
    is_right = any booking in old mount.schedule.bookings {
      booking.id == id and booking.key == key
    }

    result == if is_right { :canceled(id) } else { :unknown(id) }
  }

  claim if result is not :booked(_, _) {
    every booking in mount.schedule.bookings { (old mount.schedule.bookings).has(booking) }
  }

  // A client that's told `booked` has a pass with its name and key, which tracks its points.
  claim if result is :booked(pass, key) {
    request is :book(name, some(points)) and any booking in mount.schedule.bookings {
      protocol.summarize(booking) == pass
        and booking.id > old mount.last_id
        and booking.name == name
        and booking.key == key
        and is_way_to_track(points, mount.schedule.speeds, mount.keyhole, booking.plan.commands)
    }
  }

  // A bad name is never booked. Unless its name or its points are bad, a booking gets the mount's
  // own answer for those points.
  claim if request is :book(name, points) {
    match result {
      :booked(pass, _) => any Mount.offer(_, _, _, asked) returned booking {
        protocol.is_name(name) and points == asked.points and pass == protocol.summarize(booking)
      }
      :rejected(:bad_name) => not protocol.is_name(name)
      :rejected(:flawed(_)) => points is not some(readable) or not track.is_valid(readable)
      :rejected(:refused(reason)) => any Mount.offer(_, _, _, asked) failed rejection {
        points == asked.points and rejection == reason
      }
      else => false
    }
  }

  // Nobody can guess a key: each is 16 random bytes that were drawn for that request.
  claim if result is :booked(_, key) {
    any Random.bytes(size) returned bytes { size == 16 and key == codec.hex(bytes) }
  }

  match request {
    :book(name, points) => book(edit mount, name, points)
    :cancel(id, key) => cancel(edit mount, id, key)
    :list => :passes(mount.schedule.bookings.map(booking => protocol.summarize(booking)))
    :plan(id) => {
      found =
        mount.schedule.bookings.first_where(booking => booking.id == id) else return :unknown(id)
      :plan(id, found.plan.commands)
    }
    :position => :position(mount.dish, mount.activity())
  }
}

fn book(edit mount: Mount, name: Str, points: List<Waypoint>?) -> Reply {
  booking = try_to_book(edit mount, name, points) catch reason {
    logging.log(
      :warn,
      "booking rejected",
      [("name", "{name}"), ("reason", "{protocol.format_reason(reason)}")],
      pass_fields(points else []),
    )
    return :rejected(reason)
  }

  pass = protocol.summarize(booking)
  logging.log(
    :info,
    "flip decided",
    [("name", "{name}"), ("mode", "{pass.mode.name}")],
    [("id", pass.id), ("skipped", pass.skipped)] + pass_fields(points else []),
  )
  :booked(pass, booking.key)
}

fn try_to_book(edit mount: Mount, name: Str, points: List<Waypoint>?) -> Booking fails Reason {
  if not protocol.is_name(name) { fail Reason.bad_name }
  readable = points else fail Reason.flawed(:bad_point)
  track = Track(readable) catch flaw { fail Reason.flawed(flaw) }
  booking = mount.offer(name, codec.hex(Random.bytes(16)), track) catch rejection {
    fail Reason.refused(rejection)
  }

  mount.accept(booking)
  booking
}

fn cancel(edit mount: Mount, id: Int, key: Str) -> Reply {
  if not mount.cancel(id, key) { return :unknown(id) }
  logging.log(:info, "booking canceled", numbers: [("id", id)])
  :canceled(id)
}

// Returns what the log says about a pass, which is nothing if it has no points to go by.
fn pass_fields(points: [Waypoint]) -> List<(LogLine, Int)> {
  highest = points.max_by(point => point.direction.elevation) else return []
  [
    ("start", points[0].time),
    ("end", points[points.size - 1].time),
    ("points", points.size),
    ("peak", highest.direction.elevation),
  ]
}
