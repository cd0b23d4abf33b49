// The one task that holds the mount. It answers requests one at a time, so they never interleave.
part privacy

import codec
import io
import logging
import server/mailbox
import ./best_plan { is_way_to_track }
import ./motion { Second, Waypoint }
import ./mount { Mount }
import ./protocol { Reason, Reply, Request }
import ./schedule { Booking }
import ./stopping
import ./store { Store, Unsure }
import ./track { Track }

pub shared port Requests = mailbox.Mailbox<Request, Reply>

// A caller waits through a stop (see stopping.stet), so it has to be told when no answer is coming.
unique type OpenMailbox {} cleanup Requests.close()

// Answers requests until the task is canceled, or it can't tell whether a change was saved.
pub fn run(edit mount: Mount, edit store: Store?) fails Unsure {
  _open = OpenMailbox {}
  while mailbox.receive(Requests) is some((ticket, request)) {
    mount.advance(now())

    // A save that a stop cut short might not know how far it got.
    reply = stopping.let_finish(() => answer(edit mount, edit store, request))
    Requests.reply(ticket, reply)
  }
}

pub fn now() -> Second {
  Second.of(Clock.now().seconds()) else panic("the clock isn't between the years 1970 and 9999")
}

fn answer(edit mount: Mount, edit store: Store?, request: Request) -> Reply fails Unsure {
  // A pass is removed just when it's canceled with its own id and key, and that's saved.
  claim every booking in old mount.schedule.bookings {
    mount.schedule.bookings.has(booking)
      == (request != :cancel(booking.id, booking.key) or fails or result is :not_saved(_))
  }

  // A client is told `canceled` or `not_saved` just when its id and key were right.
  claim if succeeds and request is :cancel(id, key) {
    is_right = any booking in old mount.schedule.bookings {
      booking.id == id and booking.key == key
    }

    if is_right {
      result == :canceled(id) or result == :not_saved(id)
    } else {
      result == :unknown(id)
    }
  }

  claim if fails or result is not :booked(_, _) {
    mount.last_id == old mount.last_id
      and every booking in mount.schedule.bookings { (old mount.schedule.bookings).has(booking) }
  }

  // A client that's told `booked` has a pass with its name and key, which tracks its points.
  claim if succeeds and result is :booked(pass, key) {
    request is :book(name, some(points)) and any booking in mount.schedule.bookings {
      protocol.summarize(booking) == pass
        and booking.id > old mount.last_id
        and booking.name == name
        and booking.key == key
        and is_way_to_track(points, mount.schedule.speeds, mount.keyhole, booking.plan.commands)
    }
  }

  // A bad name is never booked. Unless its name or its points are bad, a booking gets the mount's
  // own answer for those points, or `not_saved` if the mount would have accepted it.
  claim if succeeds and request is :book(name, points) {
    match result {
      :booked(pass, _) => any Mount.offer(_, _, _, asked) returned offer {
        protocol.is_name(name)
          and points == asked.points
          and pass == protocol.summarize(offer.booking)
      }
      :rejected(:bad_name) => not protocol.is_name(name)
      :rejected(:flawed(_)) => points is not some(readable) or not track.is_valid(readable)
      :rejected(:refused(reason)) => any Mount.offer(_, _, _, asked) failed rejection {
        points == asked.points and rejection == reason
      }
      :rejected(:not_saved) => any Mount.offer(_, _, _, asked) returned _ {
        protocol.is_name(name) and points == asked.points
      }
      else => false
    }
  }

  // With a folder, a client is told `booked` or `canceled` only once that very change is saved.
  claim if succeeds and old store is not none and result is :booked(pass, key) {
    any Store.save_booking(_, _, saved) returned _ {
      protocol.summarize(saved.booking) == pass
        and saved.booking.key == key
        and mount.schedule.bookings.has(saved.booking)
    }
  }

  claim if succeeds and old store is not none and result is :canceled(id) {
    any Store.save_cancel(_, _, saved) returned _ { saved == id }
  }

  // Nothing but a failed save is a reason for `not_saved`, or for giving no answer.
  claim if fails or result is :rejected(:not_saved) | :not_saved(_) {
    old store is not none and (Store.save_booking failed or Store.save_cancel failed)
  }

  claim (store is none) == (old store is none)

  // Nobody can guess a key: each is 16 random bytes that were drawn for that request.
  claim if succeeds and result is :booked(_, key) {
    any Random.bytes(size) returned bytes { size == 16 and key == codec.hex(bytes) }
  }

  match request {
    :book(name, points) => book(edit mount, edit store, name, points)
    :cancel(id, key) => cancel(edit mount, edit store, id, key)
    :list => :passes(mount.schedule.bookings.map(booking => protocol.summarize(booking)))
    :plan(id) => {
      found =
        mount.schedule.bookings.first_where(booking => booking.id == id) else return :unknown(id)
      :plan(id, found.plan.commands)
    }
    :position => :position(mount.dish, mount.activity())
  }
}

fn book(edit mount: Mount, edit store: Store?, name: Str, points: List<Waypoint>?) -> Reply {
  booking = try_to_book(edit mount, edit store, name, points) catch Reason(reason) {
    logging.log(
      :warn,
      "booking rejected",
      [("name", "{name}"), ("reason", "{protocol.format_reason(reason)}")],
      pass_fields(points else []),
    )
    return :rejected(reason)
  }

  pass = protocol.summarize(booking)
  logging.log(
    :info,
    "flip decided",
    [("name", "{name}"), ("mode", "{pass.mode.name}")],
    [("id", pass.id), ("skipped", pass.skipped)] + pass_fields(points else []),
  )
  :booked(pass, booking.key)
}

fn try_to_book(edit mount: Mount, edit store: Store?, name: Str, points: List<Waypoint>?) -> Booking
    fails Reason | Unsure {
  if not protocol.is_name(name) { fail Reason.bad_name }
  readable = points else fail Reason.flawed(:bad_point)
  track = Track(readable) catch flaw { fail Reason.flawed(flaw) }
  offer = mount.offer(name, codec.hex(Random.bytes(16)), track) catch rejection {
    fail Reason.refused(rejection)
  }

  if edit store is some(opened) {
    opened.save_booking(mount, offer) catch io.Error(e) {
      logging.log(:error, "booking not saved", [("cause", "{e}")])
      fail Reason.not_saved
    }
  }

  mount.accept(offer)
  offer.booking
}

fn cancel(edit mount: Mount, edit store: Store?, id: Int, key: Str) -> Reply {
  allowed = mount.allow_cancel(id, key) else return :unknown(id)
  if edit store is some(opened) {
    opened.save_cancel(mount, id) catch io.Error(e) {
      logging.log(
        :error,
        "cancel rejected",
        [("reason", "not_saved"), ("cause", "{e}")],
        [("id", id)],
      )
      return :not_saved(id)
    }
  }

  mount.cancel(allowed)
  logging.log(:info, "booking canceled", numbers: [("id", id)])
  :canceled(id)
}

// Returns what the log says about a pass, which is nothing if it has no points to go by.
fn pass_fields(points: [Waypoint]) -> List<(LogLine, Int)> {
  highest = points.max_by(point => point.direction.elevation) else return []
  [
    ("start", points[0].time),
    ("end", points[points.size - 1].time),
    ("points", points.size),
    ("peak", highest.direction.elevation),
  ]
}
