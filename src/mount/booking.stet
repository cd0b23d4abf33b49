// Booking and canceling. Each is decided first and made afterward, so that it can be saved between.
part of mount

const max_bookings = 1000

pub type Rejection = too_fast | too_soon | collides(id: Int) | full

// A pass that the mount can fit in, and its position in the schedule. It's good until the mount
// next changes, which leaves time to save it.
pub data Offer { booking: Booking, position: Size }

// Plans a pass, and finds its place. It's booked only by `accept`.
pub fn Mount.offer(self, name: Str, key: Str, track: Track) -> Offer fails Rejection {
  claim if succeeds {
    can_accept(self, result) and plan_pass(track, @schedule.speeds, @keyhole) == result.booking.plan
  }

  // It has the name and key that it was given.
  claim if succeeds {
    result.booking.name == name
      and result.booking.key == key
      and result.booking.skipped == track.points.size - result.booking.plan.commands.size
  }

  // A pass that can be planned is offered just when the mount has the time and the room for it.
  claim if plan_pass(track, @schedule.speeds, @keyhole) is some(wanted) {
    succeeds
      == (@schedule.bookings.size < 1000
        and @dish.time < track.first().time
        and is_within_limits(@schedule.speeds, @dish, track.first())
        and every other in @schedule.bookings { not collide(@schedule.speeds, other.plan, wanted) })
  }

  // The reason for a rejection is the first of these that's true.
  claim if @schedule.bookings.size >= 1000 {
    fails :full
  } else if track.first().time <= @dish.time
      or not is_within_limits(@schedule.speeds, @dish, track.first()) {
    fails :too_soon
  } else if plan_pass(track, @schedule.speeds, @keyhole) is not some(wanted) {
    fails :too_fast
  } else if first_in_the_way(@schedule, wanted) is some(other) {
    fails :collides(id) and id == other.id
  } else {
    succeeds
  }

  if @schedule.bookings.size >= max_bookings { fail Rejection.full }
  start = track.first()
  if start.time <= @dish.time or not @schedule.speeds.can_move(@dish, start) {
    fail Rejection.too_soon
  }

  planned = plan_pass(track, @schedule.speeds, @keyhole) else fail Rejection.too_fast
  position = @schedule.position_for(planned) catch collision {
    fail Rejection.collides(collision.id)
  }

  skipped = track.points.size - planned.commands.size
  id = @last_id.checked_add(1) else panic("there are fewer than 2^63 bookings")
  Offer { booking: Booking { id, name, key, plan: planned, skipped }, position }
}

// The booking has the next id, the dish can get to it, and it collides with nothing on either side.
pub spec fn can_accept(mount: Mount, offer: Offer) -> Bool {
  Offer { booking, position } = offer
  booking.id == mount.last_id + 1
    and booking.plan.speeds == mount.schedule.speeds
    and is_on_course(mount.dish, booking)
    and is_place_for(mount.schedule, position, booking.plan)
}

// Books a pass that was offered.
pub fn Mount.accept(edit self, offer: Offer) {
  proved require can_accept(self, offer)
  claim @dish == old @dish
  claim every other in old @schedule.bookings { @schedule.bookings.has(other) }

  // It adds just that pass, with the next id.
  claim @last_id == old @last_id + 1 and offer.booking.id == @last_id
  claim @schedule.bookings.has(offer.booking) and every other in @schedule.bookings {
    other == offer.booking or (old @schedule.bookings).has(other)
  }

  @schedule.insert(offer.position, offer.booking)
  @last_id = offer.booking.id
}

// A pass whose key has been given, and its position in the schedule. Like an offer, it's good until
// the mount next changes.
pub type Cancellation { pub readonly id: Int, pub readonly position: Size }

// Returns none if no pass has that id and key. The pass is removed only by `cancel`.
pub fn Mount.allow_cancel(self, id: Int, key: Str) -> Cancellation? {
  claim (result is not none)
    == any booking in @schedule.bookings { booking.id == id and booking.key == key }
  claim if result is some(allowed) {
    can_cancel(self, allowed)
      and allowed.id == id
      and @schedule.bookings[allowed.position].key == key
  }

  position = try @schedule.bookings.find_where(booking => {
    booking.id == id and sha256.constant_time_eq(booking.key, key)
  })

  Cancellation { id, position }
}

pub spec fn can_cancel(mount: Mount, allowed: Cancellation) -> Bool {
  mount.schedule.bookings.get(allowed.position)?.id == allowed.id
}

// Removes just that pass. If it's under way, the dish is free from wherever it has got to.
pub fn Mount.cancel(edit self, allowed: Cancellation) {
  proved require can_cancel(self, allowed)
  claim @schedule.bookings.size == old @schedule.bookings.size - 1
  claim @dish == old @dish and @last_id == old @last_id
  claim every booking in old @schedule.bookings {
    @schedule.bookings.has(booking) == (booking.id != allowed.id)
  }

  @schedule.remove(allowed.position)
}
