// Moving the dish as time passes.
part of mount

// The dish at a later time has headed for the park direction all along, if it was free to.
spec fn keeps_to_parking(before: Mount, dish: Waypoint) -> Bool {
  if before.park is some(park) and before.is_free_until(dish.time) {
    dish == before.schedule.speeds.head_for(before.dish, park, dish.time)
  }
}

// There's a park direction, and until `time` no pass needs the dish.
spec fn Mount.is_free_until(self, time: Int) -> Bool {
  park = @park else return false
  next = @schedule.bookings.first() else return true
  may_park_until(@schedule.speeds, @dish, park, next.plan.first(), time)
}

// Brings the mount up to `now`. If the clock was set back, the mount waits for it to catch up.
pub fn Mount.advance(edit self, now: Second) {
  claim terminates
  claim @dish.time == max(old @dish.time, now)
  claim @last_id == old @last_id
  claim every booking in old @schedule.bookings {
    booking.plan.last().time < now or @schedule.bookings.has(booking)
  }

  // No pass that's over is left to block a new one.
  claim every booking in @schedule.bookings { booking.plan.last().time >= now }
  claim if old @dish.time < now { keeps_to_parking(old self, @dish) }

  if now <= @dish.time { return }
  while @schedule.bookings.first() is some(next) and next.plan.last().time < now {
    // A dish that's free to park until `now` has no pass to finish.
    invariant if (old self).is_free_until(now) { self == old self }
    decreases @schedule.bookings.size

    @finish_next_pass()
  }

  if @schedule.bookings.is_empty() {
    @rest(now)
  } else {
    @park_before_next_pass(now)
    @follow_next_pass(now)
  }
}

// Leaves the dish at the end of the next pass, which is then no longer booked.
fn Mount.finish_next_pass(edit self) {
  require not @schedule.bookings.is_empty()

  next = @schedule.bookings[0].plan
  proof stays_within_limits(next, @dish.time, max(@dish.time, next.last().time))
  @dish = next.last()
  @schedule.remove(0)
}

// With no pass booked, the dish heads for the park direction, or else stays where it is.
fn Mount.rest(edit self, now: Second) {
  require @dish.time <= now
  proved require @schedule.bookings.is_empty()

  @dish = @schedule.speeds.head_for(@dish, @park else @dish.direction, now)
}

// Moves on to `now`, or to the last minute before the next pass if that's sooner. It does nothing
// without a park direction.
fn Mount.park_before_next_pass(edit self, now: Second) {
  require not @schedule.bookings.is_empty()

  park = @park else return
  start = @schedule.bookings[0].plan.first()
  @dish = parking.pass_the_time(@schedule.speeds, @dish, park, start, now)
  proof stays_on_course(@schedule, @dish)
}

// Moves on to `now`, by slewing to the next pass's start, waiting there and tracking it.
fn Mount.follow_next_pass(edit self, now: Second) {
  require not @schedule.bookings.is_empty()
  require @dish.time <= now <= @schedule.bookings[0].plan.last().time

  next = @schedule.bookings[0].plan
  proof stays_within_limits(next, @dish.time, now)
  @dish = @schedule.speeds.slew(@dish, next.waypoint_at(now), now)
  proof stays_on_course(@schedule, @dish)
}
