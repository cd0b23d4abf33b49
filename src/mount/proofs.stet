// What follows from the mount's claims, and a lemma that they need. None of this is ever run.
part of mount

// When the time of an accepted command comes, the dish is there.
pub proof fn obeys_each_command(mount: Mount, booking: Booking, index: Int) {
  require mount.schedule.bookings.has(booking), 0 <= index < booking.plan.commands.size
  require booking.plan.commands[index].time == mount.dish.time
  claim mount.dish == booking.plan.commands[index]

  plan.meets_each_command(booking.plan, index)
}

// Whatever a mount has accepted, it can be restored at the same speeds.
pub proof fn fits_its_own_snapshot(mount: Mount, snapshot: Snapshot, position: Int) {
  require snapshot.speeds == mount.schedule.speeds, snapshot.dish == mount.dish
  require snapshot.last_id == mount.last_id, 0 <= position < snapshot.passes.size
  require snapshot.passes == mount.schedule.bookings.map(booking => booking.saved())
  claim fits(snapshot, position)
}

// Proves that with no pass booked, the dish is parked as soon as its speeds allow and from then on,
// whatever the clock says each time that it's read.
pub fn parks_and_stays(edit mount: Mount, times: [Second]) {
  proved require mount.schedule.bookings.is_empty()
  claim mount.schedule.bookings.is_empty()
  claim if mount.park is some(park) {
    if is_within_limits(mount.schedule.speeds, old mount.dish, Waypoint {
      time: mount.dish.time,
      direction: park,
    }) or mount.dish.time >= old mount.dish.time + 18_000 {
      mount.dish.direction == park and mount.activity() == :parked
    }
  }

  spec first = mount
  for now in times {
    invariant mount.schedule.bookings.is_empty() and mount.park == first.park
    invariant mount.schedule.speeds == first.schedule.speeds
    invariant first.dish.time <= mount.dish.time and keeps_to_parking(first, mount.dish)

    spec before = mount.dish.time
    mount.advance(now)
    proof motion.heads_on(
      first.schedule.speeds,
      first.dish,
      first.park else first.dish.direction,
      before,
      mount.dish.time,
    )
  }
}

// A dish that's on course for the next pass can reach each later one by way of its end.
proof fn stays_on_course(schedule: Schedule, dish: Waypoint) {
  require schedule.bookings.size >= 1, is_on_course(dish, schedule.bookings[0])
  claim every booking in schedule.bookings { is_on_course(dish, booking) }

  next = schedule.bookings[0].plan
  stays_within_limits(next, dish.time, next.last().time)
  prove every i in 1..schedule.bookings.size { is_on_course(dish, schedule.bookings[i]) } by {
    shortcut(schedule.speeds, dish, next.last(), schedule.bookings[i].plan.first())
  }
}
