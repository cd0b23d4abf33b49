// The simulated mount: its dish, and the passes that it has promised to track. This file has the
// rules that always hold of it, and each part has one of its jobs.
part mount/booking, mount/moving, mount/reporting, mount/restoring, mount/proofs

import sha256
import ./best_plan { Keyhole }
import ./direction { Direction }
import ./motion { Second, Speeds, Waypoint, is_within_limits, shortcut }
import ./parking { may_park_until }
import ./plan { stays_within_limits }
import ./planner { plan_pass }
import ./schedule {
  Booking, SavedPass, Schedule, collide, first_in_the_way, is_place_for, leaves_time_for,
}
import ./track { Track }

pub type LastId = Int where it >= 0

pub type Mount {
  pub readonly dish: Waypoint,
  pub readonly schedule: Schedule,
  pub readonly keyhole: Keyhole,
  pub readonly park: Direction?,
  pub readonly last_id: Int = 0,
}
  // The dish is on the pass that's under way, and can be at the start of each other one in time.
  claim every booking in @schedule.bookings { is_on_course(@dish, booking) }

  // No two passes share an id.
  claim @last_id >= 0 and every booking in @schedule.bookings { 1 <= booking.id <= @last_id }
  claim every j in 0..@schedule.bookings.size {
    every i in 0..j { @schedule.bookings[i].id != @schedule.bookings[j].id }
  }

  // An id is never used again, and a pass never changes: each one is either just as it was, or has
  // a higher id than any that has been given out.
  claim every method {
    @last_id >= old @last_id and every booking in @schedule.bookings {
      (old @schedule.bookings).has(booking) or booking.id > old @last_id
    }
  }

  // Nothing changes the operator's options, or moves the dish faster than they allow.
  claim every method {
    @schedule.speeds == old @schedule.speeds
      and @keyhole == old @keyhole
      and @park == old @park
      and is_within_limits(@schedule.speeds, old @dish, @dish)
  }

spec fn is_on_course(dish: Waypoint, booking: Booking) -> Bool {
  is_within_limits(booking.plan.speeds, dish, booking.plan.waypoint_at(dish.time))
}

// The dish starts out looking north, at the horizon.
pub fn Mount.new(speeds: Speeds, keyhole: Keyhole, park: Direction?, now: Second) -> Mount {
  dish = Waypoint { time: now, direction: Direction { azimuth: 0, elevation: 0 } }
  Mount { dish, schedule: Schedule(speeds), keyhole, park }
}
