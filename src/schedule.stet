// The accepted passes, in the order that they'll be tracked.
import bytes { Bytes }
import ./motion { Second, Speeds, Waypoint, is_within_limits }
import ./plan { Plan }

// `key` is the secret that cancels it, and `skipped` is how many points its plan leaves out.
pub data Booking { id: Int, name: Text, key: Text, plan: Plan, skipped: Int }

// All of a booking but the speeds, which a restart may change.
pub data SavedPass {
  id: Int,
  name: Text,
  key: Text,
  commands: List<Waypoint>,
  is_flipped: Bool,
  skipped: Int,
}

pub SavedPass is Bytes

pub fn Booking.saved(self) -> SavedPass {
  SavedPass {
    id: @id,
    name: @name,
    key: @key,
    commands: @plan.commands,
    is_flipped: @plan.is_flipped,
    skipped: @skipped,
  }
}

// Returns none if the plan can't be followed at these speeds.
pub fn SavedPass.restore(self, speeds: Speeds) -> Booking? {
  claim if result is some(booking) {
    booking.id == @id
      and booking.name == @name
      and booking.key == @key
      and booking.plan.commands == @commands
      and booking.plan.is_flipped == @is_flipped
      and booking.skipped == @skipped
  }

  restored = try Plan.restore(speeds, @commands, @is_flipped)
  Booking { id: @id, name: @name, key: @key, plan: restored, skipped: @skipped }
}

pub type Schedule { pub readonly speeds: Speeds, pub readonly bookings: List<Booking> = [] }
  claim every booking in @bookings { booking.plan.speeds == @speeds }

  // Each pass ends in time for the mount to slew to the start of every later one.
  claim every j in 0..@bookings.size {
    every i in 0..j {
      leaves_time_for(@speeds, @bookings[i].plan, @bookings[j].plan)
    }
  }

pub spec fn leaves_time_for(speeds: Speeds, earlier: Plan, later: Plan) -> Bool {
  earlier.last().time < later.first().time
    and is_within_limits(speeds, earlier.last(), later.first())
}

pub spec fn collide(speeds: Speeds, a: Plan, b: Plan) -> Bool {
  not leaves_time_for(speeds, a, b) and not leaves_time_for(speeds, b, a)
}

// Returns the earliest pass that `plan` collides with.
pub spec fn first_in_the_way(schedule: Schedule, plan: Plan) -> Booking? {
  schedule.bookings.first_where(other => collide(schedule.speeds, other.plan, plan))
}

// Said without the slew: the dish is never promised to two passes in the same second.
pub proof fn no_second_is_booked_twice(schedule: Schedule, i: Int, j: Int, time: Second) {
  require 0 <= i < j < schedule.bookings.size
  claim not (schedule.bookings[i].covers(time) and schedule.bookings[j].covers(time))
}

pub fn Booking.covers(self, time: Second) -> Bool {
  @plan.first().time <= time <= @plan.last().time
}

pub fn Schedule.new(speeds: Speeds) -> Schedule { Schedule { speeds } }

pub data Collision { id: Int }

// The passes before `position` leave time for the plan, and it leaves time for the rest.
pub spec fn is_place_for(schedule: Schedule, position: Int, plan: Plan) -> Bool {
  Schedule { speeds, bookings } = schedule
  0 <= position <= bookings.size
    and (every k in 0..position { leaves_time_for(speeds, bookings[k].plan, plan) })
    and every k in position..bookings.size { leaves_time_for(speeds, plan, bookings[k].plan) }
}

// Returns how many passes would come before this one. Fails with the earliest that's in the way.
pub fn Schedule.position_for(self, plan: Plan) -> Size fails Collision {
  claim fails == any other in @bookings { collide(@speeds, other.plan, plan) }
  claim if fails Collision { id } { id == first_in_the_way(self, plan)?.id }
  claim if succeeds { is_place_for(self, result, plan) }

  var position = 0
  for i, other in @bookings {
    // The passes seen so far divide at `position`: those before the new one, and those after.
    invariant 0 <= position <= i

    // Those before it leave time for it.
    invariant every k in 0..position { leaves_time_for(@speeds, @bookings[k].plan, plan) }

    // It leaves time for those after it.
    invariant every k in position..i { leaves_time_for(@speeds, plan, @bookings[k].plan) }

    if fits_before(@speeds, other.plan, plan) {
      position = i + 1
    } else if not fits_before(@speeds, plan, other.plan) {
      fail Collision { id: other.id }
    }
  }

  position
}

// Adds a pass at the position that `position_for` gave it.
pub fn Schedule.insert(edit self, position: Size, take booking: Booking) {
  require booking.plan.speeds == @speeds, position <= @bookings.size
  proved require is_place_for(self, position, booking.plan)
  claim @bookings.has(old booking)
  claim every other in old @bookings { @bookings.has(other) }
  claim every other in @bookings { other == old booking or (old @bookings).has(other) }

  @bookings.insert(position, booking)
}

// Adds a pass after all the others, or returns false if one of them leaves no time for it.
pub fn Schedule.append(edit self, take booking: Booking) -> Bool {
  require booking.plan.speeds == @speeds
  claim result
    == every other in old @bookings { leaves_time_for(@speeds, other.plan, (old booking).plan) }

  claim @bookings == if result { old @bookings + [old booking] } else { old @bookings }

  if not @bookings.all(other => fits_before(@speeds, other.plan, booking.plan)) { return false }
  @bookings.push(booking)
  true
}

fn fits_before(speeds: Speeds, earlier: Plan, later: Plan) -> Bool {
  claim result == leaves_time_for(speeds, earlier, later)

  earlier.last().time < later.first().time and speeds.can_move(earlier.last(), later.first())
}

pub fn Schedule.remove(edit self, position: Size) {
  require position < @bookings.size
  claim @bookings == (old @bookings)[..position] + (old @bookings)[position + 1..]

  _ = @bookings.remove(position)
}
