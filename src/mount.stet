// The simulated mount: its dish, and the passes that it has promised to track.
import sha256
import ./best_plan { Keyhole }
import ./direction { Direction }
import ./motion { Second, Speeds, Waypoint, is_within_limits, shortcut }
import ./parking { may_park_until }
import ./plan { stays_within_limits }
import ./planner { plan_pass }
import ./schedule {
  Booking, SavedPass, Schedule, collide, first_in_the_way, is_place_for, leaves_time_for,
}
import ./track { Track }

const max_bookings = 1000

pub type Mount {
  pub readonly dish: Waypoint,
  pub readonly schedule: Schedule,
  pub readonly keyhole: Keyhole,
  pub readonly park: Direction?,
  pub readonly last_id: Int = 0,
}
  // The dish is on the pass that's under way, and can be at the start of each other one in time.
  claim every booking in @schedule.bookings { is_on_course(@dish, booking) }

  // No two passes share an id.
  claim @last_id >= 0 and every booking in @schedule.bookings { 1 <= booking.id <= @last_id }
  claim every j in 0..@schedule.bookings.size {
    every i in 0..j { @schedule.bookings[i].id != @schedule.bookings[j].id }
  }

  // An id is never used again, and a pass never changes: each one is either just as it was, or has
  // a higher id than any that has been given out.
  claim every method {
    @last_id >= old @last_id and every booking in @schedule.bookings {
      (old @schedule.bookings).has(booking) or booking.id > old @last_id
    }
  }

  // Nothing changes the operator's options, or moves the dish faster than they allow.
  claim every method {
    @schedule.speeds == old @schedule.speeds
      and @keyhole == old @keyhole
      and @park == old @park
      and is_within_limits(@schedule.speeds, old @dish, @dish)
  }

spec fn is_on_course(dish: Waypoint, booking: Booking) -> Bool {
  is_within_limits(booking.plan.speeds, dish, booking.plan.waypoint_at(dish.time))
}

// When the time of an accepted command comes, the dish is there.
pub proof fn obeys_each_command(mount: Mount, booking: Booking, index: Int) {
  require mount.schedule.bookings.has(booking), 0 <= index < booking.plan.commands.size
  require booking.plan.commands[index].time == mount.dish.time
  claim mount.dish == booking.plan.commands[index]

  plan.meets_each_command(booking.plan, index)
}

// The dish starts out looking north, at the horizon.
pub fn Mount.new(speeds: Speeds, keyhole: Keyhole, park: Direction?, now: Second) -> Mount {
  dish = Waypoint { time: now, direction: Direction { azimuth: 0, elevation: 0 } }
  Mount { dish, schedule: Schedule(speeds), keyhole, park }
}

// What a mount is rebuilt from. The passes are earliest first.
pub data Snapshot {
  speeds: Speeds,
  park: Direction?,
  dish: Waypoint,
  last_id: LastId,
  passes: List<SavedPass>,
}

pub type LastId = Int where it >= 0

pub data Misfit { id: Int }

// The mount can follow the pass at this position, and reach it from the dish and from each pass
// before it. Its id has been given out, and to none of those.
pub spec fn fits(snapshot: Snapshot, position: Int) -> Bool {
  Snapshot { speeds, dish, last_id, passes, .. } = snapshot
  0 <= position < passes.size
    and passes[position].restore(speeds) is some(booking)
    and 1 <= booking.id <= last_id
    and is_on_course(dish, booking)
    and every i in 0..position {
      passes[i].restore(speeds) is some(earlier)
        and earlier.id != booking.id
        and leaves_time_for(speeds, earlier.plan, booking.plan)
    }
}

// Fails with the earliest pass that the mount can't follow or reach, or whose id can't be right.
pub fn Mount.restore(snapshot: Snapshot, keyhole: Keyhole) -> Mount fails Misfit {
  claim if succeeds {
    result.dish == snapshot.dish
      and result.last_id == snapshot.last_id
      and result.schedule.speeds == snapshot.speeds
      and result.keyhole == keyhole
      and result.park == snapshot.park
      and result.schedule.bookings.map(booking => booking.saved()) == snapshot.passes
  }

  claim succeeds == every i in 0..snapshot.passes.size { fits(snapshot, i) }
  claim if fails Misfit { id } {
    any j in 0..snapshot.passes.size {
      snapshot.passes[j].id == id
        and not fits(snapshot, j)
        and every i in 0..j { fits(snapshot, i) }
    }
  }

  Snapshot { speeds, park, dish, last_id, .. } = snapshot
  var schedule = Schedule(speeds)
  for position, pass in snapshot.passes {
    invariant schedule.bookings.size == position
    invariant every i in 0..position {
      snapshot.passes[i].restore(speeds) == schedule.bookings[i] and fits(snapshot, i)
    }

    misfit = Misfit { id: pass.id }
    booking = pass.restore(speeds) else fail misfit
    if not 1 <= pass.id <= last_id { fail misfit }
    if schedule.bookings.any(other => other.id == pass.id) { fail misfit }
    if not speeds.can_move(dish, booking.plan.waypoint_at(dish.time)) { fail misfit }
    if not schedule.append(booking) { fail misfit }
  }

  Mount { dish, schedule, keyhole, park, last_id }
}

// Whatever a mount has accepted, it can be restored at the same speeds.
pub proof fn fits_its_own_snapshot(mount: Mount, snapshot: Snapshot, position: Int) {
  require snapshot.speeds == mount.schedule.speeds, snapshot.dish == mount.dish
  require snapshot.last_id == mount.last_id, 0 <= position < snapshot.passes.size
  require snapshot.passes == mount.schedule.bookings.map(booking => booking.saved())
  claim fits(snapshot, position)
}

pub type Rejection = too_fast | too_soon | collides(id: Int) | full

// A pass that the mount can fit in, and its position in the schedule. It's good until the mount
// next changes, which leaves time to save it.
pub data Offer { booking: Booking, position: Size }

// Plans a pass, and finds its place. It's booked only by `accept`.
pub fn Mount.offer(self, name: Str, key: Str, track: Track) -> Offer fails Rejection {
  claim if succeeds {
    can_accept(self, result) and plan_pass(track, @schedule.speeds, @keyhole) == result.booking.plan
  }

  // It has the name and key that it was given.
  claim if succeeds {
    result.booking.name == name
      and result.booking.key == key
      and result.booking.skipped == track.points.size - result.booking.plan.commands.size
  }

  // A pass that can be planned is offered just when the mount has the time and the room for it.
  claim if plan_pass(track, @schedule.speeds, @keyhole) is some(wanted) {
    succeeds
      == (@schedule.bookings.size < 1000
        and @dish.time < track.first().time
        and is_within_limits(@schedule.speeds, @dish, track.first())
        and every other in @schedule.bookings { not collide(@schedule.speeds, other.plan, wanted) })
  }

  // The reason for a rejection is the first of these that's true.
  claim if @schedule.bookings.size >= 1000 {
    fails :full
  } else if track.first().time <= @dish.time
      or not is_within_limits(@schedule.speeds, @dish, track.first()) {
    fails :too_soon
  } else if plan_pass(track, @schedule.speeds, @keyhole) is not some(wanted) {
    fails :too_fast
  } else if first_in_the_way(@schedule, wanted) is some(other) {
    fails :collides(id) and id == other.id
  } else {
    succeeds
  }

  if @schedule.bookings.size >= max_bookings { fail Rejection.full }
  start = track.first()
  if start.time <= @dish.time or not @schedule.speeds.can_move(@dish, start) {
    fail Rejection.too_soon
  }

  planned = plan_pass(track, @schedule.speeds, @keyhole) else fail Rejection.too_fast
  position = @schedule.position_for(planned) catch collision {
    fail Rejection.collides(collision.id)
  }

  skipped = track.points.size - planned.commands.size
  id = @last_id.checked_add(1) else panic("there are fewer than 2^63 bookings")
  Offer { booking: Booking { id, name, key, plan: planned, skipped }, position }
}

// The booking has the next id, the dish can get to it, and it collides with nothing on either side.
pub spec fn can_accept(mount: Mount, offer: Offer) -> Bool {
  Offer { booking, position } = offer
  booking.id == mount.last_id + 1
    and booking.plan.speeds == mount.schedule.speeds
    and is_on_course(mount.dish, booking)
    and is_place_for(mount.schedule, position, booking.plan)
}

// Books a pass that was offered.
pub fn Mount.accept(edit self, offer: Offer) {
  proved require can_accept(self, offer)
  claim @dish == old @dish
  claim every other in old @schedule.bookings { @schedule.bookings.has(other) }

  // It adds just that pass, with the next id.
  claim @last_id == old @last_id + 1 and offer.booking.id == @last_id
  claim @schedule.bookings.has(offer.booking) and every other in @schedule.bookings {
    other == offer.booking or (old @schedule.bookings).has(other)
  }

  @schedule.insert(offer.position, offer.booking)
  @last_id = offer.booking.id
}

// A pass whose key has been given, and its position in the schedule. Like an offer, it's good until
// the mount next changes.
pub type Cancellation { pub readonly id: Int, pub readonly position: Size }

// Returns none if no pass has that id and key. The pass is removed only by `cancel`.
pub fn Mount.allow_cancel(self, id: Int, key: Str) -> Cancellation? {
  claim (result is not none)
    == any booking in @schedule.bookings { booking.id == id and booking.key == key }
  claim if result is some(allowed) {
    can_cancel(self, allowed)
      and allowed.id == id
      and @schedule.bookings[allowed.position].key == key
  }

  position = try @schedule.bookings.find_where(booking => {
    booking.id == id and sha256.constant_time_eq(booking.key, key)
  })

  Cancellation { id, position }
}

pub spec fn can_cancel(mount: Mount, allowed: Cancellation) -> Bool {
  mount.schedule.bookings.get(allowed.position)?.id == allowed.id
}

// Removes just that pass. If it's under way, the dish is free from wherever it has got to.
pub fn Mount.cancel(edit self, allowed: Cancellation) {
  proved require can_cancel(self, allowed)
  claim @schedule.bookings.size == old @schedule.bookings.size - 1
  claim @dish == old @dish and @last_id == old @last_id
  claim every booking in old @schedule.bookings {
    @schedule.bookings.has(booking) == (booking.id != allowed.id)
  }

  @schedule.remove(allowed.position)
}

// The dish at a later time has headed for the park direction all along, if it was free to.
spec fn keeps_to_parking(before: Mount, dish: Waypoint) -> Bool {
  if before.park is some(park) and before.is_free_until(dish.time) {
    dish == before.schedule.speeds.head_for(before.dish, park, dish.time)
  }
}

// There's a park direction, and until `time` no pass needs the dish.
spec fn Mount.is_free_until(self, time: Int) -> Bool {
  park = @park else return false
  next = @schedule.bookings.first() else return true
  may_park_until(@schedule.speeds, @dish, park, next.plan.first(), time)
}

// Proves that with no pass booked, the dish is parked as soon as its speeds allow and from then on,
// whatever the clock says each time that it's read. Nothing calls this code.
pub fn parks_and_stays(edit mount: Mount, times: [Second]) {
  proved require mount.schedule.bookings.is_empty()
  claim mount.schedule.bookings.is_empty()
  claim if mount.park is some(park) {
    if is_within_limits(mount.schedule.speeds, old mount.dish, Waypoint {
      time: mount.dish.time,
      direction: park,
    }) or mount.dish.time >= old mount.dish.time + 18_000 {
      mount.dish.direction == park and mount.activity() == :parked
    }
  }

  spec first = mount
  for now in times {
    invariant mount.schedule.bookings.is_empty() and mount.park == first.park
    invariant mount.schedule.speeds == first.schedule.speeds
    invariant first.dish.time <= mount.dish.time and keeps_to_parking(first, mount.dish)

    spec before = mount.dish.time
    mount.advance(now)
    proof motion.heads_on(
      first.schedule.speeds,
      first.dish,
      first.park else first.dish.direction,
      before,
      mount.dish.time,
    )
  }
}

// Brings the mount up to `now`. If the clock was set back, the mount waits for it to catch up.
pub fn Mount.advance(edit self, now: Second) {
  claim terminates
  claim @dish.time == max(old @dish.time, now)
  claim @last_id == old @last_id
  claim every booking in old @schedule.bookings {
    booking.plan.last().time < now or @schedule.bookings.has(booking)
  }

  // No pass that's over is left to block a new one.
  claim every booking in @schedule.bookings { booking.plan.last().time >= now }
  claim if old @dish.time < now { keeps_to_parking(old self, @dish) }

  if now <= @dish.time { return }
  while @schedule.bookings.first() is some(next) and next.plan.last().time < now {
    // A dish that's free to park until `now` has no pass to finish.
    invariant if (old self).is_free_until(now) { self == old self }
    invariant @dish.time < now
    decreases @schedule.bookings.size

    @finish_next_pass()
  }

  if @schedule.bookings.is_empty() {
    @rest(now)
  } else {
    @park_before_next_pass(now)
    @follow_next_pass(now)
  }
}

// Leaves the dish at the end of the next pass, which is then no longer booked.
fn Mount.finish_next_pass(edit self) {
  require not @schedule.bookings.is_empty()

  next = @schedule.bookings[0].plan
  proof stays_within_limits(next, @dish.time, max(@dish.time, next.last().time))
  @dish = next.last()
  @schedule.remove(0)
}

// With no pass booked, the dish heads for the park direction, or else stays where it is.
fn Mount.rest(edit self, now: Second) {
  require @dish.time <= now
  proved require @schedule.bookings.is_empty()

  @dish = @schedule.speeds.head_for(@dish, @park else @dish.direction, now)
}

// Moves on to `now`, or to the last minute before the next pass if that's sooner. It does nothing
// without a park direction.
fn Mount.park_before_next_pass(edit self, now: Second) {
  require not @schedule.bookings.is_empty()

  park = @park else return
  start = @schedule.bookings[0].plan.first()
  @dish = parking.pass_the_time(@schedule.speeds, @dish, park, start, now)
  proof stays_on_course(@schedule, @dish)
}

// Moves on to `now`, by slewing to the next pass's start, waiting there and tracking it.
fn Mount.follow_next_pass(edit self, now: Second) {
  require not @schedule.bookings.is_empty()
  require @dish.time <= now <= @schedule.bookings[0].plan.last().time

  next = @schedule.bookings[0].plan
  proof stays_within_limits(next, @dish.time, now)
  @dish = @schedule.speeds.slew(@dish, next.waypoint_at(now), now)
  proof stays_on_course(@schedule, @dish)
}

// A dish that's on course for the next pass can reach each later one by way of its end.
proof fn stays_on_course(schedule: Schedule, dish: Waypoint) {
  require schedule.bookings.size >= 1, is_on_course(dish, schedule.bookings[0])
  claim every booking in schedule.bookings { is_on_course(dish, booking) }

  next = schedule.bookings[0].plan
  stays_within_limits(next, dish.time, next.last().time)
  prove every i in 1..schedule.bookings.size { is_on_course(dish, schedule.bookings[i]) } by {
    shortcut(schedule.speeds, dish, next.last(), schedule.bookings[i].plan.first())
  }
}

pub type Activity =
  | idle
  | parking
  | parked
  | slewing(id: Int)
  | waiting(id: Int)
  | tracking(id: Int)

pub fn Mount.activity(self) -> Activity {
  claim (result is :idle) == (@schedule.bookings.is_empty() and @park is none)
  claim (result is :parking | :parked) == @is_free_until(@dish.time + 1)
  claim if result is :parking | :parked { (result is :parked) == (@park == @dish.direction) }
  claim every booking in @schedule.bookings {
    (result == :tracking(booking.id))
      == (booking.plan.first().time <= @dish.time <= booking.plan.last().time)
  }

  claim if @schedule.bookings.first() is some(next) and @dish.time < next.plan.first().time {
    is_there = @dish.direction == next.plan.first().direction
    @is_free_until(@dish.time + 1)
      or result == if is_there { :waiting(next.id) } else { :slewing(next.id) }
  }

  if @is_free_to_park() {
    return if @park == @dish.direction { :parked } else { :parking }
  }

  next = @schedule.bookings.first() else return :idle
  if next.covers(@dish.time) { return :tracking(next.id) }
  if @dish.direction == next.plan.first().direction { :waiting(next.id) } else { :slewing(next.id) }
}

fn Mount.is_free_to_park(self) -> Bool {
  park = @park else return false
  next = @schedule.bookings.first() else return true
  parking.has_time_to_park(@schedule.speeds, @dish, park, next.plan.first())
}
