// Rebuilding a mount from what was saved of it.
part of mount

// What a mount is rebuilt from. The passes are earliest first.
pub data Snapshot {
  speeds: Speeds,
  park: Direction?,
  dish: Waypoint,
  last_id: LastId,
  passes: List<SavedPass>,
}

pub data Misfit { id: Int }

// The mount can follow the pass at this position, and reach it from the dish and from each pass
// before it. Its id has been given out, and to none of those.
pub spec fn fits(snapshot: Snapshot, position: Int) -> Bool {
  Snapshot { speeds, dish, last_id, passes, .. } = snapshot
  0 <= position < passes.size
    and passes[position].restore(speeds) is some(booking)
    and 1 <= booking.id <= last_id
    and is_on_course(dish, booking)
    and every i in 0..position {
      passes[i].restore(speeds) is some(earlier)
        and earlier.id != booking.id
        and leaves_time_for(speeds, earlier.plan, booking.plan)
    }
}

// Fails with the earliest pass that the mount can't follow or reach, or whose id can't be right.
pub fn Mount.restore(snapshot: Snapshot, keyhole: Keyhole) -> Mount fails Misfit {
  claim if succeeds {
    result.dish == snapshot.dish
      and result.last_id == snapshot.last_id
      and result.schedule.speeds == snapshot.speeds
      and result.keyhole == keyhole
      and result.park == snapshot.park
      and result.schedule.bookings.map(booking => booking.saved()) == snapshot.passes
  }

  claim succeeds == every i in 0..snapshot.passes.size { fits(snapshot, i) }
  claim if fails Misfit { id } {
    any j in 0..snapshot.passes.size {
      snapshot.passes[j].id == id
        and not fits(snapshot, j)
        and every i in 0..j { fits(snapshot, i) }
    }
  }

  Snapshot { speeds, park, dish, last_id, .. } = snapshot
  var schedule = Schedule(speeds)
  for position, pass in snapshot.passes {
    invariant schedule.bookings.size == position
    invariant every i in 0..position {
      snapshot.passes[i].restore(speeds) == schedule.bookings[i] and fits(snapshot, i)
    }

    misfit = Misfit { id: pass.id }
    booking = pass.restore(speeds) else fail misfit
    if not 1 <= pass.id <= last_id { fail misfit }
    if schedule.bookings.any(other => other.id == pass.id) { fail misfit }
    if not speeds.can_move(dish, booking.plan.waypoint_at(dish.time)) { fail misfit }
    if not schedule.append(booking) { fail misfit }
  }

  Mount { dish, schedule, keyhole, park, last_id }
}
