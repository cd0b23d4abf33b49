// What a start makes of the mount that was saved, given the clock and the options that it has.
import ./damage { BadPass, Damage }
import ./direction { Direction }
import ./motion { Second, Speeds, Waypoint, is_within_limits }
import ./mount { Mount, Snapshot }
import ./plan { Keyhole }
import ./schedule { SavedPass }

// `dropped` has the ids of the dropped passes that would have come back, or stopped the start.
pub data Resumed { mount: Mount, dropped: List<Int> }

pub data TooSlow { id: Int }

TooSlow is Shown {
  fn text(self) -> LogLine { "at these speeds the mount can't follow or reach pass {@id}" }
}

pub fn resume(
  take saved: Snapshot,
  speeds: Speeds,
  keyhole: Keyhole,
  park: Direction?,
  now: Second,
  drops: [Int],
) -> Resumed fails Damage | TooSlow {
  // What comes back is every pass that's neither over nor dropped, just as it was, and no other.
  claim if succeeds {
    result.mount.schedule.bookings.map(booking => booking.saved())
      == (old saved).passes.filter(pass => {
        pass.commands.any(command => command.time >= now) and not drops.has(pass.id)
      })
  }

  // A pass that's dropped is never what stops the start.
  claim if fails TooSlow { id } { not drops.has(id) }
  claim if fails Damage(damage) {
    damage is :bad_passes(passes)
      and passes.size >= 1
      and every pass in passes { not drops.has(pass.id) }
  }

  // Ids go on from where they were, and the new clock and options apply.
  claim if succeeds {
    result.mount.last_id == (old saved).last_id
      and result.mount.dish.time == now
      and result.mount.schedule.speeds == speeds
      and result.mount.keyhole == keyhole
      and result.mount.park == park
  }

  // Through the gap, the dish moves no faster than it could before.
  claim if succeeds and (old saved).dish.time <= now {
    is_within_limits((old saved).speeds, (old saved).dish, result.mount.dish)
  }

  // Passes that didn't fit even when they were saved are damaged. There's no telling which is at
  // fault, so the dish goes through the gap without any that's dropped.
  var is_damaged = false
  var dish = carry_on(saved, keyhole, now) catch _ {
    is_damaged = true
    rest = saved.passes.filter(pass => not drops.has(pass.id))
    carry_on(Snapshot { ..saved, passes: rest }, keyhole, now)
  }

  Snapshot { speeds: old_speeds, last_id, passes, .. } = take saved
  dropped = passes.filter_map(pass => {
    if drops.has(pass.id) and (is_due(pass, now) or is_damaged) { pass.id } else { none }
  })

  var kept = passes
  kept.retain(pass => is_due(pass, now) and not drops.has(pass.id))

  // The clock is behind what was saved, so nothing says where the dish was at this time.
  if now < dish.time {
    next = kept.first()?.restore(old_speeds)
    dish = Waypoint {
      time: now,
      direction: next?.plan.waypoint_at(now).direction else dish.direction,
    }
  }

  snapshot = Snapshot { speeds, park, dish, last_id, passes: kept }
  restored = Mount.restore(snapshot, keyhole) catch misfit { fail TooSlow { id: misfit.id } }
  Resumed { mount: restored, dropped }
}

// Returns where the dish would be if the server had kept running.
fn carry_on(saved: Snapshot, keyhole: Keyhole, now: Second) -> Waypoint fails Damage {
  claim if succeeds {
    result.time == max(saved.dish.time, now) and is_within_limits(saved.speeds, saved.dish, result)
  }

  var running = Mount.restore(saved, keyhole) catch misfit {
    fail Damage.bad_passes([BadPass { id: misfit.id, fault: :misfit }])
  }

  running.advance(now)
  running.dish
}

fn is_due(pass: SavedPass, now: Second) -> Bool {
  pass.commands.any(command => command.time >= now)
}
