// What a start makes of the mount that was saved, given the clock and the options that it has.
//
// All that `--drop` does is decided here. A damaged pass is dropped as if it had been canceled at
// the last save, and an intact one as if it were canceled now.
import ./best_plan { Keyhole }
import ./damage { BadPass, Damage }
import ./direction { Direction }
import ./motion { Second, Speeds, Waypoint, is_within_limits }
import ./mount { Mount, Snapshot }
import ./schedule { SavedPass }

// What was read from the folder. The snapshot leaves out the passes that are `unread`.
pub data Loaded { snapshot: Snapshot, unread: List<BadPass> }

// `dropped` has the ids of the dropped passes that would have come back, or stopped the start.
pub data Resumed { mount: Mount, dropped: List<Int> }

pub data TooSlow { id: Int }

TooSlow is Shown {
  fn text(self) -> LogLine { "at these speeds the mount can't follow or reach pass {@id}" }
}

pub fn resume(
  take loaded: Loaded,
  speeds: Speeds,
  keyhole: Keyhole,
  park: Direction?,
  now: Second,
  drops: [Int],
) -> Resumed fails Damage | TooSlow {
  // What comes back is every pass that's neither over nor dropped, just as it was, and no other.
  claim if succeeds {
    result.mount.schedule.bookings.map(booking => booking.saved())
      == (old loaded).snapshot.passes.filter(pass => {
        pass.commands.any(command => command.time >= now) and not drops.has(pass.id)
      })
  }

  // A pass that couldn't be read stops the start, unless it's dropped.
  claim if succeeds {
    every pass in (old loaded).unread { drops.has(pass.id) }
  }

  // A pass that's dropped is never what stops the start.
  claim if fails TooSlow { id } { not drops.has(id) }
  claim if fails Damage(damage) {
    damage is :bad_passes(passes)
      and passes.size >= 1
      and every pass in passes { not drops.has(pass.id) }
  }

  // Ids go on from where they were, and the new clock and options apply.
  claim if succeeds {
    result.mount.last_id == (old loaded).snapshot.last_id
      and result.mount.dish.time == now
      and result.mount.schedule.speeds == speeds
      and result.mount.keyhole == keyhole
      and result.mount.park == park
  }

  // Through the gap, the dish moves no faster than it could before.
  claim if succeeds and (old loaded).snapshot.dish.time <= now {
    is_within_limits((old loaded).snapshot.speeds, (old loaded).snapshot.dish, result.mount.dish)
  }

  Loaded { snapshot, unread } = take loaded
  var saved = snapshot

  // First the damaged passes go, so that the rest can carry the dish through the gap.
  in_the_way = unread.filter(pass => not drops.has(pass.id))
  if not in_the_way.is_empty() { fail Damage.bad_passes(in_the_way) }
  var dropped = unread.map(pass => pass.id)
  var dish = carry_on(saved, keyhole, now) catch _ {
    // There's no telling which of the misfits is at fault, so any that's dropped counts as damaged.
    dropped.extend(remove_dropped(edit saved.passes, drops))
    carry_on(saved, keyhole, now)
  }

  // Then the passes that ended in the gap go, and last the intact ones that are dropped.
  saved.passes.retain(pass => is_due(pass, now))
  dropped.extend(remove_dropped(edit saved.passes, drops))
  proof removals_add_up((old loaded).snapshot.passes, now, drops)

  // The clock is behind what was saved, so nothing says where the dish was at this time.
  if now < dish.time {
    next = saved.passes.first()?.restore(saved.speeds)
    dish = Waypoint {
      time: now,
      direction: next?.plan.waypoint_at(now).direction else dish.direction,
    }
  }

  current = Snapshot { speeds, park, dish, last_id: saved.last_id, passes: take saved.passes }
  restored = Mount.restore(current, keyhole) catch misfit { fail TooSlow { id: misfit.id } }
  Resumed { mount: restored, dropped }
}

// Returns the ids of the passes that it removes.
fn remove_dropped(edit passes: List<SavedPass>, drops: [Int]) -> List<Int> {
  ids = passes.filter_map(pass => if drops.has(pass.id) { pass.id } else { none })
  passes.retain(pass => not drops.has(pass.id))
  ids
}

// Returns where the dish would be if the server had kept running.
fn carry_on(saved: Snapshot, keyhole: Keyhole, now: Second) -> Waypoint fails Damage {
  claim if succeeds {
    result.time == max(saved.dish.time, now) and is_within_limits(saved.speeds, saved.dish, result)
  }

  var running = Mount.restore(saved, keyhole) catch misfit {
    fail Damage.bad_passes([BadPass { id: misfit.id, fault: :misfit }])
  }

  running.advance(now)
  running.dish
}

fn is_due(pass: SavedPass, now: Second) -> Bool {
  pass.commands.any(command => command.time >= now)
}

// Removing the dropped passes early as well makes no difference to those that are left.
proof fn removals_add_up(passes: [SavedPass], now: Second, drops: [Int]) {
  spec kept = passes.filter(pass => is_due(pass, now) and not drops.has(pass.id))
  claim passes.filter(pass => is_due(pass, now)).filter(pass => not drops.has(pass.id)) == kept
  claim passes
      .filter(pass => not drops.has(pass.id))
      .filter(pass => is_due(pass, now))
      .filter(pass => not drops.has(pass.id))
    == kept
}
