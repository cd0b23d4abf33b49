import ./samples {
  Step, at, points_after, saved_pass, slow_speeds, straight_up, try_to_cancel, usual_speeds,
}
import ./track { Track }

// Pass 1 turns the azimuth at 400 a second, and getting from there to pass 2 takes 500 a second.
fn two_passes() -> Snapshot {
  passes: List<SavedPass> = [
    saved_pass(1, [at(100, 0, 1000), at(110, 4000, 1000)]),
    saved_pass(2, [at(120, 9000, 1000)]),
  ]

  Snapshot { speeds: usual_speeds, park: none, dish: at(50, 0, 0), last_id: 3, passes }
}

fn all_read(take snapshot: Snapshot) -> Loaded { Loaded { snapshot, unread: [] } }

fn resume_at(now: Second, azimuth_speed: Int = 600, drops: [Int] = []) -> Resumed {
  resume(
    all_read(two_passes()),
    Speeds { azimuth: azimuth_speed, elevation: 600 },
    1500,
    none,
    now,
    drops,
  )
}

fn Resumed.ids(self) -> List<Int> { @mount.schedule.bookings.map(booking => booking.id) }

test "a pass comes back up to its last second" {
  expect resume_at(110).ids() == [1, 2]
  expect resume_at(111).ids() == [2]
  expect resume_at(121).ids() == [] and resume_at(121).mount.last_id == 3
}

test "the dish goes at the old speeds until the restart, and then at the new ones" {
  var resumed = resume_at(112, 1000)
  expect resumed.mount.dish == at(112, 5200, 1000)
  resumed.mount.advance(113)
  expect resumed.mount.dish == at(113, 6200, 1000)
}

test "the dish goes by the old park direction, or the lack of one, until the restart" {
  east = Direction { azimuth: 12_000, elevation: 0 }
  cases: List<(Direction?, Direction?, Waypoint, Waypoint)> = [
    (straight_up, east, at(125, 6000, 4000), at(126, 6600, 3400)),
    (straight_up, none, at(125, 6000, 4000), at(126, 6000, 4000)),
    (none, east, at(125, 9000, 1000), at(126, 9600, 400)),
  ]

  for (before, after, at_start, next) in cases {
    saved = Snapshot { ..two_passes(), park: before }
    var resumed = resume(all_read(saved), usual_speeds, 1500, after, 125, [])
    expect resumed.mount.dish == at_start
    resumed.mount.advance(126)
    expect resumed.mount.dish == next
  }
}

test "speeds that are too slow are refused, with the earliest pass that they'd lose" {
  expect resume_at(60, 500).ids() == [1, 2]
  expect resume_at(60, 499) fails TooSlow { id: 2 }
  expect resume_at(60, 399) fails TooSlow { id: 1 }

  // The dish has 4400 to go in 9 seconds.
  expect resume_at(111, 489).ids() == [2]
  expect resume_at(111, 488) fails TooSlow { id: 2 }
}

test "a pass is dropped where the dish has got to, before the speeds are checked" {
  resumed = resume_at(105, 467, [1, 7])
  expect resumed.ids() == [2] and resumed.dropped == [1]
  expect resumed.mount.dish == at(105, 2000, 1000)
  expect resume_at(105, 466, [1]) fails TooSlow { id: 2 }
  expect resume_at(111, drops: [1]).dropped == []
}

test "if the clock is behind, every pass is kept, and the dish is where the next one needs it" {
  saved = Snapshot { ..two_passes(), dish: at(108, 3200, 1000) }
  (now, azimuth) = each((0, 0), (100, 0), (107, 2800))
  resumed = resume(all_read(saved), usual_speeds, 1500, none, now, [])
  expect resumed.ids() == [1, 2] and resumed.mount.dish == at(now, azimuth, 1000)
  expect resume(all_read(saved), usual_speeds, 1500, none, now, [1]).mount.dish
    == at(now, 9000, 1000)
  expect resume(all_read(saved), usual_speeds, 1500, none, now, [1, 2]).mount.dish
    == at(now, 3200, 1000)
}

test "if the clock is behind, the dish parks from where the next pass needs it" {
  var resumed = resume(all_read(two_passes()), usual_speeds, 1500, straight_up, 10, [])
  expect resumed.mount.dish == at(10, 0, 1000) and resumed.mount.activity() == :parking
  resumed.mount.advance(11)
  expect resumed.mount.dish == at(11, 0, 1600)
}

test "a pass that couldn't be read has to be dropped, and then counts as dropped" {
  lost = BadPass { id: 3, fault: :missing_or_changed("pass-3") }
  loaded = Loaded { snapshot: two_passes(), unread: [lost] }
  expect resume(loaded, usual_speeds, 1500, none, 60, [1]) fails Damage(found)
    and found == :bad_passes([lost])

  resumed = resume(loaded, usual_speeds, 1500, none, 60, [1, 3])
  expect resumed.ids() == [2] and resumed.dropped.sorted() == [1, 3]
}

test "a pass that doesn't fit at the speeds that it was saved with is damage" {
  saved = Snapshot { ..two_passes(), speeds: Speeds { azimuth: 499, elevation: 600 } }
  damage = Damage.bad_passes([BadPass { id: 2, fault: :misfit }])
  expect resume(all_read(saved), usual_speeds, 1500, none, 60, [3]) fails Damage(found)
    and found == damage
  expect "{damage}".contains("pass-2") and "{damage}".contains("--drop 2")
}

test "of two saved passes that don't fit together, either can be dropped, even once it's over" {
  saved = Snapshot { ..two_passes(), speeds: Speeds { azimuth: 499, elevation: 600 } }
  (dropped, kept, dish) = each((1, 2, at(60, 4990, 1000)), (2, 1, at(60, 0, 1000)))
  resumed = resume(all_read(saved), usual_speeds, 1500, none, 60, [dropped])
  expect resumed.ids() == [kept] and resumed.dropped == [dropped] and resumed.mount.dish == dish
  expect resume(all_read(saved), usual_speeds, 1500, none, 200, [dropped]).dropped == [dropped]
}

fn snapshot_of(running: Mount) -> Snapshot {
  Snapshot {
    speeds: running.schedule.speeds,
    park: running.park,
    dish: running.dish,
    last_id: running.last_id,
    passes: running.schedule.bookings.map(booking => booking.saved()),
  }
}

test "a restart gives just the mount that there'd have been without it" (
  steps: List<Step>,
  park: Direction?,
  is_slow: Bool,
) {
  speeds = if is_slow { slow_speeds } else { usual_speeds }
  var running = Mount(speeds, 1500, park, 0), saved = snapshot_of(running), now = 0
  for step in steps {
    match step {
      :book(moves) => {
        points = points_after(now, moves)
        offer = running.offer("sat", "key", Track(points)) catch _ { continue }
        running.accept(offer)
        saved = snapshot_of(running)
      }
      :cancel(id) => if try_to_cancel(edit running, id % 4, "key") { saved = snapshot_of(running) }
      :wait(delay) => {
        now += delay
        running.advance(now)
      }
    }

    expect resume(all_read(saved), speeds, 1500, park, now, []).mount == running
  }
}
