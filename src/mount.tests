import ./samples {
  Step, at, flyover, points_after, saved_pass, slow_speeds, straight_up, try_to_cancel,
  usual_speeds,
}

fn new_mount() -> Mount { Mount(usual_speeds, 1500, none, 0) }

fn Mount.book_points(edit self, take points: List<Waypoint>) -> Booking {
  offer = @offer("sat", "key", Track(points))
  @accept(offer)
  offer.booking
}

fn Mount.state_at(edit self, now: Second) -> (Waypoint, Activity) {
  @advance(now)
  (@dish, @activity())
}

test "the dish slews to a pass, waits, tracks it and stays where it ends" {
  var mount = new_mount()
  _ = mount.book_points([at(20, 3000, 600), at(30, 4000, 1600)])
  expect mount.state_at(2) == (at(2, 1200, 600), :slewing(1))
  expect mount.state_at(19) == (at(19, 3000, 600), :waiting(1))
  expect mount.state_at(20) == (at(20, 3000, 600), :tracking(1))
  expect mount.state_at(23) == (at(23, 3300, 900), :tracking(1))
  expect mount.state_at(30) == (at(30, 4000, 1600), :tracking(1))
  expect mount.state_at(31) == (at(31, 4000, 1600), :idle)
}

test "the dish is slewing until both axes have arrived" {
  var mount = new_mount()
  (azimuth, elevation) = each((600, 1200), (1200, 600))
  _ = mount.book_points([at(20, azimuth, elevation)])
  expect mount.state_at(1) == (at(1, 600, 600), :slewing(1))
  expect mount.state_at(2) == (at(2, azimuth, elevation), :waiting(1))
}

test "a pass is rejected if it has begun, or the dish can't get to its start" {
  var mount = new_mount()
  mount.advance(100)
  expect mount.book_points([at(99, 0, 0), at(200, 0, 0)]) fails :too_soon
  expect mount.book_points([at(100, 0, 0)]) fails :too_soon
  expect mount.book_points([at(102, 1201, 0)]) fails :too_soon
  expect mount.book_points([at(102, 1200, 0)]).id == 1
}

test "a pass is rejected if it can't be followed, or collides" {
  var mount = new_mount()
  expect mount.book_points([at(50, 0, 0), at(51, 601, 0)]) fails :too_fast
  expect mount.book_points(flyover(100, 8800)).skipped == 8
  expect mount.book_points(flyover(300, 3000)) fails :collides(1)
}

test "after a pass is canceled partway, the dish heads for the next from where it is" {
  var mount = new_mount()
  _ = mount.book_points([at(10, 0, 0), at(20, 6000, 0)])
  _ = mount.book_points([at(30, 0, 0)])
  mount.advance(15)
  expect not try_to_cancel(edit mount, 1, "guess") and not try_to_cancel(edit mount, 3, "key")
  expect try_to_cancel(edit mount, 1, "key")
  expect mount.state_at(16) == (at(16, 2400, 0), :slewing(2))
}

test "a full schedule has room again once a pass is over" {
  var mount = new_mount()
  for time in 1..=1000 { _ = mount.book_points([at(time, 0, 0)]) }
  expect mount.book_points([at(2000, 0, 0)]) fails :full
  mount.advance(2)
  expect mount.book_points([at(2000, 0, 0)]).id == 1001
}

test "an id isn't used again once its pass is canceled or over, and a rejection takes none" {
  var mount = new_mount()
  expect mount.book_points([at(10, 0, 0)]).id == 1
  expect try_to_cancel(edit mount, 1, "key")
  expect mount.book_points([at(10, 0, 0)]).id == 2
  expect mount.book_points([at(10, 0, 0)]) fails :collides(2)
  mount.advance(11)
  expect mount.book_points([at(20, 0, 0)]).id == 3
  expect not try_to_cancel(edit mount, 1, "key") and not try_to_cancel(edit mount, 2, "key")
}

test "an offer takes neither its time nor its id until it's accepted" {
  var mount = new_mount()
  expect mount.offer("sat", "key", Track([at(10, 0, 0)])).booking.id == 1
  expect mount.allow_cancel(1, "key") is none
  expect mount.book_points([at(10, 0, 0)]).id == 1
  expect mount.allow_cancel(1, "key") is not none and mount.allow_cancel(1, "guess") is none
}

test "the mount waits for a clock that was set back" {
  var mount = new_mount()
  _ = mount.book_points([at(20, 0, 0), at(30, 1000, 0)])
  mount.advance(25)
  expect mount.state_at(5) == (at(25, 500, 0), :tracking(1))
}

test "with a park direction and no pass, the dish gets there and stays, at any speeds" (
  speeds: Speeds,
  park: Direction,
) {
  var mount = Mount(speeds, 1500, park, 0)
  for now in [18_000, 18_001, 253_402_300_799] {
    expect mount.state_at(now) == (Waypoint { time: now, direction: park }, :parked)
  }
}

test "the dish parks for a second between passes that are 61 seconds apart" {
  var mount = Mount(usual_speeds, 1500, straight_up, 0)
  for time in [100, 161] { _ = mount.book_points([at(time, 6000, 1200)]) }
  expect mount.state_at(100) == (at(100, 6000, 1200), :tracking(1))
  expect mount.state_at(101) == (at(101, 5400, 1800), :slewing(2))
  expect mount.state_at(102) == (at(102, 6000, 1200), :waiting(2))
}

test "a pass that starts in the park direction is waited for in its last minute" {
  var mount = Mount(usual_speeds, 1500, straight_up, 0)
  _ = mount.book_points([at(100, 0, 9000)])
  expect mount.state_at(39) == (at(39, 0, 9000), :parked)
  expect mount.state_at(40) == (at(40, 0, 9000), :waiting(1))
}

test "a slow dish that's parked sets off in time, and parks again if the pass is canceled" {
  var mount = Mount(slow_speeds, 1500, straight_up, 0)
  _ = mount.book_points([at(1000, 18_000, 0)])
  expect mount.state_at(819) == (at(819, 0, 9000), :parked)
  expect mount.state_at(820) == (at(820, 0, 9000), :slewing(1))
  expect mount.state_at(830) == (at(830, 1000, 3000), :slewing(1))
  expect try_to_cancel(edit mount, 1, "key")
  expect mount.state_at(831) == (at(831, 900, 3600), :parking)
}

fn restore(take passes: List<SavedPass>) -> Mount {
  Mount.restore(
    Snapshot { speeds: usual_speeds, park: none, dish: at(10, 0, 0), last_id: 5, passes },
    1500,
  )
}

test "a restored mount has the same bookings, and goes on from the last id" {
  var mount = new_mount()
  _ = mount.book_points(flyover(600, 8800))
  _ = mount.book_points(flyover(100, 3000))
  var restored = restore(mount.schedule.bookings.map(booking => booking.saved()))
  expect restored.schedule == mount.schedule
  expect restored.book_points([at(2000, 0, 0)]).id == 6
}

test "a pass that breaks one of the mount's rules isn't restored" {
  first = saved_pass(1, [at(20, 0, 0)])
  second = each(
    saved_pass(2, []),
    saved_pass(2, [at(50, 0, 0), at(50, 0, 0)]),
    saved_pass(2, [at(50, 0, 0), at(51, 601, 0)]),
    saved_pass(2, [at(50, 0, 9001)]),
    saved_pass(2, [at(21, 601, 0)]),
    saved_pass(2, [at(20, 0, 0)]),
    saved_pass(2, [at(15, 0, 0)]),
    saved_pass(0, [at(50, 0, 0)]),
    saved_pass(1, [at(50, 0, 0)]),
    saved_pass(6, [at(50, 0, 0)]),
  )

  expect restore([first, second]) fails Misfit { id } and id == second.id
}

test "a pass isn't restored unless the dish is on it, or can get to its start" {
  expect restore([saved_pass(1, [at(11, 601, 0)])]) fails Misfit { id: 1 }
  expect restore([saved_pass(1, [at(5, 1, 0), at(15, 1, 0)])]) fails Misfit { id: 1 }
  expect restore([saved_pass(1, [at(9, 0, 0)])]) fails Misfit { id: 1 }
  expect restore([saved_pass(1, [at(11, 600, 0)])]).activity() == :slewing(1)
  expect restore([saved_pass(1, [at(5, 35_900, 0), at(15, 100, 0)])]).activity() == :tracking(1)
}

test "the dish moves the same way however seldom it's looked at" (
  steps: List<Step>,
  park: Direction?,
  is_slow: Bool,
) {
  first = Mount(if is_slow { slow_speeds } else { usual_speeds }, 1500, park, 0)
  var watched = copy first, unwatched = copy first, now = 0
  for step in steps {
    match step {
      :book(moves) => {
        points = points_after(now, moves)
        _ = watched.book_points(points) catch _ { continue }
        _ = unwatched.book_points(points)
      }
      :cancel(id) => expect try_to_cancel(edit watched, id % 4, "key")
        == try_to_cancel(edit unwatched, id % 4, "key")
      :wait(delay) => {
        for second in 1..=delay {
          before = watched.dish
          watched.advance(now + second)
          expect watched.schedule.speeds.can_move(before, watched.dish)
        }

        now += delay
        expect unwatched.state_at(now) == (watched.dish, watched.activity())
      }
    }
  }
}
