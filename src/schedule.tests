import ./motion { Waypoint }
import ./samples { at, flyover, usual_plan, usual_speeds }

fn booking(id: Int, take points: List<Waypoint>) -> Booking {
  plan = usual_plan(points) else panic("it can be followed")
  Booking { id, name: "sat", key: "key", plan, skipped: 0 }
}

fn Schedule.add(edit self, take added: Booking) {
  position = @position_for(added.plan)
  @insert(position, added)
}

// Pass 1 runs from second 100 to 200, and turns from north to east.
fn with_one_pass() -> Schedule {
  var schedule = Schedule(usual_speeds)
  schedule.add(booking(1, [at(100, 0, 0), at(200, 9000, 0)]))
  schedule
}

fn Schedule.ids(self) -> List<Int> { @bookings.map(each_booking => each_booking.id) }

test "passes that share a second collide" {
  (start, end) = each((50, 100), (50, 250), (100, 200), (120, 140), (200, 300))
  var schedule = with_one_pass()
  expect schedule.add(booking(2, [at(start, 9000, 0), at(end, 0, 0)])) fails Collision { id: 1 }
  expect schedule.ids() == [1]
}

test "a collision names the earliest pass that's in the way" {
  var schedule = with_one_pass()
  schedule.add(booking(2, [at(500, 0, 0), at(600, 0, 0)]))
  schedule.add(booking(3, [at(300, 0, 0), at(400, 0, 0)]))
  (start, end, id) = each((350, 360, 3), (550, 700, 2), (350, 550, 3), (50, 700, 1))
  expect schedule.add(booking(4, [at(start, 0, 0), at(end, 0, 0)])) fails Collision { id: named }
    and named == id
}

test "there has to be time to slew on either side" {
  var schedule = with_one_pass()
  expect schedule.add(booking(2, [at(214, 18_000, 0)])) fails Collision { id: 1 }
  expect schedule.add(booking(2, [at(91, 0, 6000)])) fails Collision { id: 1 }
  schedule.add(booking(2, [at(215, 18_000, 0)]))
  schedule.add(booking(3, [at(90, 0, 6000)]))
  expect schedule.ids() == [3, 1, 2]
}

test "the slew after a flipped pass starts from over the top" {
  var schedule = Schedule(usual_speeds)
  points = flyover(0, 9000)
  schedule.add(booking(1, points))

  // It's the same part of the sky, but upright it's half a turn of the azimuth away.
  sky = points[240].direction
  expect schedule.add(booking(2, [Waypoint { time: 269, direction: sky }])) fails Collision {
    id: 1,
  }

  schedule.add(booking(2, [Waypoint { time: 270, direction: sky }]))
}

test "removing a pass frees its time" {
  var schedule = with_one_pass()
  schedule.remove(0)
  schedule.add(booking(2, [at(100, 0, 0), at(200, 9000, 0)]))
  expect schedule.ids() == [2]
}
