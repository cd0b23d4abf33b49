import ./samples { at }

const speeds = Speeds { azimuth: 600, elevation: 300 }

test "each axis may move right up to its own limit" {
  expect speeds.can_move(at(10, 0, 0), at(12, 1200, 600))
  expect not speeds.can_move(at(10, 0, 0), at(12, 1201, 600))
  expect not speeds.can_move(at(10, 0, 0), at(12, 1200, 601))
}

test "the azimuth crosses north the short way" {
  expect speeds.can_move(at(10, 35_700, 0), at(11, 300, 0))
  expect not speeds.can_move(at(10, 300, 0), at(11, 35_699, 0))
}

test "nothing moves in no time, or back in time" {
  expect not speeds.can_move(at(10, 0, 0), at(10, 1, 0))
  expect not speeds.can_move(at(10, 0, 0), at(9, 0, 0))
}

test "a slew runs each axis at full speed, and then waits" {
  expect speeds.slew(at(10, 300, 0), at(99, 34_500, 600), 11) == at(11, 35_700, 300)
  expect speeds.slew(at(10, 300, 0), at(99, 34_500, 600), 50) == at(50, 34_500, 600)
}

test "between two waypoints the dish moves evenly, the short way round" {
  expect between(at(10, 35_900, 1000), at(14, 300, 600), 11) == at(11, 0, 900)
  expect between(at(0, 0, 0), at(1000, 10, 0), 500) == at(500, 5, 0)
}
