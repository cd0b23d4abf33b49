import ./samples { at }

const speeds = Speeds { azimuth: 600, elevation: 300 }

test "each axis may move right up to its own limit" {
  expect speeds.can_move(at(10, 0, 0), at(12, 1200, 600))
  expect not speeds.can_move(at(10, 0, 0), at(12, 1201, 600))
  expect not speeds.can_move(at(10, 0, 0), at(12, 1200, 601))
}

test "the azimuth crosses north the short way" {
  expect speeds.can_move(at(10, 35_700, 0), at(11, 300, 0))
  expect not speeds.can_move(at(10, 300, 0), at(11, 35_699, 0))
}

test "nothing moves in no time, or back in time" {
  expect not speeds.can_move(at(10, 0, 0), at(10, 1, 0))
  expect not speeds.can_move(at(10, 0, 0), at(9, 0, 0))
}
