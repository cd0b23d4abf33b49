import ./samples { at, usual_plan }

test "the dish crosses the zenith between two commands" {
  plan = usual_plan([at(10, 9000, 8000), at(20, 27_000, 8000)]) else panic("it can be followed")
  expect plan.waypoint_at(0) == at(10, 9000, 8000)
  expect plan.waypoint_at(15) == at(15, 9000, 9000)
  expect plan.waypoint_at(99) == at(20, 9000, 10_000)
}
