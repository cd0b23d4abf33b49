// A client's prediction of where a satellite will be during one pass.
import ./motion { Waypoint }

const max_points = 3600
const max_seconds = 24 * 3600  // A mistyped time mustn't take the mount for years.

pub type Track { pub readonly points: List<Waypoint> }
  claim 1 <= @points.size <= max_points
  claim every j in 0..@points.size {
    every i in 0..j { @points[i].time < @points[j].time }
  }
  claim every point in @points { point.direction.elevation <= 9000 }

pub type Flaw = no_points | too_many_points | bad_point | out_of_order | too_long

pub spec fn is_valid(points: [Waypoint]) -> Bool {
  1 <= points.size <= 3600
    and points[points.size - 1].time - points[0].time <= 86_400
    and points.all(point => point.direction.elevation <= 9000)
    and every i in 1..points.size { points[i - 1].time < points[i].time }
}

pub fn Track.new(take points: List<Waypoint>) -> Track fails Flaw {
  claim if succeeds { result.points == old points }
  claim succeeds == is_valid(old points)

  if points.is_empty() { fail Flaw.no_points }
  if points.size > max_points { fail Flaw.too_many_points }
  if points.any(point => point.direction.is_over_the_top()) { fail Flaw.bad_point }
  for i in 1..points.size {
    if points[i - 1].time >= points[i].time { fail Flaw.out_of_order }
  }

  if points[points.size - 1].time - points[0].time > max_seconds { fail Flaw.too_long }
  Track { points }
}

pub fn Track.first(self) -> Waypoint { @points[0] }
