// The simulated mount.
import ./direction { Direction }
import ./motion { Second, Waypoint }

pub type Mount { pub readonly dish: Waypoint }

// The dish starts out looking north, at the horizon.
pub fn Mount.new(now: Second) -> Mount {
  Mount { dish: Waypoint { time: now, direction: Direction { azimuth: 0, elevation: 0 } } }
}

// Brings the mount up to `now`. If the clock was set back, the mount waits for it to catch up.
pub fn Mount.advance(edit self, now: Second) {
  if now > @dish.time { @dish.time = now }
}
