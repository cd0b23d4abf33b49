// Helpers that several modules' tests share.
import io
import ./direction { Azimuth, Direction, Elevation }
import ./motion { Second, Speeds, Waypoint }
import ./mount { Mount }
import ./plan { Plan }
import ./planner { plan_pass }
import ./schedule { SavedPass }
import ./track { Track }

pub fn at(time: Second, azimuth: Azimuth, elevation: Elevation) -> Waypoint {
  Waypoint { time, direction: Direction { azimuth, elevation } }
}

// Returns a point a second for a satellite 420 km up, which flies east in a straight line for four
// minutes and is `peak` high when it's due north. At the zenith it moves a degree a second.
pub fn flyover(start: Second, peak: Elevation) -> List<Waypoint> {
  up = 420.0
  north = up / (F64(peak) / 100.0).to_radians().tan()
  List.filled_by(241, i => {
    east = 7.66 * F64(i - 120)
    azimuth = hundredths(east.atan2(north)).floor_mod(36_000)
    at(start + i, azimuth, hundredths(up.atan2(east.hypot(north))))
  })
}

fn hundredths(radians: F64) -> Int {
  (radians.to_degrees() * 100.0).round().to_int() else panic("an angle is finite")
}

pub const usual_speeds = Speeds { azimuth: 600, elevation: 600 }
pub const slow_speeds = Speeds { azimuth: 100, elevation: 600 }
pub const straight_up = Direction { azimuth: 0, elevation: 9000 }

pub fn usual_plan(take points: List<Waypoint>) -> Plan? {
  plan_pass(Track(points), usual_speeds, 1500)
}

pub fn saved_pass(id: Int, take commands: List<Waypoint>) -> SavedPass {
  SavedPass { id, name: "sat-{id}", key: "key-{id}", commands, is_flipped: false, skipped: 0 }
}

// Returns false if no pass has that id and key.
pub fn try_to_cancel(edit mount: Mount, id: Int, key: Str) -> Bool {
  allowed = mount.allow_cancel(id, key) else return false
  mount.cancel(allowed)
  true
}

pub type Delay = Int where 1 <= it <= 250
pub type Height = Int where 0 <= it <= 9000

// One step in a generated history of a mount.
pub type Step = book(List<(Delay, Azimuth, Height)>) | cancel(u8) | wait(Delay)

// Returns a point for each move, which comes that many seconds after the one before.
pub fn points_after(start: Int, moves: [(Delay, Azimuth, Height)]) -> List<Waypoint> {
  var points = List<Waypoint>(), time = start
  for (delay, azimuth, height) in moves {
    time += delay
    points.push(at(time, azimuth, height))
  }

  points
}

pub fn files_in(folder: Path) -> List<(Text, List<u8>)> {
  io.list_names(folder).map(name => (name, io.read("{folder}/{name}")))
}

// Does what `cp -a from/. to/` would.
pub fn copy_files(from: Path, to: Path) {
  io.make_private_folders(to)
  for name in io.list_names(from) { io.copy_file("{from}/{name}", "{to}/{name}") }
}
