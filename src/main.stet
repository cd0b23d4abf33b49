// A panic would stop the dish, and without --data lose every booking. So the guards of all these
// modules are proved.
must only panic explicitly

import cli
import logging
import net
import serving
import sockets
import tasks
import server/mailbox
import ./best_plan { Keyhole }
import ./clients
import ./direction { Direction }
import ./motion { Speed, Speeds }
import ./mount { Mount }
import ./owner { Requests }
import ./protocol
import ./restart { Loaded, Resumed }
import ./stopping
import ./store { Store, Unlisted }

// Shares one simulated mount among tracking clients.
data Options {
  listen: net.Address,           // where clients connect
  azimuth_speed: Speed = 600,    // in hundredths of a degree a second
  elevation_speed: Speed = 600,  // in hundredths of a degree a second
  keyhole: Keyhole = 1500,       // points nearer the zenith than this may be left out of a plan
  park: Park?,                   // where the dish rests between passes
  data: cli.File?,               // the folder that keeps the bookings across a restart
  drop: List<Int>,               // a saved pass to remove for good
} where drop.is_empty() or data is not none, "--drop needs --data"

Options is cli.Cli {
  park as "--park AZIMUTH,ELEVATION", data as "--data DIR", drop as "--drop ID"
}

data Park { direction: Direction }

Park is Shown {
  fn text(self) -> Text { "{@direction.azimuth},{@direction.elevation}" }
}

Park is FromText {
  misfit = "must be an azimuth from 0 to 35999, a comma and an elevation from 0 to 9000"

  fn read(text: Str) -> Park? {
    [azimuth, elevation] = text.split(',').list() else return none
    direction = try protocol.parse_direction(azimuth, elevation)
    if direction.is_over_the_top() { none } else { Park { direction } }
  }
}

// The exit code is 2 for a bad option, and 1 for any other failure.
fn main() {
  options = cli.read<Options>("mount")
  _serving = serving.begin()
  _ = sockets.until_signal([:term, :int], stopping.time_limit, () => serve(options))
  logging.info("stopped")
}

fn serve(options: Options) {
  var store: Store? = if options.data is some(folder) { Store.open(folder.path()) } else { none }
  var resumed = resume(store?.load(), options)
  listener = net.listen(options.listen.host, options.listen.port)

  // This comes after all else that can fail, so that a start that fails changes nothing.
  if edit store is some(opened) {
    // The warning comes first, so that no crash can take the file and leave nothing in the log.
    if opened.unlisted(resumed.mount) is some(pass) { warn_of(pass) }
    stopping.let_finish(() => opened.save_start(resumed.mount))
    log_start(resumed, options.drop)
  }

  port = net.LocalPort.of_conn(listener) else options.listen.port.number()
  Console.line("listening on {options.listen.line_with_port(port)}")
  with Requests = mailbox.new() {
    tasks.cancel_when(
      () => owner.run(edit resumed.mount, edit store),
      () => clients.serve(listener),
    )
  }
}

fn resume(take saved: Loaded?, options: Options) -> Resumed {
  speeds = Speeds { azimuth: options.azimuth_speed, elevation: options.elevation_speed }
  park = options.park?.direction
  now = owner.now()
  loaded = take saved
    else return Resumed { mount: Mount(speeds, options.keyhole, park, now), dropped: [] }
  restart.resume(loaded, speeds, options.keyhole, park, now, options.drop)
}

fn warn_of(pass: Unlisted) {
  fields: List<(LogLine, LogLine)> = if pass.name is some(name) { [("name", "{name}")] } else { [] }
  logging.log(:warn, "pass not restored, since it isn't in the schedule", fields, [("id", pass.id)])
}

fn log_start(resumed: Resumed, drops: [Int]) {
  for id in Set.of(drops) {
    if resumed.dropped.has(id) {
      logging.log(:info, "booking dropped", numbers: [("id", id)])
    } else {
      logging.log(:warn, "drop ignored, since it isn't booked", numbers: [("id", id)])
    }
  }

  count = resumed.mount.schedule.bookings.size
  logging.log(:info, "passes restored", numbers: [("count", count)])
}
