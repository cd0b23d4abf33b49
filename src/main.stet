// A panic would lose every booking, so the guards of all these modules are proved.
must only panic explicitly

import cli
import logging
import net
import serving
import sockets
import tasks
import server/mailbox
import ./clients
import ./motion { Speed, Speeds }
import ./owner { Requests }
import ./plan { Keyhole }

// Shares one simulated mount among tracking clients.
data Options is cli.Cli {
  listen: net.Address,           // where clients connect
  azimuth_speed: Speed = 600,    // in hundredths of a degree a second
  elevation_speed: Speed = 600,  // in hundredths of a degree a second
  keyhole: Keyhole = 1500,       // points nearer the zenith than this may be left out of a plan
}

// The exit code is 2 for a bad option, and 1 for any other failure.
fn main() {
  options = cli.read<Options>("mount")
  _serving = serving.begin()
  _ = sockets.until_signal([:term, :int], 5s, () => serve(options))
  logging.info("stopped")
}

fn serve(options: Options) {
  listener = net.listen(options.listen.host, options.listen.port)
  port = net.LocalPort.of_conn(listener) else options.listen.port.number()
  Console.line("listening on {options.listen.line_with_port(port)}")
  speeds = Speeds { azimuth: options.azimuth_speed, elevation: options.elevation_speed }
  with Requests = mailbox.new() {
    tasks.cancel_when(() => clients.serve(listener), () => owner.run(speeds, options.keyhole))
  }
}
