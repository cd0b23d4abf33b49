import cli
import logging
import net
import serving
import sockets
import tasks
import server/mailbox
import ./clients
import ./owner { Requests }

// Shares one simulated mount among tracking clients.
data Options is cli.Cli {
  listen: net.Address,  // where clients connect
}

// The exit code is 2 for a bad option, and 1 for any other failure.
fn main() {
  options = cli.read<Options>("mount")
  _serving = serving.begin()
  _ = sockets.until_signal([:term, :int], 5s, () => serve(options))
  logging.info("stopped")
}

fn serve(options: Options) {
  listener = net.listen(options.listen.host, options.listen.port)
  port = net.LocalPort.of_conn(listener) else options.listen.port.number()
  Console.line("listening on {options.listen.line_with_port(port)}")
  with Requests = mailbox.new() {
    tasks.cancel_when(() => clients.serve(listener), () => owner.run())
  }
}
