// peak-broker --listen HOST:PORT --train FILE
//
// Routes a gearbox's vibration peaks to the engineers who watch the parts that could cause them.

import cli
import net
import settings
import tasks
import server/listener
import ./ending
import ./feed { Feed, Published, SharedFeed }
import ./layout { Layout }
import ./pace { Pace, Pacer }
import ./talk
import ./train { Flaw, Train }

data Options is cli.Cli {
  listen: net.Address,  // where the stand and the engineers connect
  train: cli.File,      // the gear train, in JSON
}

// The exit code is 2 for a bad option or gear train, and 1 for any other failure.
fn main() { serve(feed.default_capacity) }

fn serve(feed_capacity: Size) {
  Options { listen: address, train: file } = cli.read<Options>("peak-broker")
  gearbox = Train(settings.json_file<Layout>(file.path())) catch Flaw(flaw) {
    fail settings.invalid("--train", "{flaw}")
  }

  with Published = SharedFeed { feed: Feed(feed_capacity) }, Pace = Pacer() {
    has_listened = listener.serve(
      address.host,
      address.port,
      talk.options(gearbox),
      port => Console.line("listening on {address.line_with_port(port)}"),
      connection => talk.handle_connection(edit connection, gearbox),
      ending.send_goodbye,
    )
    if not has_listened { tasks.quit(1) }
  }
}
