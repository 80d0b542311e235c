// drift --listen HOST:PORT --bay FILE
//
// Follows mussel larvae through the tides of one bay. README.md has the protocol and the format of
// the bay's file.

import cli
import cores
import net
import settings
import tasks
import server/config
import server/listener
import ./bay { Bay, Survey }
import ./talk

data Options is cli.Cli {
  listen: net.Address,  // where clients connect
  bay: cli.File,        // the JSON file that describes the bay
}

// The exit code is 2 for a bad option or a bad file, and 1 for any other failure.
fn main() {
  Options { listen: address, bay: file } = cli.read<Options>("drift")
  the_bay = Frozen.of(load_bay(file))

  // Connections share only the bay, so each core serves its own. With port 0, every core would be
  // given a different port.
  cores.each(if address.port == 0 { 1 } else { cores.count() }, _ => {
    has_listened = listener.serve(
      address.host,
      address.port,
      talk.options,
      port => Console.line("listening on {address.line_with_port(port)}"),
      connection => talk.handle_connection(edit connection, the_bay),
      talk.send_goodbye,
    )
    if not has_listened { tasks.quit(1) }
  })
}

fn load_bay(file: cli.File) -> Bay {
  survey = settings.json_file<Survey>(file.path())
  Bay.new(survey) catch e { fail config.exit_error(2, "{file}: {e}") }
}
