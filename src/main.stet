// The command line. Only this module reads or writes files.

import cli
import io
import system
import ./layout { Layout }
import ./listing
import ./mistake { Mistake }

const exit_failed: u8 = 2

// Decodes fixed-length EBCDIC records whose bytes have several declared meanings.
data Options { command: Command }

type Command =
  | layout(copybook: cli.File)  // show where each field is

Options is cli.Cli { command as "COMMAND" }

// Ends the run with a message for the user.
data Stop { message: Text }

fn stop_at(file: Str, mistake: Mistake) -> Stop {
  Stop { message: "{file}:{mistake.line}: {mistake.message}" }
}

fn read_layout(copybook: cli.File) -> Layout {
  text = io.read(copybook.path())
  layout.parse(text) catch mistake { fail stop_at("{copybook}", mistake) }
}

fn run(command: Command) -> u8 {
  match command {
    :layout(copybook) => io.write_stdout(listing.describe(read_layout(copybook)))
  }

  0
}

fn main() -> u8 {
  options = cli.read<Options>("overlay") catch e { return cli.report(e) }
  run(options.command) catch e {
    message = match e {
      Stop(stop) => stop.message
      io.Error(error) => "{error.unquoted()}"
    }

    io.report(exit_failed, "overlay: {system.unquoted_line(message)}")
  }
}
