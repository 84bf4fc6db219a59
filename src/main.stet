// The command line. Only this module reads or writes files.

part file_checks

import cli
import file_details
import io
import sockets
import system
import ./encode
import ./export { Exporter }
import ./inference { MinRecords }
import ./layout { Layout }
import ./listing
import ./mistake { Mistake }
import ./proposal
import ./selection { Table }
import ./sites

// Every file is written by a save that's all or nothing, and none is removed or renamed.
claim never uses files except [files.read, io.save_or_print]

const exit_doubtful: u8 = 1
const exit_failed: u8 = 2
const exit_closed_pipe: u8 = 141

// Decodes fixed-length EBCDIC records whose bytes have several declared meanings.
data Options { command: Command }

type Command =
  | layout(copybook: cli.File)                               // show where each field is
  | analyze(copybook: cli.File, records: cli.File, Analyze)  // propose a selection table
  | export(copybook: cli.File, records: cli.File, Export)    // write the records as JSON lines
  | encode(copybook: cli.File, export: cli.File, Encode)     // turn an export back into records

data Analyze {
  table: cli.File?,             // keep this table's rules, and propose only for the other overlays
  out: cli.File?,               // save the table here, and don't print it
  min_records: MinRecords = 5,  // give a code a rule only if it's in N records
}

data Export {
  table: cli.File?,   // choose readings by this selection table
  out: cli.File?,     // save the records here, and don't print them
  doubts: cli.File?,  // save the list of doubtful cases here
}

data Encode {
  out: cli.File?,  // save the records here, and don't print them
}

Options is cli.Cli { command as "COMMAND" }

Analyze is cli.Cli { table as "-t --table FILE", out as "-o --out FILE" }

Export is cli.Cli {
  table as "-t --table FILE", out as "-o --out FILE", doubts as "--doubts FILE"
}

Encode is cli.Cli { out as "-o --out FILE" }

// Ends the run with a message for the user.
data Stop { message: Text }

// Ends the run with no message, since that would be written into an input.
data SilentStop {}

fn main() -> u8 {
  options = cli.read<Options>("overlay") catch e { return cli.report(e) }

  // A signal or a closed pipe cancels the run, so that each save removes its temporary file.
  (exit_code, received) =
    sockets.until_signal([:int, :term, :hup], 5s, () => run_and_report(options.command))
  if received is some(signal) { Signals.exit_with_signal(signal) }
  exit_code
}

fn run_and_report(command: Command) -> u8 {
  // There's no message or summary until each input has been found not to be standard error.
  claim before io.report(_, _) {
    every input in inputs(command) {
      if input is some(file) { is_standard_error(file) returned false }
    }
  }

  claim before io.print_error(_) {
    every input in inputs(command) {
      if input is some(file) { is_standard_error(file) returned false }
    }
  }

  run(command) catch e {
    message = match e {
      Stop(stop) => stop.message
      SilentStop(_) => return exit_failed
      io.Error(error) if error.reason is :canceled => return exit_failed
      io.Error(error) if error.reason is :closed => return exit_closed_pipe
      io.Error(error) => "{error.unquoted()}"
    }

    io.report(exit_failed, "overlay: {system.unquoted_line(message)}")
  }
}

fn run(command: Command) -> u8 {
  // No file is saved until the system has said that it's none of the command's inputs.
  claim before io.save_or_print(out, _) {
    every input in inputs(command) {
      if out is some(written) and input is some(file) {
        io.is_same_file(file.path(), written) returned false
      }
    }
  }

  command.files().check()
  match command {
    :layout(copybook) => run_layout(copybook)
    :analyze(copybook, records, options) => run_analyze(copybook, records, options)
    :export(copybook, records, options) => return run_export(copybook, records, options)
    :encode(copybook, exported, options) => run_encode(copybook, exported, options)
  }

  0
}

fn Command.files(self) -> Files {
  match self {
    :layout(copybook) => Files { inputs: [copybook] }
    :analyze(copybook, records, options) => Files {
      inputs: [copybook, records, options.table],
      out: options.out,
    }
    :export(copybook, records, options) => Files {
      inputs: [copybook, records, options.table],
      out: options.out,
      doubts: options.doubts,
    }
    :encode(copybook, exported, options) => Files { inputs: [copybook, exported], out: options.out }
  }
}

fn run_layout(copybook: cli.File) { io.write_stdout(listing.describe(read_layout(copybook))) }

fn run_analyze(copybook: cli.File, records: cli.File, options: Analyze) {
  described = read_layout(copybook)
  settled = read_table(options.table, described)
  if io.stat(records.path()) is some(stat) and stat.kind != :file {
    fail Stop { message: "{records} has to be a regular file, since it's read more than once" }
  }

  text = proposal.propose(described, settled, options.min_records, visit => {
    each_record(records, described.record_size, visit)
  })

  io.save_or_print(options.out?.path(), add => add(text))
}

fn run_export(copybook: cli.File, records: cli.File, options: Export) -> u8 {
  described = read_layout(copybook)
  table = read_table(options.table, described)
  var exporter = Exporter { table, lists_doubts: options.doubts is not none }
  io.save_or_print(options.out?.path(), add_line => {
    save_if_named(options.doubts, add_doubts => {
      each_record(records, described.record_size, record => {
        exporter.add_record(described, record) catch long {
          fail Stop {
            message: "{records}: record {long.record} needs a line of 1 GiB, which couldn't be encoded again",
          }
        }

        add_line(exporter.lines)
        add_doubts(exporter.doubts)
        exporter.lines.clear()
        exporter.doubts.clear()
      })
    })

    // On a disk that ignores case, two names may only turn out to be one once the file exists.
    check_named_output_is_none_of(options.out, [options.doubts])
  })

  io.print_error(exporter.tally.summary())
  if exporter.tally.doubts() > 0 { exit_doubtful } else { 0 }
}

fn run_encode(copybook: cli.File, exported: cli.File, options: Encode) {
  described = read_layout(copybook)
  var record = List.filled(described.record_size, u8(0)), line_number = 0
  io.save_or_print(options.out?.path(), add_record => {
    // With no record to save, the save only goes ahead if the output has nothing to lose.
    claim if succeeds and options.out is some(out) {
      encode.encode_record returned _ or any io.stat(path) returned found {
        path == out.path() and (found is not some(stat) or stat.kind != :file or stat.size <= 0)
      }
    }

    var has_records = false
    io.reader(exported.path()).each_line(line => {
      line_number += 1
      if line.trim().is_empty() { return }
      encode.encode_record(described, line, edit record) catch refusal {
        fail stop_at("{exported}", Mistake { line: line_number, message: refusal.message })
      }

      add_record(record)
      has_records = true
    })

    if not has_records { check_output_has_nothing_to_lose(options.out, exported) }
  })
}

fn stop_at(file: Str, mistake: Mistake) -> Stop {
  Stop { message: "{file}:{mistake.line}: {mistake.message}" }
}

fn read_layout(copybook: cli.File) -> Layout {
  text = io.read(copybook.path())
  layout.parse(text) catch mistake { fail stop_at("{copybook}", mistake) }
}

fn read_table(named: cli.File?, described: Layout) -> Table {
  file = named else return Table {}
  text = io.read_text(file.path())
  selection.parse(text, sites.of(described)) catch mistake { fail stop_at("{file}", mistake) }
}

fn each_record<E>(records: cli.File, size: Int, handle: fn([u8]) fails E) {
  var reader = io.reader(records.path())

  // A pipe's size is only known at its end.
  if reader.size() is some(total) and total % size != 0 { fail uneven(records, total % size, size) }
  while reader.fill(size) >= size {
    handle(reader.buffered()[..size])
    reader.skip(size)
  }

  if not reader.buffered().is_empty() { fail uneven(records, reader.buffered().size, size) }
}

fn uneven(records: cli.File, left_over: Int, size: Int) -> Stop {
  Stop {
    message: "{records}: {left_over.with_noun("byte is", "bytes are")} left after the last whole "
      + "record of {size}, so it's cut short or the copybook doesn't match",
  }
}

// Like `io.save_or_print`, but drops the bytes if there's no file.
fn save_if_named<E>(file: cli.File?, fill: fn(fn([u8]) fails io.Error) fails E | io.Error) {
  if file is some(named) {
    io.save_or_print(named.path(), fill)
  } else {
    fill(_ => {})
  }
}

// This lists the inputs again, for the proofs, so that one that `files` leaves out is noticed.
spec fn inputs(command: Command) -> [cli.File?] {
  match command {
    :layout(copybook) => [copybook]
    :analyze(copybook, records, options) => [copybook, records, options.table]
    :export(copybook, records, options) => [copybook, records, options.table]
    :encode(copybook, exported, _) => [copybook, exported]
  }
}
