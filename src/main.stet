// thumbcrop crops CATALOG
// thumbcrop stale CATALOG
must only panic explicitly

import cli
import io
import system
import ./catalog
import ./regeneration
import ./report
import ./thumbnail { Thumbnail }

// Works out thumbnail crops from a catalog in CSV. Give - to read it from standard input.
type Command =
  | crops(catalog: cli.FileOrDash)  // print how to make every thumbnail
  | stale(catalog: cli.FileOrDash)  // list the thumbnails to make again, worst first

Command is cli.Cli

// The ways that a run can fail. Each one holds the message for the user.
type Failure = invalid_catalog(Text) | read_failed(Text) | write_failed(Text)

fn plan_thumbnails(file: cli.FileOrDash) -> List<Thumbnail> {
  bytes = io.reader_or_stdin(file.path()).read_all() catch e { fail Failure.read_failed("{e}") }
  entries = catalog.parse(bytes) catch e { fail Failure.invalid_catalog(e.message) }
  thumbnail.plan_all(entries)
}

fn run(command: Command) {
  output = match command {
    :crops(file) => report.crops(plan_thumbnails(file))
    :stale(file) => report.stale(regeneration.rank(regeneration.compare_all(plan_thumbnails(file))))
  }

  io.with_stdout(printer => printer(output)) catch e {
    fail Failure.write_failed("the output is incomplete: {e}")
  }
}

// Prints the message on standard error, with any control characters escaped, and returns the code.
fn report_error(exit_code: u8, message: Str) -> u8 {
  io.report(exit_code, "thumbcrop: {system.unquoted_line(message)}")
}

fn main() -> u8 {
  command = cli.read<Command>("thumbcrop") catch e { return cli.report(e) }
  run(command) catch failure {
    return match failure {
      :invalid_catalog(message) => report_error(1, message)
      :read_failed(message) => report_error(2, message)
      :write_failed(message) => report_error(3, message)
    }
  }

  0
}
