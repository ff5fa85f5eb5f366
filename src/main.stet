// thumbcrop crops CATALOG
// thumbcrop stale CATALOG
must only panic explicitly

import cli
import io
import system
import ./catalog
import ./regeneration
import ./report
import ./thumbnail { Thumbnail }

// Works out thumbnail crops from a catalog in CSV. Give - to read it from standard input.
type Command =
  | crops(catalog: cli.FileOrDash)  // print how to make every thumbnail
  | stale(catalog: cli.FileOrDash)  // list the thumbnails to make again, worst first

Command is cli.Cli

// The ways that a run can fail. Each one holds the message for the user.
type Failure = invalid_catalog(Text) | read_failed(Text) | write_failed(Text)

fn plan_thumbnails(file: cli.FileOrDash) -> List<Thumbnail> {
  claim if succeeds { is_whole_catalog(result, file) }
  claim if catalog.parse failed _ { fails :invalid_catalog(_) }
  claim if catalog.parse returned _ { succeeds }

  bytes = io.reader_or_stdin(file.path()).read_all() catch e { fail Failure.read_failed("{e}") }
  entries = catalog.parse(bytes) catch e { fail Failure.invalid_catalog(e.message) }
  thumbnail.plan_all(entries)
}

// Whether there's a thumbnail for each entry that was parsed from all of the file's bytes.
spec fn is_whole_catalog(thumbnails: [Thumbnail], file: cli.FileOrDash) -> Bool {
  any io.reader_or_stdin(path) returned opened {
    identical(path, file.path()) and any io.Reader.read_all(reader, _) returned bytes {
      identical(reader, opened) and any catalog.parse(input) returned entries {
        input == bytes and thumbnail.are_planned_for(thumbnails, entries)
      }
    }
  }
}

fn make_report(command: Command) -> Text {
  // Both reports are about the whole catalog, and `stale` ranks it by how it was made.
  claim if succeeds {
    any plan_thumbnails returned thumbnails {
      match command {
        :crops(file) => is_whole_catalog(thumbnails, file) and result == report.crops(thumbnails)
        :stale(file) => is_whole_catalog(thumbnails, file) and is_stale_report(result, thumbnails)
      }
    }
  }

  claim if catalog.parse failed _ { fails :invalid_catalog(_) }
  claim if catalog.parse returned _ { succeeds }

  match command {
    :crops(file) => report.crops(plan_thumbnails(file))
    :stale(file) => report.stale(regeneration.rank(regeneration.compare_all(plan_thumbnails(file))))
  }
}

spec fn is_stale_report(text: Str, thumbnails: [Thumbnail]) -> Bool {
  any regeneration.compare_all returned comparisons {
    regeneration.has_each_as_made(comparisons, thumbnails)
      and text == report.stale(regeneration.rank(comparisons))
  }
}

spec fn has_printed_report(command: Command) -> Bool {
  any make_report(asked) returned text { identical(asked, command) and io.printed() == text }
}

fn run(command: Command) {
  claim if succeeds { has_printed_report(command) }

  output = make_report(command)
  io.with_stdout(printer => printer(output)) catch e {
    fail Failure.write_failed("the output is incomplete: {e}")
  }
}

// Prints the message on standard error, with any control characters escaped, and returns the code.
fn report_error(exit_code: u8, message: Str) -> u8 {
  io.report(exit_code, "thumbcrop: {system.unquoted_line(message)}")
}

fn main() -> u8 {
  // An exit code of 0 means that the command's whole report was printed, and nothing else.
  claim if result == 0 {
    any cli.read<Command> returned command { has_printed_report(command) }
  }

  // It stops short of the catalog only if the command is wrong or the file can't be read.
  claim catalog.parse called
    or cli.read failed _
    or io.reader_or_stdin failed _
    or io.Reader.read_all failed _

  // A bad catalog prints nothing, and a good one fails only if its report can't be written.
  claim if catalog.parse failed _ { result == 1 and io.printed() == "" }
  claim if catalog.parse returned _ {
    result == if io.with_stdout failed _ { 3 } else { 0 }
  }

  command = cli.read<Command>("thumbcrop") catch e { return cli.report(e) }
  run(command) catch failure {
    return match failure {
      :invalid_catalog(message) => report_error(1, message)
      :read_failed(message) => report_error(2, message)
      :write_failed(message) => report_error(3, message)
    }
  }

  0
}
