// thumbcrop crops CATALOG
// thumbcrop stale CATALOG
// thumbcrop batch CATALOG [--limit N] [--gains-only]
// thumbcrop record CATALOG DONE
// thumbcrop pin CATALOG
must only panic explicitly

import cli
import io
import system
import ./catalog { Entry }
import ./done
import ./recording
import ./regeneration { Comparison }
import ./report
import ./thumbnail { Thumbnail }

// Works out thumbnail crops from a catalog in CSV. Give - to read it from standard input.
type Command =
  | crops(catalog: cli.FileOrDash)  // print how to make every thumbnail
  | stale(catalog: cli.FileOrDash)  // list the thumbnails to make again, worst first
  // print how to make those thumbnails, in that order
  | batch(catalog: cli.FileOrDash, BatchOptions)
  | record(RecordFiles)           // print the catalog, with the lines in DONE as records
  | pin(catalog: cli.FileOrDash)  // print the catalog, with a record for every row that had none

data BatchOptions {
  limit: Limit?,     // print only the first N
  gains_only: Bool,  // leave out those that would be no better
}

data RecordFiles { catalog: cli.FileOrDash, done: cli.FileOrDash }
  where catalog.file() is not none or done.file() is not none, "CATALOG and DONE can't both be -"

Command is cli.Cli
RecordFiles is cli.Cli { catalog as "CATALOG", done as "DONE" }
BatchOptions is cli.Cli { limit as "--limit N" }

// An Int would refuse a number that's too long for it, though any whole number from 1 will do.
data Limit { count: Size }

Limit is Shown {
  fn text(self) -> Text { "{@count}" }
}

Limit is FromText {
  misfit = "must be a whole number from 1"

  fn read(text: Str) -> Limit? {
    // Clamping changes nothing, since no list is as long as the largest Size.
    count = try text.trim_prefix("+").bytes.parse_size_clamped()
    if count >= 1 { Limit { count } } else { none }
  }
}

// The ways that a run can fail. Each one holds the message for the user.
type Failure = invalid_catalog(Text) | invalid_done(Text) | read_failed(Text) | write_failed(Text)

fn read_all(file: cli.FileOrDash) -> List<u8> {
  io.reader_or_stdin(file.path()).read_all() catch e { fail Failure.read_failed("{e}") }
}

fn parse_catalog(bytes: [u8]) -> List<Entry> {
  catalog.parse(bytes) catch e { fail Failure.invalid_catalog(e.message) }
}

// This frees the file's bytes before it plans any thumbnail. `pin` needs them, so it can't use
// this.
fn read_thumbnails(file: cli.FileOrDash) -> List<Thumbnail> {
  claim if succeeds { is_whole_catalog(result, file) }
  claim if catalog.parse failed _ { fails :invalid_catalog(_) }
  claim if catalog.parse returned _ { succeeds }

  entries = parse_catalog(read_all(file))
  thumbnail.plan_all(entries)
}

// The thumbnails to make again, worst first.
fn read_ranking(file: cli.FileOrDash) -> List<Comparison> {
  regeneration.rank(regeneration.compare_all(read_thumbnails(file)))
}

// Whether there's a thumbnail for each entry that was parsed from all of the file's bytes.
spec fn is_whole_catalog(thumbnails: [Thumbnail], file: cli.FileOrDash) -> Bool {
  any catalog.parse(input) returned entries {
    is_all_of(input, file) and thumbnail.are_planned_for(thumbnails, entries)
  }
}

spec fn is_all_of(input: [u8], file: cli.FileOrDash) -> Bool {
  any io.reader_or_stdin(path) returned opened {
    identical(path, file.path()) and any io.Reader.read_all(reader, _) returned bytes {
      identical(reader, opened) and input == bytes
    }
  }
}

fn record_done(files: RecordFiles) -> Text {
  // A file that can't be read is reported before a mistake in the other.
  catalog_bytes = read_all(files.catalog)
  done_bytes = read_all(files.done)
  entries = parse_catalog(catalog_bytes)
  records = done.parse(done_bytes, entries) catch e { fail Failure.invalid_done(e.message) }
  recording.rewrite(catalog_bytes, records)
}

// Whether the text is the whole catalog, with the records from all of DONE, which was checked
// against that catalog's entries.
spec fn is_recorded_catalog(text: Str, files: RecordFiles) -> Bool {
  any catalog.parse(input) returned entries {
    is_all_of(input, files.catalog) and any done.parse(lines, known) returned records {
      is_all_of(lines, files.done)
        and known == entries
        and text == recording.rewrite(input, records)
    }
  }
}

fn pin_catalog(file: cli.FileOrDash) -> Text {
  bytes = read_all(file)
  records = thumbnail.missing_records(thumbnail.plan_all(parse_catalog(bytes)))
  recording.rewrite(bytes, records)
}

// Whether the text is the whole catalog, with the records that its own thumbnails were missing.
spec fn is_pinned_catalog(text: Str, file: cli.FileOrDash) -> Bool {
  any catalog.parse(input) returned entries {
    is_all_of(input, file) and any thumbnail.missing_records(thumbnails) returned records {
      thumbnail.are_planned_for(thumbnails, entries)
        and thumbnail.are_missing_records(records, thumbnails)
        and text == recording.rewrite(input, records)
    }
  }
}

// Returns all that the command prints: a report, or for `record` and `pin` a catalog.
fn make_output(command: Command) -> Text {
  // Each command's output covers the whole catalog, and `batch` picks from what `stale` lists.
  claim if succeeds {
    match command {
      :crops(file) => any read_thumbnails returned thumbnails {
        is_whole_catalog(thumbnails, file) and result == report.crops(thumbnails)
      }
      :stale(file) => any read_thumbnails returned thumbnails {
        is_whole_catalog(thumbnails, file) and is_stale_report(result, thumbnails)
      }
      :batch(file, options) => any read_thumbnails returned thumbnails {
        is_whole_catalog(thumbnails, file) and is_batch_report(result, thumbnails, options)
      }
      :record(files) => is_recorded_catalog(result, files)
      :pin(file) => is_pinned_catalog(result, file)
    }
  }

  claim if catalog.parse failed _ { fails :invalid_catalog(_) }
  claim if done.parse failed _ { fails :invalid_done(_) }
  claim if catalog.parse returned _ and not (done.parse failed _) { succeeds }

  match command {
    :crops(file) => report.crops(read_thumbnails(file))
    :stale(file) => report.stale(read_ranking(file))
    :batch(file, options) => {
      ranked = read_ranking(file)
      report.batch(regeneration.batch(ranked, options.gains_only, options.limit?.count))
    }
    :record(files) => record_done(files)
    :pin(file) => pin_catalog(file)
  }
}

spec fn is_stale_report(text: Str, thumbnails: [Thumbnail]) -> Bool {
  any regeneration.compare_all returned comparisons {
    regeneration.has_each_as_made(comparisons, thumbnails)
      and text == report.stale(regeneration.rank(comparisons))
  }
}

spec fn is_batch_report(text: Str, thumbnails: [Thumbnail], options: BatchOptions) -> Bool {
  any regeneration.compare_all returned comparisons {
    ranked = regeneration.rank(comparisons)
    regeneration.has_each_as_made(comparisons, thumbnails)
      and text == report.batch(regeneration.batch(ranked, options.gains_only, options.limit?.count))
  }
}

spec fn has_printed_output(command: Command) -> Bool {
  any make_output(asked) returned text { identical(asked, command) and io.printed() == text }
}

fn run(command: Command) {
  claim if succeeds { has_printed_output(command) }

  output = make_output(command)
  io.with_stdout(printer => printer(output)) catch e {
    fail Failure.write_failed("the output is incomplete: {e}")
  }
}

// Prints the message on standard error, with any control characters escaped, and returns the code.
fn report_error(exit_code: u8, message: Str) -> u8 {
  io.report(exit_code, "thumbcrop: {system.unquoted_line(message)}")
}

fn main() -> u8 {
  // An exit code of 0 means that the command's whole output was printed, and nothing else.
  claim if result == 0 {
    any cli.read<Command> returned command { has_printed_output(command) }
  }

  // It stops short of the catalog only if the command is wrong or a file can't be read.
  claim catalog.parse called
    or cli.read failed _
    or io.reader_or_stdin failed _
    or io.Reader.read_all failed _

  // A mistake in either file prints nothing. Otherwise it fails only if it can't write its output.
  claim if catalog.parse failed _ or done.parse failed _ { result == 1 and io.printed() == "" }
  claim if catalog.parse returned _ and not (done.parse failed _) {
    result == if io.with_stdout failed _ { 3 } else { 0 }
  }

  command = cli.read<Command>("thumbcrop") catch e { return cli.report(e) }
  run(command) catch failure {
    return match failure {
      :invalid_catalog(message) => report_error(1, message)
      :invalid_done(message) => report_error(1, "DONE: {message}")
      :read_failed(message) => report_error(2, message)
      :write_failed(message) => report_error(3, message)
    }
  }

  0
}
