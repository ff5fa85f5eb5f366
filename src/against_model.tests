// Compares each command with the model in model.tests, on generated catalogs.
import server/scenarios { CommandResult, run_command, write_file }
import ./draws { Draw, Edit, History, SmallSide, recorded_cases }
import ./helpers { catalog_of, done_of, file_of, full_header, header_with_blocks }
import ./main { with_tool }
import ./model

test "crops and stale match a model that moves real pixels" (draws: List<Draw>, has_blocks: Bool)
    with scenarios {
  cases = List.filled_by(draws.size, index => {
    case = draws[index].case("{index}.jpg")
    if has_blocks { case } else { model.Case { ..case, block: none } }
  })

  input = if has_blocks {
    file_of(header_with_blocks, cases.map(case => case.row_with_block()))
  } else {
    catalog_of(cases.map(case => case.row()))
  }

  crops = model.crops(cases)
  stale = model.stale(cases)
  with_tool(() => {
    expect run_command("crops -", input: input) == CommandResult { stdout: crops }
    expect run_command("stale -", input: input) == CommandResult { stdout: stale }
  })
}

fn full_catalog_of(cases: [model.Case]) -> Text {
  file_of(full_header, cases.map(case => case.full_row()))
}

test "with records, the reports still match the model" (draws: List<(Draw, History)>)
    with scenarios {
  cases = recorded_cases(draws)
  input = full_catalog_of(cases)
  crops = model.crops(cases)
  stale = model.stale(cases)
  with_tool(() => {
    expect run_command("crops -", input: input) == CommandResult { stdout: crops }
    expect run_command("stale -", input: input) == CommandResult { stdout: stale }
  })
}

fn batch_command(gains_only: Bool, limit: SmallSide?) -> Text {
  var command = "batch -"
  if gains_only { command.add(" --gains-only") }
  if limit is some(most) { command.add(" --limit {most}") }
  command
}

test "batch matches the model" (draws: List<(Draw, History)>, gains_only: Bool, limit: SmallSide?)
    with scenarios {
  cases = recorded_cases(draws)
  input = full_catalog_of(cases)
  batch = model.batch(cases, model.chosen(cases, gains_only, limit))
  with_tool(() => {
    expect run_command(batch_command(gains_only, limit), input: input)
      == CommandResult { stdout: batch }
  })
}

test "what's recorded from a batch is no longer listed, and the rest is listed as before" (
  draws: List<(Draw, History)>,
  gains_only: Bool,
  limit: SmallSide?,
  made_bits: u64,
) with scenarios {
  cases = recorded_cases(draws)
  input = full_catalog_of(cases)
  chosen = model.chosen(cases, gains_only, limit)
  is_made = List.filled_by(
    cases.size,
    index => chosen.has(index) and ((made_bits >> (index % 64)) & 1) == 0,
  )
  others =
    model.stale(range_of(cases.size).filter(index => not is_made[index]).map(index => cases[index]))
  with_tool(() => {
    lines = run_command(batch_command(gains_only, limit), input: input).stdout
      .lines()
      .map(line => "{line}")
    made =
      range_of(chosen.size).filter(place => is_made[chosen[place]]).map(place => lines[place + 1])
    write_file("done.csv", done_of(made.reversed()))
    recorded = run_command("record - done.csv", input: input).stdout
    expect run_command("stale -", input: recorded) == CommandResult { stdout: others }
    expect run_command("crops -", input: recorded) == run_command("crops -", input: input)
  })
}

test "pinning fills just the empty records, and changes no report" (draws: List<(Draw, History)>)
    with scenarios {
  cases = recorded_cases(draws)
  input = full_catalog_of(cases)
  pinned = full_catalog_of(cases.map(case => case.pinned()))
  with_tool(() => {
    expect run_command("pin -", input: input) == CommandResult { stdout: pinned }
    for command in ["crops -", "stale -", "batch -", "batch - --gains-only"] {
      expect run_command(command, input: pinned) == run_command(command, input: input)
    }
  })
}

test "however a pinned row is edited, it's compared with the thumbnail that was really made" (
  draw: Draw,
  edits: List<Edit>,
) with scenarios {
  before = draw.case("a.jpg")
  after = model.Case { ..draw.edited(edits).case("a.jpg"), record: before.pinned().record }
  stale = model.stale([after])
  with_tool(() => {
    pinned = run_command("pin -", input: file_of(header_with_blocks, [before.row_with_block()]))
    edited = pinned.stdout.replace(before.row_with_block(), after.row_with_block())
    expect run_command("stale -", input: edited) == CommandResult { stdout: stale }
  })
}

fn range_of(count: Size) -> List<Int> { List.filled_by(count, index => index) }
