// What the command says, and how it exits, when a file or the command line is wrong.
import server/scenarios { CommandResult, run_command, write_file }
import ./helpers { catalog_of, done_of, file_of, header_with_records, plain_header }
import ./main { photos, repeated_names, with_tool }

// Each of these reads the catalog from standard input.
const every_command: List<Text> = ["crops -", "stale -", "batch -", "record - none.csv", "pin -"]

test "a mistake in DONE prints nothing, and says where it is" with scenarios {
  made = done_of(["4,c.jpg,300x300+100+0,no,270,100x100", "1,b.jpg,300x300+100+0,no,180,100x100"])
  with_tool(() => {
    write_file("jobs.csv", made)
    expect run_command("record - jobs.csv", input: repeated_names) == CommandResult {
      exit_code: 1,
      stderr: "thumbcrop: DONE: name: isn't the name of row 1 in the catalog, on line 3\n",
    }
  })
}

test "a stray quote is blamed on the line where its row starts" with scenarios {
  cells = "400,300,3,0,100,100,100,100,100"
  made = "300x300+100+0,no,180,100x100"
  good = catalog_of(["a,{cells}", "b,{cells}", "\"c, d\",{cells}"])
  bad_done = done_of(["1,\"a,{made}", "2,b,{made}", "3,\"c, d\",{made}"])
  bad_catalog =
    catalog_of(["\"two\nlines\",{cells}", "", "\"a,{cells}", "b,{cells}", "\"c, d\",{cells}"])
  reason = "isn't valid CSV: there's text after a cell's closing quote"
  hint = "(a quote inside a quoted cell has to be doubled)"
  with_tool(() => {
    write_file("c.csv", good)
    expect run_command("record c.csv -", input: bad_done) == CommandResult {
      exit_code: 1,
      stderr: "thumbcrop: DONE: the row that starts on line 2 {reason}, on line 4 {hint}\n",
    }

    expect run_command("pin -", input: bad_catalog) == CommandResult {
      exit_code: 1,
      stderr: "thumbcrop: the row that starts on line 5 {reason}, on line 7 {hint}\n",
    }
  })
}

test "record needs two files that it can read, and only one can be standard input" with scenarios {
  with_tool(() => {
    for files in ["- -", "photos.csv", "photos.csv x", "x none.csv"] {
      ended = run_command("record {files}", input: photos)
      expect ended.exit_code == 2 and ended.stdout == ""
    }
  })
}

test "a DONE that can't be read is reported before a mistake in the catalog" with scenarios {
  with_tool(() => {
    write_file("c.csv", catalog_of(["a.jpg,400,300,9,0,100,100,100,100,100"]))
    expect run_command("record c.csv missing.csv") == CommandResult {
      exit_code: 2,
      stderr: "thumbcrop: \"missing.csv\": no such file or folder\n",
    }
  })
}

test "nothing is printed if any row is bad" with scenarios {
  with_tool(() => {
    expect run_command(
      "{each("crops", "stale", "batch", "pin")} -",
      input: photos + "last.jpg,10,10,0,0,0,1,1,5,5\n",
    )
      == CommandResult {
        exit_code: 1,
        stderr: "thumbcrop: orientation: must be 1 to 8, on line 7\n",
      }
  })
}

test "a bad record is a mistake for every command" with scenarios {
  input = file_of(header_with_records, ["a.jpg,400,300,1,0,0,100,100,100,100,300x300+0+0,no,0,"])
  with_tool(() => {
    expect run_command(each(every_command), input: input) == CommandResult {
      exit_code: 1,
      stderr: "thumbcrop: made_size: is empty, but the rest of the record isn't, on line 2\n",
    }
  })
}

test "a bad record is a mistake even if DONE would replace it" with scenarios {
  row = "a.jpg,400,300,3,0,100,100,100,100,100,300x300+0+0,No,180,100x100"
  with_tool(() => {
    write_file("c.csv", file_of(header_with_records, [row]))
    write_file("done.csv", done_of(["1,a.jpg,300x300+100+0,no,180,100x100"]))
    expect run_command("record c.csv done.csv") == CommandResult {
      exit_code: 1,
      stderr: "thumbcrop: made_flip: must be yes or no, on line 2\n",
    }
  })
}

test "a bad block, or a second column of them, is a mistake for every command" with scenarios {
  row = "a.jpg,400,300,1,150,100,100,100,100,100"
  (names, cells, message) = each(
    ("jpeg_block", "0", "jpeg_block: must be 1 to 64, on line 2"),
    ("jpeg_block", "65", "jpeg_block: must be 1 to 64, on line 2"),
    ("jpeg_block,jpeg_block", "16,16", "two columns are named jpeg_block, on line 1"),
  )
  input = file_of("{plain_header},{names}", ["{row},{cells}"])
  with_tool(() => {
    for command in every_command {
      expect run_command(command, input: input)
        == CommandResult { exit_code: 1, stderr: "thumbcrop: {message}\n" }
    }
  })
}

test "a column that's repeated is named" with scenarios {
  input = file_of("{plain_header},mark_x", ["a,400,300,3,0,100,100,100,100,100,0"])
  with_tool(() => {
    expect run_command("stale -", input: input) == CommandResult {
      exit_code: 1,
      stderr: "thumbcrop: two columns are named mark_x, on line 1\n",
    }
  })
}

test "an optional column that's nearly named right is a mistake for every command" with scenarios {
  (names, row, message) = each(
    (
      " made_crop, made_flip, made_turn, made_size",
      "a,4000,300,1,3900,100,100,100,100,100,300x300+0+0,no,0,100x100",
      `the column " made_crop" has to be spelled made_crop, on line 1`,
    ),
    (
      "JPEG_block",
      "b,400,300,1,163,100,100,100,100,100,16",
      `the column "JPEG_block" has to be spelled jpeg_block, on line 1`,
    ),
  )
  input = file_of("{plain_header},{names}", [row])
  with_tool(() => {
    for command in every_command {
      expect run_command(command, input: input)
        == CommandResult { exit_code: 1, stderr: "thumbcrop: {message}\n" }
    }
  })
}

test "the first misspelled column is reported, even after one that's repeated" with scenarios {
  input = file_of("{plain_header},jpeg_block,jpeg_block,MADE_turn,Made_size", [])
  with_tool(() => {
    expect run_command("batch -", input: input) == CommandResult {
      exit_code: 1,
      stderr: "thumbcrop: the column \"MADE_turn\" has to be spelled made_turn, on line 1\n",
    }
  })
}

test "a limit has to be a whole number from 1" with scenarios {
  with_tool(() => {
    for limit in ["0", "00", "-1", "1.5", "2.0", "ten", ""] {
      ended = run_command("batch - --limit {limit}".trim_end(), input: repeated_names)
      expect ended.exit_code == 2 and ended.stdout == "" and ended.stderr.contains("--limit")
    }
  })
}

test "a missing file or a wrong command exits with 2" with scenarios {
  with_tool(() => {
    expect run_command("{each("crops", "pin")} x")
      == CommandResult { exit_code: 2, stderr: "thumbcrop: \"x\": no such file or folder\n" }
    expect run_command("resize photos.csv").exit_code == 2
    expect run_command("--help").stdout.contains("usage")
  })
}
