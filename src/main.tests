// Worked examples of the three reports. The other tests that run main are in record_and_pin.tests,
// refusals.tests and against_model.tests.
import server/scenarios { CommandResult, run_command, start_command }
import ./helpers {
  catalog_of, done_of, file_of, header_with_blocks, header_with_records, plain_header, record_names,
}

pub const photos = catalog_of([
  "harbor.jpg,4000,3000,1,2900,1200,600,500,200,200",
  "selfie.jpg,4000,3000,7,1000,900,800,900,600,200",
  `"Ann, waving.jpg",4000,3000,6,1000,200,800,900,600,200`,
  "team.jpg,4000,3000,3,0,1000,3600,1000,200,200",
  "icon.png,64,48,8,8,24,32,16,200,200",
])

// Runs the real main, and the real Go module, on a simulated machine that has these two files.
pub fn with_tool(scene: fn()) {
  scenarios.run(
    main,
    autostart: false,
    files: [("photos.csv", photos), ("none.csv", done_of([]))],
    scene,
  )
}

test "crops says how to make each thumbnail" with scenarios {
  expected = """
    name,crop,flip,turn,size,lost_percent
    harbor.jpg,3000x3000+1000+0,no,0,200x200,0.00
    selfie.jpg,1000x3000+2150+0,yes,90,600x200,0.00
    "Ann, waving.jpg",1000x3000+150+0,no,90,600x200,0.00
    team.jpg,3000x3000+700+0,no,180,200x200,16.67
    icon.png,48x48+8+0,no,270,48x48,0.00

    """
  with_tool(() => {
    expect run_command("crops photos.csv") == CommandResult { stdout: expected }
    expect run_command("crops -", input: photos) == CommandResult { stdout: expected }
  })
}

test "crops copes with odd shapes, the largest sides, and losses of nearly none or all"
    with scenarios {
  input = catalog_of([
    "wide.jpg,1366,768,1,0,0,1366,768,160,90",
    "five.jpg,400,300,5,100,250,100,100,100,100",
    "seven.jpg,400,300,7,100,250,100,100,100,100",
    "largest.png,2147483647,2147483647,3,0,0,1,1,2147483647,1",
    "hair.png,100000,99999,1,0,0,100000,1,1,1",
    "strip.png,100000,1,1,0,0,100000,1,1,1",
  ])
  expected = """
    name,crop,flip,turn,size,lost_percent
    wide.jpg,1365x768+0+0,no,0,160x90,0.07
    five.jpg,300x300+100+0,yes,270,100x100,0.00
    seven.jpg,300x300+0+0,yes,90,100x100,0.00
    largest.png,2147483647x1+0+2147483646,no,180,2147483647x1,0.00
    hair.png,99999x99999+0+0,no,0,1x1,0.01
    strip.png,1x1+49999+0,no,0,1x1,99.99

    """
  with_tool(() => {
    expect run_command("crops -", input: input) == CommandResult { stdout: expected }
  })
}

test "stale lists the changed thumbnails, worst first" with scenarios {
  expected = """
    name,size,old_crop,old_lost_percent,new_crop,new_lost_percent
    selfie.jpg,600x200,1000x3000+850+0,100.00,1000x3000+2150+0,0.00
    team.jpg,200x200,3000x3000+300+0,19.44,3000x3000+700+0,16.67

    """
  with_tool(() => {
    expect run_command("stale photos.csv") == CommandResult { stdout: expected }
  })
}

test "stale compares a row's record with how it would be made today" with scenarios {
  input = file_of(header_with_records, [
    "done.jpg,400,300,3,0,100,100,100,100,100,300x300+100+0,no,180.0,100x100",
    "resized.jpg,400,300,1,150,100,100,100,200,200,300x300+50+0,no,0,100x100",
    "moved.jpg,400,300,1,250,100,100,100,100,100,300x300+0+0,no,0,100x100",
    "turned.jpg,400,300,3,150,100,100,100,100,100,300x300+50+0,no,0,100x100",
    "never.jpg,400,300,3,0,100,125,100,100,100,,,,",
    "replaced.jpg,400,300,1,0,0,100,100,100,100,600x600+0+0,no,0,100x100",
  ])
  expected = """
    name,size,old_crop,old_lost_percent,new_crop,new_lost_percent
    replaced.jpg,100x100,,100.00,300x300+0+0,0.00
    never.jpg,100x100,300x300+0+0,80.00,300x300+100+0,0.00
    moved.jpg,100x100,300x300+0+0,50.00,300x300+100+0,0.00
    resized.jpg,200x200,300x300+50+0,0.00,300x300+50+0,0.00
    turned.jpg,100x100,300x300+50+0,0.00,300x300+50+0,0.00

    """
  with_tool(() => {
    expect run_command("stale -", input: input) == CommandResult { stdout: expected }
  })
}

test "stale ranks by the exact loss, and not the printed one" with scenarios {
  input = file_of(header_with_records, [
    "less.jpg,40000,30000,1,0,0,30000,10,100,100,30000x30000+9999+0,no,0,100x100",
    "third.jpg,40000,30000,1,0,0,30000,10,100,100,30000x30000+10000+0,no,0,100x100",
    "also.jpg,40000,30000,1,0,0,3,10,100,100,30000x30000+1+0,no,0,100x100",
  ])
  expected = """
    name,size,old_crop,old_lost_percent,new_crop,new_lost_percent
    third.jpg,100x100,30000x30000+10000+0,33.33,30000x30000+0+0,0.00
    also.jpg,100x100,30000x30000+1+0,33.33,30000x30000+0+0,0.00
    less.jpg,100x100,30000x30000+9999+0,33.33,30000x30000+0+0,0.00

    """
  with_tool(() => {
    expect run_command("stale -", input: input) == CommandResult { stdout: expected }
  })
}

test "with nothing to make again, stale prints just the header" with scenarios {
  with_tool(() => {
    expect run_command("stale -", input: catalog_of(["a.jpg,400,300,1,0,0,9,9,50,50"]))
      == CommandResult { stdout: "name,size,old_crop,old_lost_percent,new_crop,new_lost_percent\n" }
  })
}

pub const repeated_names = catalog_of([
  "a.jpg,400,300,1,0,0,100,100,100,100",
  "",
  "b.jpg,400,300,3,50,100,100,100,100,100",
  "b.jpg,400,300,3,50,100,100,100,100,200",
  "c.jpg,400,300,8,100,0,100,100,100,100",
])

test "batch numbers the thumbnails and not the lines, and stops at its limit" with scenarios {
  first_two = """
    row,name,crop,flip,turn,size
    3,b.jpg,150x300+225+0,no,180,100x200
    4,c.jpg,300x300+100+0,no,270,100x100

    """
  all = first_two + "2,b.jpg,300x300+100+0,no,180,100x100\n"
  with_tool(() => {
    expect run_command("batch - --limit 2", input: repeated_names)
      == CommandResult { stdout: first_two }
    for options in ["", " --limit 3", " --limit +3", " --limit 4", " --limit {"9".repeat(30)}"] {
      expect run_command("batch -{options}", input: repeated_names) == CommandResult { stdout: all }
    }
  })
}

test "batch leaves out what gains nothing before it counts to its limit" with scenarios {
  input = file_of(header_with_records, [
    "wide.jpg,400,300,3,0,100,380,100,100,100,,,,",
    "shifted.jpg,400,300,3,120,100,100,100,100,100,,,,",
    "resized.jpg,400,300,1,150,100,100,100,200,200,300x300+50+0,no,0,100x100",
    "cut.jpg,400,300,2,90,100,100,100,100,100,300x300+0+0,yes,0,100x100",
    "edge.jpg,400,300,3,0,100,125,100,100,100,,,,",
    "turned.jpg,400,300,3,150,100,100,100,100,100,300x300+50+0,no,0,100x100",
  ])
  expected = """
    row,name,crop,flip,turn,size
    5,edge.jpg,300x300+100+0,no,180,100x100
    4,cut.jpg,300x300+100+0,yes,0,100x100
    3,resized.jpg,300x300+50+0,no,0,200x200

    """
  with_tool(() => {
    expect run_command("batch - --gains-only --limit 3", input: input)
      == CommandResult { stdout: expected }
  })
}

test "gains-only keeps a thumbnail whose old crop has another width or height" with scenarios {
  input = """
    {header_with_records},Width
    a,800,600,1,0,0,100,100,100,100,300x300+0+0,no,0,100x100,x
    shifted,400,300,1,150,100,100,100,100,100,300x300+40+0,no,0,100x100,x
    cut,400,300,3,50,100,100,100,100,100,,,,,x
    taller,400,300,1,150,100,100,100,100,100,300x299+50+0,no,0,100x100,x
    old,400,300,3,120,100,100,100,100,100,,,,,x

    """
  expected = done_of([
    "3,cut,300x300+100+0,no,180,100x100",
    "1,a,600x600+0+0,no,0,100x100",
    "4,taller,300x300+50+0,no,0,100x100",
  ])
  with_tool(() => {
    expect run_command("batch - --gains-only", input: input) == CommandResult { stdout: expected }
  })
}

test "crops starts each crop on its row's block" with scenarios {
  input = file_of(header_with_blocks, [
    "a.jpg,400,300,1,163,100,100,100,100,100,16",
    "b.jpg,400,300,1,163,100,100,100,100,100,8.0",
    "c.jpg,400,300,1,164,100,100,100,100,100,16",
    "d.png,400,300,1,163,100,100,100,100,100,",
    "e.jpg,400,300,1,163,100,100,100,100,100,1",
    "f.jpg,400,300,1,163,100,100,100,100,100,64",
    "harbor.jpg,4000,3000,1,2900,1200,600,500,200,200,16",
  ])
  expected = """
    name,crop,flip,turn,size,lost_percent
    a.jpg,300x300+48+0,no,0,100x100,0.00
    b.jpg,300x300+56+0,no,0,100x100,0.00
    c.jpg,300x300+64+0,no,0,100x100,0.00
    d.png,300x300+63+0,no,0,100x100,0.00
    e.jpg,300x300+63+0,no,0,100x100,0.00
    f.jpg,300x300+0+0,no,0,100x100,0.00
    harbor.jpg,3000x3000+992+0,no,0,200x200,0.00

    """
  with_tool(() => {
    expect run_command("crops -", input: input) == CommandResult { stdout: expected }
  })
}

test "a block counts stored pixels, whatever the orientation" with scenarios {
  input = """
    jpeg_block,{plain_header}
    16,three.jpg,400,300,3,130,100,100,100,100,100
    16,six.jpg,400,300,6,100,130,100,100,100,100
    16,eight.jpg,400,300,8,100,130,100,100,100,100
    16,tall.jpg,300,400,1,100,130,100,100,100,100
    16,four.jpg,300,400,4,100,130,100,100,100,100

    """
  expected = """
    name,crop,flip,turn,size,lost_percent
    three.jpg,300x300+64+0,no,180,100x100,0.00
    six.jpg,300x300+16+0,no,90,100x100,0.00
    eight.jpg,300x300+64+0,no,270,100x100,0.00
    tall.jpg,300x300+0+16,no,0,100x100,0.00
    four.jpg,300x300+0+64,yes,180,100x100,0.00

    """
  with_tool(() => {
    expect run_command("crops -", input: input) == CommandResult { stdout: expected }
  })
}

test "a block moves today's crop and not the old one, so it can list a row" with scenarios {
  input = """
    {header_with_blocks},{record_names}
    old.jpg,400,300,1,150,100,100,100,100,100,16,,,,
    even.jpg,400,300,1,164,100,100,100,100,100,16,,,,
    done.jpg,400,300,1,150,100,100,100,100,100,16,300x300+48+0,no,0,100x100
    before.jpg,400,300,1,150,100,100,100,100,100,16,300x300+50+0,no,0,100x100
    cut.jpg,400,300,3,50,100,100,100,100,100,16,,,,
    none.png,400,300,1,150,100,100,100,100,100,,,,,

    """
  stale = """
    name,size,old_crop,old_lost_percent,new_crop,new_lost_percent
    cut.jpg,100x100,300x300+0+0,50.00,300x300+96+0,0.00
    old.jpg,100x100,300x300+50+0,0.00,300x300+48+0,0.00
    before.jpg,100x100,300x300+50+0,0.00,300x300+48+0,0.00

    """
  gains = done_of(["5,cut.jpg,300x300+96+0,no,180,100x100"])
  with_tool(() => {
    expect run_command("stale -", input: input) == CommandResult { stdout: stale }
    expect run_command("batch - --gains-only", input: input) == CommandResult { stdout: gains }
  })
}

test "a block that would cut the mark neither moves the crop nor lists the row" with scenarios {
  input = file_of(header_with_blocks, ["edge.jpg,400,300,1,300,100,100,100,100,100,16"])
  crops = "name,crop,flip,turn,size,lost_percent\nedge.jpg,300x300+100+0,no,0,100x100,0.00\n"
  with_tool(() => {
    expect run_command("crops -", input: input) == CommandResult { stdout: crops }
    expect run_command("batch -", input: input) == CommandResult { stdout: done_of([]) }
  })
}

test "a block only moves a crop left and up, and only if no more of the mark is lost"
    with scenarios {
  input = file_of(header_with_blocks, [
    "edge.jpg,400,300,1,300,100,100,100,100,100,16",
    "right.jpg,400,300,1,68,100,290,100,100,100,16",
    "within.jpg,400,300,1,16,0,320,10,100,100,16",
    "out.jpg,400,300,1,17,0,320,10,100,100,16",
  ])
  expected = """
    name,crop,flip,turn,size,lost_percent
    edge.jpg,300x300+100+0,no,0,100x100,0.00
    right.jpg,300x300+63+0,no,0,100x100,0.00
    within.jpg,300x300+16+0,no,0,100x100,6.25
    out.jpg,300x300+27+0,no,0,100x100,6.25

    """
  with_tool(() => {
    expect run_command("crops -", input: input) == CommandResult { stdout: expected }
  })
}

test "a reader that goes away ends the tool with 141" with scenarios {
  with_tool(() => {
    process = start_command("crops photos.csv")
    process.close_output()
    expect process.wait_for_exit(1m) == 141
  })
}
