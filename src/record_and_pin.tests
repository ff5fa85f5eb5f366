// Worked examples of the two commands that print a catalog.
import server/scenarios { CommandResult, run_command, write_file }
import ./helpers {
  batch_header, catalog_of, done_of, file_of, header_with_blocks, header_with_records, plain_header,
  record_names,
}
import ./main { with_tool }

test "record adds the four columns, and keeps every other cell's text" with scenarios {
  before = """
    id,name,width,height,orientation,mark_x,mark_y,mark_width,mark_height,box_width,box_height,id
    007,"a, b.jpg",400.0,300,3,0,100,100,100,100,100,x

    008,c.jpg,400,300,1,0,0,100,100,100,100,"say ""hi"""
    009,c.jpg,400,300,8,100,0,100,100,100,100,

    """
  made = """
    row,name,crop,flip,turn,size
    3,c.jpg,300x300+100+0,no,270,100x100
    1,"a, b.jpg",300x300+100+0,no,180,100x100

    """
  after = """
    id,name,width,height,orientation,mark_x,mark_y,mark_width,mark_height,box_width,box_height,id,made_crop,made_flip,made_turn,made_size
    007,"a, b.jpg",400.0,300,3,0,100,100,100,100,100,x,300x300+100+0,no,180,100x100
    008,c.jpg,400,300,1,0,0,100,100,100,100,"say ""hi""",,,,
    009,c.jpg,400,300,8,100,0,100,100,100,100,,300x300+100+0,no,270,100x100

    """
  with_tool(() => {
    write_file("c.csv", before)
    write_file("done.csv", made)
    expect run_command("record c.csv done.csv") == CommandResult { stdout: after }
    expect run_command("record - done.csv", input: before) == CommandResult { stdout: after }
  })
}

test "record replaces a record where it is, and leaves the others as they're spelled"
    with scenarios {
  header = "made_size,made_turn,{plain_header},made_flip,made_crop\n"
  first = "100x100,180.0,a.jpg,400,300,3,0,100,100,100,100,100,no,300x300+100+0\n"
  before = "50x50,0,b.jpg,400,300,2,300,100,100,100,100,100,no,300x300+50+0\n"
  after = "100x100,0,b.jpg,400,300,2,300,100,100,100,100,100,yes,300x300+100+0\n"
  made = "worker,size,turn,flip,crop,name,row\nw1,100x100,0,yes,300x300+100+0,b.jpg,2\n"
  with_tool(() => {
    write_file("c.csv", "{header}{first}{before}")
    expect run_command("record c.csv -", input: made)
      == CommandResult { stdout: "{header}{first}{after}" }
  })
}

test "record spells a line as crops would, even if it's no longer right" with scenarios {
  with_tool(() => {
    write_file("c.csv", catalog_of(["a,9,9,1,0,0,1,1,1,1"]))
    expect run_command("record c.csv -", input: done_of(["01,a,020x30+00+04,yes, +90.0,05x6"]))
      == CommandResult {
        stdout: file_of(header_with_records, ["a,9,9,1,0,0,1,1,1,1,20x30+0+4,yes,90,5x6"]),
      }
  })
}

test "record keeps a block's text, and doesn't move a crop from DONE to it" with scenarios {
  a = "a.jpg,400,300,1,150,100,100,100,100,100,16.0"
  b = "b.png,400,300,1,150,100,100,100,100,100,"
  expected = """
    {header_with_blocks},{record_names}
    {a},300x300+50+0,no,0,100x100
    {b},,,,

    """
  with_tool(() => {
    write_file("c.csv", file_of(header_with_blocks, [a, b]))
    expect run_command("record c.csv -", input: done_of(["1,a.jpg,300x300+50+0,no,0,100x100"]))
      == CommandResult { stdout: expected }
  })
}

test "record ignores DONE's other columns, even those that a catalog would refuse" with scenarios {
  a = "a.jpg,400,300,3,0,100,100,100,100,100"
  b = "b.jpg,400,300,6,100,130,100,100,100,100"
  header = "\u{feff}{batch_header},JPEG_block,jpeg_block,jpeg_block,made_crop"
  made = "{header}\r\n2.0,b.jpg,0300x300+030+00,no, +90.0,0100x100,8,0,x,y\r\n"
  expected = file_of(header_with_records, ["{a},,,,", "{b},300x300+30+0,no,90,100x100"])
  with_tool(() => {
    write_file("c.csv", catalog_of([a, b]))
    expect run_command("record c.csv -", input: made) == CommandResult { stdout: expected }
  })
}

test "pin records the old module's crops, which no block moves" with scenarios {
  before = """
    {header_with_blocks},note
    a.jpg,400,300,1,0,100,100,100,100,100,,"say ""hi"""

    three.jpg,400.0,300,3,0,100,100,100,100,100,,
    six.jpg,400,300,6,100,130,100,100,100,100,,x
    block.jpg,400,300,1,163,100,100,100,100,100,16,
    small.jpg,80,60,2,0,0,10,10,200,100,,

    """
  after = """
    {header_with_blocks},note,{record_names}
    a.jpg,400,300,1,0,100,100,100,100,100,,"say ""hi""",300x300+0+0,no,0,100x100
    three.jpg,400.0,300,3,0,100,100,100,100,100,,,300x300+0+0,no,180,100x100
    six.jpg,400,300,6,100,130,100,100,100,100,,x,300x300+30+0,no,90,100x100
    block.jpg,400,300,1,163,100,100,100,100,100,16,,300x300+63+0,no,0,100x100
    small.jpg,80,60,2,0,0,10,10,200,100,,,80x40+0+0,yes,0,80x40

    """
  with_tool(() => {
    write_file("c.csv", before)
    expect run_command("pin c.csv") == CommandResult { stdout: after }
  })
}

test "pin leaves a record as it's spelled, even if it's no longer right" with scenarios {
  before = """
    made_size,made_turn,{plain_header},made_flip,made_crop
    0100x100,180.0,kept.jpg,400,300,3,0,100,100,100,100,100,no,300x300+100+0
    ,,eight.jpg,400,300,8,100,0,100,100,100,100,,
    50x50,0,replaced.jpg,400,300,1,0,0,100,100,100,100,no,600x600+0+0

    """
  after = before.replace(
    ",,eight.jpg,400,300,8,100,0,100,100,100,100,,",
    "100x100,270,eight.jpg,400,300,8,100,0,100,100,100,100,no,300x300+0+0",
  )
  with_tool(() => {
    expect run_command("pin -", input: before) == CommandResult { stdout: after }
  })
}

test "pin keeps each cell's text, but not the file's layout" with scenarios {
  a = " 400,300,3,0,100,100,100,100,100"
  two_lines = "\"two\r\nlines\",400,300,7,100,250,100,100,100,+100"
  input = "\u{feff}{plain_header}\r\n\r\n\"a.jpg\",{a}\r\n{two_lines}"
  expected = file_of(header_with_records, [
    "a.jpg,{a},300x300+0+0,no,180,100x100",
    "{two_lines},300x300+100+0,yes,90,100x100",
  ])
  with_tool(() => {
    expect run_command("pin -", input: input) == CommandResult { stdout: expected }
  })
}

test "a mark that's moved after pinning is noticed" with scenarios {
  expected = """
    name,size,old_crop,old_lost_percent,new_crop,new_lost_percent
    a.jpg,100x100,300x300+0+0,100.00,300x300+100+0,0.00

    """
  with_tool(() => {
    pinned = run_command("pin -", input: catalog_of(["a.jpg,400,300,1,0,100,100,100,100,100"]))
    edited = pinned.stdout.replace("a.jpg,400,300,1,0,", "a.jpg,400,300,1,300,")
    expect run_command("stale -", input: edited) == CommandResult { stdout: expected }
  })
}
