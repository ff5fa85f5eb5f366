// These tests run the real main, and the real Go module, on a simulated machine.
import server/scenarios { CommandResult, run_command, start_command }
import ./geometry { Rect }
import ./helpers { catalog_of, generated_picture, recorded_catalog_of, size }
import ./model
import ./picture { Orientation }

const photos = catalog_of([
  "harbor.jpg,4000,3000,1,2900,1200,600,500,200,200",
  "selfie.jpg,4000,3000,7,1000,900,800,900,600,200",
  `"Ann, waving.jpg",4000,3000,6,1000,200,800,900,600,200`,
  "team.jpg,4000,3000,3,0,1000,3600,1000,200,200",
  "icon.png,64,48,8,8,24,32,16,200,200",
])

fn with_tool(scene: fn()) {
  scenarios.run(main, autostart: false, files: [("photos.csv", photos)], scene)
}

test "crops says how to make each thumbnail" with scenarios {
  expected = """
    name,crop,flip,turn,size,lost_percent
    harbor.jpg,3000x3000+1000+0,no,0,200x200,0.00
    selfie.jpg,1000x3000+2150+0,yes,90,600x200,0.00
    "Ann, waving.jpg",1000x3000+150+0,no,90,600x200,0.00
    team.jpg,3000x3000+700+0,no,180,200x200,16.67
    icon.png,48x48+8+0,no,270,48x48,0.00

    """
  with_tool(() => {
    expect run_command("crops photos.csv") == CommandResult { stdout: expected }
    expect run_command("crops -", input: photos) == CommandResult { stdout: expected }
  })
}

test "stale lists the changed thumbnails, worst first" with scenarios {
  expected = """
    name,size,old_crop,old_lost_percent,new_crop,new_lost_percent
    selfie.jpg,600x200,1000x3000+850+0,100.00,1000x3000+2150+0,0.00
    team.jpg,200x200,3000x3000+300+0,19.44,3000x3000+700+0,16.67

    """
  with_tool(() => {
    expect run_command("stale photos.csv") == CommandResult { stdout: expected }
  })
}

test "with nothing to make again, stale prints just the header" with scenarios {
  with_tool(() => {
    expect run_command("stale -", input: catalog_of(["a.jpg,400,300,1,0,0,9,9,50,50"]))
      == CommandResult { stdout: "name,size,old_crop,old_lost_percent,new_crop,new_lost_percent\n" }
  })
}

test "nothing is printed if any row is bad" with scenarios {
  with_tool(() => {
    expect run_command(
      "{each("crops", "stale")} -",
      input: photos + "last.jpg,10,10,0,0,0,1,1,5,5\n",
    )
      == CommandResult {
        exit_code: 1,
        stderr: "thumbcrop: orientation: must be 1 to 8, on line 7\n",
      }
  })
}

test "a bad record is a mistake for every command" with scenarios {
  input = recorded_catalog_of(["a.jpg,400,300,1,0,0,100,100,100,100,300x300+0+0,no,0,"])
  with_tool(() => {
    expect run_command(each("crops -", "stale -"), input: input) == CommandResult {
      exit_code: 1,
      stderr: "thumbcrop: made_size: is empty, but the rest of the record isn't, on line 2\n",
    }
  })
}

test "a missing file or a wrong command exits with 2" with scenarios {
  with_tool(() => {
    expect run_command("crops x")
      == CommandResult { exit_code: 2, stderr: "thumbcrop: \"x\": no such file or folder\n" }
    expect run_command("resize photos.csv").exit_code == 2
    expect run_command("--help").stdout.contains("usage")
  })
}

test "a reader that goes away ends the tool with 141" with scenarios {
  with_tool(() => {
    process = start_command("crops photos.csv")
    process.close_output()
    expect process.wait_for_exit(1m) == 141
  })
}

// The model visits every pixel, so its pictures are small.
type SmallSide = Int where 1 <= it <= 16

data Draw {
  upright: (SmallSide, SmallSide),
  orientation: Orientation,
  seed: Rect,
  box: (SmallSide, SmallSide),
}

test "both commands match a model that moves real pixels" (draws: List<Draw>) with scenarios {
  var cases = List<model.Case>()
  for index, draw in draws {
    upright = size(draw.upright.0, draw.upright.1)
    mark = generated_picture(upright, draw.orientation, draw.seed).mark
    box = size(draw.box.0, draw.box.1)
    cases.push(model.Case {
      name: "{index}.jpg",
      upright,
      orientation: draw.orientation,
      mark,
      box,
    })
  }

  input = catalog_of(cases.map(case => case.row()))
  crops = model.crops(cases)
  stale = model.stale(cases)
  with_tool(() => {
    expect run_command("crops -", input: input) == CommandResult { stdout: crops }
    expect run_command("stale -", input: input) == CommandResult { stdout: stale }
  })
}
