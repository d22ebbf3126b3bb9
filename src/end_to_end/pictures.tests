// Which pictures --out saves. What's in a picture is tested in ../picture.tests.
import server/scenarios { CommandResult, read_file, read_file_bytes, run_command, write_file }
import ../light { Beam, Focus, Lamp }
import ../main { files_besides, headings, with_tool }
import ../meter
import ../picture { Look }
import ../picture/exposure { Stops }
import ../plot { Cue, Mark, Stage }
import ../reader
import ../samples
import ../space { Point }
import ../statement { statements_of }
import ./plots { bare_hall, hall, key_and_fill_hall, show, strip }

test "the file that's saved is the cue's picture, at the size and exposure asked for"
    with scenarios {
  (position, aim) = (Point { x: 0, y: 100, z: 2200 }, Point { x: 0, y: 100, z: 0 })
  beams = [
    Beam { lamp: Lamp("a", Focus { position, aim, angle: 140.0, candela: 1000 }), percent: 100 },
  ]
  marks = [
    Mark { name: "far", point: Point { x: -3000, y: 100, z: 1200 } },
    Mark { name: "near", point: Point { x: 1000, y: 100, z: 1200 } },
  ]

  expected = picture.draw(
    Stage { width: 7600, depth: 200, face: 1200 },
    beams,
    Cue { name: "one", level: 400_000 },
    meter.measure_all(beams, marks, 400_000),
    Look { size: 250, brighten: -1 },
  )

  with_tool(() => {
    write_file("strip", strip)
    write_file("plans/cue-one.png", "an older picture")
    expect run_command("strip --brief --out plans --size 250 --brighten -1").exit_code == 1
    expect read_file_bytes("plans/cue-one.png") == expected.png()
  })
}

test "brightening changes the pictures, and never the report" with scenarios {
  with_tool(() => {
    write_file("hall", hall.replace("width=12", "width=120"))
    write_file("show", show)
    plain = run_command("hall show")
    expect run_command("hall show --size 200 --out plain") == plain
    expect run_command("hall show --size 200 --out bright --brighten 10") == plain
    for name in ["cue-dusk.png", "cue-spot.png"] {
      expect read_file_bytes("plain/{name}") is some(bytes) and bytes[1..4] == "PNG".bytes
      expect read_file_bytes("bright/{name}") is some(other)
        and other != read_file_bytes("plain/{name}")
    }
  })
}

const three_cues = """
  mark center at=0,2
  cue full level=600
    on top
  cue half level=500
    on top at=50
  cue blackout level=10
  """

test "with --cue, that cue's picture is saved and no other" with scenarios {
  expected = "Cue half: 0 of 1 mark below 500 lux\n  A  center    500.000 lux\n"
  with_tool(() => {
    write_file("hall", bare_hall)
    write_file("show", three_cues)
    expect run_command("hall show --brief --cue half --out plans")
      == CommandResult { stdout: expected }
    expect files_besides(["hall", "show"]) == ["plans/cue-half.png"]
  })
}

test "a blackout gets its picture too, and lists the lamp that's off" with scenarios {
  expected = """
    Cue full: 0 of 1 mark below 600 lux
      A  center   1000.000 lux

    Cue half: 0 of 1 mark below 500 lux
      A  center    500.000 lux

    Cue blackout: 1 of 1 mark below 10 lux
      A  center      0.000 lux  DIM, 10.000 lux short
           top is off, and would give 1000.000 lux at full

    """
  center = Mark { name: "center", point: Point { x: 0, y: 2000, z: 1600 } }
  unlit = picture.draw(
    Stage { width: 8000, depth: 4000, face: 1600 },
    [],
    Cue { name: "blackout", level: 10_000 },
    [meter.Reading { mark: center, total: 0, is_dim: true, reaches: [] }],
    Look { size: 1200, brighten: 0 },
  )

  with_tool(() => {
    write_file("hall", bare_hall)
    write_file("show", three_cues)
    expect run_command("hall show --brief --out plans")
      == CommandResult { exit_code: 1, stdout: expected }
    expect files_besides(["hall", "show"])
      == ["plans/cue-blackout.png", "plans/cue-full.png", "plans/cue-half.png"]
    expect read_file_bytes("plans/cue-blackout.png") == unlit.png()
  })
}

data Call { is_asked_for: Bool, percent: light.Percent?, level: u8, names_its_mark: Bool }

type Calls = List<Call> where 1 <= it.size <= 4

test "whatever the cues and options, just those that are reported get a fresh picture" (
  calls: Calls,
  is_brief: Bool,
  brighten: Stops,
) with scenarios {
  var text = "{hall.replace("width=12", "width=120")}\nmark center at=0,1\nmark right at=3,1"
  var command =
    "show --out plans --size 200 --brighten {brighten}{if is_brief { " -b" } else { "" }}"
  for i, call in calls {
    text.add("\ncue q{i} level={call.level}")
    if call.percent is some(percent) { text.add("\non top at={percent}") }
    if call.names_its_mark { text.add("\nmarks center") }
    if call.is_asked_for { command.add(" --cue q{i}") }
  }

  plot = reader.plot_of(statements_of("show", text))
  paths = List.filled_by(calls.size, i => "plans/cue-q{i}.png")
  with_tool(() => {
    write_file("show", text)
    for path in paths { write_file(path, "the last hall's") }
    result = run_command(command)
    expect result.exit_code <= 1 and files_besides(["show"]) == paths

    for i, cue in plot.cues {
      is_reported = headings(result).has("Cue q{i}")
      expect is_reported == (calls[i].is_asked_for or not calls.any(call => call.is_asked_for))
      if is_reported {
        beams = plot.beams_in(cue)
        readings = meter.measure_all(beams, plot.marks_in(cue), cue.level)
        fresh = picture.draw(plot.stage, beams, cue, readings, Look { size: 200, brighten })
        expect read_file_bytes(paths[i]) == fresh.png()
      } else {
        expect read_file(paths[i]) == "the last hall's"
      }
    }
  })
}

test "actors who stand close together each get their own reading" with scenarios {
  pair = """
    Cue scene: 1 of 2 marks below 600 lux
      A  nurse    957.578 lux
      B  friar    251.148 lux  DIM, 348.852 lux short
           key gives 251.148 lux at full

    """
  queue = """
    Cue queue: 1 of 3 marks below 200 lux
      A  ann   1000.000 lux
      B  bo     177.778 lux  DIM, 22.222 lux short
           fill gives 177.778 lux at full
      C  cy    1000.000 lux

    """
  neighbors = "Cue c: 0 of 2 marks below 400 lux\n  A  5    643.639 lux\n  B  6    664.158 lux\n"
  with_tool(() => {
    write_file("close", samples.neighbors)
    expect run_command("close --brief --out plans") == CommandResult { stdout: neighbors }
    for (text, stdout) in [(samples.pair, pair), (samples.queue, queue)] {
      write_file("close", text)
      expect run_command("close --brief --out plans") == CommandResult { exit_code: 1, stdout }
    }

    expect files_besides(["close"])
      == ["plans/cue-c.png", "plans/cue-queue.png", "plans/cue-scene.png"]
  })
}

test "a dim band that no mark stands in doesn't change the verdict" with scenarios {
  with_tool(() => {
    write_file("band", samples.band)
    expect run_command("band --brief --out plans")
      == CommandResult { stdout: "Cue c: 0 of 1 mark below 200 lux\n  A  a   1329.514 lux\n" }
  })
}

test "a picture that can't be saved is reported, and never replaces an input" with scenarios {
  with_tool(() => {
    write_file("hall", hall.replace("width=12", "width=120"))
    write_file("show", show)
    expect run_command("hall show --size 200 --out hall").exit_code == 3
    write_file("taken/cue-spot.png/other", "")
    expect run_command("hall show --size 200 --out taken").exit_code == 3

    write_file("cue-dusk.png", show)
    result = run_command("{each("hall cue-dusk.png", "cue-dusk.png hall")} --size 200 --out .")
    expect result.exit_code == 2 and result.stderr.contains("would replace cue-dusk.png")
    expect read_file("cue-dusk.png") == show
  })
}

test "an input that's where a picture would go is left as it was, after the cue's report"
    with scenarios {
  cue = "cue c level=200\n  on key\n"
  with_tool(() => {
    write_file("hall", key_and_fill_hall)
    write_file("plans/cue-c.png", cue)
    expect run_command("hall plans/cue-c.png --brief --out plans") == CommandResult {
      exit_code: 2,
      stdout: "Cue c: 0 of 1 mark below 200 lux\n  A  a    200.000 lux\n",
      stderr: "pools: the picture of cue c would replace plans/cue-c.png\n",
    }

    expect read_file("plans/cue-c.png") == cue
  })
}
