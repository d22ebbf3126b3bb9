// What --relight prints, and what that does once it's added to the plot.
import server/scenarios { CommandResult, run_command, start_command, write_file }
import ../main { files_besides, refused, with_tool }
import ../meter
import ../plot { Cue, Plot }
import ../reader
import ../samples
import ../statement { Number, statements_of }
import ./plots { key_and_fill_hall, key_and_fill_show, key_hall, trio_hall, trio_marks, trio_show }

test "a relight prints trims that light the show once they're added to it" with scenarios {
  proposal = """

    trim day spot at=35 # was 20
    # day: ann goes from 120.000 lux to 150.000 lux
    # dim marks: 1 before, 0 after

    """
  relit = """
    Cue day: 0 of 3 marks below 150 lux
      A  ann    150.000 lux
      B  bo     205.000 lux
      C  cy     205.000 lux
      Trimmed: spot is set to 35% in place of 20%

    Cue dusk: 0 of 1 mark below 100 lux
      A  bo    125.000 lux

    """
  with_tool(() => {
    write_file("hall", trio_hall)
    write_file("show", trio_show)
    for options in ["", "--brief", "--size 200 --brighten 3", "-c dusk -c day -c day"] {
      expect run_command("hall show --relight {options}") == CommandResult { stdout: proposal }
    }

    write_file("trims", proposal)
    expect run_command("hall show trims --brief") == CommandResult { stdout: relit }
    for arguments in ["hall show trims", "hall show --cue dusk"] {
      expect run_command("{arguments} --relight")
        == CommandResult { stdout: "\n# dim marks: 0 before, 0 after\n" }
    }
  })
}

test "a relight raises the strongest lamp first, and of two that tie, the first by name"
    with scenarios {
  tie = """
    stage width=8 depth=6
    mark bo at=0,3
    lamp west at=-3,3,5.6 aim=bo beam=20 candela=2500
    lamp east at=3,3,5.6  aim=bo beam=20 candela=2500
    lamp top  at=0,3,5.6  aim=bo beam=20 candela=3200
    cue solo level=270
      on west east top at=10
    cue blaze level=400
      on west east top at=99
    """
  expected = """

    trim solo east at=60 # was 10
    trim solo top at=100 # was 10
    # solo: bo goes from 40.000 lux to 270.000 lux
    trim blaze east at=100 # was 99
    trim blaze top at=100 # was 99
    trim blaze west at=100 # was 99
    # blaze: bo goes from 396.000 lux to 400.000 lux
    # dim marks: 2 before, 0 after

    """
  with_tool(() => {
    write_file("tie", tie)
    expect run_command("tie --relight --brief") == CommandResult { stdout: expected }
  })
}

test "a relight takes back the raises that later ones made needless" with scenarios {
  back = """
    {trio_marks}
    cue duet level=200
      on wash spot at=20
      marks ann bo
    cue pair level=100
      on wash side at=10
      marks cy bo
    """
  expected = """

    trim duet spot at=36 # was 20
    trim duet wash at=80 # was 20
    # duet: ann goes from 72.000 lux to 200.000 lux
    # duet: bo goes from 50.000 lux to 200.000 lux
    trim pair wash at=55 # was 10
    # pair: cy goes from 28.500 lux to 100.500 lux
    # pair: bo goes from 33.000 lux to 145.500 lux
    # dim marks: 4 before, 0 after

    """
  with_tool(() => {
    write_file("hall", trio_hall)
    write_file("back", back)
    expect run_command("hall back --relight") == CommandResult { stdout: expected }
  })
}

test "a relight leaves lamps that are held or off, and says what's out of reach" with scenarios {
  night = """
    {trio_marks}
    cue day level=900
      on wash
    cue vigil level=150
      on wash at=20
      on spot at=10
      hold wash
      marks bo ann
    cue night level=200
      on wash at=30
      on spot at=0
      on side at=90
      hold side
      marks ann bo cy
    """
  expected = """

    trim vigil spot at=59 # was 10
    # vigil: bo stays dim at 50.000 lux, and can reach only 50.000 lux
    # vigil: ann goes from 52.000 lux to 150.000 lux
    trim night wash at=77 # was 30
    # night: ann stays dim at 123.200 lux, and can reach only 160.000 lux
    # night: bo goes from 83.000 lux to 200.500 lux
    # night: cy stays dim at 135.700 lux, and can reach only 172.500 lux
    # dim marks: 5 before, 3 after

    """
  with_tool(() => {
    write_file("hall", trio_hall)
    write_file("night", night)
    write_file("trims", "trim night side at=10\n")
    expect run_command("hall night trims --relight --cue night --cue vigil")
      == CommandResult { exit_code: 1, stdout: expected }
  })
}

test "a relight raises no lamp past its max, and says what that leaves out of reach"
    with scenarios {
  rig = """
    lamp dead at=0,3,5.6 aim=a beam=100 candela=16000 max=0
    lamp fill at=0,3,5.6 aim=a beam=100 candela=1600
    cue both level=250
      on dead key fill at=10
    cue over level=250
      on dead key
      on fill at=10
    cue beyond level=300.001
      on dead key fill at=10
    """
  expected = """

    trim both fill at=50 # was 10
    trim both key at=80 # was 10
    # both: a goes from 35.000 lux to 250.000 lux
    trim over fill at=50 # was 10
    # over: a goes from 210.000 lux to 250.000 lux
    # beyond: a stays dim at 35.000 lux, and can reach only 300.000 lux
    # dim marks: 3 before, 1 after

    """
  with_tool(() => {
    write_file("plot", "{key_hall} max=80\n{rig}")
    expect run_command("plot --relight") == CommandResult { exit_code: 1, stdout: expected }
  })
}

test "a relight says what a lamp ran at, where a report says what its cue sets" with scenarios {
  trims = "trim day key at=40\ntrim day fill at=5\n"
  proposal = """

    trim day fill at=50 # was 5
    trim day key at=80 # was 40
    # day: a goes from 105.000 lux to 250.000 lux
    # noon: a stays dim at 210.000 lux, and can reach only 300.000 lux
    # dim marks: 2 before, 1 after

    """
  relit = """
    Cue day: 0 of 1 mark below 250 lux
      A  a    250.000 lux
      Trimmed: fill is set to 50% in place of 0%
      Trimmed: key is set to 80% in place of 10%

    Cue noon: 1 of 1 mark below 300.001 lux
      A  a    210.000 lux  DIM, 90.001 lux short
           key  gives 200.000 lux at its max of 80%
           fill gives 10.000 lux at 10%, and would give 100.000 lux at full

    """
  with_tool(() => {
    write_file("hall", key_and_fill_hall)
    write_file("show", key_and_fill_show)
    write_file("trims", trims)
    expect run_command("hall show trims --relight")
      == CommandResult { exit_code: 1, stdout: proposal }

    write_file("trims", "{trims}{proposal}")
    expect run_command("hall show trims --brief --cue noon --cue day")
      == CommandResult { exit_code: 1, stdout: relit }
  })
}

test "a relight that's added after a comment with no line ending keeps its first trim"
    with scenarios {
  proposal = """

    trim c key at=80 # was 20
    # c: a goes from 50.000 lux to 200.000 lux
    # dim marks: 1 before, 0 after

    """
  with_tool(() => {
    write_file("hall", key_hall)
    write_file("show", "cue c level=200\non key at=20\n")
    write_file("trims", "# Town hall")
    result = run_command("hall show trims --relight")
    write_file("trims", "# Town hall{result.stdout}")
    expect run_command("hall show trims --brief").stdout.contains("A  a    200.000 lux\n")
    expect result == CommandResult { stdout: proposal }
  })
}

test "a relight that raises nothing starts with an empty line too" with scenarios {
  with_tool(() => {
    write_file("hall", key_hall)
    write_file("show", "cue c level=200\non key at=20\n")
    write_file("trims", "trim c key at=90")
    expect run_command("hall show trims --relight")
      == CommandResult { stdout: "\n# dim marks: 0 before, 0 after\n" }
  })
}

test "--relight with --out is refused, and nothing is printed or saved" with scenarios {
  with_tool(() => {
    write_file("hall", trio_hall)
    write_file("show", trio_show)
    for arguments in ["hall show --relight --out plans", "missing -o plans --relight"] {
      result = run_command(arguments)
      expect result.exit_code == 2 and result.stdout == ""
      expect result.stderr.contains("--relight can't be used with --out")
    }

    expect files_besides(["hall", "show"]) == []
  })
}

test "a relight's bad input and lost output exit as a report's do" with scenarios {
  with_tool(() => {
    write_file("hall", trio_hall)
    write_file("show", trio_show)
    expect run_command("hall show --relight -c dawn") == refused("there's no cue named 'dawn'")
    expect run_command("hall --relight") == refused("the plot has no cue")
    expect run_command("hall show --relight --size 0").exit_code == 2

    process = start_command("hall show --relight")
    process.close_output()
    expect process.wait_for_exit(1m) == 3
  })
}

fn readings_in(plot: Plot, cue: Cue) -> List<meter.Reading> {
  meter.measure_all(plot.beams_in(cue), plot.marks_in(cue), cue.level)
}

// The plain version of what a relight prints, going by the plot before and after that's added to
// it.
fn plain_proposal(before: Plot, after: Plot) -> Text {
  var text = "\n", dim_before = 0, dim_after = 0
  for i, cue in before.cues {
    (was, now) = (before.beams_in(cue), after.beams_in(after.cues[i]))
    for lamp in List.filled_by(was.size, n => n).sorted_by(n => was[n].lamp.name[..]) {
      if now[lamp].percent == was[lamp].percent { continue }
      text.add("trim {cue.name} {was[lamp].lamp.name} at={now[lamp].percent}")
      text.add(" # was {was[lamp].percent}\n")
    }

    held = cue.holds.map(lamp => before.lamps[lamp].name)
    for n, reading in readings_in(before, cue) {
      best = reading.reaches.sum(reach => {
        if reach.percent == 0 or held.has(reach.lamp) { reach.light } else { reach.light_at_max }
      })

      relit = readings_in(after, after.cues[i])[n]
      expect relit.is_dim == (best < cue.level)
      if not reading.is_dim { continue }

      dim_before += 1
      (from, to) = (Number.units(reading.total), Number.units(relit.total))
      text.add("# {cue.name}: {reading.mark.name} ")
      if relit.is_dim {
        dim_after += 1
        text.add("stays dim at {to} lux, and can reach only {Number.units(best)} lux\n")
      } else {
        text.add("goes from {from} lux to {to} lux\n")
      }
    }
  }

  "{text}# dim marks: {dim_before} before, {dim_after} after\n"
}

test "adding any relight's output to its plot does just what it says" (seed: u32) with scenarios {
  tour = samples.Tour(seed)
  with_tool(() => {
    write_file("tour", tour.text())
    result = run_command("tour --relight")
    relit = reader.plot_of(statements_of("relit", result.stdout + tour.text()))
    expect result.stdout == plain_proposal(tour.plot(), relit)

    write_file("trims", result.stdout)
    expect run_command("tour trims --brief").exit_code == result.exit_code
    expect not run_command("tour trims --relight").stdout.contains("trim ")
  })
}

const last_lines: List<Text> = [
  "",
  "# Town hall",
  "#",
  "mark late at=0,1",
  "lamp late at=0,1,5 aim=m0 beam=9 candela=1",
  "cue late level=1",
  "marks m0",
  "trim one a at=5",
  "trim one a at=5 # was 1",
]

const line_endings: List<Text> = [
  "",
  " ",
  "\t",
  "\n",
  "\r",
  "\r\n",
  "\u{b}",
  "\u{c}",
  "\u{85}",
  "\u{2028}",
  "\u{2029}",
]

test "however a file ends, a relight that's added to it does just what it says" (
  seed: u32,
  ending: u8,
) with scenarios {
  tour = samples.Tour(seed)
  with_tool(() => {
    for line in last_lines {
      last = line.replace(" a ", " {tour.plot().lamps[0].name} ")
      text = "{tour.text()}{last}{line_endings[ending % line_endings.size]}"
      write_file("tour", text)
      output = run_command("tour --relight").stdout
      before = reader.plot_of(statements_of("tour", text))
      after = reader.plot_of(statements_of("tour", text + output))
      expect output == plain_proposal(before, after)
    }
  })
}
