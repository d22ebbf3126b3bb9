// How a hall's trims change a report, and how the report names them.
import server/scenarios { CommandResult, read_file_bytes, run_command, write_file }
import ../main { refused, with_tool, without_lines }
import ../samples
import ./plots { key_hall, trio_hall, trio_marks, trio_show, trio_trims }

test "a report shows each lamp at its highest trim, whether or not it's held" with scenarios {
  expected = """
    Cue day: 2 of 3 marks below 150 lux
      A  ann    184.000 lux
      B  bo     100.000 lux  DIM, 50.000 lux short
           wash gives 100.000 lux at 40%, and would give 250.000 lux at full
           side is off, and would give 80.000 lux at full
      C  cy      64.000 lux  DIM, 86.000 lux short
           wash gives 64.000 lux at 40%, and would give 160.000 lux at full
           side is off, and would give 125.000 lux at full
      Trimmed: side is set to 0% in place of 100%
      Trimmed: spot is set to 60% in place of 20%
      Trimmed: wash is set to 40% in place of 50%

    Cue dusk: 0 of 1 mark below 100 lux
      A  bo    145.000 lux
      Trimmed: side is set to 25% in place of 0%
      Trimmed: spot is set to 25% in place of 0%

    """
  with_tool(() => {
    write_file("hall", trio_hall)
    write_file("show", trio_show.replace("on side", each("on side", "on side\n  hold spot")))
    write_file("trims", trio_trims)
    expect run_command("trims hall show --brief")
      == CommandResult { exit_code: 1, stdout: expected }
  })
}

test "plans and pictures are just as if the cue had set its trims' percents" with scenarios {
  edited = """
    {trio_marks}
    cue day level=150
      on wash at=40
      on spot at=60
    cue dusk level=100
      on wash at=50
      on side spot at=25
      marks bo
    """
  with_tool(() => {
    write_file("hall", trio_hall)
    write_file("show", trio_show)
    write_file("trims", trio_trims)
    write_file("edited", edited)
    expect without_lines(run_command("hall show trims --size 200 --out a"), "  Trimmed: ")
      == run_command("hall edited --size 200 --out b")
    for name in ["cue-day.png", "cue-dusk.png"] {
      expect read_file_bytes("a/{name}") is some(bytes) and read_file_bytes("b/{name}") == bytes
    }
  })
}

test "a trim of an unknown cue is refused, whichever cues were asked for" with scenarios {
  with_tool(() => {
    write_file("hall", trio_hall)
    write_file("show", trio_show)
    write_file("trims", "trim dawn wash at=80\n")
    for files_and_options in ["hall show trims --brief", "hall show trims --cue dusk"] {
      expect run_command(files_and_options) == refused("trims:1: there's no cue named 'dawn'")
    }

    // It says more than that the plot has no mark.
    write_file("show", "cue day level=1")
    expect run_command("hall show trims") == refused("trims:1: there's no cue named 'dawn'")
  })
}

test "a report says that a trim lights a lamp that its cue has dropped" with scenarios {
  expected = """
    Cue c: 0 of 1 mark below 200 lux
      A  a    200.000 lux
      Trimmed: key is set to 80% in place of 0%

    """
  with_tool(() => {
    write_file("hall", key_hall)
    write_file("show", "cue c level=200\n")
    write_file("trims", "trim c key at=80 # was 20\n")
    expect run_command("hall show trims --brief") == CommandResult { stdout: expected }
  })
}

test "trimmed lamps are listed by name and as written, unless their trims change nothing"
    with scenarios {
  rig = """
    stage width=7.6 depth=0.2
    mark a at=0,0.1
    lamp l2 at=0,0.1,5.6 aim=a beam=20 candela=4000 max=50
    lamp l10 at=0,0.1,5.6 aim=a beam=20 candela=1600
    lamp Z at=0,9,5.6 aim=0,9,0 beam=20 candela=1600
    cue one level=200
      on l2 at=60
      on l10
    cue two level=100
      on l2 at=50
    """
  trims = """
    trim one l2 at=95
    trim one l2 at=60
    trim one l10 at=0
    trim one Z at=10
    trim two l2 at=50
    trim two l2 at=30
    trim two l10 at=0
    """
  expected = """
    Cue one: 1 of 1 mark below 200 lux
      +----------------------------------------------------------------------------+
      |                               ::::::!A!:::::                               |
      +----------------------------------------------------------------------------+
      blank: no light   . :  below the level   + #  at it or above   !A!  a dim mark
      A  a    125.000 lux  DIM, 75.000 lux short
           l2  gives 125.000 lux at its max of 50%
           l10 is off, and would give 100.000 lux at full
      Trimmed: Z is set to 10% in place of 0%
      Trimmed: l10 is set to 0% in place of 100%
      Trimmed: l2 is set to 95% in place of 60%

    Cue two: 0 of 1 mark below 100 lux
      +----------------------------------------------------------------------------+
      |                               ++++++(A)+++++                               |
      +----------------------------------------------------------------------------+
      blank: no light   . :  below the level   + #  at it or above   !A!  a dim mark
      A  a    125.000 lux

    """
  with_tool(() => {
    write_file("rig", rig)
    write_file("trims", trims)
    expect run_command("rig trims") == CommandResult { exit_code: 1, stdout: expected }
  })
}

// The percent that the last word of an `on` or a `trim` line gives.
fn percent_on(line: Str) -> Int {
  line.cut_last('=').1?.to_int() else panic("it ends with at=N")
}

// The lines that should end a cue's report, going by the tour's text and not by its plot.
fn plain_trimmed_lines(tour: samples.Tour, cue: Str) -> Text {
  cue_lines = tour.show.split_text("cue ").first_where(part => part.starts_with("{cue} "))
    else panic("the tour has this cue")

  var notes = ""
  for lamp in tour.plot().lamps.map(each => each.name).sorted() {
    on = cue_lines.lines().first_where(line => line.starts_with("on {lamp} "))
    own = on.map(line => percent_on(line)) else 0
    trims = tour.trims.filter(line => line.starts_with("trim {cue} {lamp} "))
    if trims.map(line => percent_on(line)).max() is some(highest) and highest != own {
      notes.add("  Trimmed: {lamp} is set to {highest}% in place of {own}%\n")
    }
  }

  notes
}

test "any report ends with the lamps whose settings its trims change, and calls no other trimmed" (
  seed: u32,
  is_brief: Bool,
) with scenarios {
  tour = samples.Tour(seed)
  with_tool(() => {
    write_file("tour", tour.text())
    for cue in ["one", "two", "three"] {
      output = run_command("tour --cue {cue}{if is_brief { " --brief" } else { "" }}").stdout
      notes_start = output.find_bytes("  Trimmed") else output.size
      expect output.starts_with("Cue {cue}")
        and output[notes_start..] == plain_trimmed_lines(tour, cue)
    }
  })
}
