// How a lamp's max changes a report. Its part in a relight is tested in relights.tests.
import server/scenarios { CommandResult, read_file_bytes, run_command, write_file }
import ../main { refused, with_tool, without_lines }
import ./plots { key_hall, trio_hall, trio_marks, trio_show, trio_trims }

test "a lamp runs no higher than its max, whether it's trimmed or held" with scenarios {
  cues = """
    cue up level=100
      on key at=20
    cue down level=100
      on key
    cue held level=100
      on key
      hold key
    """
  expected = """
    Cue up: 0 of 1 mark below 100 lux
      A  a    200.000 lux
      Trimmed: key is set to 95% in place of 20%

    Cue down: 0 of 1 mark below 100 lux
      A  a    150.000 lux
      Trimmed: key is set to 60% in place of 100%

    Cue held: 0 of 1 mark below 100 lux
      A  a    200.000 lux

    """
  with_tool(() => {
    write_file("trims", "trim up key at=95\ntrim up key at=70\ntrim down key at=60\n")
    write_file("plot", "{key_hall} max=80\n{cues}")
    expect run_command("trims plot --brief") == CommandResult { stdout: expected }
  })
}

test "a max in the hall's file leaves a mark dim that the show would have lit" with scenarios {
  expected = """
    Cue day: 1 of 2 marks below 150 lux
      A  a    200.000 lux
      B  b    128.000 lux  DIM, 22.000 lux short
           key gives 128.000 lux at its max of 80%

    """
  with_tool(() => {
    write_file("hall", key_hall.replace("beam=20", "beam=100 max=80"))
    write_file("show", "mark b at=3,3\ncue day level=150\non key\n")
    expect run_command("hall show --brief") == CommandResult { exit_code: 1, stdout: expected }
  })
}

test "a plan shows a lamp at its max" with scenarios {
  limited = """
    stage width=7.6 depth=0.6
    mark a at=0,0.3
    mark b at=3,0.3
    lamp key at=0,0.3,5.6 aim=0,0.3,0 beam=80 candela=4000 max=50
    cue strip level=100
      on key
    """
  expected = """
    Cue strip: 1 of 2 marks below 100 lux
      +----------------------------------------------------------------------------+
      |    ::::::::::::::++++++++++++++++++++++++++++++++++++++++::::::::::::::    |
      |    ::::::::::::::+++++++++++++++++++(A)++++++++++++++++++:::::::::!B!::    |
      |    ::::::::::::::++++++++++++++++++++++++++++++++++++++++::::::::::::::    |
      +----------------------------------------------------------------------------+
      blank: no light   . :  below the level   + #  at it or above   !A!  a dim mark
      A  a    125.000 lux
      B  b     80.000 lux  DIM, 20.000 lux short
           key gives 80.000 lux at its max of 50%

    """
  with_tool(() => {
    write_file("limited", limited)
    expect run_command("limited") == CommandResult { exit_code: 1, stdout: expected }
  })
}

// What's left of a report without the lamps under its dim marks, or those that are trimmed.
fn without_lamp_lines(result: CommandResult) -> CommandResult {
  without_lines(without_lines(result, "       "), "  Trimmed: ")
}

test "totals, plans, pictures and exit codes are just as if the cue had set the max"
    with scenarios {
  limited = trio_hall
    .replace("candela=4000", "candela=4000 max=45")
    .replace("candela=3200", "candela=3200 max=55")
    .replace("candela=2000", "candela=2000 max=0")
  edited = """
    {trio_marks}
    cue day level=150
      on wash at=40
      on spot at=55
    cue dusk level=100
      on wash at=45
      on spot at=25
      marks bo
    """
  with_tool(() => {
    write_file("hall", trio_hall)
    write_file("show", trio_show)
    write_file("limited", limited)
    write_file("trims", trio_trims)
    write_file("edited", edited)
    expect without_lamp_lines(run_command("limited show trims --size 200 --out a"))
      == without_lamp_lines(run_command("hall edited --size 200 --out b"))
    for name in ["cue-day.png", "cue-dusk.png"] {
      expect read_file_bytes("a/{name}") is some(bytes) and read_file_bytes("b/{name}") == bytes
    }
  })
}

test "under a dim mark, a lamp shows what it would give at its max" with scenarios {
  cues = """
    cue low level=200
      on key at=40
    cue even level=200
      on key at=80
    cue over level=200.001
      on key at=81
    cue dark level=1
    """
  expected = """
    Cue low: 1 of 1 mark below 200 lux
      A  a    100.000 lux  DIM, 100.000 lux short
           key gives 100.000 lux at 40%, and would give 200.000 lux at its max of 80%

    Cue even: 0 of 1 mark below 200 lux
      A  a    200.000 lux

    Cue over: 1 of 1 mark below 200.001 lux
      A  a    200.000 lux  DIM, 0.001 lux short
           key gives 200.000 lux at its max of 80%

    Cue dark: 1 of 1 mark below 1 lux
      A  a      0.000 lux  DIM, 1.000 lux short
           key is off, and would give 200.000 lux at its max of 80%

    """
  with_tool(() => {
    write_file("plot", "{key_hall} max=80\n{cues}")
    expect run_command("plot --brief") == CommandResult { exit_code: 1, stdout: expected }
  })
}

test "lamps that tie are listed by what they'd give at their max, and a dead one is off"
    with scenarios {
  rig = """
    stage width=8 depth=6
    mark a at=0,3
    lamp dead at=0,3,5.6 aim=0,3,0 beam=100 candela=16000 max=0
    lamp wide at=0,3,5.6 aim=0,3,0 beam=100 candela=4000
    lamp big at=0,3,5.6 aim=0,3,0 beam=100 candela=8000 max=25
    lamp arc at=0,3,5.6 aim=0,3,0 beam=100 candela=8000 max=50
    lamp glow at=0,3,5.6 aim=0,3,0 beam=100 candela=160 max=100
    cue night level=50
      on dead glow
    """
  expected = """
    Cue night: 1 of 1 mark below 50 lux
      A  a     10.000 lux  DIM, 40.000 lux short
           glow gives 10.000 lux at full
           arc  is off, and would give 250.000 lux at its max of 50%
           wide is off, and would give 250.000 lux at full
           big  is off, and would give 125.000 lux at its max of 25%
           dead is off, and would give 0.000 lux at its max of 0%

    """
  with_tool(() => {
    write_file("rig", rig)
    expect run_command("rig --brief") == CommandResult { exit_code: 1, stdout: expected }
  })
}

test "max=100 changes no answer" with scenarios {
  with_tool(() => {
    write_file("hall", trio_hall)
    write_file("show", trio_show)
    write_file("written", trio_hall.replace(" beam=", " max=100 beam="))
    for option in ["", "--relight"] {
      result = run_command("hall show {option}")
      expect result.exit_code <= 1 and run_command("written show {option}") == result
    }
  })
}

test "a max that isn't a whole percent is refused" with scenarios {
  written = each("101", "79.5")
  with_tool(() => {
    write_file("hall", "{key_hall} max={written}")
    write_file("show", "cue day level=100\non key at=50\n")
    expect run_command("hall show --brief")
      == refused("hall:3: max= needs a whole number from 0 to 100, not '{written}'")
  })
}
