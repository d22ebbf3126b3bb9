// What a report says about each cue's marks, and the lamps that reach them.
import random
import server/scenarios { CommandResult, run_command, write_file }
import ../main { headings, refused, with_tool }
import ../samples
import ./plots { hall, lamps, show, strip }

test "dim marks are listed with the lamps that reach them" with scenarios {
  expected = """
    Cue dusk: 3 of 4 marks below 500 lux
      A  center    545.125 lux
      B  right     348.880 lux  DIM, 151.120 lux short
           top   gives 320.000 lux at 50%, and would give 640.000 lux at full
           blue  gives 28.880 lux at full
           spare is off, and would give 100.000 lux at full
      C  left       28.880 lux  DIM, 471.120 lux short
           blue gives 28.880 lux at full
      D  corner      0.000 lux  DIM, 500.000 lux short
           no lamp reaches it

    Cue spot: 0 of 1 mark below 1000 lux
      A  center   1000.000 lux

    """
  with_tool(() => {
    write_file("hall", hall)
    write_file("show", show)
    expect run_command("hall show --brief") == CommandResult { exit_code: 1, stdout: expected }
  })
}

test "a cue lists each of its marks once, in the order that it names them" with scenarios {
  colored = """
    stage width=8 depth=8 face=1.2
    mark center at=0,4
    mark back at=0,7
    mark side at=3,4
    lamp red at=0,4,5.2 aim=center beam=90 candela=16000 color=ff0000 top=10
    lamp blue at=0,4,5.2 aim=center beam=90 candela=16000 color=#0000FF top=10,90
    cue dusk level=150
      on red blue
      marks side back
      marks center side
    """
  expected = """
    Cue dusk: 2 of 3 marks below 150 lux
      A  side      136.064 lux  DIM, 13.936 lux short
           red gives 136.064 lux at full
      B  back       46.208 lux  DIM, 103.792 lux short
           blue gives 46.208 lux at full
      C  center    284.800 lux

    """
  with_tool(() => {
    write_file("colored", colored)
    expect run_command("colored --brief") == CommandResult { exit_code: 1, stdout: expected }
  })
}

test "a plan is drawn against its cue's level, with its cue's marks" with scenarios {
  expected = """
    Cue one: 1 of 2 marks below 400 lux
      +----------------------------------------------------------------------------+
      |       !A! .......::::::::+++++++##########++++(B)::::::::.......           |
      +----------------------------------------------------------------------------+
      blank: no light   . :  below the level   + #  at it or above   !A!  a dim mark
      A  far       0.000 lux  DIM, 400.000 lux short
           no lamp reaches it
      B  near    500.000 lux

    """
  with_tool(() => {
    write_file("strip", strip)
    expect run_command("strip") == CommandResult { exit_code: 1, stdout: expected }
  })
}

test "a plan names the mark that it has no room for, and a level of 0 flags nothing"
    with scenarios {
  close = """
    stage width=7.6 depth=0.2
    mark lit at=0.05,0.1
    mark dim at=0.15,0.1
    lamp k at=0.05,0.1,5.6 aim=lit beam=2 candela=4000
    cue spot level=200
      on k
    cue dark level=0
      marks dim
    """
  expected = """
    Cue spot: 1 of 2 marks below 200 lux
      +----------------------------------------------------------------------------+
      |                                      !B!                                   |
      +----------------------------------------------------------------------------+
      blank: no light   . :  below the level   + #  at it or above   !A!  a dim mark
      too near another mark to draw: (A)
      A  lit    250.000 lux
      B  dim      0.000 lux  DIM, 200.000 lux short
           no lamp reaches it

    Cue dark: 0 of 1 mark below 0 lux
      +----------------------------------------------------------------------------+
      |                                      (A)                                   |
      +----------------------------------------------------------------------------+
      blank: no light   . :  below the level   + #  at it or above   !A!  a dim mark
      A  dim      0.000 lux

    """
  with_tool(() => {
    write_file("close", close)
    expect run_command("close") == CommandResult { exit_code: 1, stdout: expected }
  })
}

test "each cue that's asked for is shown once, in the plot's order" with scenarios {
  with_tool(() => {
    write_file("hall", hall)
    write_file("show", show)
    expect headings(run_command("hall show -b -c spot")) == ["Cue spot"]
    expect headings(run_command("hall show -b -c spot -c dusk -c spot")) == ["Cue dusk", "Cue spot"]
    expect run_command("hall show -c spot -c dawn") == refused("there's no cue named 'dawn'")
  })
}

test "a mark at the level passes, and one that's a millilux short is flagged" with scenarios {
  with_tool(() => {
    write_file("hall", hall)
    write_file("show", show)
    expect run_command("hall show --cue spot").exit_code == 0
    write_file("show", show.replace("level=1000", "level=1000.001"))
    result = run_command("hall show --cue spot")
    expect result.exit_code == 1 and result.stdout.contains("DIM, 0.001 lux short")
  })
}

test "a mark on the seam between two lamps is dark, and one just beside it is lit" with scenarios {
  seam = """
    stage width=8 depth=4
    mark seam at=0,2
    mark beside at=0.001,2
    lamp west at=0,2,5.6 aim=0,2,0 beam=40 candela=16000 right=0
    lamp east at=0,2,5.6 aim=0,2,0 beam=40 candela=16000 left=0
    cue split level=200
      on west east
    """
  expected = """
    Cue split: 1 of 2 marks below 200 lux
      A  seam        0.000 lux  DIM, 200.000 lux short
           no lamp reaches it
      B  beside   1000.000 lux

    """
  with_tool(() => {
    write_file("seam", seam)
    expect run_command("seam --brief") == CommandResult { exit_code: 1, stdout: expected }
  })
}

test "a lamp gives a mark as much from upstage as from the front" with scenarios {
  with_tool(() => {
    write_file("hall", "stage width=8 depth=8\nmark m at=0,4\ncue one level=1000\non a")
    write_file("rig", "lamp a at=0,{each(0, 8)},1.6 aim=m beam=20 candela=16000")
    expect run_command("hall rig --brief")
      == CommandResult { stdout: "Cue one: 0 of 1 mark below 1000 lux\n  A  m   1000.000 lux\n" }
  })
}

test "a lamp may stand on the floor, or lower in a pit, and the floor casts no shadow"
    with scenarios {
  rig = """
    stage width=8 depth=6
    mark a at=0,3
    lamp foot at=0,3,0 aim=a beam=20 candela=256
    lamp pit at=0,-1,-1.4 aim=a beam=20 candela=2500
    cue c level=250
      on foot pit
    """
  expected = """
    Cue c: 1 of 1 mark below 250 lux
      A  a    200.000 lux  DIM, 50.000 lux short
           foot gives 100.000 lux at full
           pit  gives 100.000 lux at full

    """
  with_tool(() => {
    write_file("rig", rig)
    expect run_command("rig --brief") == CommandResult { exit_code: 1, stdout: expected }
  })
}

test "lamps that tie are listed by what they'd give at full, and then by name" with scenarios {
  rig: List<Text> = [
    "lamp c at=0,1,3.6 aim=m beam=20 candela=800",
    "lamp b at=0,1,3.6 aim=m beam=20 candela=400",
    "lamp a at=0,1,3.6 aim=m beam=20 candela=400",
    "lamp d at=0,1,3.6 aim=m beam=20 candela=4",
  ]

  expected = """
    Cue one: 1 of 1 mark below 2 lux
      A  m      1.000 lux  DIM, 1.000 lux short
           d gives 1.000 lux at full
           c is off, and would give 200.000 lux at full
           a is off, and would give 100.000 lux at full
           b is off, and would give 100.000 lux at full

    """
  with_tool(() => {
    write_file("show", "stage width=2 depth=2\nmark m at=0,1\ncue one level=2\non d")
    for order in [rig, rig.reversed()] {
      write_file("rig", order.join("\n"))
      expect run_command("rig show -b") == CommandResult { exit_code: 1, stdout: expected }
    }
  })
}

test "the order of the lamps and the files doesn't show" with scenarios {
  with_tool(() => {
    write_file("hall", hall)
    write_file("show", show)
    write_file("reversed", "{lamps.reversed().join("\n")}\nstage width=12 depth=3")
    expect run_command("show reversed") == run_command("hall show")

    for i, line in hall.lines() { write_file("part{i}", line) }
    expect run_command("part3 part0 show part2 part1") == run_command("hall show")
  })
}

test "the order of lamps and trims changes no report and no relight" (seed: u32) with scenarios {
  tour = samples.Tour(seed)
  var rng = random.new(u64(seed)), lines = tour.lamps + tour.trims
  rng.shuffle(edit lines)
  with_tool(() => {
    write_file("tour", tour.text())
    write_file("shuffled", "{lines.join("\n")}\n{tour.show}")
    for option in ["--brief", "--relight"] {
      result = run_command("tour {option}")
      expect result.exit_code <= 1 and run_command("shuffled {option}") == result
    }
  })
}
