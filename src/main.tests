// Runs the real main on a simulated machine. This file has the helpers for that, and tests reading
// the input and losing the output. The tests of each feature are in end_to_end/.
import server/scenarios { CommandResult, run_command, start_command, write_file }
import ./end_to_end/plots { bare_hall, hall, key_and_fill_hall, key_and_fill_show, key_hall, show }

// Runs a scene on a machine that has the tool, and no file until the scene writes one.
pub fn with_tool(scene: fn()) { scenarios.run(main, autostart: false, scene) }

pub fn refused(message: Str) -> CommandResult {
  CommandResult { exit_code: 2, stderr: "pools: {message}\n" }
}

pub fn headings(result: CommandResult) -> List<Text> {
  result.stdout.lines().filter(line => line.starts_with("Cue ")).map(line => Text(line.cut(':').0))
}

pub fn without_lines(result: CommandResult, start: Str) -> CommandResult {
  kept = result.stdout.split('\n').filter(line => not line.starts_with(start))
  CommandResult { ..result, stdout: kept.join("\n") }
}

// Every file on the machine, but for these.
pub fn files_besides(inputs: [Str]) -> List<Text> {
  paths = scenarios.main_host().edit_disk(disk => disk.files.keys())
  paths.filter(path => not inputs.has(path)).sorted()
}

test "a mark below a comment is still checked when the lines end with CR alone" with scenarios {
  with_tool(() => {
    write_file("hall", hall)
    write_file("show", show)
    write_file("extra", "# One more mark\rmark wings at=-6,0\r")
    result = run_command("hall show extra -b -c dusk")
    expect result.stdout.starts_with("Cue dusk: 4 of 5 marks below 500 lux")
  })
}

test "a file may start with a byte-order mark, and mix its line endings" with scenarios {
  mixed = "\u{feff}# Town hall\rstage width=8 depth=6\r\nmark a at=0,3 # center\u{2028}"
    + "lamp k at=0,3,1.65 aim=a beam=20 candela=1\rcue c level=100\ron k"
  with_tool(() => {
    write_file("mixed", mixed)
    expect run_command("mixed --brief")
      == CommandResult { stdout: "Cue c: 0 of 1 mark below 100 lux\n  A  a    100.000 lux\n" }
  })
}

test "bad input is refused before anything is printed" with scenarios {
  with_tool(() => {
    write_file("hall", hall)
    write_file("show", show)
    expect run_command("x") == refused("\"x\": no such file or folder")
    expect run_command("hall") == refused("hall:2: there's no mark named 'center'")
    expect run_command("hall show -c dawn") == refused("there's no cue named 'dawn'")
    expect run_command("").exit_code == 2
    expect run_command("--help").stdout.contains("usage")
  })
}

test "a hold in a file of trims is refused, since it has no cue" with scenarios {
  with_tool(() => {
    write_file("hall", key_and_fill_hall)
    write_file("show", key_and_fill_show)
    write_file("trims", "trim day key at=40\nhold key\n")
    expect run_command("hall show trims --brief") == refused("trims:2: 'hold' has to follow a cue")
  })
}

test "cues whose names differ only in case are refused" with scenarios {
  with_tool(() => {
    write_file("hall", key_and_fill_hall)
    write_file("show", "{key_and_fill_show}cue Day level=100\n")
    expect run_command("hall show --brief") == refused("show:6: there's already a cue named 'day'")
  })
}

test "a plot with no mark is refused, and nothing is printed or saved" with scenarios {
  with_tool(() => {
    write_file("hall", bare_hall)
    write_file("show", "cue one level={each(200, 0)}\n  on top\n")
    for options in ["--brief --out plans", "", "--cue one", "--cue other --out plans"] {
      expect run_command("hall show {options}") == refused("the plot has no mark")
    }

    expect files_besides(["hall", "show"]) == []
  })
}

test "a plot with no mark and another mistake is refused for that mistake" with scenarios {
  with_tool(() => {
    write_file("hall", bare_hall)
    expect run_command("hall") == refused("the plot has no cue")
    write_file("show", "cue one level=200\n  marks ann\n")
    expect run_command("hall show") == refused("show:2: there's no mark named 'ann'")
    write_file("show", "cue one level=200\n  on side\n")
    expect run_command("hall show") == refused("show:2: there's no lamp named 'side'")
    expect run_command("show") == refused("the plot has no stage")
  })
}

test "a lamp under the stage is refused, even if no cue uses it" with scenarios {
  rig = """
    lamp key at=0,3,5.6 aim=a beam=20 candela=4000
    lamp spare at=4,0,-0.001 aim=a beam=20 candela=4000
    """
  with_tool(() => {
    write_file("hall", key_hall.replace("at=0,3,5.6", "at=0,3,-2.4"))
    write_file("show", "cue c level=200\non key\n")
    for options in ["--brief", "--out plans", "--relight"] {
      expect run_command("hall show {options}")
        == refused("hall:3: the lamp 'key' is under the floor")
    }

    write_file("hall", rig)
    write_file("show", "stage width=8 depth=6\nmark a at=0,3\ncue c level=200\non key\n")
    expect run_command("hall show --brief")
      == refused("hall:2: the lamp 'spare' is under the floor")
    expect files_besides(["hall", "show"]) == []
  })
}

test "a report that's lost isn't taken for a verdict" with scenarios {
  with_tool(() => {
    write_file("hall", hall)
    write_file("show", show)
    process = start_command("hall show")
    process.close_output()
    expect process.wait_for_exit(1m) == 3
  })
}
