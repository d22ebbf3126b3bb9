// The command. It reads the plot, and reports on each cue.
import cli
import io
import system
import ./meter
import ./picture { Look }
import ./plot { Cue, Plot }
import ./reader
import ./report
import ./statement { Mistake, Statement, statements_of }
import ./text_plan

// Shows where actors would stand in the dark. The files are read as one plot, with a stage, marks,
// lamps and cues. Exits with 1 if any mark is dim.
data Options {
  files: List<cli.File> where it.size > 0,
  cue: List<Text>,              // report on this cue and no other
  brief: Bool,                  // print the marks without the plans
  out: cli.File?,               // save each plan in this folder too, as cue-NAME.png
  size: picture.Pixels = 1200,  // pixels along the stage's longer side, at most
  brighten: picture.Stops = 0,  // brighten the pictures by this many stops
}

Options is cli.Cli {
  files as "FILE",
  cue as "-c --cue NAME",
  brief as "-b --brief",
  out as "-o --out FOLDER",
  brighten as "--brighten STOPS"
}

table Exit    | code: u8 {
  all_lit     | 0
  some_dim    | 1
  bad_input   | 2
  output_lost | 3
}

fn read_plot(files: [cli.File]) -> Plot {
  var statements = List<Statement>()
  for file in files {
    text = io.read_text(file.path()) catch e { fail Mistake { place: none, problem: "{e}" } }
    statements.append(statements_of("{file}", text))
  }

  reader.plot_of(statements)
}

fn chosen_cues(plot: Plot, names: [Text]) -> List<Cue> {
  for name in names {
    if not plot.cues.any(cue => cue.name == name) {
      fail Mistake { place: none, problem: "there's no cue named '{name}'" }
    }
  }

  plot.cues.filter(cue => names.is_empty() or names.has(cue.name))
}

fn save_picture(folder: Path, cue: Cue, contents: [u8], inputs: [cli.File]) {
  path: Path = "{folder}/cue-{cue.name}.png"
  io.make_folders(folder)
  for input in inputs {
    if io.is_same_file(path, input.path()) {
      fail Mistake { place: none, problem: "the picture of cue {cue.name} would replace {input}" }
    }
  }

  io.save(path, contents, durable: false)
}

fn run(options: Options) -> Exit {
  plot = read_plot(options.files)
  var exit = Exit.all_lit
  for i, cue in chosen_cues(plot, options.cue) {
    beams = plot.beams_in(cue)
    readings = meter.measure_all(beams, plot.marks_in(cue), cue.level)
    if readings.any(reading => reading.is_dim) { exit = :some_dim }

    gap = if i > 0 { "\n" } else { "" }
    plan = if options.brief { "" } else { text_plan.draw(plot.stage, beams, cue.level, readings) }
    io.write_stdout("{gap}{report.heading(cue, readings)}\n{plan}{report.mark_list(cue, readings)}")

    if options.out is some(folder) {
      look = Look { size: options.size, brighten: options.brighten }
      save_picture(
        folder.path(),
        cue,
        picture.draw(plot.stage, beams, cue, readings, look).png(),
        options.files,
      )
    }
  }

  exit
}

fn complain(exit: Exit, message: Str) -> u8 {
  io.report(exit.code, "pools: {system.unquoted_line(message)}")
}

fn main() -> u8 {
  options = cli.read<Options>("pools") catch e { return cli.report(e) }
  exit = run(options) catch failure {
    return match failure {
      Mistake(mistake) => complain(:bad_input, mistake.text())
      io.Error(e) => complain(:output_lost, "the output is incomplete: {e}")
    }
  }

  exit.code
}
