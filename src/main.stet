// The command. It reads the plot, and reports on each cue or relights it.
import cli
import io
import system
import ./canvas { Canvas }
import ./dimmers { all_rise }
import ./meter
import ./picture { Look }
import ./picture/exposure { Stops }
import ./picture/layout { Pixels }
import ./plot { Cue, Plot, has_dim_mark }
import ./proposal
import ./reader
import ./relight { Relight, has_mark_out_of_reach }
import ./report
import ./statement { Mistake, Statement, statements_of }
import ./text_plan

// Shows where actors would stand in the dark. The files are read as one plot, with a stage, marks,
// lamps and cues. Exits with 1 if any mark is dim.
data Options {
  files: List<cli.File> where it.size > 0,
  cue: List<Text>,      // report on this cue and no other
  brief: Bool,          // print the marks without the plans
  out: cli.File?,       // save each plan in this folder too, as cue-NAME.png
  size: Pixels = 1200,  // pixels along the stage's longer side, at most
  brighten: Stops = 0,  // brighten the pictures by this many stops
  relight: Bool,        // print the trims that would light the dim marks, and no report
} where not relight or out is none, "--relight can't be used with --out"

Options is cli.Cli {
  files as "FILE",
  cue as "-c --cue NAME",
  brief as "-b --brief",
  out as "-o --out FOLDER",
  brighten as "--brighten STOPS"
}

table Exit    | code: u8 {
  all_lit     | 0
  some_dim    | 1
  bad_input   | 2
  output_lost | 3
}

fn read_plot(files: [cli.File]) -> Plot {
  var statements = List<Statement>()
  for file in files {
    text = io.read_text(file.path()) catch e { fail Mistake { place: none, problem: "{e}" } }
    statements.append(statements_of("{file}", text))
  }

  reader.plot_of(statements)
}

fn chosen_cues(plot: Plot, names: [Text]) -> List<Cue> {
  for name in names {
    if not plot.cues.any(cue => cue.name == name) {
      fail Mistake { place: none, problem: "there's no cue named '{name}'" }
    }
  }

  plot.cues.filter(cue => names.is_empty() or names.has(cue.name))
}

fn picture_path(folder: Path, cue: Cue) -> Path { "{folder}/cue-{cue.name}.png" }

spec fn is_saved(cue: Cue, folder: cli.File) -> Bool {
  any io.save(path, _, _) returned _ { path == picture_path(folder.path(), cue) }
}

fn save_picture(folder: Path, cue: Cue, contents: [u8], inputs: [cli.File]) {
  path = picture_path(folder, cue)
  io.make_folders(folder)
  for input in inputs {
    if io.is_same_file(path, input.path()) {
      fail Mistake { place: none, problem: "the picture of cue {cue.name} would replace {input}" }
    }
  }

  io.save(path, contents, durable: false)
}

// Prints a cue's report after `gap`, and saves its picture. Returns whether any mark is dim.
fn show_cue(plot: Plot, cue: Cue, gap: Str, options: Options) -> Bool {
  spec measured = meter.measure_all(plot.beams_in(cue), plot.marks_in(cue), cue.level)
  claim if succeeds { result == has_dim_mark(plot, cue) }

  // The report, the plan and the picture are all made from the cue's own lamps, level and readings.
  claim if succeeds {
    spec plan = if options.brief {
      ""
    } else {
      text_plan.draw(plot.stage, plot.beams_in(cue), cue.level, measured)
    }

    spec marks = report.mark_list(cue, measured)
    spec trims = report.trim_list(plot.trims_in(cue))
    io.printed() == "{gap}{report.heading(cue, measured)}\n{plan}{marks}{trims}".bytes
  }

  claim before picture.draw(stage, shown_beams, shown_cue, shown_readings, _) {
    stage == plot.stage
      and identical(shown_beams, plot.beams_in(cue))
      and identical(shown_cue, cue)
      and shown_readings == measured
  }

  // What's saved is that picture, at the size and exposure that were asked for.
  claim before io.save(_, contents, _) {
    any picture.draw(_, _, _, _, look) returned drawn {
      look == Look { size: options.size, brighten: options.brighten }
        and any Canvas.png(encoded) returned bytes { encoded == drawn and bytes == contents }
    }
  }

  claim if succeeds and options.out is some(folder) { is_saved(cue, folder) }

  beams = plot.beams_in(cue)
  readings = meter.measure_all(beams, plot.marks_in(cue), cue.level)
  plan = if options.brief { "" } else { text_plan.draw(plot.stage, beams, cue.level, readings) }
  marks = report.mark_list(cue, readings)
  trims = report.trim_list(plot.trims_in(cue))
  io.write_stdout("{gap}{report.heading(cue, readings)}\n{plan}{marks}{trims}")

  if options.out is some(folder) {
    look = Look { size: options.size, brighten: options.brighten }
    save_picture(
      folder.path(),
      cue,
      picture.draw(plot.stage, beams, cue, readings, look).png(),
      options.files,
    )
  }

  readings.any(reading => reading.is_dim)
}

spec fn is_relight_verdict(exit: Exit, plot: Plot, cues: [Cue]) -> Bool {
  if every cue in cues { all_rise(plot.beams_in(cue)) } {
    exit == if any cue in cues { has_mark_out_of_reach(plot, cue) } { :some_dim } else { :all_lit }
  }
}

// Prints the trims that would light these cues' dim marks.
fn show_relights(plot: Plot, cues: [Cue]) -> Exit {
  claim if succeeds { is_relight_verdict(result, plot, cues) }
  claim if succeeds {
    io.printed() == proposal.text_of(cues.map(cue => Relight(plot, cue))).bytes
  }

  relights = cues.map(cue => Relight(plot, cue))
  io.write_stdout(proposal.text_of(relights))
  if relights.any(relight => relight.dim_after() > 0) { :some_dim } else { :all_lit }
}

spec fn asked_for(plot: Plot, options: Options) -> [Cue] {
  plot.cues.filter(cue => options.cue.is_empty() or options.cue.has(cue.name))
}

spec fn verdict_on(plot: Plot, cues: [Cue]) -> Exit {
  if any cue in cues { has_dim_mark(plot, cue) } { :some_dim } else { :all_lit }
}

fn run(options: Options) -> Exit {
  // The verdict is on every cue that was asked for, and doesn't depend on how they're drawn.
  claim if succeeds and not options.relight {
    any read_plot(_) returned plot { result == verdict_on(plot, asked_for(plot, options)) }
  }

  // A relight prints its proposal for the cues that were asked for, and gives its own verdict.
  claim if succeeds and options.relight {
    any read_plot(_) returned plot {
      cues = asked_for(plot, options)
      is_relight_verdict(result, plot, cues)
        and io.printed() == proposal.text_of(cues.map(cue => Relight(plot, cue))).bytes
    }
  }

  claim if options.relight { io.save never called and io.make_folders never called }

  // No cue is reported on without checking somebody.
  claim before report.heading(_, readings) { not readings.is_empty() }

  // Nothing is saved over any of the files on the command line.
  claim before io.save(saved, _, _) {
    every input in options.files { io.is_same_file(saved, input.path()) returned false }
  }

  // With --out, a verdict comes with a picture of each cue that was asked for or reported.
  claim if succeeds and options.out is some(folder) {
    any read_plot(_) returned plot {
      every cue in asked_for(plot, options) { is_saved(cue, folder) }
    }
  }

  claim if succeeds and options.out is some(folder) {
    after report.mark_list(cue, _) returned _ { is_saved(cue, folder) }
  }

  // Nothing is written but the picture of a cue that has been reported, and only with --out.
  claim never uses files except [files.read, io.make_folders, io.save]
  claim before io.save(path, _, _) {
    options.out is some(folder)
      and any report.mark_list(cue, _) returned _ { path == picture_path(folder.path(), cue) }
  }

  // No cue is reported unless it was asked for.
  claim before report.mark_list(cue, _) { options.cue.is_empty() or options.cue.has(cue.name) }

  plot = read_plot(options.files)
  cues = chosen_cues(plot, options.cue)
  if options.relight { return show_relights(plot, cues) }

  var exit = Exit.all_lit
  for i, cue in cues {
    invariant exit == verdict_on(plot, cues[..i])
    invariant if options.out is some(folder) {
      every done in cues[..i] { is_saved(done, folder) }
    }

    if show_cue(plot, cue, if i > 0 { "\n" } else { "" }, options) { exit = :some_dim }
  }

  exit
}

fn complain(exit: Exit, message: Str) -> u8 {
  io.report(exit.code, "pools: {system.unquoted_line(message)}")
}

fn main() -> u8 {
  claim if run returned :all_lit { result == 0 }
  claim if run returned :some_dim { result == 1 }
  claim if run failed _ { result >= 2 }
  claim run called or cli.read failed _

  options = cli.read<Options>("pools") catch e { return cli.report(e) }
  exit = run(options) catch failure {
    return match failure {
      Mistake(mistake) => complain(:bad_input, mistake.text())
      io.Error(e) => complain(:output_lost, "the output is incomplete: {e}")
    }
  }

  exit.code
}
