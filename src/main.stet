import cli
import io
import system
import ./network { Percent }
import ./playback
import ./simulation { Faults }
import ./story { Mistake }

// Plays a story on simulated phones, and prints their totals, matches and doubtful pairs.
data Options {
  story: cli.File,             // what each person does
  statements: List<cli.File>,  // the CSV files that the story imports
  seed: Int = 1,               // which run of the simulation to play
  loss: Percent = 20,          // how many messages in 100 are lost
  repeats: Percent = 10,       // how many messages in 100 arrive twice
  crashes: Percent = 2,        // how many ticks and saves in 100 end in a crash
  trace: Bool,                 // list every message and crash on standard error
}

Options is cli.Cli { story as "STORY", statements as "STATEMENT" }

data SameName { name: Text }

// A story names a statement as the command line does, or without its folder.
fn read_statements(files: [cli.File]) -> Map<Text, Text> {
  var texts = Map<Text, Text>()
  for file in files {
    (whole, after_folder) = file.text().cut_last('/')
    name = after_folder else whole
    if texts.has(name) { fail SameName { name } }
    text = io.read_text(file.path())
    texts[name] = text
    texts[file.text()] = text
  }

  texts
}

fn run(options: Options) {
  tale = story.parse(io.read_text(options.story.path()), read_statements(options.statements))
  faults = Faults { loss: options.loss, repeats: options.repeats, crashes: options.crashes }
  outcome = playback.play(tale, faults, options.seed)

  if options.trace {
    for event in outcome.events { io.print_error(playback.trace_line(event)) }
  }

  io.with_stdout(add => add(outcome.reports))
  io.print_error(outcome.summary())
}

fn report_error(exit_code: u8, message: Str) -> u8 {
  io.report(exit_code, "two-phones: {system.unquoted_line(message)}")
}

fn main() -> u8 {
  options = cli.read<Options>("two-phones") catch e { return cli.report(e) }
  run(options) catch failure {
    return match failure {
      Mistake(e) => report_error(1, "{options.story.text()}:{e.line_number}: {e.message}")
      SameName(e) => report_error(2, "two statements are called {e.name}")
      io.Error(e) => report_error(2, "{e}")
    }
  }

  0
}
