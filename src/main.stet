// sounds SOUNDS [WORDS]
//
// Loads an invented language, and explores it on the terminal until the user quits.
import cli
import io
import screen_io { ScreenIo }
import system
import tasks
import terminal
import extra/term_ui as ui
import ./app { App }
import ./lexicon { Lexicon }
import ./lines { Mistakes }
import ./saving
import ./shortener { Draft, SharedDraft }
import ./sound_file
import ./view
import ./word_file

// No file that's already there is ever altered, since `save_new` refuses a name that's taken.
claim never uses files except [files.read, io.save_new]
claim never uses io.save_new except [saving.save]

// Finds the sounds that go together in an invented language.
data Options {
  sounds: cli.File,  // a sound and its features on each line, as in "b labial stop voiced"
  words: cli.File?,  // a word and any meaning on each line, as in "shala river"
}

Options is cli.Cli { sounds as "SOUNDS", words as "WORDS" }

// How long the program has to finish after a signal such as SIGTERM.
const time_to_stop = 5s

// The reason has been printed already.
type NotLoaded {}

fn complain(message: Str) { Log.line(system.unquoted_line(message)) }

fn load_file<T: Owned>(path: Path, parse: fn(Str) -> T fails Mistakes) -> T {
  text = io.read_text(path) catch e {
    complain("sounds: {e.unquoted()}")
    fail NotLoaded {}
  }

  parse(text) catch mistakes {
    for mistake in mistakes.all {
      complain("{path.display()}:{mistake.line_number}: {mistake.message}")
    }

    fail NotLoaded {}
  }
}

fn load(options: Options) -> App {
  inventory = load_file(options.sounds.path(), sound_file.parse)
  if inventory.sounds.is_empty() {
    complain("sounds: {options.sounds.path().display()} lists no sounds")
    fail NotLoaded {}
  }

  words = options.words else return App.new(inventory, Lexicon {})
  lexicon = load_file(words.path(), text => word_file.parse(text, inventory))
  App.new(inventory, lexicon)
}

// Runs the view, with the search for shorter descriptions beside it.
fn run_view(edit app: App) -> ui.Ending {
  options = ui.Options { redraw_on: shortener.changed }
  with SharedDraft = Draft.new() {
    tasks.cancel_when(
      () => ui.run(edit app, options, (edit state, edit provider) => with ui.View = edit provider {
        state.consult_shortener()
        view.show(edit state)
      }),
      () => shortener.run(),
    )
  }
}

// Takes over the terminal, runs the view until it ends, and then puts the terminal back.
fn run_on_screen(edit app: App) -> ui.Ending {
  (ending, received) =
    terminal.full_screen(time_to_stop, screen => with ScreenIo = screen.io() { run_view(edit app) })

  // If a signal stopped the program, it exits by that signal once main has returned.
  if received is some(signal) { Signals.exit_with_signal(signal) }
  ending
}

fn main() -> u8 {
  options = cli.read<Options>("sounds") catch e { return cli.report(e) }
  var app = load(options) catch NotLoaded(_) { return 1 }
  ending = run_on_screen(edit app) catch e {
    return io.report(1, "sounds: can't use the terminal: {e}")
  }

  match ending {
    :quit => 0
    :interrupted => 130  // as a shell reports Ctrl-C
  }
}
