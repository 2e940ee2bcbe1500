// typist FILE [--print listing|record]
//
// An editor for retyping printed program listings, which tests each line against its check value.
import cli
import io
import screen_io { ScreenIo }
import system
import terminal
import extra/term_ui as ui
import ./app { App }
import ./listing { Listing }
import ./report
import ./storage { Storage }
import ./survey { Survey }
import ./view

// Retypes a printed program listing, and saves it in FILE after every change.
data Options {
  file: cli.File,
  print: Printout?,  // print the listing, or its record of uncertain readings, and exit
}

type Printout = listing | record

Options is cli.Cli { file as "FILE", print as "--print" }

// How long the program has to finish after a signal such as SIGTERM.
const time_to_stop = 5s
const retry_interval = 2s

type Failure { message: LogLine }

// `saved_revision` is the app's revision that the file holds.
type State { app: App, storage: Storage, saved_revision: Int = 0 }

fn State.is_saved(self) -> Bool { @saved_revision == @app.revision }

fn State.save(edit self, path: Path) {
  if @is_saved() { return }
  @storage.save(path, @app.survey.listing)
  @saved_revision = @app.revision
}

// Typing goes on after a failure, and the save is tried again until it works.
fn autosave(path: Path, edit state: State) {
  has_changed = ui.has_changed("revision", "{state.app.revision}")
  if has_changed or not state.is_saved() and ui.every("retry", retry_interval) {
    state.app.save_failure = none
    state.save(path) catch e { state.app.save_failure = "{e}" }
  }
}

// Takes over the terminal, runs the view until it ends, and then puts the terminal back.
fn run_on_screen(path: Path, edit state: State) -> ui.Ending {
  (ending, received) = terminal.full_screen(time_to_stop, screen => with ScreenIo = screen.io() {
    ui.run(edit state, (edit draft, edit provider) => with ui.View = edit provider {
      view.show(edit draft.app)
      autosave(path, edit draft)
    })
  })

  // If a signal stopped the program, it exits by that signal once main has returned.
  if received is some(signal) { Signals.exit_with_signal(signal) }
  ending
}

// Keeps work that its own file won't take, and says where it went.
fn rescue(listing: Listing) -> LogLine {
  contents = storage.encode(listing)
  name = "typist-rescued-{Clock.now().ms()}.json"
  io.save_new("./{name}", contents) catch _ {
    Console.print(contents)
    return "it's printed above"
  }

  "it's in {name}"
}

fn open(path: Path) -> (Storage, Listing?) {
  storage.open(path) catch e { fail Failure { message: "can't open the listing: {e}" } }
}

fn run_editor(path: Path) -> u8 {
  (file, saved) = open(path)
  var state = State { app: App.new(saved else Listing.new()), storage: file }
  if saved is none { state.app.ask_for_scheme() }

  ending = run_on_screen(path, edit state) catch e {
    fail Failure { message: "can't use the terminal: {e}" }
  }

  draft = state.app.draft.line.text()
  if not draft.is_empty() {
    Log.line("typist: this line wasn't entered: {system.unquoted_line(draft)}")
  }

  state.save(path) catch e {
    place = rescue(state.app.survey.listing)
    fail Failure { message: "can't save the listing, so {place}: {e}" }
  }

  match ending {
    :quit => 0
    :interrupted => 130  // as a shell reports Ctrl-C
  }
}

fn run_printout(path: Path, printout: Printout) -> u8 {
  saved = open(path).1 else fail Failure { message: "{io.error(path, :missing)}" }
  survey = Survey.of(saved)
  text = match printout {
    :listing => report.program(survey.listing)
    :record => report.record(survey)
  }

  io.write_stdout(text) catch e {
    // as a shell reports a reader that has left, such as head
    if e.reason is :closed { return 141 }
    fail Failure { message: "can't print: {e}" }
  }

  // The bare program doesn't show which of its lines can't be trusted.
  if printout is :listing and survey.next_doubt(0) is not none {
    Log.line("typist: some lines are in doubt, and --print record lists them")
  }

  0
}

fn run(options: Options) -> u8 {
  path = options.file.path()
  if options.print is some(printout) { run_printout(path, printout) } else { run_editor(path) }
}

fn main() -> u8 {
  options = cli.read<Options>("typist") catch e { return cli.report(e) }
  run(options) catch failure { io.report(1, "typist: {failure.message}") }
}
