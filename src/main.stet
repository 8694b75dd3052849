// settings DESCRIPTION USER_FILE PROJECT_FILE
//
// A dialog for settings that come from defaults, a user file and a project file.
import cli
import file_details
import io
import screen_io { ScreenIo }
import terminal
import extra/term_ui as ui
import ./app { App }
import ./description
import ./keyboard
import ./storage { Paths }
import ./view

// Edits the settings that DESCRIPTION lists. PROJECT_FILE overrides USER_FILE, which overrides the
// defaults. Neither file has to exist yet.
data Options { description: cli.File, user: cli.File, project: cli.File }

Options is cli.Cli {
  description as "DESCRIPTION", user as "USER_FILE", project as "PROJECT_FILE"
}

// Files are only written by saving a review.
claim never uses files except [files.read, storage.save]

// How long the program has to finish after a signal such as SIGTERM.
const time_to_stop = 5s

type Failure { message: LogLine }

fn load(description_path: Path, paths: Paths) -> App {
  // This comes first, in case the description is the same pipe.
  storage.refuse_pipe(paths.user)
  storage.refuse_pipe(paths.project)
  described = description.parse(io.read(description_path)) catch e {
    fail Failure { message: "can't read the description: {e}" }
  }

  var app = App.new(described)
  _ = storage.refresh(edit app.draft, paths)
  has_repeat = is_one_file(paths.user, paths.project)
    or io.is_same_file(description_path, paths.user)
    or io.is_same_file(description_path, paths.project)
  if has_repeat {
    fail Failure { message: "the description, the user file and the project file must differ" }
  }

  app
}

fn is_one_file(first: Path, second: Path) -> Bool {
  if io.stat(first) is not none or io.stat(second) is not none {
    return io.is_same_file(first, second)
  }

  io.is_within(destination(first), destination(second))
}

// A save makes a missing file at the far end of its link, unless it won't follow that link.
fn destination(path: Path) -> Path {
  file_details.resolve_link(path) catch io.Error { reason: :denied, .. } { copy path }
}

// Takes over the terminal, runs the view until it ends, and then puts the terminal back.
fn run_on_screen(take app: App, paths: Paths) -> ui.Ending {
  (ending, received) = terminal.full_screen(time_to_stop, screen => with ScreenIo = screen.io() {
    with ScreenIo = keyboard.AltFilter {} {
      ui.run(edit app, (edit state, edit provider) => with ui.View = edit provider {
        view.show(edit state, paths)
      })
    }
  }) catch e {
    fail Failure { message: "can't use the terminal: {e}" }
  }

  // If a signal stopped the program, it exits by that signal once main has returned.
  if received is some(signal) { Signals.exit_with_signal(signal) }
  ending
}

fn main() -> u8 {
  options = cli.read<Options>("settings") catch e { return cli.report(e) }
  paths = Paths { user: options.user.path(), project: options.project.path() }
  ending = run_on_screen(load(options.description.path(), paths), paths) catch e {
    message: LogLine = match e {
      Failure(failure) => failure.message
      storage.Refusal(refusal) =>
        "can't read the settings: {refusal.path}: {refusal.flaw.message()}"
      io.Error(cause) => "can't read the settings: {cause}"
    }

    return io.report(1, "settings: {message}")
  }

  match ending {
    :quit => 0
    :interrupted => 130  // as a shell reports Ctrl-C
  }
}
