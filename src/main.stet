// settings DESCRIPTION USER_FILE PROJECT_FILE
//
// A dialog for settings that come from defaults, a user file and a project file.
import cli
import io
import screen_io { ScreenIo }
import terminal
import extra/term_ui as ui
import ./app { App }
import ./description
import ./storage { Paths }
import ./view

// Edits the settings that DESCRIPTION lists. PROJECT_FILE overrides USER_FILE, which overrides the
// defaults. Neither file has to exist yet.
data Options { description: cli.File, user: cli.File, project: cli.File }

Options is cli.Cli {
  description as "DESCRIPTION", user as "USER_FILE", project as "PROJECT_FILE"
}

// Files are only written by saving a review.
claim never uses files except [files.read, storage.save]

// How long the program has to finish after a signal such as SIGTERM.
const time_to_stop = 5s

// No command uses Alt, so Esc and a quick second key are two keys.
const ui_options = ui.Options { uses_alt: false }

type Failure { message: LogLine }

fn load(description_path: Path, paths: Paths) -> App {
  described = description.parse(io.read(description_path)) catch e {
    fail Failure { message: "can't read the description: {e}" }
  }

  var app = App.new(described)
  is_one_file = {
    _ = storage.refresh(edit app.draft, paths)

    // The second test covers a file that doesn't exist yet.
    io.is_same_file(paths.user, paths.project) or io.is_within(paths.user, paths.project)
  } catch e {
    fail Failure { message: "can't read the settings: {e}" }
  }

  if is_one_file {
    fail Failure { message: "the user file and the project file must differ" }
  }

  app
}

// Takes over the terminal, runs the view until it ends, and then puts the terminal back.
fn run_on_screen(take app: App, paths: Paths) -> ui.Ending {
  (ending, received) = terminal.full_screen(time_to_stop, screen => with ScreenIo = screen.io() {
    ui.run(edit app, ui_options, (edit state, edit provider) => with ui.View = edit provider {
      view.show(edit state, paths)
    })
  }) catch e {
    fail Failure { message: "can't use the terminal: {e}" }
  }

  // If a signal stopped the program, it exits by that signal once main has returned.
  if received is some(signal) { Signals.exit_with_signal(signal) }
  ending
}

fn main() -> u8 {
  options = cli.read<Options>("settings") catch e { return cli.report(e) }
  paths = Paths { user: options.user.path(), project: options.project.path() }
  ending = run_on_screen(load(options.description.path(), paths), paths) catch failure {
    return io.report(1, "settings: {failure.message}")
  }

  match ending {
    :quit => 0
    :interrupted => 130  // as a shell reports Ctrl-C
  }
}
