// layout_board FILE
//
// Edits the layout in FILE on the terminal, or with --export, just writes its pictures and report.
import cli
import io
import screen_io { ScreenIo }
import system
import tasks
import terminal
import extra/term_ui as ui
import ./app { App }
import ./layout { Layout }
import ./layout_file
import ./review { Review }
import ./view
import ./workspace { Failure, Workspace }

// Lays out the cells and plates of a battery module. FILE is made when you first save.
data Options {
  file: cli.File,
  spacing: cli.File?,  // use the spacing table in this file, in place of the layout's own
  out: cli.File?,      // where exports go, if not in the current folder
  export: Bool,        // export without opening the editor, and exit with 1 if the layout fails
  // also export the bare outlines, for a laser cutter, as NAME-top-cut.svg and NAME-bottom-cut.svg
  cut: Bool,
}

Options is cli.Cli {
  file as "FILE", spacing as "--spacing TABLE", out as "--out FOLDER"
}

// How long the program has to finish after a signal such as SIGTERM. The key that it's working on
// has to finish first, which can take many seconds on the largest grid.
const time_to_stop = 1m

type Session { app: App, files: Frozen<Workspace> }

// Does what the last key asked of the files.
fn serve(edit session: Session) {
  request = session.app.request.take() else return
  match request {
    :save => _ = save(edit session)
    :export => session.app.notice = session.files.export(session.app.review.value) catch e {
      e.message
    }
    :save_and_quit => if save(edit session) { ui.quit() }
    :quit => ui.quit()
  }
}

fn save(edit session: Session) -> Bool {
  var files = session.files.value
  files.save(session.app.layout()) catch e {
    session.files = Frozen.of(files)
    session.app.set_saved(none)
    session.app.notice = e.message
    return false
  }

  session.files = Frozen.of(files)
  session.app.set_saved(session.app.review.layout)
  session.app.notice = "Saved."
  true
}

// Takes over the terminal, runs the view until it ends, and then puts the terminal back.
fn run_on_screen(edit session: Session) -> ui.Ending fails Failure {
  // The board only takes keys, and with no Alt, a key that's typed right after Esc isn't lost.
  options = ui.Options { uses_mouse: false, uses_alt: false }
  (ending, received) = terminal.full_screen(time_to_stop, screen => with ScreenIo = screen.io() {
    ui.run(edit session, options, (edit draft, edit provider) => with ui.View = edit provider {
      // After a signal, keys that are still waiting are dropped, to leave time for the rescue.
      if not tasks.yield_now() { return }
      view.show(edit draft.app)
      serve(edit draft)
    })
  }) catch e {
    fail Failure { message: "can't use the terminal: {e}" }
  }

  // If a signal stopped the program, it exits by that signal once main has returned.
  if received is some(signal) { Signals.exit_with_signal(signal) }
  ending
}

// Nobody was asked about these changes, so they go beside the file and not over it.
fn rescue(session: Session) {
  if not session.app.has_unsaved_edits() { return }
  place = session.files.save_copy(session.app.layout()) catch e {
    Console.print(layout_file.encode(session.app.layout()))
    fail Failure { message: "the unsaved layout is printed above. {e}" }
  }

  io.print_error("layout_board: your unsaved changes are in {place}")
}

fn run(options: Options) -> u8 {
  folder: Path = if options.out is some(out) { out.path() } else { "." }
  files = Workspace.open(options.file.path(), folder, options.cut)
  existing = files.saved_layout()
  if options.export and existing is none {
    fail Failure { message: "there's no such layout to export" }
  }

  saved = existing else Layout.new()
  var drawn = copy saved
  if options.spacing is some(file) { drawn.set_spacing(files.read_spacing(file.path())) }

  if options.export { return export(files, drawn) }
  var session = Session { app: App.new(drawn, files.name), files: Frozen.of(files) }
  session.app.set_saved(Frozen.of(saved))
  edit_on_screen(edit session)
}

fn export(files: Workspace, take drawn: Layout) -> u8 {
  found = Review.of(Frozen.of(drawn))
  Console.print(files.export(found))
  if found.passes { 0 } else { 1 }
}

fn edit_on_screen(edit session: Session) -> u8 {
  ending = run_on_screen(edit session) catch e {
    rescue(session)
    fail e
  }

  if ending is :quit { return 0 }
  rescue(session)
  130  // as a shell reports Ctrl-C
}

fn main() -> u8 {
  options = cli.read<Options>("layout_board") catch e { return cli.report(e) }
  run(options) catch e {
    io.report(2, "layout_board: {system.unquoted_line(e.message)}")
  }
}
