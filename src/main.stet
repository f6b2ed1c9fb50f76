// picker SECTIONS WALKS [--printer NAME]
//
// Loads a term, and shows the picker on the terminal until the adviser quits.
import cli
import io
import screen_io { ScreenIo }
import system
import tasks
import terminal
import extra/term_ui as ui
import ./app { App }
import ./keyboard
import ./load
import ./printer
import ./tally { Tallies }
import ./term { Term }
import ./view

// Narrows a student's possible timetables as sections are pinned.
data Options {
  sections: cli.File,  // a CSV file of the term's lectures and labs
  walks: cli.File,     // a CSV file of the minutes that it takes to walk between buildings
  printer: Text?,      // also send each finished timetable to this printer, by lp
}

Options is cli.Cli {
  sections as "SECTIONS", walks as "WALKS", printer as "--printer NAME"
}

// How long the program has to finish after a signal such as SIGTERM.
const time_to_stop = 5s

// Runs the view until it ends, while another task counts timetables for it.
fn run_view(edit app: App, printer_name: Text?) -> ui.Ending {
  term = copy app.plan.term
  changed = tasks.Notify.new()
  options = ui.Options { redraw_on: changed }
  with Tallies = tally.Board.new(changed), ScreenIo = keyboard.JoinEscapes {} {
    tasks.cancel_when(
      () => ui.run(edit app, options, (edit draft, edit provider) => {
        counted = Tallies.tally_for(draft.plan.offered)
        with ui.View = edit provider { view.show(edit draft, counted) }
        if draft.page.take() is some(page) { draft.notice = printer.print(page, printer_name) }
      }),
      () => tally.keep_counting(term, changed),
    )
  }
}

// Takes over the terminal, runs the view, and then puts the terminal back.
fn run_on_screen(edit app: App, printer_name: Text?) -> ui.Ending {
  (ending, received) = terminal.full_screen(time_to_stop, screen => with ScreenIo = screen.io() {
    run_view(edit app, printer_name)
  })

  // If a signal stopped the program, it exits by that signal once main has returned.
  if received is some(signal) { Signals.exit_with_signal(signal) }
  ending
}

type LoadFailure { message: LogLine }

fn read_file<T: Owned>(path: Path, parse: fn(Str) -> T fails load.Mistake) -> T {
  text = io.read_text(path) catch e { fail LoadFailure { message: "{e}" } }
  parse(text) catch e {
    fail LoadFailure { message: "{path.display()}: {system.unquoted_line(e.message)}" }
  }
}

fn load_term(options: Options) -> Term {
  walks = read_file(options.walks.path(), load.read_walks)
  read_file(options.sections.path(), text => load.read_term(text, walks))
}

fn main() -> u8 {
  options = cli.read<Options>("picker") catch e { return cli.report(e) }
  loaded = load_term(options) catch e { return io.report(1, "picker: {e.message}") }

  var app = App.new(loaded)
  ending = run_on_screen(edit app, options.printer) catch e {
    return io.report(1, "picker: can't use the terminal: {e}")
  }

  match ending {
    :quit => 0
    :interrupted => 130  // as a shell reports Ctrl-C
  }
}
