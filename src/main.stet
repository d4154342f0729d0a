// hours FOLDER
//
// Reads a class's files, and then lets the coordinator explore them until she quits.
import cli
import io
import screen_io { ScreenIo }
import system
import terminal
import time { Date }
import zone
import extra/term_ui as ui
import ./app { App }
import ./class { Class }
import ./folder
import ./hours { Hours }
import ./sheet
import ./view

// Shows who in a class of apprentices will finish on time, and what the others lack. FOLDER has
// requirements.csv, kinds.csv, apprentices.csv and records.csv, and may have past_records.csv and
// placements.csv.
data Options {
  folder: cli.File,
  today: Date?,          // take this as today's date, as in 2027-01-07
  row_limit: RowLimit?,  // refuse a row of records.csv that has more hours than this
}

Options is cli.Cli {
  folder as "FOLDER", today as "--today DATE", row_limit as "--row-limit HOURS"
}

// It's written like the hours in the files.
type RowLimit { hours: Hours }

RowLimit is FromText {
  misfit = "must be {hours.accepted_form}"
  fn read(text: Str) -> RowLimit? { RowLimit { hours: try hours.parse(text) } }
}

RowLimit is Shown {
  fn text(self) -> Text { hours.show(@hours).replace(",", "") }
}

// How long the program has to finish after a signal such as SIGTERM.
const time_to_stop = 5s

fn local_date() -> Date { zone.local(system.time_zone()).to_local(Clock.now()).date }

// Takes over the terminal, runs the view until it ends, and then puts the terminal back.
fn explore(class: Class) -> ui.Ending {
  // The class is kept out of the state, which is copied at every key.
  var app = App {}

  // No key uses Alt, so Esc and a quick second key are two keys.
  options = ui.Options { uses_alt: false }
  (ending, received) = terminal.full_screen(time_to_stop, screen => with ScreenIo = screen.io() {
    ui.run(edit app, options, (edit draft, edit provider) => with ui.View = edit provider {
      view.show(class, edit draft)
    })
  })

  // If a signal stopped the program, it exits by that signal once main has returned.
  if received is some(signal) { Signals.exit_with_signal(signal) }
  ending
}

fn main() -> u8 {
  claim before explore(shown) { folder.read_class returned shown }

  options = cli.read<Options>("hours") catch e { return cli.report(e) }
  today = (options.today else local_date()) catch e {
    return io.report(1, "hours: can't tell the date, so give --today: {e}")
  }

  class = folder.read_class(options.folder.path(), today, options.row_limit?.hours) catch e {
    return match e {
      io.Error(reason) => io.report(1, "hours: {reason}")
      sheet.Mistake(it) =>
        io.report(1, system.unquoted_line("hours: {it.file}, line {it.line}: {it.message}"))
    }
  }

  ending = explore(class) catch e { return io.report(1, "hours: can't use the terminal: {e}") }
  match ending {
    :quit => 0
    :interrupted => 130  // as a shell reports Ctrl-C
  }
}
