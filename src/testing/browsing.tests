// Presses keys and reads the screen. A Session runs the view with no terminal.
import extra/term_ui as ui
import extra/tui { Frame }
import ../app { App }
import ../class { Class }
import ../view
import ./example_files { example }

pub const up = "\x1b[A"
pub const down = "\x1b[B"
pub const right = "\x1b[C"
pub const left = "\x1b[D"
pub const end = "\x1b[F"
pub const escape = "\x1b"

// The keys that open these apprentices.
pub const dev = "\r"
pub const elin = "{down}\r"
pub const carla = "{down}{down}\r"

// The keys that select these rows on an apprentice's screen.
pub const unused = "{end}{up}{up}"
pub const unsigned = "{end}{up}"
pub const planned = end

// The keys that select someone by her place in order of name, whatever her standing.
pub fn by_name(name: Str) -> Text {
  row = ["Ana", "Ben", "Carla", "Dev", "Elin", "Femi", "Grace"].find(name)
    else panic("she's in the example")
  "s{up.repeat(6)}{down.repeat(row)}"
}

pub fn render(edit session: ui.Session, class: Class, edit app: App) -> Frame {
  session.render((edit provider) => with ui.View = edit provider { view.show(class, edit app) })
}

pub fn frame_after(keys: Str, class: Class = example.class(), width: Size = 80) -> Frame {
  var app = App {}, session = ui.Session.new((width, 24))
  session.send_keys(keys)
  render(edit session, class, edit app)
}

// The screen's lines, with single spaces between their words.
pub fn lines_after(keys: Str, class: Class = example.class()) -> List<Text> {
  frame_after(keys, class).text().lines().map(line => line.words().list().join(" "))
}

// The table's rows, without their progress bars.
pub fn rows_after(keys: Str, class: Class = example.class()) -> List<Text> {
  lines_after(keys, class).map(line => line.words().filter(word => word.is_ascii()).join(" "))
}

pub fn shows(keys: Str, wanted: Str, class: Class = example.class()) -> Bool {
  lines_after(keys, class).join(" ").contains(wanted)
}

pub fn selected_after(keys: Str) -> Text {
  ui.highlighted_text(frame_after(keys)).words().list().join(" ")
}

// What her screen says that she'll be short of when due, in the order of the requirements.
pub fn short_when_due(name: Str, class: Class) -> List<Text> {
  lines = frame_after("{by_name(name)}\r", class).text().lines()
  heading = lines.find_where(line => line.contains("Short when due")) else panic("it's a heading")
  lines[heading + 1..][..5].map(line => if line.char_count() < lines[heading].size {
    ""
  } else {
    "{line.cut_last(' ').1 else ""}"
  })
}
