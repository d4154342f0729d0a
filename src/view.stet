// The frame around the screens, and the keys that work on all of them.
import extra/term_ui as ui
import ./app { App }
import ./class { Class }
import ./screens/apprentice_screen
import ./screens/class_screen
import ./screens/look
import ./screens/placements_screen
import ./screens/record_screen
import ./screens/section_screen

// This runs again after every key, so the state is only changed in handlers.
pub fn show(class: Class, edit app: App) {
  ui.column(height: :fill, padding: (1, 0), () => {
    ui.row(gap: 2, () => {
      ui.label(trail(class, app), style: look.strong, width: :fill)
      ui.label("Today is {class.today}", style: look.muted)
    })

    ui.separator()
    ui.column(height: :fill, gap: 1, () => match app.level {
      :class => class_screen.show(class, edit app)
      :apprentice => apprentice_screen.show(class, edit app)
      :section => section_screen.show(class, edit app)
      :record => record_screen.show(class.program, app.member(class), app.record(class))
      :placements => placements_screen.show(class, edit app)
    })

    ui.separator()
    if app.level is not :class and is_back_pressed() { app.go_back() }
    if ui.is_pressed(:char('q'), help: "quit") { ui.quit() }
    ui.key_help()
  })
}

fn is_back_pressed() -> Bool {
  ui.is_pressed(:escape, help: "back") or ui.is_pressed(:left) or ui.is_pressed(:backspace)
}

// The way down to what's open.
fn trail(class: Class, app: App) -> Text {
  below: Text = match app.level {
    :class => return "Class"
    :apprentice => ""
    :section => " › {app.section(class).title(class.program)}"
    :record => " › {app.section(class).title(class.program)} › Record"
    :placements => " › {placements_screen.title}"
  }

  "Class › {app.member(class).person.name}{below}"
}
