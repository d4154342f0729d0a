// The frame around the screens, and the keys that work on all of them.
import extra/term_ui as ui
import ./app { App }
import ./class { Class }
import ./screens/class_screen
import ./screens/look

// This runs again after every key, so the state is only changed in handlers.
pub fn show(class: Class, edit app: App) {
  ui.column(height: :fill, padding: (1, 0), () => {
    ui.row(gap: 2, () => {
      ui.label("Class", style: look.strong, width: :fill)
      ui.label("Today is {class.today}", style: look.muted)
    })

    ui.separator()
    ui.column(height: :fill, gap: 1, () => class_screen.show(class, edit app))
    ui.separator()
    if ui.is_pressed(:char('q'), help: "quit") { ui.quit() }
    ui.key_help()
  })
}
