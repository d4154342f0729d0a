// One apprentice's placements, and how many of their hours are still to come.
import extra/term_ui as ui
import ../app { App }
import ../class { Class }
import ../hours
import ./look

pub const title = "Planned hours"

pub fn show(class: Class, edit app: App) {
  member = app.member(class)
  placements = member.person.placements
  planned = member.progress.planned
  ui.text(
    "{hours.show(planned.sum())} hours are planned after today and through {member.person.due}."
  )
  if placements.is_empty() {
    ui.text("There are no placements here.", style: look.muted)
    return ui.spacer()
  }

  most = placements.map(placement => placement.hours).max() else 0
  columns = [
    ui.TableColumn { title: "Employer" },
    ui.TableColumn { title: "Work" },
    ui.TableColumn { title: "From", width: :fixed(10) },
    ui.TableColumn { title: "To", width: :fixed(10) },
    look.hours_column("Hours", most, 7),
    look.hours_column("Planned", most, 7),
  ]
  app.placement_row = ui.table_list(
    "placements",
    columns,
    placements.size,
    app.placement_row,
    (row, column) => {
      placement = placements[row]
      match column {
        0 => ui.label(placement.employer)
        1 => ui.label(class.program.kinds[placement.kind].name)
        2 => ui.label("{placement.from}")
        3 => ui.label("{placement.to}")
        4 => ui.label(hours.show(placement.hours), align: :right)
        else => ui.label(hours.show(planned[row]), align: :right)
      }
    },
  )

  // The table may have cut the names short.
  selected = placements[app.placement_row]
  work = if selected.is_time_off() {
    "time off"
  } else {
    class.program.kinds[selected.kind].name[..]
  }

  look.short_paragraph("placements.csv, line {selected.line}: {selected.employer}, {work}")
}
