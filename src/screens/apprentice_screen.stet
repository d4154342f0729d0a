// One apprentice: her credit under each requirement, the hours that aren't credited, and those that
// are planned.
import extra/term_ui as ui
import ../app { App }
import ../class { Class, Member }
import ../hours
import ../placing { Leeway }
import ../program { Program }
import ../section { Section }
import ./employers
import ./look
import ./placements_screen

pub fn show(class: Class, edit app: App) {
  member = app.member(class)
  summary(class, member)

  sections = section.all(class.program)
  most_required = class.program.requirements.map(requirement => requirement.hours).max() else 0
  most_worked = max(member.person.signed_hours(), member.person.unsigned_hours())
  most_hours = max(most_worked, member.progress.planned.sum())
  columns = [
    ui.TableColumn { title: "Requirement", width: :weighted(2) },
    ui.TableColumn { title: "" },
    look.hours_column("Hours", most_hours),
    look.hours_column("Required", most_required, 8),
    look.hours_column("Short now", most_required),
    look.hours_column("Short when due", most_required, 14),
  ]

  // Her planned hours have a row too, after the sections.
  app.section_row = ui.table_list(
    "sections",
    columns,
    sections.size + 1,
    app.section_row,
    (row, column) => match sections.get(row) {
      some(part) => section_cell(class.program, member, part, column)
      none => planned_cell(member, column)
    },
  )

  if sections.get(app.section_row) is some(selected) {
    if selected.shortfall(member) is some(at) { employers.show_line(class, member, at) }
    if look.is_open_pressed() { app.descend() }
  } else if look.is_open_pressed() {
    app.open_placements()
  }
}

fn summary(class: Class, member: Member) {
  person = member.person
  progress = member.progress
  ui.column(() => {
    ui.styled_text([
      look.run(progress.standing.title, look.standing_style(progress.standing)),
      look.run(" · from {person.start} to {person.due}"),
    ])

    credited = hours.show(progress.now.credited.sum())
    unused = hours.show(progress.now.unused.sum())
    ui.text(
      "{hours.show(person.signed_hours())} signed hours = {credited} credited + {unused} unused"
    )
    if progress.gain_if_signed > 0 {
      gain = hours.show(progress.gain_if_signed)
      ui.text(
        "Getting the unsigned records signed would add {gain} to the credit.",
        style: look.warning,
      )
    }

    if progress.leeway is some(leeway) { show_leeway(leeway) }
    if not class.can_be_met {
      ui.text("No work could ever meet the program's requirements.", style: look.bad)
    }
  })
}

fn show_leeway(leeway: Leeway) {
  ui.text("Still needs {hours.show(leeway.still_needs)} hours, after signed and planned hours.")
  days = leeway.open_days.with_noun("open day gives", "open days give")
  ui.text("{days} {hours.show(leeway.open_hours)} hours at the overall pace so far.")
}

fn section_cell(program: Program, member: Member, part: Section, column: Size) {
  match (part, column) {
    (:requirement(at), _) => requirement_cell(program, member, at, column)
    (_, 0) => ui.label(part.title(program), style: look.muted)
    (:unused, 2) => look.hours_cell(member.progress.now.unused.sum(), look.muted)
    (:unsigned, 2) => look.hours_cell(member.person.unsigned_hours(), look.muted)
    else => ui.label("")
  }
}

fn planned_cell(member: Member, column: Size) {
  match column {
    0 => ui.label(placements_screen.title, style: look.muted)
    2 => look.hours_cell(member.progress.planned.sum(), look.muted)
    else => ui.label("")
  }
}

fn requirement_cell(program: Program, member: Member, at: Size, column: Size) {
  requirement = program.requirements[at]
  progress = member.progress
  credited = progress.now.credited[at]
  style = if progress.now.lacking[at] == 0 {
    look.good
  } else if progress.lacking_when_due[at] == 0 {
    look.standing_style(:on_track)
  } else {
    look.standing_style(progress.standing)
  }

  match column {
    0 => ui.label(requirement.name)
    1 => ui.progress_bar(credited, requirement.hours, style: style)
    2 => ui.label(hours.show(credited), align: :right)
    3 => ui.label(hours.show(requirement.hours), align: :right)
    4 if progress.now.lacking[at] == 0 => ui.label("met", style: style, align: :right)
    4 => look.hours_cell(progress.now.lacking[at], style)
    _ if not look.shows_short_when_due(member) => ui.label("")
    else => look.hours_cell(progress.lacking_when_due[at], style)
  }
}
