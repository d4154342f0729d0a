// The records under one requirement, or those with unused or unsigned hours.
import extra/term_ui as ui
import extra/tui { Run }
import ../app { App }
import ../class { Class, Member }
import ../explain
import ../hours
import ../program { Program }
import ../section { Section }
import ./employers
import ./look

// What a column of the table of records shows.
type Field = date | employer | kind | hours | here(Size) | elsewhere(Size) | unused | why_unused

pub fn show(class: Class, edit app: App) {
  member = app.member(class)
  part = app.section(class)
  match part {
    :requirement(at) => requirement_summary(class.program, member, at)
    :unused =>
      ui.text("{hours.show(member.progress.now.unused.sum())} signed hours aren't credited.")
    :unsigned => ui.text(
      "{hours.show(member.person.unsigned_hours())} hours can't be credited until they're signed."
    )
  }

  record_table(class, edit app)
  if part.shortfall(member) is some(at) { employers.show_table(class, edit app, at) }
}

fn record_table(class: Class, edit app: App) {
  member = app.member(class)
  part = app.section(class)
  records = part.records(class.program, member)
  if records.is_empty() {
    ui.text("There are no records here.", style: look.muted)
    return ui.spacer()
  }

  fields = fields_of(part)
  most = records.map(at => member.person.records[at].work.hours).max() else 0
  columns = fields.map(field => column_for(field, most))
  app.record_row = ui.table_list(
    "records",
    columns,
    records.size,
    app.record_row,
    (row, column) => { cell(class.program, member, records[row], fields[column]) },
  )
  if ui.has_focus("records") {
    if look.is_open_pressed() { app.descend() }
  } else if ui.is_pressed(:char('r'), help: "records") {
    ui.focus("records")
  }
}

fn requirement_summary(program: Program, member: Member, at: Size) {
  progress = member.progress
  required = hours.show(program.requirements[at].hours)
  var runs: List<Run> = [look.run("{hours.show(progress.now.credited[at])} of {required} hours · ")]
  if progress.now.lacking[at] == 0 {
    runs.push(look.run("met", look.good))
  } else {
    runs.push(look.run("{hours.show(progress.now.lacking[at])} short", look.warning))
    if look.forecast_basis(member) is some(basis) {
      when_due = progress.lacking_when_due[at]
      outlook: Text = if when_due == 0 { "met" } else { "{hours.show(when_due)} short" }
      runs.push(look.run(" · {basis}, {outlook} when due"))
    }
  }

  ui.column(() => {
    ui.styled_text(runs)
    look.short_paragraph(qualifying_work(program, member, at))
  })
}

fn qualifying_work(program: Program, member: Member, requirement: Size) -> Text {
  work = member.person.work()
  var names = List<Text>()
  for at, kind in program.kinds {
    if not program.qualifies(at, requirement) { continue }
    names.push(match kind.cap {
      none => kind.name
      some(cap) if explain.has_reached_cap(program.kinds, work, at) =>
        "{kind.name} (cap of {hours.show(cap)} reached)"
      some(cap) => "{kind.name} (cap of {hours.show(cap)})"
    })
  }

  if names.is_empty() {
    "No kind of work qualifies."
  } else {
    "Work that qualifies: {names.join(", ")}"
  }
}

fn fields_of(part: Section) -> List<Field> {
  common: List<Field> = [:date, :employer, :kind, :hours]
  match part {
    :requirement(at) => common + [:here(at), :elsewhere(at), :unused]
    :unused => common + [:unused, :why_unused]
    :unsigned => common
  }
}

// `most` is the most hours that any of the records has.
fn column_for(field: Field, most: Size) -> ui.TableColumn {
  match field {
    :date => ui.TableColumn { title: "Date", width: :fixed(10) }
    :employer => ui.TableColumn { title: "Employer" }
    :kind => ui.TableColumn { title: "Work" }
    :hours => look.hours_column("Hours", most, 8)
    :here(_) => look.hours_column("Here", most, 8)
    :elsewhere(_) => look.hours_column("Elsewhere", most)
    :unused => look.hours_column("Unused", most, 8)
    :why_unused => ui.TableColumn { title: "Why", width: :fixed(14) }
  }
}

fn cell(program: Program, member: Member, at: Size, field: Field) {
  record = member.person.records[at]
  kind = program.kinds[record.work.kind]
  now = member.progress.now
  match field {
    :date => ui.label("{record.date}")
    :employer => ui.label(record.employer)
    :kind => ui.label(kind.name)
    :hours => ui.label(hours.show(record.work.hours), align: :right)
    :here(_) if not record.work.is_signed =>
      ui.label("unsigned", style: look.warning, align: :right)
    :here(requirement) => {
      credits = explain.credits_of(now, at).filter(credit => credit.requirement == requirement)
      look.hours_cell(credits.sum(credit => credit.hours), look.good)
    }
    :elsewhere(requirement) => {
      credits = explain.credits_of(now, at).filter(credit => credit.requirement != requirement)
      look.hours_cell(credits.sum(credit => credit.hours))
    }
    :unused => look.hours_cell(now.unused[at])
    :why_unused => {
      why = explain.why_unused(program.kinds, member.person.work(), now, record.work.kind)
      ui.label(why.title)
    }
  }
}
