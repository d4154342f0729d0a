// The employers that have offered the work that an apprentice lacks under one requirement.
import extra/term_ui as ui
import ../app { App }
import ../class { Class, Member }
import ../explain
import ../hours
import ../leads { Lead }
import ./look

// `work` names the kinds that the employer has offered. They can't help if she has reached all of
// their caps.
data Option { lead: Lead, work: Text, can_help: Bool }

const nobody = "No signed record shows an employer offering this work."

// The most employers that are on the screen at once.
const max_rows = 5

fn options(class: Class, member: Member, requirement: Size) -> List<Option> {
  kinds = class.program.kinds
  work = member.person.work()
  is_capped = List.filled_by(kinds.size, kind => explain.has_reached_cap(kinds, work, kind))
  class.leads[requirement]
    .map(lead => Option {
      lead,
      work: lead.kinds
        .sorted_by(kind => is_capped[kind])
        .map(kind => "{kinds[kind].name}{cap_note(is_capped[kind])}")
        .join(", "),
      can_help: lead.kinds.any(kind => not is_capped[kind]),
    })
    .sorted_by(option => not option.can_help)
}

fn cap_note(is_capped: Bool) -> Str {
  if is_capped { " (cap reached)" } else { "" }
}

pub fn show_line(class: Class, member: Member, requirement: Size) {
  names = options(class, member, requirement)
    .map(option => "{option.lead.employer}{cap_note(not option.can_help)}")
  look.short_paragraph(if names.is_empty() { nobody } else { "Offered by {names.join(", ")}" })
}

pub fn show_table(class: Class, edit app: App, requirement: Size) {
  found = options(class, app.member(class), requirement)
  if found.is_empty() { return ui.text(nobody, style: look.warning) }

  most = found.map(option => option.lead.hours).max() else 0
  columns = [
    ui.TableColumn { title: "Offered by", width: :weighted(3) },
    ui.TableColumn { title: "Work", width: :weighted(4) },
    look.hours_column("Hours", most),
    ui.TableColumn { title: "Latest", width: :fixed(10) },
  ]
  height: ui.Length = :fixed(1 + min(found.size, max_rows))
  app.employer_row = ui.table_list(
    "employers",
    columns,
    found.size,
    app.employer_row,
    height: height,
    (row, column) => {
      option = found[row]
      style = if option.can_help { look.plain } else { look.muted }
      match column {
        0 => ui.label(option.lead.employer, style: style)
        1 => ui.label(option.work, style: style)
        2 => ui.label(hours.show(option.lead.hours), style: style, align: :right)
        else => ui.label("{option.lead.latest}", style: style)
      }
    },
  )

  if not ui.has_focus("employers") and ui.is_pressed(:char('e'), help: "employers") {
    ui.focus("employers")
  }
}
