// One work record, and where each of its hours went.
import extra/term_ui as ui
import extra/tui { Style }
import ../class { Member }
import ../explain
import ../hours
import ../program { Program }
import ./look

pub fn show(program: Program, member: Member, at: Size) {
  record = member.person.records[at]
  kind = program.kinds[record.work.kind]
  headings = kind.counts_toward.map(requirement => program.requirements[requirement].name)
  ui.scroll("record", () => {
    fact("Date", "{record.date}")
    fact("Employer", record.employer)
    fact("Work", kind.name)
    fact("Qualifies for", if headings.is_empty() { "nothing" } else { headings.join(", ") })
    if kind.cap is some(cap) { fact("Cap", "{hours.show(cap)} hours of this work in all") }
    fact("Hours", hours.show(record.work.hours))
    fact("Signed", if record.work.is_signed { "yes" } else { "no" })
    fact("Source", "records.csv, line {record.line}")
    if record.other_name is some(which) { fact("Logged as", member.person.other_names[which]) }
    ui.label("")

    now = member.progress.now
    for credit in explain.credits_of(now, at) {
      share(credit.hours, "credited to {program.requirements[credit.requirement].name}", look.good)
    }

    if now.unused[at] > 0 {
      why = explain.why_unused(program.kinds, member.person.work(), now, record.work.kind)
      share(now.unused[at], "unused: {why.reason}", look.plain)
    }

    if not record.work.is_signed {
      share(record.work.hours, "not credited: the record isn't signed", look.warning)
    }
  })
}

const label_width = 13

fn fact(label: Str, value: Str) {
  ui.row(gap: 2, () => {
    ui.label(label, style: look.muted, width: :fixed(label_width))
    ui.text(value, width: :fill)
  })
}

fn share(amount: Size, destination: Str, style: Style) {
  ui.row(gap: 2, () => {
    ui.label(hours.show(amount), style: style, align: :right, width: :fixed(label_width))
    ui.text(destination, style: style, width: :fill)
  })
}
