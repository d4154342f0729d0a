// The whole class: who will finish on time, and what the others will lack.
import extra/term_ui as ui
import extra/tui { Run }
import ../app { App }
import ../class { Class, Member }
import ../hours
import ../program { Program }
import ../progress { Standing }
import ./look

pub fn show(class: Class, edit app: App) {
  if class.members.is_empty() {
    ui.text("There are no apprentices in apprentices.csv.")
    return ui.spacer()
  }

  look.phrases(head_count(class))
  columns = [
    ui.TableColumn { title: "Apprentice" },
    ui.TableColumn { title: "Standing", width: :fixed(13) },
    ui.TableColumn { title: "Due", width: :fixed(10) },
    look.number_column("Done", 4),
    ui.TableColumn { title: "Hours short when due", width: :weighted(2) },
  ]
  app.member_row = ui.table_list(
    "members",
    columns,
    class.members.size,
    app.member_row,
    (row, column) => { cell(class.program, app.member_at(class, row), column) },
  )

  look.short_paragraph(outlook(class.program, app.member(class)))
  if look.is_open_pressed() { app.descend() }
  if ui.is_pressed(
    :char('s'),
    help: if app.is_by_name { "sort by urgency" } else { "sort by name" },
  ) {
    app.switch_order(class)
  }
}

fn head_count(class: Class) -> List<Run> {
  var runs =
    [look.run(class.members.size.with_noun("apprentice", "apprentices"), look.strong)].list()
  for standing in Standing.all {
    count = class.members.count(member => member.progress.standing == standing)
    if count == 0 { continue }
    runs.push(
      look.run(
        "{count.with_commas()} {standing.title.lower_ascii()}",
        look.standing_style(standing),
      )
    )
  }

  runs
}

fn cell(program: Program, member: Member, column: Size) {
  standing = member.progress.standing
  match column {
    0 => ui.label(member.person.name)
    1 => ui.label(standing.title, style: look.standing_style(standing))
    2 => ui.label("{member.person.due}")
    3 => ui.label(
      look.percent(member.progress.now.credited.sum(), program.required_hours()),
      align: :right,
    )
    _ if not look.shows_short_when_due(member) => ui.label("")
    else => ui.with_size(
      height: :fixed(1),
      (width, _) => ui.label(fitted(shortfalls(program, member), width)),
    )
  }
}

data Shortfall { name: Text, figure: Text }

// What she'll lack on her due date, with the largest shortfall first.
fn shortfalls(program: Program, member: Member) -> List<Shortfall> {
  lacking = member.progress.lacking_when_due
  List
    .filled_by(lacking.size, at => at)
    .filter(at => lacking[at] > 0)
    .sorted_by(at => -lacking[at])
    .map(at => Shortfall { name: program.requirements[at].name, figure: hours.show(lacking[at]) })
}

fn listed(short: [Shortfall]) -> Text { short.map(it => "{it.name} {it.figure}").join(", ") }

// Lists as many as fit whole. If even the first doesn't, its name is shortened.
fn fitted(short: [Shortfall], width: Size) -> Text {
  largest = short.first() else return ""
  ending = " {largest.figure}{if short.size > 1 { look.more } else { "" }}"
  var text = tui.truncate(largest.name, max(width - tui.display_width(ending), 0)) + ending
  for count in 2..=short.size {
    longer = "{listed(short[..count])}{if count < short.size { look.more } else { "" }}"
    if tui.display_width(longer) > width { break }
    text = longer
  }

  text
}

// The selected row at more length, since the table may have cut it short.
fn outlook(program: Program, member: Member) -> Text {
  name = member.person.name
  match member.progress.standing {
    :overdue => "{name} is past the due date, and is short of these hours: {listed(shortfalls(program, member))}."
    :behind | :needs_placing | :on_track => forecast(program, member)
    :not_started => "{name} starts on {member.person.start}. {forecast(program, member)}".trim()
    :complete => "{name} has met every requirement."
  }
}

// It's empty if there's no forecast to show.
fn forecast(program: Program, member: Member) -> Text {
  basis = look.forecast_basis(member) else return ""
  opening = "{basis[..1].upper_ascii()}{basis[1..]}, {member.person.name}"
  short = listed(shortfalls(program, member))
  if short.is_empty() {
    "{opening} will meet every requirement by {member.person.due}."
  } else {
    "{opening} will be short of these hours: {short}."
  }
}
