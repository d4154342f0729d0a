// The styles and wording that the screens share.
import extra/term_ui as ui
import extra/tui { Run, Style }
import ../class { Member }
import ../hours
import ../progress { Standing }

pub const plain = Style {}
pub const muted = Style { dim: true }
pub const strong = Style { bold: true }
pub const good = Style { color: :green }
pub const warning = Style { color: :yellow }
pub const bad = Style { color: :red }

pub table standing_style(standing: Standing) -> Style {
  :overdue       => bad
  :behind        => warning
  :needs_placing => Style { color: :magenta }
  :not_started   => muted
  :on_track      => Style { color: :cyan }
  :complete      => good
}

pub fn run(text: Str, style: Style = plain) -> Run { Run { text, style } }

// What her forecast goes by, or none if there's no forecast to show.
pub fn forecast_basis(member: Member) -> Text? {
  is_placed = not member.person.placements.is_empty()
  match member.progress.standing {
    :behind | :needs_placing | :on_track => if is_placed {
      "as booked and at this pace"
    } else {
      "at this pace"
    }
    :not_started if is_placed => "as booked"
    :not_started | :overdue | :complete => none
  }
}

// Before she starts there's no pace, so only placements give something to go by.
pub fn shows_short_when_due(member: Member) -> Bool {
  member.progress.standing is :overdue or forecast_basis(member) is not none
}

// It rounds down, so that only someone who is complete is at 100%.
pub fn percent(done: Size, total: Size) -> Text {
  if total == 0 { "100%" } else { "{done * 100 / total}%" }
}

pub fn number_column(title: Str, width: Size) -> ui.TableColumn {
  ui.TableColumn { title, width: :fixed(width), align: :right }
}

// It has room for any amount up to `most`, so that it's the names beside it that get shortened. A
// smaller amount can be the longer one, so there's always room for decimals.
pub fn hours_column(title: Str, most: Size, min_width: Size = 9) -> ui.TableColumn {
  number_column(title, max(min_width, "{(most / 100).with_commas()}.00".size))
}

// A zero is left out, so that the figures that matter stand out.
pub fn hours_cell(amount: Size, style: Style = plain) {
  ui.label(if amount == 0 { "" } else { hours.show(amount) }, style: style, align: :right)
}

// This ends a list that goes on. Without the space, a figure before it would look cut short.
pub const more = " …"

const max_paragraph_rows = 3

// Wraps text that names many things, but not so far that it crowds out a table. It's cut here,
// between words, because a limit on its height would put "…" over the last digit of a figure.
pub fn short_paragraph(text: Str) {
  ui.with_size(height: :fit, (columns, _) => {
    if tui.wrap([run(text)], columns).size <= max_paragraph_rows { return ui.text(text) }
    rows = tui.wrap([run(text)], max(columns - more.char_count(), 0))
    kept = rows.first_items(max_paragraph_rows).flat_map(row => row.map(it => it.text)).join("")
    ui.text("{kept.trim_end()}{more}")
  })
}

// Lists short phrases on as many lines as they need, and never parts a figure from its words.
pub fn phrases(runs: [Run]) {
  ui.with_size(height: :fit, (columns, _) => {
    var line = List<Run>()
    for phrase in runs {
      used = line.sum(it => it.text.char_count())
      if used > 0 and used + dot.char_count() + phrase.text.char_count() > columns {
        ui.styled_text(replace(edit line, []))
      }

      if not line.is_empty() { line.push(run(dot, muted)) }
      line.push(phrase)
    }

    ui.styled_text(line)
  })
}

const dot = " · "

pub fn is_open_pressed() -> Bool { ui.is_pressed(:enter, help: "open") or ui.is_pressed(:right) }

expect percent(199_999, 200_000) == "99%" and percent(5, 5) == "100%" and percent(0, 0) == "100%"
