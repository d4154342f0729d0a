// The class in example/, for the tests of the screens and of main.
import time { Date }
import ./class { Class }
import ./load { Sheets }
import ./sheet { Sheet }

pub const files = embed "../example/"

fn sheet_called(wanted: Str) -> Sheet {
  (name, contents) = files.first_where(file => file.0 == wanted) else panic("it's in example/")
  Sheet { name, text: contents.utf8_lossy() }
}

// The example has no placements, and these are rows for a placements.csv.
fn example_sheets(placements: [Str]) -> Sheets {
  Sheets {
    requirements: sheet_called("requirements.csv"),
    kinds: sheet_called("kinds.csv"),
    roster: sheet_called("apprentices.csv"),
    records: sheet_called("records.csv"),
    past: sheet_called("past_records.csv"),
    placements: Sheet {
      name: "placements.csv",
      text: "apprentice,employer,kind,from,to,hours\n{placements.join("\n")}",
    },
  }
}

fn class_of(sheets: Sheets) -> Class {
  today = Date.of(2027, 1, 7) else panic("that's a date")
  loaded = load.read_all(sheets, today)
  Class.new(loaded.program, loaded.apprentices, loaded.past, today)
}

pub fn example_class(placements: [Str] = []) -> Class { class_of(example_sheets(placements)) }

// These put her on track.
pub const carla_booked: [Str] = [
  "Carla Reyes,Delta Pump Works,Motor starters,2027-01-11,2027-02-07,150",
  "Carla Reyes,Volt,Inspections,2027-02-08,2027-03-14,200",
  "Carla Reyes,Volt,Conduit,2027-02-08,2027-03-14,60",
]

// Whose cells of `other names` aren't blank, and what they have.
pub const other_names: [(Str, Str)] = [
  ("Dev Patel", "Devendra Patel; D. Patel"),
  ("Carla Reyes", "Carla Moreno"),
]

pub const turkish_names: [(Str, Str)] = [("Dev Patel", "Dev Yılmaz; Ali Patel")]

// The example's apprentices.csv, with the column `other names` added.
pub fn roster_with(cells: [(Str, Str)]) -> Text {
  lines = sheet_called("apprentices.csv").text.lines()
  rows = lines[1..].map(
    line => "{line},{cells.first_where(cell => cell.0 == line.cut(',').0)?.1 else ""}\n"
  )
  "{lines[0]},other names\n{rows.join("")}"
}

// The example with other names, and with more rows at the end of records.csv.
pub fn class_with_names(
  records: [Str] = [],
  placements: [Str] = [],
  cells: [(Str, Str)] = other_names,
) -> Class {
  var sheets = example_sheets(placements)
  sheets.roster.text = roster_with(cells)
  sheets.records.text += records.join("\n")
  class_of(sheets)
}

// Everyone also goes by her name with "Zz" before it, and the chosen rows of each file give that.
pub fn renamed_class(placements: [Str], is_renamed: [Bool]) -> Class {
  var sheets = example_sheets(placements)
  names = example_class().members.map(it => (it.person.name, "Zz {it.person.name}"))
  sheets.roster.text = roster_with(names.map(pair => (pair.0[..], pair.1[..])))
  rename_rows(edit sheets.records, is_renamed)
  if edit sheets.placements is some(bookings) { rename_rows(edit bookings, is_renamed) }
  class_of(sheets)
}

fn rename_rows(edit file: Sheet, is_renamed: [Bool]) {
  var text = ""
  for at, line in file.text.lines() {
    text.add(if at > 0 and is_renamed[at] { "Zz {line}\n" } else { "{line}\n" })
  }

  file.text = text
}

// The example, with another name for Safety and code.
pub fn class_with_safety_called(name: Str) -> Class {
  var sheets = example_sheets([])
  sheets.requirements.text = sheets.requirements.text.replace("Safety and code", name)
  sheets.kinds.text = sheets.kinds.text.replace("Safety and code", name)
  class_of(sheets)
}
