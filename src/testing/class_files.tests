// A class's files in memory. A test starts from the example's or from blank ones, and varies them.
import ../class { Class }
import ../hours { Hours }
import ../load { Contents, Sheets }
import ../sheet { Sheet }
import ./samples { date }

// Each file's text, by its name.
pub data Files { texts: Map<Text, Text> }

const headings: Map<Text, Text> = Map.of_pairs([
  ("requirements.csv", "requirement,hours"),
  ("kinds.csv", "kind,counts toward,cap"),
  ("apprentices.csv", "apprentice,start,due"),
  ("records.csv", "apprentice,date,employer,kind,hours,signed"),
  ("past_records.csv", "apprentice,date,employer,kind,hours,signed"),
  ("placements.csv", "apprentice,employer,kind,from,to,hours"),
])

// It has only the four files that are required, and no records.
pub fn Files.new(requirements: [Str], kinds: [Str], roster: [Str] = []) -> Files {
  Files { texts: Map() }
    .with_rows("requirements.csv", requirements)
    .with_rows("kinds.csv", kinds)
    .with_rows("apprentices.csv", roster)
    .with_records([])
}

// Adds rows at the end of a file. One that isn't there yet gets its headings first.
pub fn Files.with_rows(take self, name: Str, rows: [Str]) -> Files {
  edit text = @texts.get_or_insert(name, "{headings[name]}\n")
  for row in rows { text.add("{row}\n") }
  self
}

pub fn Files.with_records(self, rows: [Str]) -> Files { @with_rows("records.csv", rows) }

pub fn Files.with_past_records(self, rows: [Str]) -> Files { @with_rows("past_records.csv", rows) }

pub fn Files.with_placements(self, rows: [Str]) -> Files { @with_rows("placements.csv", rows) }

// Each of `cells` has a row's first cell, and then its new one. The other rows get a blank.
pub fn Files.with_column(take self, name: Str, heading: Str, cells: [(Str, Str)] = []) -> Files {
  lines = @texts[name].lines()
  rows = lines[1..].map(
    line => "{line},{cells.first_where(cell => cell.0 == line.cut(',').0)?.1 else ""}\n"
  )
  @texts[name] = "{lines[0]},{heading}\n{rows.join("")}"
  self
}

pub fn Files.with_other_names(self, cells: [(Str, Str)]) -> Files {
  @with_column("apprentices.csv", "other names", cells)
}

pub fn Files.replacing(take self, name: Str, was: Str, now: Str) -> Files {
  @texts[name] = @texts[name].replace(was, now)
  self
}

// This is today, unless a test says otherwise.
pub const usual_today = "2027-01-07"

pub fn Files.load(self, today: Str = usual_today, row_limit: Hours? = none) -> Contents {
  sheets = @sheets() else panic("the required files are always there")
  load.read_all(sheets, date(today), row_limit)
}

pub fn Files.class(self, today: Str = usual_today) -> Class {
  loaded = @load(today)
  Class.new(loaded.program, loaded.apprentices, loaded.past, date(today))
}

fn Files.sheets(self) -> Sheets? {
  Sheets {
    requirements: try @sheet("requirements.csv"),
    kinds: try @sheet("kinds.csv"),
    roster: try @sheet("apprentices.csv"),
    records: try @sheet("records.csv"),
    past: @sheet("past_records.csv"),
    placements: @sheet("placements.csv"),
  }
}

fn Files.sheet(self, name: Str) -> Sheet? { Sheet { name, text: try @texts.get(name) } }
