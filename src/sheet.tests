fn rows_of(text: Str) -> List<Text> {
  var rows = List<Text>()
  sheet = Sheet { name: "a.csv", text }
  var row = sheet.open(["who", "day", "hours", "signed"])
  while row.next() {
    rows.push(
      "{row.line()}: {row.name("who")} {row.date("day")} {row.hours("hours")} {row.is_yes("signed")}"
    )
  }

  rows
}

fn mistake_in(text: Str) -> Text {
  _ = rows_of(text) catch e { return "{e.line}: {e.message}" }
  "none"
}

const header = "who,day,hours,signed\n"

test "a spreadsheet's export is read as it comes" {
  text =
    "\u{feff}Signed, Hours ,Note,WHO,Day,,\r\nYes,7.5,\"two\nlines\",\" Ito, Ana\",2026-03-01,,\r\n"
      + ",,,,,,\r\n\r\n,8,,Bo,2026-03-02,,\r\n"
  expect rows_of(text) == ["2: Ito, Ana 2026-03-01 750 true", "6: Bo 2026-03-02 800 false"]
}

test "a bad cell is reported with its line and column" {
  expect mistake_in("{header} ,2026-03-01,8,yes") == `2: "who" is blank`
  expect mistake_in("{header}Bo,2026-02-30,8,yes")
    == `2: "day" should be a date such as 2026-03-31, but is "2026-02-30"`
  expect mistake_in("{header}Bo,2026-03-01,-8,yes").starts_with(`2: "hours" should be hours from 0`)
  expect mistake_in("{header}Bo,2026-03-01,8,pending")
    == `2: "signed" should be yes, no or blank, but is "pending"`
}

test "a file of the wrong shape is refused" {
  expect mistake_in("who,day,hours\n") == `1: there's no column called "signed"`
  expect mistake_in("") == `1: there's no column called "who"`
  expect mistake_in("who,day,hours,signed,Signed\n").starts_with("1: ")
  expect mistake_in("{header}Bo,2026-03-01,7,5,yes").starts_with("2: ")
  expect mistake_in("{header}\"Bo").starts_with("2: ")
}

test "no text makes it panic" (text: Text) { _ = mistake_in(header + text) }

test "a heading that's there twice is refused, however it's spelled" {
  expect mistake_in("who,day,hours,signed,{each("Signed", " signed", "sig\u{ad}ned")}\n")
    == mistake_in("who,day,hours,signed,signed\n")
}

test "no note in another column hides a row or adds one" (notes: List<Text>) {
  var writer = csv.Writer.for_programs(',')
  writer.write_row(["note", "who", "day", "hours", "signed"])
  for at, note in notes {
    // With one more comma, it would be refused.
    cell = "{note.replace(",", "")}\nAl,2026-03-01,8,yes\n"
    writer.write_row([cell, "Bo", "2026-03-01", "{at}", "no"])
    writer.write_row(["", " ", "", "", ""])
  }

  expect rows_of(writer.take_text()).map(row => row.cut(':').1 else "").join("")
    == List.filled_by(notes.size, at => " Bo 2026-03-01 {at * 100} false").join("")
}

test "an empty row is ignored, however short it is, and above the headings too" {
  row = "Bo,2026-03-01,8,yes\n"
  expect rows_of("{header}{row}{each(" ", ",,")}\n") == ["2: Bo 2026-03-01 800 true"]
  expect rows_of(",,,\n{header}{row}") == ["3: Bo 2026-03-01 800 true"]
}

test "other columns are ignored, even if two have the same heading" {
  expect rows_of("who,day,hours,signed,Note,{each("Note", "note")}\nBo,2026-03-01,8,yes,a,b")
    == ["2: Bo 2026-03-01 800 true"]
}

test "a missing column is reported at the line of the headings" {
  expect mistake_in("\n\nwho,day,hours\n") == `3: there's no column called "signed"`
}

// What a file may have besides its data. Each empty row has some number of blank cells.
data Clutter { other_columns: List<(u8, u8)>, empty_rows: List<(u8, u8)> }

fn Clutter.around(self, take rows: List<List<Text>>) -> List<Text> {
  for (place, name) in @other_columns {
    at = place % (rows[0].size + 1)
    for edit row in rows { row.insert(at, ["Note", "note", "", "Phone"][name % 4]) }
  }

  var lines = rows.map(row => row.join(","))
  for (place, cells) in @empty_rows {
    blank: Text = ["", " ", "\t", "\u{a0}"][cells / 8 % 4]
    lines.insert(place % (lines.size + 1), List.filled(cells % 8, blank).join(","))
  }

  lines
}

fn line_with(lines: [Text], cell: Str) -> Int {
  1 + (lines.find_where(line => line.contains(cell)) else panic("a row has that cell"))
}

test "empty rows and other columns change nothing but the line numbers" (clutter: Clutter) {
  headings: List<Text> = ["who", "day", "hours", "signed"]
  good: List<Text> = ["Bo", "2026-03-01", "8", "yes"]
  lines = clutter.around([headings, good, ["Al", "2026-03-02", "7", ""]])
  expect rows_of(lines.join("\n")) == [
    "{line_with(lines, "Bo")}: Bo 2026-03-01 800 true",
    "{line_with(lines, "Al")}: Al 2026-03-02 700 false",
  ]

  // They hide no mistake either.
  no_column = clutter.around([headings[..3], good[..3]])
  expect mistake_in(no_column.join("\n"))
    == "{line_with(no_column, "who")}: there's no column called \"signed\""

  twice = clutter.around([headings + ["Hours"], good + ["9"]])
  expect mistake_in(twice.join("\n")) == "{line_with(twice, "who")}: two columns have the same name"

  expect mistake_in(lines.join("\n").replace("Bo", each("Ito,Bo", "Ito,,Bo")))
    == "{line_with(lines, "Bo")}: a row has a different number of cells than the header"
}

test "a row that's cut short is refused, and isn't taken as unsigned" {
  expect mistake_in("{header}Bo,2026-03-01,8")
    == "2: a row has a different number of cells than the header"
}

// The lines on which the rows below the headings begin, whatever the columns are called.
fn row_lines(text: Str) -> List<Int> {
  sheet = Sheet { name: "a.csv", text }
  var lines = List<Int>(), row = sheet.open([])
  while row.next() { lines.push(row.line()) }
  lines
}

// Each bit of `marks` says whether a cell is a ditto mark. The first line has the headings.
test "wherever ditto marks are typed, each line is a row or else the file is refused" {
  (columns, lines) = each((2, 6), (3, 4), (4, 3))
  for marks in 0..1 << (columns * lines) {
    var text = ""
    for at in 0..columns * lines {
      text.add(if (marks >> at) % 2 == 1 { "\"" } else { "a" })
      text.add(if (at + 1) % columns == 0 { "\n" } else { "," })
    }

    found = row_lines(text) catch _ {
      expect marks != 0
      continue
    }

    expect (text, found) == (text, List.filled_by(lines - 1, at => at + 2))
  }
}

test "ditto marks that leave no one cell with enough commas for a row are refused too" {
  row = `Bo,2026-03-01,8,yes,",","`
  expect mistake_in("who,day,hours,signed,site,foreman,note\n{row}\n{row}\n") == "2: {joined_lines}"
  expect mistake_in("who,day,hours,signed,\"\nBo,\",8,yes,a\n") == "1: {joined_lines}"
}

test "a note may begin and end with a line break, beside a cell with many commas" {
  note = each("\"\n\"", "\"\nlate, again\n\"")
  text = "note,who,day,hours,signed,tools,note\n{note},Bo,2026-03-01,8,yes,\",,,,,,\",{note}"
  expect rows_of(text) == ["2: Bo 2026-03-01 800 true"]
}

type ColumnCount = Int where 2 <= it <= 9

test "a cell in any place is refused just if it has a line break and enough commas for a row" (
  columns: ColumnCount,
  place: (u8, u8),
  break_at: u8,
) {
  commas = each(0, columns - 2, columns - 1, columns)
  line_break = each("", "\n", "\r\n", "\r")
  var note = "a{",b".repeat(commas)}"
  note.insert(break_at % (note.size + 1), line_break)

  var rows = List.filled(3, List.filled_by(columns, at => "cell {at}"))
  rows[place.0 % 3][place.1 % columns] = "\"{note}\""
  text = rows.map(row => row.join(",")).join("\n")
  outcome = ("{row_lines(text).size} rows") catch e { "{e.line}: {e.message}" }
  expect if line_break != "" and commas >= columns - 1 {
    outcome.starts_with("{place.0 % 3 + 1}: a \" may have joined lines")
  } else {
    outcome == "2 rows"
  }
}
