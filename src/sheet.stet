// Reads the rows of a CSV file that a person keeps, and says where any mistake is.
import csv
import time { Date }
import unicode
import ./hours { Hours }
import ./spelling

pub data Sheet { name: Text, text: Text }

pub data Mistake { file: Text, line: Size, message: Text }

pub fn Sheet.decode(name: Str, contents: [u8]) -> Sheet {
  claim if succeeds { result.text == contents }

  if contents.find_invalid_utf8() is some(at) {
    line = 1 + contents[..at].count(byte => byte == '\n')
    fail Mistake { file: name, line, message: "this isn't UTF-8 text. Save the file as CSV UTF-8" }
  }

  Sheet { name, text: contents.utf8() else panic("it has no bad byte") }
}

// The rows that have something in them, as the library defines CSV.
spec fn filled_rows(text: [u8]) -> [List<List<u8>>] {
  csv.table_of(text, ',').filter(row => is_filled(row))
}

// The headings come first.
spec fn Sheet.table(self) -> [List<List<u8>>] { filled_rows(csv.without_bom(@text, true)) }

spec fn Sheet.body(self) -> [List<List<u8>>] {
  if @table().size == 0 { [] } else { @table()[1..] }
}

spec fn is_filled(row: [List<u8>]) -> Bool {
  any cell in row { not text_of(cell).is_blank() }
}

// The library's definition has bytes, though every cell of a text is a text.
spec fn text_of(cell: [u8]) -> Str {
  if cell.size <= Size.max_items() and is_utf8(cell) { cell } else { "" }
}

spec fn Sheet.headings(self) -> [Text] {
  if @table().size == 0 { [] } else { @table()[0].map(heading => spelling.key(text_of(heading))) }
}

pub spec fn Sheet.row_count(self) -> Int { @body().size }

// What a row has under a heading, without the spaces around it.
pub spec fn Sheet.cell(self, row: Int, column: Str) -> Str {
  opaque
  cells = @body().get(row) else return ""
  at = @headings().find(column) else return ""
  cell = cells.get(at) else return ""
  unicode.trim(text_of(cell))
}

// A place in a sheet. It starts before the first row, and `next` moves it on.
pub type Row {
  pub readonly sheet: read Sheet,
  // The current row's position among those that have something in them.
  pub readonly at: Int = -1,
  headings: List<Text>,
  reader: csv.Reader,
}
  claim @headings == @sheet.headings()
  claim @reader.separator_byte() == ',' and not @reader.is_exact()
  claim -1 <= @at < @sheet.row_count()
  claim @reader.has_failed() or filled_rows(@reader.remaining()) == @sheet.body()[@at + 1..]

// `next` has just found a row, with one cell under each heading.
pub spec fn Row.is_found(self) -> Bool {
  @at >= 0
    and @sheet.body().get(@at) is some(cells)
    and has_cells(@reader.row, cells)
    and cells.size == @headings.size
}

spec fn has_cells(row: [Text], cells: [List<u8>]) -> Bool {
  row.size == cells.size and every at, cell in row { cell == cells[at] }
}

// Headings match in any case and order. Other columns, and rows with nothing in them, are ignored.
pub fn Sheet.open(self, columns: [Str], optional: [Str] = []) -> Row {
  from self
  claim if succeeds { result.sheet == self and result.at == -1 }

  var reader = csv.reader(@text, ',')
  headings: List<Text> = if @read_filled_row(edit reader) {
    // Ditto marks here can add headings, so lines are measured by the columns that are required.
    @check_not_joined(reader, reader.row.size, line_cells: columns.size)
    reader.row.map(heading => spelling.key(heading))
  } else {
    []
  }

  for column in columns {
    if not headings.has(column) {
      fail @mistake(reader.line, "there's no column called \"{column}\"")
    }

    @check_not_repeated(reader.line, headings, column)
  }

  for column in optional { @check_not_repeated(reader.line, headings, column) }

  Row { sheet: self, headings, reader }
}

fn Sheet.check_not_repeated(self, line: Size, headings: [Text], column: Str) {
  if headings.count(heading => heading == column) > 1 {
    fail @malformed(csv.ParseError { line, kind: :duplicate_column })
  }
}

// Moves to the next row, or returns false if there are no more.
pub fn Row.next(edit self) -> Bool {
  claim @sheet == old @sheet

  // No row is skipped or read twice.
  claim if succeeds {
    if result {
      @at == old @at + 1 and @is_found()
    } else {
      @at == old @at == @sheet.row_count() - 1
    }
  }

  if not @sheet.read_filled_row(edit @reader) { return false }
  @at += 1
  @sheet.check_not_joined(@reader, @headings.size, line_cells: @headings.size)
  if @reader.row.size != @headings.size {
    fail @sheet.malformed(csv.ParseError { line: @line(), kind: :wrong_cell_count })
  }

  true
}

// A `"` that's typed for "same as above" opens a cell, which runs on to the next `"`.
const joined_lines = `a " may have joined lines into one row. Write out what the " stands for, or take the line break out of the cell`

// Refuses the row that was just read if one cell could hold a row of `columns` cells, or if ditto
// marks have joined lines that have at least `line_cells` each.
fn Sheet.check_not_joined(self, reader: csv.Reader, columns: Size, line_cells: Size) {
  if has_row_in_a_cell(reader.row, columns) or is_joined_by_dittos(reader.row, line_cells) {
    fail @mistake(reader.line, joined_lines)
  }
}

fn has_row_in_a_cell(cells: [Text], columns: Size) -> Bool {
  cells.any(cell => has_line_break(cell) and cell.count(",") >= columns - 1)
}

// With several ditto marks on a line, the lost row's commas may not all be in one cell.
fn is_joined_by_dittos(cells: [Text], columns: Size) -> Bool {
  cells.any(cell => has_line_break(cell) and is_between_dittos(cell))
    and cells.join(",").lines().count(line => line.count(",") >= columns - 1) > 1
}

fn has_line_break(cell: Str) -> Bool { cell.has('\n') or cell.has('\r') }

const cell_ends = ascii_set(",\r\n")

// As they were typed, each of the quotes around this cell was alone in a cell of its own.
fn is_between_dittos(cell: Str) -> Bool {
  typed = cell.split_in(cell_ends)
  typed[0].is_blank() and typed[typed.size - 1].is_blank()
}

// Reads on to a row that has something in it, or returns false if there are no more.
fn Sheet.read_filled_row(self, edit reader: csv.Reader) -> Bool {
  proved require reader.separator_byte() == ',' and not reader.is_exact()
  claim reader.separator_byte() == ',' and not reader.is_exact()
  claim fails == reader.has_failed()
  claim if succeeds {
    before = filled_rows((old reader).remaining())
    not (old reader).has_failed()
      and if result {
        before.size > 0
          and has_cells(reader.row, before[0])
          and filled_rows(reader.remaining()) == before[1..]
      } else {
        before.size == 0 and filled_rows(reader.remaining()).size == 0
      }
  }

  loop {
    invariant filled_rows(reader.remaining()) == filled_rows((old reader).remaining())

    spec ahead = csv.table_of(reader.remaining(), ',')
    has_more = reader.next() catch e { fail @malformed(e) }
    if not has_more { return false }
    prove ahead.size > 0 and has_cells(reader.row, ahead[0])
    prove every at, cell in reader.row { text_of(ahead[0][at]) == cell }
    prove ahead == [ahead[0]] + csv.table_of(reader.remaining(), ',')
    if reader.row.all(cell => cell.is_blank()) {
      prove not is_filled(ahead[0])
      continue
    }

    return true
  }
}

pub fn Row.line(self) -> Size { @reader.line }

fn Sheet.malformed(self, problem: csv.ParseError) -> Mistake {
  @mistake(problem.line, "{problem.kind.message()}")
}

pub fn Sheet.mistake(self, line: Size, message: Str) -> Mistake {
  Mistake { file: @name, line, message }
}

pub fn Row.mistake(self, message: Str) -> Mistake { @sheet.mistake(@line(), message) }

pub fn Row.text(self, column: Str) -> Str {
  claim if @is_found() { result == @sheet.cell(@at, column) }

  at = @headings.find(column) else panic("the sheet was opened with every column")
  unicode.trim(@reader.row[at])
}

// A column that isn't there is blank in every row.
pub fn Row.optional_text(self, column: Str) -> Str {
  claim if @is_found() { result == @sheet.cell(@at, column) }

  if @headings.has(column) { @text(column) } else { "" }
}

pub fn Row.name(self, column: Str) -> Str {
  // Something is left of it once all that names ignore is taken out.
  claim if succeeds { not spelling.key(result).is_empty() }

  name = @text(column)
  if spelling.is_blank(name) { fail @mistake("\"{column}\" is blank") }
  name
}

pub fn Row.hours(self, column: Str) -> Hours {
  hours.parse(@text(column)) else fail @unreadable(column, hours.accepted_form)
}

pub fn Row.date(self, column: Str) -> Date {
  Date.read(@text(column)) else fail @unreadable(column, "a date such as 2026-03-31")
}

// A blank means no. Any other word is refused, so that "pending" can't pass for a signature.
pub fn Row.is_yes(self, column: Str) -> Bool {
  match @text(column).lower_ascii() {
    "yes" => true
    "no" | "" => false
    else => fail @unreadable(column, "yes, no or blank")
  }
}

fn Row.unreadable(self, column: Str, expected: Str) -> Mistake {
  @mistake("\"{column}\" should be {expected}, but is \"{@text(column)}\"")
}
