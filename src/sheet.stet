// Reads the rows of a CSV file that a person keeps, and says where any mistake is.
import csv
import time { Date }
import unicode
import ./hours { Hours }
import ./spelling

pub data Sheet { name: Text, text: Text }

pub data Mistake { file: Text, line: Size, message: Text }

pub type Row { file: Str, pub readonly line: Size, reader: read csv.Reader }

// Headings match in any case and order. Other columns, and rows with nothing in them, are ignored.
pub fn Sheet.each_row(self, columns: [Str], handle: fn(Row) fails Mistake) {
  {
    var reader = csv.named_reader(@text, ',')
    reader.rename_columns(heading => spelling.key(heading))
    for column in columns {
      if not reader.names.has(column) { fail @mistake(1, "there's no column called \"{column}\"") }
    }

    while reader.next() {
      if reader.row.all(cell => cell.is_blank()) { continue }
      handle(Row { file: @name, line: reader.line, reader })
    }
  } catch csv.ParseError(e) {
    fail @mistake(e.line, "{e.kind.message()}")
  }
}

pub fn Sheet.mistake(self, line: Size, message: Str) -> Mistake {
  Mistake { file: @name, line, message }
}

pub fn Row.mistake(self, message: Str) -> Mistake { Mistake { file: @file, line: @line, message } }

pub fn Row.text(self, column: Str) -> Str {
  unicode.trim(@reader.get(column) else panic("each_row was told of every column"))
}

pub fn Row.name(self, column: Str) -> Str {
  if @text(column).is_empty() { fail @mistake("\"{column}\" is blank") }
  @text(column)
}

pub fn Row.hours(self, column: Str) -> Hours {
  hours.parse(@text(column))
    else fail @unreadable(column, "hours from 0 to 1000000, with up to two decimals")
}

pub fn Row.date(self, column: Str) -> Date {
  Date.read(@text(column)) else fail @unreadable(column, "a date such as 2026-03-31")
}

// A blank means no. Any other word is refused, so that "pending" can't pass for a signature.
pub fn Row.is_yes(self, column: Str) -> Bool {
  match @text(column).lower_ascii() {
    "yes" => true
    "no" | "" => false
    else => fail @unreadable(column, "yes, no or blank")
  }
}

fn Row.unreadable(self, column: Str, expected: Str) -> Mistake {
  @mistake("\"{column}\" should be {expected}, but is \"{@text(column)}\"")
}
