// The class in example/, for the tests of the screens and of main.
import time { Date }
import ./class { Class }
import ./load { RecordReader }
import ./sheet { Sheet }

pub const files = embed "../example/"

fn sheet_called(wanted: Str) -> Sheet {
  (name, contents) = files.first_where(file => file.0 == wanted) else panic("it's in example/")
  Sheet { name, text: contents.utf8_lossy() }
}

pub fn example_class() -> Class {
  today = Date.of(2027, 1, 7) else panic("that's a date")
  program = load.read_program(sheet_called("requirements.csv"), sheet_called("kinds.csv"))
  var reader = RecordReader.new(program, today)
  apprentices = reader.read_class(sheet_called("apprentices.csv"), sheet_called("records.csv"))
  Class.new(program, apprentices, reader.read_past(sheet_called("past_records.csv")), today)
}
