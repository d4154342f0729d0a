// Small values for the tests that read no files. Their hours are in hundredths, as in the code.
import time { Date }
import ../allocation { Work }
import ../apprentice { Apprentice, Placement, Record }
import ../class { Class }
import ../hours { Hours }
import ../program { Kind, Program, Requirement }

pub const electrical = Program {
  requirements: [
    Requirement { name: "Wiring", hours: 100 },
    Requirement { name: "Safety", hours: 20 },
  ],
  kinds: [
    Kind { name: "Conduit", counts_toward: [0] },
    Kind { name: "Inspection", counts_toward: [0, 1], cap: 30 },
  ],
}

// It asks for 10 whole hours under each of two headings, and its one kind of work counts under
// both.
pub const flexible = Program {
  requirements: [
    Requirement { name: "Wiring", hours: 10_00 },
    Requirement { name: "Safety", hours: 10_00 },
  ],
  kinds: [Kind { name: "Inspection", counts_toward: [0, 1] }],
}

// For each requirement there's a kind of work with the same name, which is capped at the same hours
// and counts toward the first.
pub fn capped_program(requirements: List<Requirement>) -> Program {
  kinds = requirements.map(it => Kind { name: it.name, counts_toward: [0], cap: it.hours })
  Program { requirements, kinds }
}

pub fn date(text: Str) -> Date { Date.read(text) else panic("that's a date") }

// Day 1 is 2026-01-01.
pub fn day(number: Int) -> Date {
  date("2025-12-31").plus_days(number) else panic("that's a date")
}

pub fn signed(kind: Size, hours: Size) -> Work { Work { kind, hours, is_signed: true } }

pub fn logged(
  on: Int,
  kind: Size,
  hours: Size,
  is_signed: Bool = true,
  employer: Str = "Volt",
) -> Record {
  Record { line: 2, date: day(on), employer, work: Work { kind, hours, is_signed } }
}

pub fn booked(from: Int, to: Int, kind: Size, hours: Hours) -> Placement {
  Placement { line: 2, employer: "Volt", kind, from: day(from), to: day(to), hours }
}

// Her apprenticeship runs from day 1 to day 20.
pub fn ana(records: List<Record> = [], placements: List<Placement> = []) -> Apprentice {
  Apprentice { name: "Ana", start: day(1), due: day(20), records, placements }
}

pub fn class_of_one(
  program: Program,
  person: Apprentice,
  today: Int,
  past: List<Record> = [],
) -> Class {
  Class.new(program, [person], past, day(today))
}
