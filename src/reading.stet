// What it means for the program, the apprentices and their records to be what the sheets say. These
// definitions are only for claims. They share with the code how one name, date or amount is read.
import time { Date }
import unicode
import ./apprentice { Apprentice, Placement, Record }
import ./hours
import ./program { Kind, Program, Requirement }
import ./sheet { Sheet }
import ./spelling

pub spec fn has_name(sheet: Sheet, row: Int, column: Str, name: Str) -> Bool {
  spelling.key(sheet.cell(row, column)) == spelling.key(name)
}

pub spec fn is_requirement_on(sheet: Sheet, row: Int, requirement: Requirement) -> Bool {
  requirement.name == sheet.cell(row, "requirement")
    and hours.parse(sheet.cell(row, "hours")) == requirement.hours
}

// The kind has its row's cap, and counts toward just the requirements that its row names.
pub spec fn is_kind_on(sheet: Sheet, row: Int, requirements: [Requirement], kind: Kind) -> Bool {
  cap = sheet.cell(row, "cap")
  kind.name == sheet.cell(row, "kind")
    and (if cap.is_empty() {
      kind.cap is none
    } else {
      kind.cap is not none and kind.cap == hours.parse(cap)
    })
    and are_named(
      sheet.cell(row, "counts toward").split(';').list(),
      requirements,
      kind.counts_toward,
    )
}

pub spec fn are_named(names: [Str], requirements: [Requirement], chosen: [Size]) -> Bool {
  (every at in chosen { at < requirements.size }) and every at, requirement in requirements {
    chosen.has(at) == any name in names {
      not spelling.is_blank(name)
        and spelling.key(unicode.trim(name)) == spelling.key(requirement.name)
    }
  }
}

pub spec fn is_program(requirements: Sheet, kinds: Sheet, program: Program) -> Bool {
  program.requirements.size == requirements.row_count() > 0
    and program.kinds.size == kinds.row_count()
    and (every row, requirement in program.requirements {
      is_requirement_on(requirements, row, requirement)
    })
    and every row, kind in program.kinds { is_kind_on(kinds, row, program.requirements, kind) }
}

// A name in another row can only mean one of these.
pub spec fn are_distinct(names: [Text]) -> Bool {
  every at, name in names {
    every earlier in 0..at { spelling.key(names[earlier]) != spelling.key(name) }
  }
}

pub spec fn has_distinct_names(program: Program) -> Bool {
  are_distinct(program.requirements.map(requirement => requirement.name))
    and are_distinct(program.kinds.map(kind => kind.name))
}

pub spec fn is_among(name: Str, own_name: Str, other_names: [Text]) -> Bool {
  spelling.key(own_name) == spelling.key(name)
    or any other in other_names { spelling.key(other) == spelling.key(name) }
}

pub spec fn goes_by(person: Apprentice, name: Str) -> Bool {
  is_among(name, person.name, person.other_names)
}

pub spec fn is_named_on(sheet: Sheet, row: Int, person: Apprentice) -> Bool {
  goes_by(person, sheet.cell(row, "apprentice"))
}

// She goes by every part that isn't blank. Each of her other names is such a part as it's written,
// and isn't her own name.
pub spec fn are_other_names(parts: [Str], own_name: Str, names: [Text]) -> Bool {
  (every written in parts {
    spelling.is_blank(unicode.trim(written)) or is_among(unicode.trim(written), own_name, names)
  })
    and every name in names {
      not spelling.is_blank(name)
        and spelling.key(name) != spelling.key(own_name)
        and any written in parts { name == unicode.trim(written) }
    }
}

pub spec fn share_no_name(apprentices: [Apprentice]) -> Bool {
  every at, person in apprentices {
    every earlier in 0..at {
      every name: Text {
        not (goes_by(apprentices[earlier], name) and goes_by(person, name))
      }
    }
  }
}

pub spec fn is_apprentice_on(roster: Sheet, row: Int, person: Apprentice) -> Bool {
  person.name == roster.cell(row, "apprentice")
    and are_other_names(
      roster.cell(row, "other names").split(';').list(),
      person.name,
      person.other_names,
    )
    and Date.read(roster.cell(row, "start")) == person.start
    and Date.read(roster.cell(row, "due")) == person.due
    and person.start <= person.due
}

// Each row is one apprentice, with its own names and dates, and no name means two of them.
pub spec fn is_roster(roster: Sheet, apprentices: [Apprentice]) -> Bool {
  apprentices.size == roster.row_count()
    and (every row, person in apprentices { is_apprentice_on(roster, row, person) })
    and share_no_name(apprentices)
}

// The record has its own row's date, employer, kind, hours and signature.
pub spec fn is_as_written(program: Program, sheet: Sheet, record: Record) -> Bool {
  0 <= record.row < sheet.row_count()
    and Date.read(sheet.cell(record.row, "date")) == record.date
    and has_name(sheet, record.row, "employer", record.employer)
    and record.work.kind < program.kinds.size
    and has_name(sheet, record.row, "kind", program.kinds[record.work.kind].name)
    and hours.parse(sheet.cell(record.row, "hours")) is some(written)
    and record.work.hours == written
    and record.work.is_signed == is_signed_on(sheet, record.row)
}

// The record says which of her names its row gave.
pub spec fn is_as_logged(sheet: Sheet, person: Apprentice, record: Record) -> Bool {
  if record.other_name is some(at) {
    at < person.other_names.size
      and has_name(sheet, record.row, "apprentice", person.other_names[at])
  } else {
    has_name(sheet, record.row, "apprentice", person.name)
  }
}

// Every record is that of a row with one of its apprentice's names on it.
pub spec fn are_their_own(program: Program, sheet: Sheet, apprentices: [Apprentice]) -> Bool {
  every person in apprentices {
    every record in person.records {
      is_as_written(program, sheet, record) and is_as_logged(sheet, person, record)
    }
  }
}

// How many records a row has become, in the whole class.
pub spec fn records_from(apprentices: [Apprentice], row: Int) -> Int {
  apprentices.sum(person => person.records.count(record => record.row == row))
}

pub spec fn are_all_rows(program: Program, sheet: Sheet, records: [Record]) -> Bool {
  records.size == sheet.row_count()
    and every row, record in records { record.row == row and is_as_written(program, sheet, record) }
}

pub spec fn names_none_of(sheet: Sheet, apprentices: [Apprentice]) -> Bool {
  every row in 0..sheet.row_count() {
    every person in apprentices { not is_named_on(sheet, row, person) }
  }
}

pub spec fn is_by_date(records: [Record]) -> Bool {
  every at in 1..records.size { records[at - 1].date <= records[at].date }
}

pub spec fn is_same_person(class: [Apprentice], name: Str, other: Str) -> Bool {
  spelling.key(name) == spelling.key(other)
    or any person in class { goes_by(person, name) and goes_by(person, other) }
}

// Two rows agree on who did how much of what, and when.
pub spec fn is_same_work(
  class: [Apprentice],
  sheet: Sheet,
  row: Int,
  other_sheet: Sheet,
  other: Int,
) -> Bool {
  is_same_person(class, sheet.cell(row, "apprentice"), other_sheet.cell(other, "apprentice"))
    and has_name(sheet, row, "kind", other_sheet.cell(other, "kind"))
    and Date.read(sheet.cell(row, "date")) == Date.read(other_sheet.cell(other, "date"))
    and hours.parse(sheet.cell(row, "hours")) == hours.parse(other_sheet.cell(other, "hours"))
}

// Two rows are for the same shift, even if only one of them is signed.
pub spec fn is_same_shift(
  class: [Apprentice],
  sheet: Sheet,
  row: Int,
  other_sheet: Sheet,
  other: Int,
) -> Bool {
  is_same_work(class, sheet, row, other_sheet, other)
    and has_name(sheet, row, "employer", other_sheet.cell(other, "employer"))
}

pub spec fn has_no_repeats(class: [Apprentice], sheet: Sheet) -> Bool {
  every row in 0..sheet.row_count() {
    every earlier in 0..row { not is_same_shift(class, sheet, earlier, sheet, row) }
  }
}

pub spec fn share_no_shift(class: [Apprentice], sheet: Sheet, other_sheet: Sheet) -> Bool {
  every row in 0..sheet.row_count() {
    every other in 0..other_sheet.row_count() {
      not is_same_shift(class, sheet, row, other_sheet, other)
    }
  }
}

pub spec fn is_signed_on(sheet: Sheet, row: Int) -> Bool {
  sheet.cell(row, "signed").lower_ascii() == "yes"
}

pub spec fn has_no_signed_repeats(class: [Apprentice], sheet: Sheet) -> Bool {
  every row in 0..sheet.row_count() {
    every earlier in 0..row {
      not (is_signed_on(sheet, earlier)
        and is_signed_on(sheet, row)
        and is_same_work(class, sheet, earlier, sheet, row))
    }
  }
}

pub spec fn are_within(limit: Size?, apprentices: [Apprentice]) -> Bool {
  every person in apprentices {
    every record in person.records {
      if limit is some(most) { record.work.hours <= most }
    }
  }
}

// The placement has its own row's employer, kind, dates and hours.
pub spec fn is_as_booked(program: Program, sheet: Sheet, placement: Placement) -> Bool {
  0 <= placement.row < sheet.row_count()
    and has_name(sheet, placement.row, "employer", placement.employer)
    and placement.kind < program.kinds.size
    and has_name(sheet, placement.row, "kind", program.kinds[placement.kind].name)
    and Date.read(sheet.cell(placement.row, "from")) == placement.from
    and Date.read(sheet.cell(placement.row, "to")) == placement.to
    and hours.parse(sheet.cell(placement.row, "hours")) == placement.hours
}

// Each of these is from a row with one of her names on it, and none begins before her start.
pub spec fn are_hers(
  program: Program,
  sheet: Sheet,
  person: Apprentice,
  placements: [Placement],
) -> Bool {
  every placement in placements {
    is_as_booked(program, sheet, placement)
      and is_named_on(sheet, placement.row, person)
      and placement.from >= person.start
  }
}

// How many placements a row has become, in the whole class.
pub spec fn placements_from(placed: [List<Placement>], row: Int) -> Int {
  placed.sum(own => own.count(placement => placement.row == row))
}

// No two rows of one kind share a day.
pub spec fn have_no_overlap(placements: [Placement]) -> Bool {
  every one in placements {
    every other in placements {
      one.row == other.row
        or one.kind != other.kind
        or time.epoch_day(one.to) < time.epoch_day(other.from)
        or time.epoch_day(other.to) < time.epoch_day(one.from)
    }
  }
}

// No row with hours has a day in a row that has none.
pub spec fn keep_time_off_free(placements: [Placement]) -> Bool {
  every leave in placements {
    every work in placements {
      if leave.hours == 0 and work.hours > 0 {
        time.epoch_day(work.to) < time.epoch_day(leave.from)
          or time.epoch_day(leave.to) < time.epoch_day(work.from)
      }
    }
  }
}

pub spec fn is_by_first_day(placements: [Placement]) -> Bool {
  every at in 1..placements.size {
    (placements[at - 1].from, placements[at - 1].line) <= (placements[at].from, placements[at].line)
  }
}
