// Turns the coordinator's sheets into a program and its apprentices. A name that isn't known is
// refused, since skipping a misspelled one would show someone as short when she isn't.
part load_roster, load_placements, proofs/loading, proofs/naming

import time { Date }
import unicode
import ./allocation { Work }
import ./apprentice { Apprentice, Placement, Record }
import ./booked_days { BookedDays, Booking }
import ./hours { Hours }
import ./program { Kind, Program, Requirement }
import ./reading
import ./sheet { Row, Sheet }
import ./spelling

pub data Sheets {
  requirements: Sheet,
  kinds: Sheet,
  roster: Sheet,
  records: Sheet,
  past: Sheet?,
  placements: Sheet? = none,
}

pub data Contents { program: Program, apprentices: List<Apprentice>, past: List<Record> }

pub fn read_all(sheets: Sheets, today: Date, row_limit: Hours? = none) -> Contents {
  claim if succeeds {
    reading.is_program(sheets.requirements, sheets.kinds, result.program)
  }

  // A kind that was there twice could have its records put under the wrong cap and headings.
  claim if succeeds { reading.has_distinct_names(result.program) }

  claim if succeeds { reading.is_roster(sheets.roster, result.apprentices) }

  // Each row becomes exactly one record, of the right apprentice, and there are no other records.
  claim if succeeds {
    reading.are_their_own(result.program, sheets.records, result.apprentices)
      and every row in 0..sheets.records.row_count() {
        reading.records_from(result.apprentices, row) == 1
      }
  }

  claim if succeeds {
    if sheets.past is some(past) {
      reading.are_all_rows(result.program, past, result.past)
    } else {
      result.past.is_empty()
    }
  }

  // Nobody's work is left in the other file, where it wouldn't be credited.
  claim if succeeds and sheets.past is some(past) {
    reading.names_none_of(past, result.apprentices)
  }

  // No shift gets in twice, from one file or from both, under one of her names or under two.
  claim if succeeds { reading.has_no_repeats(result.apprentices, sheets.records) }
  claim if succeeds and sheets.past is some(past) {
    reading.has_no_repeats(result.apprentices, past)
      and reading.share_no_shift(result.apprentices, sheets.records, past)
  }

  // A signed shift can't get in again under another spelling of its employer.
  claim if succeeds {
    reading.has_no_signed_repeats(result.apprentices, sheets.records)
  }

  claim if succeeds { reading.are_within(row_limit, result.apprentices) }

  // The allocation credits the earlier records first, so those have to be the oldest.
  claim if succeeds {
    every person in result.apprentices { reading.is_by_date(person.records) }
  }

  // Each row of placements becomes exactly one placement, of the right apprentice.
  claim if succeeds {
    if sheets.placements is some(bookings) {
      (every person in result.apprentices {
        reading.are_hers(result.program, bookings, person, person.placements)
      })
        and every row in 0..bookings.row_count() {
          reading.placements_from(result.apprentices.map(person => person.placements), row) == 1
        }
    } else {
      every person in result.apprentices { person.placements.is_empty() }
    }
  }

  claim if succeeds {
    every person in result.apprentices {
      reading.have_no_overlap(person.placements) and reading.is_by_first_day(person.placements)
    }
  }

  // Nobody is forecast by work that's booked while she's away.
  claim if succeeds {
    every person in result.apprentices { reading.keep_time_off_free(person.placements) }
  }

  program = read_program(sheets.requirements, sheets.kinds)
  (enrolled, directory) = read_roster(sheets.roster)
  var apprentices = enrolled, reader = RecordReader.new(program, directory, today)
  spec before_class = reader
  reader.read_class(sheets.records, edit apprentices, row_limit)
  spec before_past = reader
  past: List<Record> = if sheets.past is some(records) { reader.read_past(records) } else { [] }
  if sheets.placements is some(bookings) {
    place(edit apprentices, reader.read_placements(bookings, apprentices))
  }

  proof no_shift_is_repeated(before_class, before_past, apprentices, sheets.records)
  proof past_is_apart(before_past, reader, apprentices, sheets)
  Contents { program, apprentices, past }
}

// The positions of the names in one list, by their keys.
type Names { noun: Text, positions: Map<Text, Size> = Map() }

fn Names.add(edit self, row: Row, name: Str) {
  key = spelling.key(name)
  if @positions.has(key) { fail row.mistake("the {@noun} \"{name}\" is listed twice") }
  @positions[key] = @positions.size
}

fn Names.find(self, row: Row, name: Str) -> Size {
  @positions.get(spelling.key(name)) else fail row.mistake("there's no {@noun} called \"{name}\"")
}

// Blanks and repeats are left out.
fn Names.find_all(self, row: Row, names: [Str]) -> List<Size> {
  claim if succeeds { @are_found(names, result) }

  var found = List<Size>()
  for done, name in names {
    invariant @are_found(names[..done], found)

    if not spelling.is_blank(name) { found.push_unique(@find(row, unicode.trim(name))) }
  }

  found
}

fn read_program(requirement_sheet: Sheet, kind_sheet: Sheet) -> Program {
  claim if succeeds { reading.is_program(requirement_sheet, kind_sheet, result) }
  claim if succeeds { reading.has_distinct_names(result) }

  var requirements = List<Requirement>(), requirement_names = Names { noun: "requirement" }
  var row = requirement_sheet.open(["requirement", "hours"])
  while row.next() {
    invariant row.sheet == requirement_sheet and requirements.size == row.at + 1
    invariant every at, known in requirements {
      reading.is_requirement_on(requirement_sheet, at, known)
    }

    invariant requirement_names.are_of(requirements.map(known => known.name))

    name = row.name("requirement")
    if name.has(';') {
      fail row.mistake(
        "\"{name}\" has a \";\", which separates requirements in kinds.csv. Name it without one"
      )
    }

    requirement_names.add(row, name)
    requirements.push(Requirement { name, hours: row.hours("hours") })
  }

  // Everyone would be complete.
  if requirements.is_empty() {
    fail requirement_sheet.mistake(1, "there are no requirements")
  }

  var kinds = List<Kind>(), kind_names = Names { noun: "kind of work" }
  row = kind_sheet.open(["kind", "counts toward", "cap"])
  while row.next() {
    invariant row.sheet == kind_sheet and kinds.size == row.at + 1
    invariant every at, known in kinds { reading.is_kind_on(kind_sheet, at, requirements, known) }
    invariant kind_names.are_of(kinds.map(known => known.name))

    name = row.name("kind")
    kind_names.add(row, name)
    headings = row.text("counts toward").split(';').list()
    var kind = Kind { name, counts_toward: requirement_names.find_all(row, headings) }
    if not row.text("cap").is_empty() { kind.cap = row.hours("cap") }
    kinds.push(kind)
  }

  Program { requirements, kinds }
}

// Reads sheets of work records, and remembers what it has seen in all of them.
type RecordReader {
  program: Program,
  today: Date,
  kinds: Names,
  directory: Directory,
  // How each employer was first spelled, by its key.
  employers: Map<Text, Text> = Map(),
  // Where each record was first seen.
  seen: Map<Identity, (Text, Size)> = Map(),
}
  claim every key, at in @kinds.positions {
    at < @program.kinds.size and spelling.key(@program.kinds[at].name) == key
  }
  claim every key, employer in @employers { spelling.key(employer) == key }

// Two rows that agree on all of this are one record, even if only one of them is signed.
data Identity { worker: Worker, date: Date, employer: Text, kind: Size, hours: Size }

// The files can't tell which employers are one, so a class can't have two signed rows that agree on
// all of this.
data SignedWork { apprentice: Size, date: Date, kind: Size, hours: Size }

fn SignedWork.of(apprentice: Size, record: Record) -> SignedWork {
  SignedWork { apprentice, date: record.date, kind: record.work.kind, hours: record.work.hours }
}

// The line on which each was found.
type SignedLines { lines: Map<SignedWork, Size> = Map() }

fn SignedLines.add(edit self, row: Row, apprentice: Size, record: Record) {
  if not record.work.is_signed { return }
  work = SignedWork.of(apprentice, record)
  if @lines.get(work) is some(line) {
    fail row.mistake(
      "this repeats line {line} of {row.sheet.name}, apart from the employer. Remove one, or if they're separate shifts, add them into one row"
    )
  }

  @lines[work] = row.line()
}

const record_columns: [Str] = ["apprentice", "date", "employer", "kind", "hours", "signed"]

fn RecordReader.new(program: Program, take directory: Directory, today: Date) -> RecordReader {
  claim result.program == program and identical(result.directory, old directory)

  var kinds = Names { noun: "kind of work" }
  for at, kind in program.kinds { kinds.positions[spelling.key(kind.name)] = at }
  RecordReader { program, today, kinds, directory }
}

// Gives each apprentice her records.
fn RecordReader.read_class(
  edit self,
  records: Sheet,
  edit apprentices: List<Apprentice>,
  row_limit: Hours?,
) {
  proved require @directory.is_of(apprentices)
  proved require every person in apprentices { person.records.size == 0 }
  claim if succeeds { @has_read(old self, records, records.row_count()) }
  claim if succeeds { differ_only_in_records(apprentices, old apprentices) }
  claim if succeeds { @directory.is_of(apprentices) }
  claim if succeeds { reading.are_their_own(@program, records, apprentices) }
  claim if succeeds { reading.has_no_signed_repeats(apprentices, records) }
  claim if succeeds { reading.are_within(row_limit, apprentices) }
  claim if succeeds {
    every at in 0..records.row_count() { reading.records_from(apprentices, at) == 1 }
  }

  claim if succeeds {
    every person in apprentices { reading.is_by_date(person.records) }
  }

  var signed = SignedLines {}, row = records.open(record_columns)
  while row.next() {
    invariant row.sheet == records and @has_read(old self, records, row.at + 1)
    invariant differ_only_in_records(apprentices, old apprentices)
    invariant reading.are_their_own(@program, records, apprentices)
    invariant every at in 0..records.row_count() {
      reading.records_from(apprentices, at) == Int(at <= row.at)
    }

    invariant signed.has_read(@directory, @kinds, records, row.at + 1)
    invariant reading.are_within(row_limit, apprentices)

    Listing { apprentice: owner, other_name } = @directory.find(row, row.name("apprentice"))
    record = Record { ..@read_record(row), other_name }
    if row_limit is some(limit) { check_row_limit(row, record.work.hours, limit) }

    spec before = signed
    prove signed_work_of(@directory, @kinds, records, row.at) == SignedWork.of(owner, record)
    signed.add(row, owner, record)
    proof one_more_row(before, signed, @directory, @kinds, records, row.at)

    apprentices[owner].records.push(record)
  }

  for edit person in apprentices { person.records.sort_by(record => record.date) }

  prove differ_only_in_records(apprentices, old apprentices)
  proof no_signed_work_is_repeated(signed, @directory, @kinds, apprentices, records)
}

fn check_row_limit(row: Row, amount: Size, limit: Hours) {
  if amount > limit {
    fail row.mistake(
      "the row has {hours.show(amount)} hours, but the limit is {hours.show(limit)}. Correct its hours, or raise --row-limit"
    )
  }
}

// Reads the records of earlier classes, whose apprentices aren't on the roster.
fn RecordReader.read_past(edit self, records: Sheet) -> List<Record> {
  claim if succeeds { @has_read(old self, records, records.row_count()) }
  claim if succeeds { reading.are_all_rows(@program, records, result) }
  claim if succeeds { @directory.lists_none_of(records, records.row_count()) }

  var past = List<Record>()
  var row = records.open(record_columns)
  while row.next() {
    invariant row.sheet == records
      and @has_read(old self, records, row.at + 1)
      and past.size == row.at + 1

    invariant @directory.lists_none_of(records, row.at + 1)

    past.push(@read_record(row))
    name = row.name("apprentice")
    if @directory.worker(name) is :enrolled(_) {
      fail row.mistake(
        "\"{name}\" is in apprentices.csv. If it's the same person, move this row to records.csv. Otherwise, change the name"
      )
    }
  }

  past
}

fn RecordReader.read_record(edit self, row: Row) -> Record {
  proved require row.is_found()
  claim if succeeds {
    @continues(old self)
      and @has_seen(row.sheet, row.at)
      and not (old self).has_seen(row.sheet, row.at)
  }

  claim if succeeds {
    result.row == row.at and reading.is_as_written(@program, row.sheet, result)
  }

  date = row.date("date")
  if date > @today {
    fail row.mistake("the work is dated {date}, but today is {@today}")
  }

  spelled = row.name("employer")
  employer_key = spelling.key(spelled)
  employer = @employers.get_or_insert(employer_key, spelled)
  work = Work {
    kind: @kinds.find(row, row.name("kind")),
    hours: row.hours("hours"),
    is_signed: row.is_yes("signed"),
  }

  identity = Identity {
    worker: @directory.worker(row.name("apprentice")),
    date,
    employer: employer_key,
    kind: work.kind,
    hours: work.hours,
  }

  if @seen.get(identity) is some((file, line)) {
    fail row.mistake(
      "this repeats line {line} of {file}. Remove one, or if they're separate shifts, add them into one row"
    )
  }

  @seen[identity] = (row.sheet.name, row.line())
  Record { line: row.line(), date, employer, work, row: proof_only(row.at) }
}
