// Reads the work records of this class and of earlier ones.
part of load

// Reads sheets of work records, and remembers what it has seen in all of them.
type RecordReader {
  lookup: read Lookup,
  today: Date,
  // The file and the line at which each record was first seen.
  seen: Map<Identity, (Text, Size)> = Map(),
}

// Two rows that agree on all of this are one record, even if only one of them is signed.
data Identity { worker: Worker, date: Date, employer: Text, kind: Size, hours: Size }

// The files can't tell which employers are one, so a class can't have two signed rows that agree on
// all of this.
data SignedWork { apprentice: Size, date: Date, kind: Size, hours: Size }

fn SignedWork.of(apprentice: Size, record: Record) -> SignedWork {
  SignedWork { apprentice, date: record.date, kind: record.work.kind, hours: record.work.hours }
}

// The line on which each was found.
type SignedLines { lines: Map<SignedWork, Size> = Map() }

fn SignedLines.add(edit self, row: Row, apprentice: Size, record: Record) {
  if not record.work.is_signed { return }
  work = SignedWork.of(apprentice, record)
  if @lines.get(work) is some(line) {
    fail row.mistake(
      "this repeats line {line} of {row.sheet.name}, apart from the employer. Remove one, or if they're separate shifts, add them into one row"
    )
  }

  @lines[work] = row.line()
}

const record_columns: [Str] = ["apprentice", "date", "employer", "kind", "hours", "signed"]

// Reads the records of this class, and gives each apprentice her own.
fn RecordReader.read_current(
  edit self,
  records: Sheet,
  edit employers: Employers,
  edit apprentices: List<Apprentice>,
  row_limit: Hours?,
) {
  proved require @lookup.directory.is_of(apprentices)
  proved require every person in apprentices { person.records.size == 0 }
  claim if succeeds { @has_read(old self, records, records.row_count()) }
  claim if succeeds { differ_only_in_records(apprentices, old apprentices) }
  claim if succeeds { @lookup.directory.is_of(apprentices) }
  claim if succeeds { reading.are_their_own(@lookup.program, records, apprentices) }
  claim if succeeds { reading.has_no_signed_repeats(apprentices, records) }
  claim if succeeds { reading.are_within(row_limit, apprentices) }
  claim if succeeds {
    every at in 0..records.row_count() { reading.records_from(apprentices, at) == 1 }
  }

  claim if succeeds {
    every person in apprentices { reading.is_by_date(person.records) }
  }

  var signed = SignedLines {}, row = records.open(record_columns)
  while row.next() {
    invariant row.sheet == records and @has_read(old self, records, row.at + 1)
    invariant reading.are_their_own(@lookup.program, records, apprentices)
    invariant every at in 0..records.row_count() {
      reading.records_from(apprentices, at) == Int(at <= row.at)
    }

    invariant signed.has_read(@lookup, records, row.at + 1)
    invariant reading.are_within(row_limit, apprentices)

    Listing { apprentice: owner, other_name } =
      @lookup.directory.names.find(row, row.name("apprentice"))
    record = Record { ..@read_record(row, edit employers), other_name }
    if row_limit is some(limit) { check_row_limit(row, record.work.hours, limit) }

    spec before = signed
    prove signed_work_of(@lookup, records, row.at) == SignedWork.of(owner, record)
    signed.add(row, owner, record)

    // The row wasn't refused, so it repeats no earlier signed row.
    proof one_more_row(before, signed, @lookup, records, row.at)

    apprentices[owner].records.push(record)
  }

  for edit person in apprentices { person.records.sort_by(record => record.date) }

  proof no_signed_work_is_repeated(signed, @lookup, apprentices, records)
}

fn check_row_limit(row: Row, amount: Size, limit: Hours) {
  if amount > limit {
    fail row.mistake(
      "the row has {hours.show(amount)} hours, but the limit is {hours.show(limit)}. Correct its hours, or raise --row-limit"
    )
  }
}

// Reads the records of earlier classes, whose apprentices aren't on the roster.
fn RecordReader.read_past(edit self, records: Sheet, edit employers: Employers) -> List<Record> {
  claim if succeeds { @has_read(old self, records, records.row_count()) }
  claim if succeeds { reading.are_all_rows(@lookup.program, records, result) }
  claim if succeeds {
    @lookup.directory.lists_none_of(records, records.row_count())
  }

  var past = List<Record>()
  var row = records.open(record_columns)
  while row.next() {
    invariant row.sheet == records
      and @has_read(old self, records, row.at + 1)
      and past.size == row.at + 1

    invariant @lookup.directory.lists_none_of(records, row.at + 1)

    past.push(@read_record(row, edit employers))
    name = row.name("apprentice")
    if @lookup.directory.worker(name) is :enrolled(_) {
      fail row.mistake(
        "\"{name}\" is in apprentices.csv. If it's the same person, move this row to records.csv. Otherwise, change the name"
      )
    }
  }

  past
}

fn RecordReader.read_record(edit self, row: Row, edit employers: Employers) -> Record {
  proved require row.is_found()
  claim if succeeds {
    @continues(old self)
      and @has_seen(row.sheet, row.at)
      and not (old self).has_seen(row.sheet, row.at)
  }

  claim if succeeds {
    result.row == row.at and reading.is_as_written(@lookup.program, row.sheet, result)
  }

  date = row.date("date")
  if date > @today {
    fail row.mistake("the work is dated {date}, but today is {@today}")
  }

  employer = employers.find_or_add(row.name("employer"))
  work = Work {
    kind: @lookup.kinds.find(row, row.name("kind")),
    hours: row.hours("hours"),
    is_signed: row.is_yes("signed"),
  }

  identity = Identity {
    worker: @lookup.directory.worker(row.name("apprentice")),
    date,
    employer: employer.key,
    kind: work.kind,
    hours: work.hours,
  }

  if @seen.get(identity) is some((file, line)) {
    fail row.mistake(
      "this repeats line {line} of {file}. Remove one, or if they're separate shifts, add them into one row"
    )
  }

  @seen[identity] = (row.sheet.name, row.line())
  Record { line: row.line(), date, employer: employer.name, work, row: proof_only(row.at) }
}
