// The terms that describe a reading that's under way.
part of load

// These are the positions of just these names.
spec fn are_positions(known: Names<Size>, names: [Text]) -> Bool {
  known.by_key.size == names.size
    and (every key, at in known.by_key { at < names.size and spelling.key(names[at]) == key })
    and every at, name in names { known.by_key.get(spelling.key(name)) == at }
}

spec fn are_found(known: Names<Size>, names: [Str], found: [Size]) -> Bool {
  (every name in names {
    spelling.is_blank(name)
      or (known.by_key.get(spelling.key(unicode.trim(name))) is some(at) and found.has(at))
  })
    and every at in found {
      any name in names {
        not spelling.is_blank(name) and known.by_key.get(spelling.key(unicode.trim(name))) == at
      }
    }
}

spec fn differ_only_in_records(apprentices: [Apprentice], before: [Apprentice]) -> Bool {
  apprentices.size == before.size and every at, person in apprentices {
    person == Apprentice { ..before[at], records: person.records }
  }
}

spec fn identity_of(lookup: Lookup, sheet: Sheet, row: Int) -> Identity? {
  date = Date.read(sheet.cell(row, "date")) else return none
  kind = lookup.kinds.by_key.get(spelling.key(sheet.cell(row, "kind"))) else return none
  written = hours.parse(sheet.cell(row, "hours")) else return none
  key = spelling.key(sheet.cell(row, "apprentice"))
  Identity {
    worker: if lookup.directory.names.by_key.get(key) is some(it) {
      :enrolled(it.apprentice)
    } else {
      :former(key)
    },
    date,
    employer: spelling.key(sheet.cell(row, "employer")),
    kind,
    hours: written,
  }
}

spec fn RecordReader.has_seen(self, sheet: Sheet, row: Int) -> Bool {
  identity_of(@lookup, sheet, row) is some(identity) and @seen.has(identity)
}

// This is the earlier reader, which has forgotten nothing.
spec fn RecordReader.continues(self, earlier: RecordReader) -> Bool {
  identical(@lookup, earlier.lookup) and every identity, _ in earlier.seen { @seen.has(identity) }
}

// Since `start`, it has read the first `count` rows, and each was new to it.
spec fn RecordReader.has_read(self, start: RecordReader, sheet: Sheet, count: Int) -> Bool {
  @continues(start) and every row in 0..count {
    @has_seen(sheet, row) and not start.has_seen(sheet, row) and every earlier in 0..row {
      identity_of(@lookup, sheet, earlier) != identity_of(@lookup, sheet, row)
    }
  }
}

spec fn signed_work_of(lookup: Lookup, sheet: Sheet, row: Int) -> SignedWork? {
  identity = identity_of(lookup, sheet, row) else return none
  :enrolled(apprentice) = identity.worker else return none
  SignedWork { apprentice, date: identity.date, kind: identity.kind, hours: identity.hours }
}

// It has each signed row among the first `count`, and none of those repeats another.
spec fn SignedLines.has_read(self, lookup: Lookup, sheet: Sheet, count: Int) -> Bool {
  every row in 0..count {
    if reading.is_signed_on(sheet, row) {
      signed_work_of(lookup, sheet, row) is some(work)
        and @lines.has(work)
        and every earlier in 0..row {
          not (reading.is_signed_on(sheet, earlier)
            and signed_work_of(lookup, sheet, earlier) == work)
        }
    }
  }
}

// If a signed row's work wasn't there before, it repeats no earlier row, since theirs all was.
proof fn one_more_row(
  before: SignedLines,
  after: SignedLines,
  lookup: Lookup,
  sheet: Sheet,
  row: Int,
) {
  require row >= 0, before.has_read(lookup, sheet, row)
  require every work, _ in before.lines { after.lines.has(work) }
  require if reading.is_signed_on(sheet, row) {
    signed_work_of(lookup, sheet, row) is some(work)
      and after.lines.has(work)
      and not before.lines.has(work)
  }

  claim after.has_read(lookup, sheet, row + 1)
}
