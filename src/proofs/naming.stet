// Why looking a name up in the directory finds just the apprentice who goes by it.
part of load

spec fn Directory.is_of(self, class: [Apprentice]) -> Bool {
  @lists_only(class)
    and every at, person in class { @lists_all(at, person.name, person.other_names) }
}

// Each listing leads to the name that it's listed under.
spec fn Directory.lists_only(self, class: [Apprentice]) -> Bool {
  every key, listing in @names.by_key {
    listing.apprentice < class.size
      and is_her_key(class[listing.apprentice], listing.other_name, key)
  }
}

spec fn is_her_key(person: Apprentice, other_name: Size?, key: Str) -> Bool {
  if other_name is some(at) {
    at < person.other_names.size and spelling.key(person.other_names[at]) == key
  } else {
    spelling.key(person.name) == key
  }
}

spec fn Directory.lists(self, apprentice: Int, name: Str) -> Bool {
  @names.by_key.get(spelling.key(name)) is some(listing) and listing.apprentice == apprentice
}

spec fn Directory.lists_all(self, apprentice: Int, own_name: Str, others: [Text]) -> Bool {
  @lists(apprentice, own_name) and every name in others { @lists(apprentice, name) }
}

// None of the first `count` rows names anyone on the roster.
spec fn Directory.lists_none_of(self, sheet: Sheet, count: Int) -> Bool {
  every row in 0..count {
    not @names.by_key.has(spelling.key(sheet.cell(row, "apprentice")))
  }
}

proof fn listed_if_hers(directory: Directory, class: [Apprentice]) {
  require directory.is_of(class)
  claim every at, person in class {
    every name: Text {
      if reading.goes_by(person, name) { directory.lists(at, name) }
    }
  }
}

proof fn no_name_is_shared(directory: Directory, class: [Apprentice]) {
  require directory.is_of(class)
  claim reading.share_no_name(class)
}

// Rows that are for the same shift have the same identity.
proof fn one_shift_has_one_identity(
  lookup: Lookup,
  class: [Apprentice],
  sheet: Sheet,
  row: Int,
  other: Int,
) {
  require lookup.directory.is_of(class), reading.is_same_shift(class, sheet, row, sheet, other)
  claim identity_of(lookup, sheet, row) == identity_of(lookup, sheet, other)
}

proof fn no_shift_is_repeated(
  start: RecordReader,
  reader: RecordReader,
  class: [Apprentice],
  sheet: Sheet,
) {
  require reader.lookup.directory.is_of(class), reader.has_read(start, sheet, sheet.row_count())
  claim reading.has_no_repeats(class, sheet)

  prove every row in 0..sheet.row_count() {
    every earlier in 0..row { not reading.is_same_shift(class, sheet, earlier, sheet, row) }
  } by {
    one_shift_has_one_identity(reader.lookup, class, sheet, earlier, row)
  }
}

proof fn no_shift_is_shared(reader: RecordReader, class: [Apprentice], sheet: Sheet, later: Sheet) {
  require reader.lookup.directory.is_of(class)
  require every row in 0..sheet.row_count() { reader.has_seen(sheet, row) }
  require every row in 0..later.row_count() { not reader.has_seen(later, row) }
  claim reading.share_no_shift(class, sheet, later)

  listed_if_hers(reader.lookup.directory, class)
}

proof fn no_signed_work_is_repeated(
  signed: SignedLines,
  lookup: Lookup,
  class: [Apprentice],
  sheet: Sheet,
) {
  require lookup.directory.is_of(class), signed.has_read(lookup, sheet, sheet.row_count())
  claim reading.has_no_signed_repeats(class, sheet)

  listed_if_hers(lookup.directory, class)
}

// `start` has read the class's records, and `reader` has gone on to read any past ones.
proof fn past_is_apart(
  start: RecordReader,
  reader: RecordReader,
  class: [Apprentice],
  sheets: Sheets,
) {
  require start.lookup.directory.is_of(class)
  require every row in 0..sheets.records.row_count() { start.has_seen(sheets.records, row) }
  require if sheets.past is some(past) {
    reader.has_read(start, past, past.row_count())
      and reader.lookup.directory.lists_none_of(past, past.row_count())
  }

  claim if sheets.past is some(past) {
    reading.names_none_of(past, class)
      and reading.has_no_repeats(class, past)
      and reading.share_no_shift(class, sheets.records, past)
  }

  if sheets.past is some(past) {
    // Each past row was new to the reader, so it repeats no row of either file.
    no_shift_is_repeated(start, reader, class, past)
    no_shift_is_shared(start, class, sheets.records, past)
  }
}
