// Turns the coordinator's sheets into a program and its apprentices. A name that isn't known is
// refused, since skipping a misspelled one would show someone as short when she isn't.
part load/names, load/program, load/roster, load/records, load/placements
part proofs/loading, proofs/naming

import time { Date }
import unicode
import ./allocation { Work }
import ./apprentice { Apprentice, Placement, Record }
import ./booked_days { BookedDays }
import ./hours { Hours }
import ./program { Kind, Program, Requirement }
import ./reading
import ./sheet { Row, Sheet }
import ./spelling

pub data Sheets {
  requirements: Sheet,
  kinds: Sheet,
  roster: Sheet,
  records: Sheet,
  past: Sheet?,
  placements: Sheet? = none,
}

pub data Contents { program: Program, apprentices: List<Apprentice>, past: List<Record> }

pub fn read_all(sheets: Sheets, today: Date, row_limit: Hours? = none) -> Contents {
  claim if succeeds {
    reading.is_program(sheets.requirements, sheets.kinds, result.program)
  }

  // A kind that was there twice could have its records put under the wrong cap and headings.
  claim if succeeds { reading.has_distinct_names(result.program) }

  claim if succeeds { reading.is_roster(sheets.roster, result.apprentices) }

  // Each row becomes exactly one record, of the right apprentice, and there are no other records.
  claim if succeeds {
    reading.are_their_own(result.program, sheets.records, result.apprentices)
      and every row in 0..sheets.records.row_count() {
        reading.records_from(result.apprentices, row) == 1
      }
  }

  claim if succeeds {
    if sheets.past is some(past) {
      reading.are_all_rows(result.program, past, result.past)
    } else {
      result.past.is_empty()
    }
  }

  // Nobody's work is left in the other file, where it wouldn't be credited.
  claim if succeeds and sheets.past is some(past) {
    reading.names_none_of(past, result.apprentices)
  }

  // No shift gets in twice, from one file or from both, under one of her names or under two.
  claim if succeeds { reading.has_no_repeats(result.apprentices, sheets.records) }
  claim if succeeds and sheets.past is some(past) {
    reading.has_no_repeats(result.apprentices, past)
      and reading.share_no_shift(result.apprentices, sheets.records, past)
  }

  // A signed shift can't get in again under another spelling of its employer.
  claim if succeeds {
    reading.has_no_signed_repeats(result.apprentices, sheets.records)
  }

  claim if succeeds { reading.are_within(row_limit, result.apprentices) }

  // The allocation credits the earlier records first, so those have to be the oldest.
  claim if succeeds {
    every person in result.apprentices { reading.is_by_date(person.records) }
  }

  // Each row of placements becomes exactly one placement, of the right apprentice.
  claim if succeeds {
    if sheets.placements is some(bookings) {
      (every person in result.apprentices {
        reading.are_hers(result.program, bookings, person, person.placements)
      })
        and every row in 0..bookings.row_count() {
          reading.placements_from(result.apprentices.map(person => person.placements), row) == 1
        }
    } else {
      every person in result.apprentices { person.placements.is_empty() }
    }
  }

  claim if succeeds {
    every person in result.apprentices {
      reading.have_no_overlap(person.placements) and reading.is_by_first_day(person.placements)
    }
  }

  // Nobody is forecast by work that's booked while she's away.
  claim if succeeds {
    every person in result.apprentices { reading.keep_time_off_free(person.placements) }
  }

  (program, kinds) = read_program(sheets.requirements, sheets.kinds)
  (enrolled, directory) = read_roster(sheets.roster)
  lookup = Lookup { program, kinds, directory }
  var apprentices = enrolled, employers = Employers {}, reader = RecordReader { lookup, today }
  spec before_current = reader
  reader.read_current(sheets.records, edit employers, edit apprentices, row_limit)
  spec before_past = reader
  past: List<Record> = if sheets.past is some(records) {
    reader.read_past(records, edit employers)
  } else {
    []
  }

  if sheets.placements is some(bookings) {
    place(edit apprentices, read_placements(bookings, lookup, edit employers, apprentices))
  }

  proof no_shift_is_repeated(before_current, before_past, apprentices, sheets.records)
  proof past_is_apart(before_past, reader, apprentices, sheets)
  Contents { program, apprentices, past }
}
