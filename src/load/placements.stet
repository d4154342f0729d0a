// Reads the coordinator's bookings.
part of load

// Returns each apprentice's placements. This comes after every record has been read, so that a
// placement can't change how an employer is spelled in a list of employers.
fn read_placements(
  bookings: Sheet,
  lookup: Lookup,
  edit employers: Employers,
  apprentices: [Apprentice],
) -> List<List<Placement>> {
  proved require lookup.directory.is_of(apprentices)
  claim if succeeds {
    result.size == apprentices.size and every at, own in result {
      reading.are_hers(lookup.program, bookings, apprentices[at], own)
    }
  }

  claim if succeeds {
    every row in 0..bookings.row_count() { reading.placements_from(result, row) == 1 }
  }

  claim if succeeds {
    every own in result {
      reading.have_no_overlap(own)
        and reading.keep_time_off_free(own)
        and reading.is_by_first_day(own)
    }
  }

  var booked = List.filled_by(apprentices.size, _ => BookedDays.new())
  var row = bookings.open(["apprentice", "employer", "kind", "from", "to", "hours"])
  while row.next() {
    invariant row.sheet == bookings and booked.size == apprentices.size
    invariant every at, own in booked {
      reading.are_hers(lookup.program, bookings, apprentices[at], own.placements)
    }

    invariant every at in 0..bookings.row_count() {
      reading.placements_from(booked.map(own => own.placements), at) == Int(at <= row.at)
    }

    owner = lookup.directory.names.find(row, row.name("apprentice")).apprentice
    placement = read_placement(row, lookup, edit employers)
    start = apprentices[owner].start
    if placement.from < start {
      fail row.mistake("the placement begins on {placement.from}, before the start on {start}")
    }

    is_time_off = placement.is_time_off()
    if booked[owner].add(placement) is some(earlier) {
      fail row.mistake(clash_message(earlier, is_time_off))
    }
  }

  var placed = placements_of(booked)
  for edit own in placed { own.sort_by(placement => (placement.from, placement.line)) }

  placed
}

fn read_placement(row: Row, lookup: Lookup, edit employers: Employers) -> Placement {
  proved require row.is_found()
  claim if succeeds {
    result.row == row.at and reading.is_as_booked(lookup.program, row.sheet, result)
  }

  employer = employers.find_or_add(row.name("employer"))
  kind = lookup.kinds.find(row, row.name("kind"))
  (from, to) = (row.date("from"), row.date("to"))
  if to < from { fail row.mistake("the placement ends before it begins") }
  Placement {
    line: row.line(),
    employer: employer.name,
    kind,
    from,
    to,
    hours: row.hours("hours"),
    row: proof_only(row.at),
  }
}

fn clash_message(earlier: Placement, is_later_time_off: Bool) -> Text {
  if earlier.is_time_off() == is_later_time_off {
    "this shares a day with line {earlier.line}, which has the same apprentice and kind. Remove one, or change its dates"
  } else {
    "this shares a day with line {earlier.line}, and one of them is time off. The work has to be moved, or split around the time off"
  }
}

fn placements_of(take booked: List<BookedDays>) -> List<List<Placement>> {
  claim result == (old booked).map(own => own.placements)
  claim every own in result {
    reading.have_no_overlap(own) and reading.keep_time_off_free(own)
  }

  var placed = List<List<Placement>>()
  for own in take booked { placed.push(own.into_placements()) }

  placed
}

fn place(edit apprentices: List<Apprentice>, take placed: List<List<Placement>>) {
  proved require placed.size == apprentices.size
  claim apprentices.size == (old apprentices).size and every at, person in apprentices {
    person == Apprentice { ..(old apprentices)[at], placements: (old placed)[at] }
  }

  for at, own in take placed { apprentices[at].placements = own }
}
