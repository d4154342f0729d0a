// Reads the coordinator's bookings.
part of load

// Returns each apprentice's placements. This comes after every record has been read, so that a
// placement can't change how an employer is spelled in a list of employers.
fn RecordReader.read_placements(
  self,
  bookings: Sheet,
  apprentices: [Apprentice],
) -> List<List<Placement>> {
  var names = Names { noun: "apprentice" }
  for at, person in apprentices { names.positions[spelling.key(person.name)] = at }

  var placed = List.filled(apprentices.size, List<Placement>()), employers = @employers
  var booked = BookedDays.new()
  var row = bookings.open(["apprentice", "employer", "kind", "from", "to", "hours"])
  while row.next() {
    owner = names.find(row, row.name("apprentice"))
    placement = @read_placement(row, edit employers)
    start = apprentices[owner].start
    if placement.from < start {
      fail row.mistake("the placement begins on {placement.from}, before the start on {start}")
    }

    if booked.add(booking_of(owner, placement)) is some(line) {
      fail row.mistake(
        "this shares a day with line {line}, which has the same apprentice and kind. Remove one, or change its dates"
      )
    }

    placed[owner].push(placement)
  }

  for edit own in placed { own.sort_by(placement => (placement.from, placement.line)) }

  placed
}

fn RecordReader.read_placement(self, row: Row, edit employers: Map<Text, Text>) -> Placement {
  spelled = row.name("employer")
  employer = employers.get_or_insert(spelling.key(spelled), spelled)
  kind = @kinds.find(row, row.name("kind"))
  (from, to) = (row.date("from"), row.date("to"))
  if to < from { fail row.mistake("the placement ends before it begins") }
  Placement { line: row.line(), employer, kind, from, to, hours: row.hours("hours") }
}

fn booking_of(owner: Size, placement: Placement) -> Booking {
  Booking {
    apprentice: owner,
    kind: placement.kind,
    first: placement.from.day_number(),
    last: placement.to.day_number(),
    line: placement.line,
  }
}
