// The days that are booked so far, so that a row can be checked without looking at every other.
import sorted { SortedMap }

// One row's days, by their numbers, with both ends included.
pub data Booking { apprentice: Size, kind: Size, first: Int, last: Int, line: Size }
  where first <= last

pub spec fn are_apart(one: Booking, other: Booking) -> Bool {
  one.apprentice != other.apprentice
    or one.kind != other.kind
    or one.last < other.first
    or other.last < one.first
}

// The key is the apprentice, the kind and the last day.
pub type BookedDays { by_end: SortedMap<(Size, Size, Int), Booking> }
  claim @by_end.is_valid()
  claim every entry in @by_end.entries() {
    entry.key == (entry.value.apprentice, entry.value.kind, entry.value.last)
  }
  claim every one in @by_end.entries() {
    every other in @by_end.entries() { one.key == other.key or are_apart(one.value, other.value) }
  }

pub spec fn BookedDays.has(self, booking: Booking) -> Bool {
  any entry in @by_end.entries() { entry.value == booking }
}

pub fn BookedDays.new() -> BookedDays { BookedDays { by_end: SortedMap.new() } }

// Adds the booking, unless another of its apprentice and kind shares a day with it. Then it returns
// the other's line.
pub fn BookedDays.add(edit self, booking: Booking) -> Size? {
  claim if result is none {
    @has(booking) and every other: Booking {
      if (old self).has(other) { @has(other) and are_apart(other, booking) }
    }
  }

  // Those that are there share no day, so of the ones that end late enough, this begins first.
  var later = @by_end.iter().at_least((booking.apprentice, booking.kind, booking.first))
  if later.next() is some(entry)
      and entry.value.apprentice == booking.apprentice
      and entry.value.kind == booking.kind
      and entry.value.first <= booking.last {
    return entry.value.line
  }

  _ = @by_end.put((booking.apprentice, booking.kind, booking.last), booking)
  none
}
