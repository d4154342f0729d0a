// The days that are booked so far, so that a row can be checked without looking at every other.
import sorted { SortedMap }

// One row's days, by their numbers, with both ends included.
pub data Booking { apprentice: Size, kind: Size, first: Int, last: Int, line: Size }

// The key is the apprentice, the kind and the last day.
pub type BookedDays { by_end: SortedMap<(Size, Size, Int), Booking> }

pub fn BookedDays.new() -> BookedDays { BookedDays { by_end: SortedMap.new() } }

// Adds the booking, unless another of its apprentice and kind shares a day with it. Then it returns
// the other's line.
pub fn BookedDays.add(edit self, booking: Booking) -> Size? {
  // Those that are there share no day, so of the ones that end late enough, this begins first.
  var later = @by_end.iter().at_least((booking.apprentice, booking.kind, booking.first))
  if later.next() is some(entry)
      and entry.value.apprentice == booking.apprentice
      and entry.value.kind == booking.kind
      and entry.value.first <= booking.last {
    return entry.value.line
  }

  _ = @by_end.put((booking.apprentice, booking.kind, booking.last), booking)
  none
}
