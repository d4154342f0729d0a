// The days that are booked so far, so that a row can be checked without looking at every other.
import sorted { SortedMap }

// One row's days, by their numbers, with both ends included.
pub data Booking {
  apprentice: Size,
  is_time_off: Bool,
  kind: Size,
  first: Int,
  last: Int,
  line: Size,
} where first <= last

fn Booking.key(self) -> (Size, Bool, Int, Int) { (@apprentice, @is_time_off, @kind, @last) }

// Different kinds may share a day, so long as both are work or both are time off.
pub spec fn are_apart(one: Booking, other: Booking) -> Bool {
  one.apprentice != other.apprentice
    or (one.kind != other.kind and one.is_time_off == other.is_time_off)
    or one.last < other.first
    or other.last < one.first
}

pub type BookedDays { by_end: SortedMap<(Size, Bool, Int, Int), Booking> }
  claim @by_end.is_valid()
  claim every entry in @by_end.entries() { entry.key == entry.value.key() }
  claim every one in @by_end.entries() {
    every other in @by_end.entries() { one.key == other.key or are_apart(one.value, other.value) }
  }

pub spec fn BookedDays.has(self, booking: Booking) -> Bool {
  any entry in @by_end.entries() { entry.value == booking }
}

pub fn BookedDays.new() -> BookedDays { BookedDays { by_end: SortedMap.new() } }

// Adds the booking, unless it clashes with others. Then it returns the one of those that begins
// first, and of several, the one on the earliest line.
pub fn BookedDays.add(edit self, booking: Booking) -> Booking? {
  claim if result is none {
    @has(booking) and every other: Booking {
      if (old self).has(other) { @has(other) and are_apart(other, booking) }
    }
  }

  var clashes = @clashes_over_time_off(booking)
  if @next_from(booking, booking.is_time_off, booking.kind) is some(other)
      and other.kind == booking.kind
      and other.first <= booking.last {
    clashes.push(other)
  }

  if clashes.min_by(other => (other.first, other.line)) is some(earliest) { return earliest }
  _ = @by_end.put(booking.key(), booking)
  none
}

// For work, this has the first time off of each kind that shares a day with it, and for time off,
// the first work.
fn BookedDays.clashes_over_time_off(self, booking: Booking) -> List<Booking> {
  claim if result.is_empty() {
    every entry in @by_end.entries() {
      entry.value.is_time_off == booking.is_time_off or are_apart(entry.value, booking)
    }
  }

  // It skips the kinds that she has none of.
  var clashes = List<Booking>(), kind = 0
  while @next_from(booking, not booking.is_time_off, kind) is some(other) {
    invariant if clashes.is_empty() {
      every entry in @by_end.entries() {
        entry.value.is_time_off == booking.is_time_off
          or entry.value.kind >= kind
          or are_apart(entry.value, booking)
      }
    }

    if other.kind == kind and other.first <= booking.last { clashes.push(other) }
    kind = max(kind + 1, other.kind)
  }

  clashes
}

// Among her time off, or else her work, this is the first of that kind that isn't over when
// `booking` begins. If there's none, it's the first of the next kind that she has.
fn BookedDays.next_from(self, booking: Booking, is_time_off: Bool, kind: Int) -> Booking? {
  claim every entry in @by_end.entries() {
    other = entry.value
    if other.apprentice == booking.apprentice
        and other.is_time_off == is_time_off
        and other.kind >= kind
        and other.last >= booking.first {
      result is some(next)
        and kind <= next.kind <= other.kind
        and (next.kind < other.kind or next.first <= other.first)
    }
  }

  var later = @by_end.iter().at_least((booking.apprentice, is_time_off, kind, booking.first))
  next = (try later.next()).value
  if next.apprentice == booking.apprentice and next.is_time_off == is_time_off {
    next
  } else {
    none
  }
}
