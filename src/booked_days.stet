// One apprentice's placements so far, indexed so that a new one can be checked without looking at
// every other.
import sorted { SortedMap }
import time { Date }
import ./apprentice { Placement }

// The order of these fields matters. It sorts her work apart from her time off, each of those by
// kind, and each kind by day, so that `next_from` needs only one lookup.
data SortKey { is_time_off: Bool, kind: Int, last_day: Int }

SortKey is Ordered

fn SortKey.of(placement: Placement) -> SortKey {
  claim never panics

  SortKey {
    is_time_off: placement.is_time_off(),
    kind: placement.kind,
    last_day: placement.to.day_number(),
  }
}

// Different kinds may share a day, so long as both are work or both are time off.
pub spec fn are_apart(one: Placement, other: Placement) -> Bool {
  (one.kind != other.kind and one.is_time_off() == other.is_time_off())
    or time.epoch_day(one.to) < time.epoch_day(other.from)
    or time.epoch_day(other.to) < time.epoch_day(one.from)
}

pub type BookedDays {
  // In the order in which they were added.
  pub readonly placements: List<Placement>,
  positions: SortedMap<SortKey, Size>,
}
  claim @positions.is_valid()
  claim every entry in @positions.entries() {
    entry.value < @placements.size and entry.key == SortKey.of(@placements[entry.value])
  }
  claim every at in 0..@placements.size {
    any entry in @positions.entries() { entry.value == at }
  }
  claim every at, placement in @placements {
    every earlier in 0..at { are_apart(@placements[earlier], placement) }
  }

pub fn BookedDays.new() -> BookedDays { BookedDays { placements: [], positions: SortedMap.new() } }

pub fn BookedDays.into_placements(take self) -> List<Placement> { @placements }

// Adds the placement, unless it clashes with others. Then it returns the one of those that begins
// first, and of several, the one on the earliest line.
pub fn BookedDays.add(edit self, take placement: Placement) -> Placement? {
  claim if result is none { @placements == old @placements + [old placement] }

  var clashes = @clashes_over_time_off(placement)
  if @next_from(placement.from, placement.is_time_off(), placement.kind) is some(other)
      and other.kind == placement.kind
      and other.from.day_number() <= placement.to.day_number() {
    clashes.push(other)
  }

  if clashes.min_by(other => (other.from, other.line)) is some(earliest) { return earliest }
  _ = @positions.put(SortKey.of(placement), @placements.size)
  @placements.push(placement)
  none
}

// For work, this has the first time off of each kind that shares a day with it, and for time off,
// the first work.
fn BookedDays.clashes_over_time_off(self, placement: Placement) -> List<Placement> {
  claim if result.is_empty() {
    every other in @placements {
      other.is_time_off() == placement.is_time_off() or are_apart(other, placement)
    }
  }

  // It skips the kinds that she has none of.
  var clashes = List<Placement>(), kind = 0
  while @next_from(placement.from, not placement.is_time_off(), kind) is some(next) {
    invariant if clashes.is_empty() {
      every other in @placements {
        other.is_time_off() == placement.is_time_off()
          or other.kind >= kind
          or are_apart(other, placement)
      }
    }

    if next.kind == kind and next.from.day_number() <= placement.to.day_number() {
      clashes.push(next)
    }

    kind = max(kind + 1, next.kind)
  }

  clashes
}

// Among her time off, or else her work, this is the first of that kind that doesn't end before
// `day`. If there's none, it's the first of the next kind that she has.
fn BookedDays.next_from(self, day: Date, is_time_off: Bool, kind: Int) -> read Placement? {
  claim every other in @placements {
    if other.is_time_off() == is_time_off
        and other.kind >= kind
        and time.epoch_day(other.to) >= time.epoch_day(day) {
      result is some(next)
        and kind <= next.kind <= other.kind
        and (next.kind < other.kind or time.epoch_day(next.from) <= time.epoch_day(other.from))
    }
  }

  var later = @positions.iter().at_least(SortKey { is_time_off, kind, last_day: day.day_number() })
  next = try later.next()
  if next.key.is_time_off == is_time_off { @placements[next.value] } else { none }
}
