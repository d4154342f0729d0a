// What an apprentice's placements make of the days that she has left.
part proofs/days

import time { Date }
import ./allocation { Work }
import ./apprentice { Apprentice, Placement }
import ./hours { Hours }
import ./pace

// The share of a placement's hours that falls after today and through the due date.
pub fn planned_hours(placement: Placement, today: Date, due: Date) -> Hours {
  claim never panics
  claim result == pace.planned_hours(placement, today, due)

  // Nothing is forecast for a placement that's over, or that comes too late.
  claim if placement.to <= today or placement.from > due or today >= due { result == 0 }

  proof time.epoch_day_is_monotonic(placement.to, placement.from)
  proof count_ahead(today, due, time.epoch_day(placement.from), time.epoch_day(placement.to) + 1)
  (from, to) = (Int(placement.from.day_number()), Int(placement.to.day_number()))
  first = max(from, today.day_number() + 1)
  last = min(to, due.day_number())
  if last < first { return 0 }
  placement.hours * (last - first + 1) / (to - from + 1)
}

// The work that her placements will add. It's for forecasts, which take it that it will be signed.
pub fn planned_work(person: Apprentice, today: Date) -> List<Work> {
  claim never panics
  claim result == pace.planned_work(person, today)
  claim if today >= person.due or person.placements.is_empty() { result.is_empty() }
  claim result.sum(work => work.hours) <= person.placements.sum(placement => placement.hours)
  claim every work in result {
    any placement in person.placements { placement.kind == work.kind }
  }

  person.placements
    .map(it => Work { kind: it.kind, hours: planned_hours(it, today, person.due), is_signed: true })
    .filter(work => work.hours > 0)
}

// How many days after today, from her start through her due date, no placement covers.
pub fn open_days(person: Apprentice, today: Date) -> Size {
  claim never panics
  claim result == pace.open_days(person, today)
  claim result <= max(time.days_between(today, person.due), 0)

  end = person.due.day_number() + 1
  var next = max(today.day_number() + 1, person.start.day_number()), open = 0
  spec first = next
  if next >= end { return 0 }

  // The days before `next` have been counted, or found to be covered.
  in_order = person.placements.sorted_by(it => it.from.day_number())
  for at, placement in in_order {
    invariant first <= next <= end and 0 <= open <= next - first
    invariant open == open_before(person, today, next)
    invariant next == end or every done in in_order[..at] { time.epoch_day(done.to) < next }

    gap_end = max(next, min(placement.from.day_number(), end))
    prove every other in in_order {
      gap_end == next or time.epoch_day(other.to) < next or time.epoch_day(other.from) >= gap_end
    }

    proof count_open(person, today, next, gap_end)
    open += gap_end - next
    next = max(next, min(placement.to.day_number() + 1, end))
    prove person.placements.has(placement)
    proof count_covered(person, today, gap_end, next)
  }

  proof count_open(person, today, next, end)
  open + end - next
}

// No day is forecast both by a placement and by her pace, so together they fit in what's left.
pub proof fn no_day_is_forecast_twice(person: Apprentice, today: Date, placement: Placement) {
  require person.placements.has(placement)
  claim pace.planned_days(placement, today, person.due) + open_days(person, today)
    <= max(time.days_between(today, person.due), 0)

  count_ahead(today, person.due, time.epoch_day(placement.from), time.epoch_day(placement.to) + 1)
  open_outside(person, today, placement, time.epoch_day(person.due) + 1)
}
