// What an apprentice's placements make of the days that she has left.
import time { Date }
import ./allocation { Work }
import ./apprentice { Apprentice, Placement }
import ./hours { Hours }

// The share of a placement's hours that falls after today and through the due date.
pub fn planned_hours(placement: Placement, today: Date, due: Date) -> Hours {
  (from, to) = (Int(placement.from.day_number()), Int(placement.to.day_number()))
  first = max(from, today.day_number() + 1)
  last = min(to, due.day_number())
  if last < first { return 0 }
  placement.hours * (last - first + 1) / (to - from + 1)
}

// The work that her placements will add. It's for forecasts, which take it that it will be signed.
pub fn planned_work(person: Apprentice, today: Date) -> List<Work> {
  person.placements
    .map(it => Work { kind: it.kind, hours: planned_hours(it, today, person.due), is_signed: true })
    .filter(work => work.hours > 0)
}

// How many days after today, from her start through her due date, no placement covers.
pub fn open_days(person: Apprentice, today: Date) -> Size {
  end = person.due.day_number() + 1
  var next = max(today.day_number() + 1, person.start.day_number()), open = 0
  if next >= end { return 0 }

  // The days before `next` have been counted, or found to be covered.
  for placement in person.placements.sorted_by(it => it.from.day_number()) {
    gap_end = min(placement.from.day_number(), end)
    if gap_end > next { open += gap_end - next }
    next = max(next, min(placement.to.day_number() + 1, end))
  }

  open + end - next
}
