// What an apprentice's placements make of the days that she has left.
import time { Date }
import ./apprentice { Placement }
import ./hours { Hours }

// The share of a placement's hours that falls after today and through the due date.
pub fn planned_hours(placement: Placement, today: Date, due: Date) -> Hours {
  (from, to) = (Int(placement.from.day_number()), Int(placement.to.day_number()))
  first = max(from, today.day_number() + 1)
  last = min(to, due.day_number())
  if last < first { return 0 }
  placement.hours * (last - first + 1) / (to - from + 1)
}
