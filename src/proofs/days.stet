// Why days can be counted a stretch at a time.
part of schedule

proof fn count_ahead(today: Date, due: Date, first: Int, end: Int) {
  decreases end - first
  claim range_list(first, end).count(day => pace.is_ahead(today, due, day))
    == max(min(end, time.epoch_day(due) + 1) - max(first, time.epoch_day(today) + 1), 0)

  if first < end { count_ahead(today, due, first, end - 1) }
}

spec fn open_before(person: Apprentice, today: Date, end: Int) -> Int {
  range_list(time.epoch_day(person.start), end).count(day => pace.is_open(person, today, day))
}

proof fn count_open(person: Apprentice, today: Date, first: Int, end: Int) {
  require first <= end, every day in first..end { pace.is_open(person, today, day) }
  decreases end - first
  claim open_before(person, today, end) == open_before(person, today, first) + end - first

  if first < end { count_open(person, today, first, end - 1) }
}

proof fn count_covered(person: Apprentice, today: Date, first: Int, end: Int) {
  require every day in first..end { not pace.is_open(person, today, day) }
  decreases end - first
  claim if first <= end {
    open_before(person, today, end) == open_before(person, today, first)
  }

  if first < end { count_covered(person, today, first, end - 1) }
}

// The open days before `end` are among those after today that the placement doesn't cover.
proof fn open_outside(person: Apprentice, today: Date, placement: Placement, end: Int) {
  require person.placements.has(placement)
  decreases end - time.epoch_day(person.start)
  claim {
    tomorrow = time.epoch_day(today) + 1
    covered =
      min(end, time.epoch_day(placement.to) + 1) - max(tomorrow, time.epoch_day(placement.from))
    open_before(person, today, end) + max(covered, 0) <= max(end - tomorrow, 0)
  }

  if end > time.epoch_day(person.start) { open_outside(person, today, placement, end - 1) }
}
