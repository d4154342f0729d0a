// Whether other work on her open days could still get an apprentice there.
part proofs/finishing

import time { Date }
import ./allocation { Credit, Work, allocate }
import ./apprentice { Apprentice }
import ./pace
import ./program { Program }
import ./rules { Finish, from_record, is_permitted, kind_of, of_kind, total, toward }
import ./schedule

// What's left to do once her signed and planned hours are allocated, and the time that she has.
pub data Leeway {
  still_needs: Size,
  open_days: Size,
  // What her overall pace gives in those days. A huge pace for centuries wouldn't fit in an Int.
  open_hours: i128,
}

pub fn leeway(person: Apprentice, today: Date, still_needs: Size) -> Leeway {
  proved require person.start <= today
  proved require person.records.sum(record => record.work.hours) <= Size.largest()
  claim never panics
  claim result.still_needs == still_needs
    and result.open_days == pace.open_days(person, today)
    and result.open_hours == pace.open_hours(person, today)

  proof time.epoch_day_is_monotonic(today, person.start)
  open_days = schedule.open_days(person, today)
  days_so_far = time.days_between(person.start, today) + 1
  worked = person.records.sum(record => if record.work.is_signed and record.date >= person.start {
    record.work.hours
  } else {
    0
  })

  Leeway { still_needs, open_days, open_hours: i128(worked) * open_days / days_so_far }
}

// If any work could meet the requirements, then what she has booked can always be added to so that
// every new hour is credited, even under caps. So there's no need to search for that work.
pub fn Leeway.is_enough(self, program: Program) -> Bool {
  proved require has_room(program)
  claim never panics
  claim every records: List<Work> {
    if rules.is_greatest_total(program, records, rules.required_hours(program) - @still_needs) {
      result == rules.could_finish_with(program, records, @open_hours)
    }
  } by {
    what_it_takes(program, records, @still_needs, @open_hours)
  }

  @still_needs <= @open_hours and can_be_met(program)
}

// All that the program asks for could be done in each of its kinds, and still be added up.
pub fn has_room(program: Program) -> Bool {
  program.requirements.sum(requirement => i128(requirement.hours)) * (program.kinds.size + 1)
    <= Size.largest()
}

// Whether any work at all could meet every requirement.
pub fn can_be_met(program: Program) -> Bool {
  require has_room(program)
  claim never panics
  claim result == rules.can_be_met(program)

  most = program.required_hours()
  plenty = List.filled_by(program.kinds.size, kind => Work { kind, hours: most, is_signed: true })
  found = allocate(program, plenty)
  prove if found.is_complete() {
    rules.is_finish(program, [], Finish { more: plenty, credits: found.credits })
  }

  prove every finish: Finish {
    if rules.is_finish(program, [], finish) { found.is_complete() }
  } by {
    plenty_is_enough(program, plenty, finish)
    other = rules.AnyCredits { credits: by_kind(finish.more, finish.credits) }
    allocation.as_much_is_enough(program, plenty, found.credited, other.credits)
  }

  found.is_complete()
}
