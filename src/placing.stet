// Whether other work on her open days could still get an apprentice there.
import time { Date }
import ./allocation { Work, allocate }
import ./apprentice { Apprentice }
import ./program { Program }
import ./schedule

// What's left to do once her signed and planned hours are allocated, and the time that she has.
pub data Leeway {
  still_needs: Size,
  open_days: Size,
  // What her overall pace gives in those days. A huge pace for centuries wouldn't fit in an Int.
  open_hours: i128,
}

pub fn leeway(person: Apprentice, today: Date, still_needs: Size) -> Leeway {
  require person.start <= today

  open_days = schedule.open_days(person, today)
  days_so_far = time.days_between(person.start, today) + 1
  worked = person.records.sum(record => if record.work.is_signed and record.date >= person.start {
    record.work.hours
  } else {
    0
  })

  Leeway { still_needs, open_days, open_hours: i128(worked) * open_days / days_so_far }
}

// If any work could meet the requirements, then what she has booked can always be added to so that
// every new hour is credited, even under caps. So there's no need to search for that work.
pub fn Leeway.is_enough(self, program: Program) -> Bool {
  @still_needs <= @open_hours and can_be_met(program)
}

// Whether any work at all could meet every requirement.
pub fn can_be_met(program: Program) -> Bool {
  most = program.required_hours()
  plenty = List.filled_by(program.kinds.size, kind => Work { kind, hours: most, is_signed: true })
  allocate(program, plenty).is_complete()
}
