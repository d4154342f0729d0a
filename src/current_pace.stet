// How fast an apprentice has worked so far, and what that would give in her open days.
import time { Date }
import ./apprentice { Apprentice }
import ./pace
import ./program { Program }
import ./rules
import ./schedule

pub type Pace {
  // Her signed hours of each kind, since her start.
  pub readonly worked: List<Size>,
  pub readonly days_so_far: Int,
  pub readonly open_days: Size,
}
  claim @days_so_far > 0 and @worked.sum() <= Size.largest()

// Before her start and after her due date, she has no pace.
pub spec fn is_hers(program: Program, person: Apprentice, today: Date, found: Pace?) -> Bool {
  so_far = found else return today < person.start or today > person.due
  person.start <= today <= person.due
    and so_far.days_so_far == time.days_between(person.start, today) + 1
    and so_far.open_days == pace.open_days(person, today)
    and so_far.worked.sum() * so_far.open_days / so_far.days_so_far
      == pace.open_hours(person, today)
    and so_far.worked.size == program.kinds.size
    and every kind, hours in so_far.worked {
      hours == pace.signed_since(person.start, person.records, kind)
    }
}

// Hours from before her start, such as earlier experience, say nothing about her pace.
pub fn measure(program: Program, person: Apprentice, today: Date) -> Pace? {
  proved require person.records.all(record => record.work.kind < program.kinds.size)
  proved require person.records.sum(record => record.work.hours) <= Size.largest()
  claim never panics
  claim is_hers(program, person, today, result)

  if not person.start <= today <= person.due { return none }
  proof time.epoch_day_is_monotonic(today, person.start)

  var worked = List.filled(program.kinds.size, Size(0))
  for at, record in person.records {
    invariant every kind, hours in worked {
      hours == pace.signed_since(person.start, person.records[..at], kind)
    }

    invariant every hours in worked {
      hours <= person.records[..at].sum(earlier => earlier.work.hours)
    }

    invariant worked.sum() == person.records[..at].sum(earlier => if earlier.date >= person.start {
      rules.signed_hours(earlier.work)
    } else {
      0
    })

    prove person.records[..at + 1].sum(earlier => earlier.work.hours)
      <= person.records.sum(earlier => earlier.work.hours)
    if record.work.is_signed and record.date >= person.start {
      worked[record.work.kind] += record.work.hours
    }
  }

  Pace {
    worked,
    days_so_far: time.days_between(person.start, today) + 1,
    open_days: schedule.open_days(person, today),
  }
}

// What her open days would give of one kind of work.
pub fn Pace.hours_of(self, kind: Size) -> i128 { @over_open_days(@worked[kind]) }

// What they'd give at her overall pace. It's rounded down once, and not for each kind.
pub fn Pace.open_hours(self) -> i128 { @over_open_days(@worked.sum()) }

fn Pace.over_open_days(self, worked: Size) -> i128 { i128(worked) * @open_days / @days_so_far }
