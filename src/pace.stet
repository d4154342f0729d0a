// What it means to finish on time. These definitions are only for claims, and call none of the code
// that they judge.
import time { Date }
import ./allocation { Credit, Work }
import ./apprentice { Apprentice, Placement }
import ./program { Program }
import ./rules

pub spec fn signed_since(start: Date, records: [apprentice.Record], kind: Int) -> Int {
  records.sum(record => if record.work.kind == kind and record.date >= start {
    rules.signed_hours(record.work)
  } else {
    0
  })
}

// Days are known by their numbers. Only these can be forecast.
pub spec fn is_ahead(today: Date, due: Date, day: Int) -> Bool {
  time.epoch_day(today) < day <= time.epoch_day(due)
}

pub spec fn is_during(placement: Placement, day: Int) -> Bool {
  time.epoch_day(placement.from) <= day <= time.epoch_day(placement.to)
}

pub spec fn is_open(person: Apprentice, today: Date, day: Int) -> Bool {
  is_ahead(today, person.due, day)
    and day >= time.epoch_day(person.start)
    and every placement in person.placements { not is_during(placement, day) }
}

pub spec fn days_from(first: Date, last: Date) -> [Int] {
  range_list(time.epoch_day(first), time.epoch_day(last) + 1)
}

pub spec fn open_days(person: Apprentice, today: Date) -> Int {
  days_from(person.start, person.due).count(day => is_open(person, today, day))
}

pub spec fn planned_days(placement: Placement, today: Date, due: Date) -> Int {
  days_from(placement.from, placement.to).count(day => is_ahead(today, due, day))
}

pub spec fn planned_hours(placement: Placement, today: Date, due: Date) -> Int {
  claim 0 <= result <= placement.hours

  placement.hours * planned_days(placement, today, due)
    / days_from(placement.from, placement.to).size
}

pub spec fn planned_work(person: Apprentice, today: Date) -> [Work] {
  person.placements
    .map(it => Work { kind: it.kind, hours: planned_hours(it, today, person.due), is_signed: true })
    .filter(work => work.hours > 0)
}

// All that she has logged, and all that's planned.
pub spec fn booked_work(person: Apprentice, today: Date) -> [Work] {
  person.records.map(record => record.work) + planned_work(person, today)
}

// `more` has an amount of each kind of work, and she could do it on her open days without
// working more of any kind per day than she has so far. Outside her dates, she can add nothing.
pub spec fn is_within_pace(
  program: Program,
  person: Apprentice,
  today: Date,
  more: [Work],
) -> Bool {
  if today < person.start or today > person.due { return more.size == 0 }
  days_so_far = time.days_between(person.start, today) + 1
  more.size == program.kinds.size and every kind, work in more {
    work.kind == kind
      and work.hours * days_so_far
        <= signed_since(person.start, person.records, kind) * open_days(person, today)
  }
}

// One way that things could stand on her due date: some more work, and an allocation of all of it.
pub data Plan { more: List<Work>, credits: List<Credit> }

pub spec fn is_reachable(program: Program, person: Apprentice, today: Date, plan: Plan) -> Bool {
  is_within_pace(program, person, today, plan.more)
    and rules.is_permitted(program, booked_work(person, today) + plan.more, plan.credits)
}

// What's lacking is just what the plan leaves each requirement short of.
pub spec fn leaves(program: Program, plan: Plan, lacking: [Size]) -> Bool {
  lacking.size == program.requirements.size and every at, requirement in program.requirements {
    lacking[at] == requirement.hours - rules.toward(plan.credits, at)
  }
}

// She can reach a plan that leaves her short of this, and none that credits more.
pub spec fn is_best_outlook(
  program: Program,
  person: Apprentice,
  today: Date,
  lacking: [Size],
) -> Bool {
  any best: Plan {
    is_reachable(program, person, today, best)
      and leaves(program, best, lacking)
      and every other: Plan {
        if is_reachable(program, person, today, other) {
          rules.total(other.credits) <= rules.total(best.credits)
        }
      }
  }
}

pub spec fn can_finish(program: Program, person: Apprentice, today: Date) -> Bool {
  any plan: Plan {
    is_reachable(program, person, today, plan)
      and rules.meets_every_requirement(program, plan.credits)
  }
}

// What her signed hours of every kind since her start, per day, come to over her open days.
pub spec fn open_hours(person: Apprentice, today: Date) -> Int {
  days_so_far = time.days_between(person.start, today) + 1
  if days_so_far <= 0 { return 0 }
  signed = person.records.sum(record => if record.date >= person.start {
    rules.signed_hours(record.work)
  } else {
    0
  })

  signed * open_days(person, today) / days_so_far
}

// With her placements as booked, some choice of work on her open days would meet every requirement.
pub spec fn could_be_placed(program: Program, person: Apprentice, today: Date) -> Bool {
  rules.could_finish_with(program, booked_work(person, today), open_hours(person, today))
}

// This is all that's lacking when her signed and planned hours are allocated for the greatest
// total.
pub spec fn is_still_needed(program: Program, person: Apprentice, today: Date, hours: Int) -> Bool {
  rules.is_greatest_total(
    program,
    booked_work(person, today),
    rules.required_hours(program) - hours,
  )
}
