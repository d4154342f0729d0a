// How far an apprentice has come, and whether she'll finish on time.
part proofs/forecast

import time { Date }
import ./allocation { Allocation, Work, allocate }
import ./apprentice { Apprentice }
import ./current_pace { Pace }
import ./pace { Plan }
import ./placing { Leeway }
import ./program { Program }
import ./rules
import ./schedule

// These are in order of urgency.
pub table Standing | title: Str {
  overdue          | "Overdue"
  behind           | "Behind"
  needs_placing    | "Needs placing"
  not_started      | "Not started"
  on_track         | "On track"
  complete         | "Complete"
}

pub type Progress {
  pub readonly now: Allocation,
  pub readonly standing: Standing,
  // The planned hours of each of her placements.
  pub readonly planned: List<Size>,
  // What each requirement would still lack on the due date, with her placements as booked and her
  // pace so far on her open days.
  pub readonly lacking_when_due: List<Size>,
  // It's there if she's behind, needs placing or is on track.
  pub readonly leeway: Leeway?,
  // How much more would be credited if every record were signed.
  pub readonly gain_if_signed: Size,
}

// Her work is of the program's kinds, and it can be added up along with the most that a forecast
// could add.
pub fn can_assess(program: Program, person: Apprentice) -> Bool {
  logged = person.records.sum(record => i128(record.work.hours))
  booked = person.placements.sum(placement => i128(placement.hours))
  person.records.all(record => record.work.kind < program.kinds.size)
    and person.placements.all(placement => placement.kind < program.kinds.size)
    and Size.of(logged + booked) is some(hours)
    and placing.has_room(program, hours)
}

pub fn assess(program: Program, person: Apprentice, today: Date) -> Progress {
  require can_assess(program, person)
  claim terminates
  claim never panics

  // This goes by her records alone, so a placement is never credit.
  claim result.now == allocate(program, person.work())
  claim (result.standing is :complete) == result.now.is_complete()

  // These are the three figures of "signed hours = credited + unused" on her screen.
  claim if person.signed_hours() returns signed {
    signed == result.now.credited.sum() + result.now.unused.sum()
  }

  // She's shown as complete whenever some permitted allocation would meet every requirement.
  claim every other: List<allocation.Credit> {
    if rules.is_permitted(program, person.work(), other)
        and rules.meets_every_requirement(program, other) {
      result.standing is :complete
    }
  }

  // Otherwise her dates decide, and between them her placements and her pace do.
  claim if not result.now.is_complete() {
    (result.standing is :overdue) == (today > person.due)
      and (result.standing is :not_started) == (today < person.start and today <= person.due)
      and (result.standing is :on_track)
        == (person.start <= today <= person.due and pace.can_finish(program, person, today))
  }

  claim pace.is_best_outlook(program, person, today, result.lacking_when_due)

  // Nobody is behind who could finish by some choice of work, and everyone who needs placing could.
  claim if result.standing is :behind { not pace.could_be_placed(program, person, today) }
  claim if result.standing is :needs_placing { pace.could_be_placed(program, person, today) }

  // These are the other figures on her screen.
  claim result.planned.size == person.placements.size and every at, placement in person.placements {
    result.planned[at] == pace.planned_hours(placement, today, person.due)
  }

  claim (result.leeway is not none) == (result.standing is :behind | :needs_placing | :on_track)
  claim if result.leeway is some(left) {
    pace.is_still_needed(program, person, today, left.still_needs)
      and left.open_days == pace.open_days(person, today)
      and left.open_hours == pace.open_hours(person, today)
  }

  // Nobody is reassured who will lack something, or warned with nothing to make up. Before she
  // starts, placements may already cover all that she needs.
  claim if result.standing is not :not_started or person.placements.is_empty() {
    (result.standing is :on_track | :complete) == result.lacking_when_due.all(hours => hours == 0)
  }

  // Someone who is overdue gets no credit for work that she hasn't done.
  claim if today > person.due { result.lacking_when_due == result.now.lacking }

  // Signatures could add just this much to her credit, and no more.
  claim rules.is_greatest_total(
    program,
    rules.all_signed(person.work()),
    result.now.credited.sum() + result.gain_if_signed,
  )

  // She's never sent after signatures when she has them all.
  claim if person.records.all(record => record.work.is_signed) { result.gain_if_signed == 0 }

  work = person.work()
  now = allocate(program, work)
  prove if person.records.all(record => record.work.is_signed) { rules.all_signed(work) == work }
  proof can_be_added_up(program, person)
  proof allocation.within_required_hours(program, work, now.credits, program.requirements.size)
  prove now.credited.sum() <= Size.largest()
  credited = now.credited.sum()
  prove work == person.records.map(record => record.work)

  booked = booked_work(proof_only(program), person, today)
  so_far = current_pace.measure(program, person, today)
  leeway: Leeway? = if so_far is some(known) and not now.is_complete() {
    Leeway {
      still_needs: still_needs(program, work, booked, credited),
      open_days: known.open_days,
      open_hours: known.open_hours(),
    }
  } else {
    none
  }

  when_due = forecast(program, proof_only(person), proof_only(today), booked, so_far)
  standing: Standing = if now.is_complete() {
    :complete
  } else if today > person.due {
    :overdue
  } else if today < person.start {
    :not_started
  } else if when_due.is_complete() {
    :on_track
  } else if leeway is some(left) and left.is_enough(program) {
    :needs_placing
  } else {
    :behind
  }

  // Signing takes nothing away, so the gain isn't negative.
  prove rules.is_permitted(program, rules.all_signed(work), now.credits)
  Progress {
    now,
    standing,
    planned: person.placements.map(it => Size(schedule.planned_hours(it, today, person.due))),
    lacking_when_due: when_due.lacking,
    leeway,
    gain_if_signed: credit_if_signed(program, work) - credited,
  }
}

// All that she has logged, and then all that's planned.
fn booked_work(program: ProofOnly<Program>, person: Apprentice, today: Date) -> List<Work> {
  proved require can_assess(program, person)
  claim never panics
  claim result == pace.booked_work(person, today) and can_forecast(program, result)
  claim if today >= person.due or person.placements.is_empty() { result == person.work() }

  planned = schedule.planned_work(person, today)
  person.work() + planned
}

// What she lacks in all, once her signed and planned hours are allocated together. `credited` is
// what her logged work comes to alone.
fn still_needs(program: Program, logged: [Work], booked: [Work], credited: Size) -> Size {
  proved require can_forecast(program, booked)
  proved require credited <= rules.required_hours(program) <= Size.largest()
  proved require logged.size <= booked.size and booked[..logged.size] == logged
  proved require rules.is_greatest_total(program, logged, credited)
  claim never panics
  claim rules.is_greatest_total(program, booked, rules.required_hours(program) - result)

  // With nothing planned, this saves allocating the same work a second time.
  if booked.size == logged.size { return program.required_hours() - credited }
  with_planned = allocate(program, booked)
  proof allocation.within_required_hours(
    program, booked, with_planned.credits, program.requirements.size,
  )
  program.required_hours() - with_planned.credited.sum()
}

fn credit_if_signed(program: Program, work: [Work]) -> Size {
  proved require work.all(logged => logged.kind < program.kinds.size)
  proved require work.sum(logged => logged.hours) <= Size.largest()
  claim never panics
  claim rules.is_greatest_total(program, rules.all_signed(work), result)

  signed = work.map(logged => Work { ..logged, is_signed: true })
  if_signed = allocate(program, signed)
  prove signed.sum(logged => rules.signed_hours(logged)) == work.sum(logged => logged.hours)
  prove if_signed.unused.sum() >= 0
  if_signed.credited.sum()
}

// The allocation that she'd have on her due date, from her signed, planned and paced hours.
fn forecast(
  program: Program,
  person: ProofOnly<Apprentice>,
  today: ProofOnly<Date>,
  take booked: List<Work>,
  so_far: Pace?,
) -> Allocation {
  proved require can_assess(program, person) and can_forecast(program, booked)
  proved require booked == pace.booked_work(person, today)
  proved require current_pace.is_hers(program, person, today, so_far)
  claim never panics
  claim pace.is_best_outlook(program, person, today, result.lacking)
  claim result.is_complete() == pace.can_finish(program, person, today)
  claim if today > person.due or today < person.start { result == allocate(program, old booked) }

  // More work never undoes what she has met.
  claim every credits: List<allocation.Credit> {
    if rules.is_permitted(program, person.work(), credits)
        and rules.meets_every_requirement(program, credits) {
      result.is_complete()
    }
  }

  spec work = booked
  expected = expected_work(program, person, today, so_far)
  spec added = expected
  proof sum_bounds(added, more => more.hours, 0, program.required_hours())
  when_due = allocate(program, booked + expected)

  prove every plan: Plan {
    if pace.is_reachable(program, person, today, plan) {
      rules.is_permitted(program, work + added, plan.credits)
    }
  } by {
    stays_permitted(program, work, plan.more, added, plan.credits)
  }

  prove every credits: List<allocation.Credit> {
    if rules.is_permitted(program, work, credits) {
      rules.is_permitted(program, work + added, credits)
    }
  } by {
    permitted_with_more(program, work, added, credits)
  }

  spec best = Plan { more: added, credits: when_due.credits }
  prove pace.is_reachable(program, person, today, best)
    and pace.leaves(program, best, when_due.lacking)
  when_due
}

// The work that she'd add on her open days, if she kept up her signed hours per day in each kind.
fn expected_work(
  program: Program,
  person: ProofOnly<Apprentice>,
  today: ProofOnly<Date>,
  so_far: Pace?,
) -> List<Work> {
  proved require can_assess(program, person)
  proved require current_pace.is_hers(program, person, today, so_far)
  claim never panics
  claim pace.is_within_pace(program, person, today, result)
  claim result.size <= program.kinds.size
    and every work in result { work.hours <= program.required_hours() }
  claim every more: List<Work> {
    if pace.is_within_pace(program, person, today, more) { covers(program, result, more) }
  }

  known = so_far else return []
  prove 0 <= program.requirements.sum(requirement => requirement.hours) <= Size.largest()

  // More than the whole program asks for couldn't count, and might not fit in a Size.
  most = i128(program.required_hours())
  List.filled_by(program.kinds.size, kind => {
    hours = min(known.hours_of(kind), most)
    Work { kind, hours: Size(hours), is_signed: true }
  })
}

// Her figures go by her dates and her work, and not by the names that her records were logged as.
pub proof fn names_change_nothing(
  program: Program,
  one: Apprentice,
  other: Apprentice,
  today: Date,
) {
  require can_assess(program, one), can_assess(program, other)
  require one.start == other.start, one.due == other.due, one.placements == other.placements
  require one.records.size == other.records.size and every at, record in one.records {
    record.date == other.records[at].date and record.work == other.records[at].work
  }

  claim if assess(program, one, today) returns first
      and assess(program, other, today) returns second {
    first.now == second.now
      and first.standing == second.standing
      and first.planned == second.planned
      and first.leeway == second.leeway
      and first.gain_if_signed == second.gain_if_signed
      and pace.is_best_outlook(program, other, today, first.lacking_when_due)
  }

  prove one.work() == other.work()
  prove pace.booked_work(one, today) == pace.booked_work(other, today)
  prove pace.open_days(one, today) == pace.open_days(other, today)
  prove pace.open_hours(one, today) == pace.open_hours(other, today)
  prove every kind: Int {
    pace.signed_since(one.start, one.records, kind)
      == pace.signed_since(other.start, other.records, kind)
  }

  prove every plan: Plan {
    pace.is_reachable(program, one, today, plan) == pace.is_reachable(program, other, today, plan)
  }

  prove pace.can_finish(program, one, today) == pace.can_finish(program, other, today)
}
