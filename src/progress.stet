// How far an apprentice has come, and whether she'll finish on time.
import time { Date }
import ./allocation { Allocation, Work, allocate }
import ./apprentice { Apprentice }
import ./program { Program }
import ./rules

// These are in order of urgency.
pub table Standing | title: Str {
  overdue          | "Overdue"
  behind           | "Behind"
  not_started      | "Not started"
  on_track         | "On track"
  complete         | "Complete"
}

pub type Progress {
  pub readonly now: Allocation,
  pub readonly standing: Standing,
  // What each requirement would still lack on the due date, at the pace so far.
  pub readonly lacking_when_due: List<Size>,
  // How much more would be credited if every record were signed.
  pub readonly gain_if_signed: Size,
}

pub fn assess(program: Program, person: Apprentice, today: Date) -> Progress {
  claim result.now == allocate(program, person.work())
  claim (result.standing is :complete) == result.now.is_complete()

  // These are the three figures of "signed hours = credited + unused" on her screen.
  claim if person.signed_hours() returns signed {
    signed == result.now.credited.sum() + result.now.unused.sum()
  }

  // She's shown as complete whenever some permitted allocation would meet every requirement.
  claim every other: List<allocation.Credit> {
    if rules.is_permitted(program, person.work(), other)
        and rules.meets_every_requirement(program, other) {
      result.standing is :complete
    }
  }

  // Signatures could add just this much to her credit, and no more.
  claim rules.is_greatest_total(
    program,
    rules.all_signed(person.work()),
    result.now.credited.sum() + result.gain_if_signed,
  )

  // She's never sent after signatures when she has them all.
  claim if person.records.all(record => record.work.is_signed) { result.gain_if_signed == 0 }

  work = person.work()
  now = allocate(program, work)
  prove if person.records.all(record => record.work.is_signed) { rules.all_signed(work) == work }
  when_due = allocate(program, work + expected_work(program, person, today))
  standing: Standing = if now.is_complete() {
    :complete
  } else if today > person.due {
    :overdue
  } else if today < person.start {
    :not_started
  } else if when_due.is_complete() {
    :on_track
  } else {
    :behind
  }

  Progress {
    now,
    standing,
    lacking_when_due: when_due.lacking,
    gain_if_signed: credit_if_signed(program, work) - now.credited.sum(),
  }
}

fn credit_if_signed(program: Program, work: [Work]) -> Size {
  claim rules.is_greatest_total(program, rules.all_signed(work), result)

  allocate(program, work.map(logged => Work { ..logged, is_signed: true })).credited.sum()
}

// The work that she'd add by her due date, if she kept up her signed hours per day in each kind.
// Hours from before her start, such as earlier experience, say nothing about that pace.
fn expected_work(program: Program, person: Apprentice, today: Date) -> List<Work> {
  if not person.start <= today <= person.due { return [] }
  days_so_far = time.days_between(person.start, today) + 1
  days_left = time.days_between(today, person.due)

  var worked = List.filled(program.kinds.size, Size(0))
  for record in person.records {
    if record.work.is_signed and record.date >= person.start {
      worked[record.work.kind] += record.work.hours
    }
  }

  // More than the whole program asks for couldn't count, and might not fit in a Size.
  most = i128(program.required_hours())
  List.filled_by(worked.size, kind => {
    hours = min(i128(worked[kind]) * days_left / days_so_far, most)
    Work { kind, hours: Size(hours), is_signed: true }
  })
}
