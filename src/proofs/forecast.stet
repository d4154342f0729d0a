// Why the one future that the forecast tries is as good as any that her pace allows.
part of progress

// `expected` has as much of each kind as `more` has, or else all that the program asks for.
spec fn covers(program: Program, expected: [Work], more: [Work]) -> Bool {
  expected.size == more.size and every at, work in expected {
    work.is_signed
      and work.kind == more[at].kind
      and work.hours
        >= min(more[at].hours, program.requirements.sum(requirement => requirement.hours))
  }
}

// What could be credited from any work within her pace can be credited from the expected work.
proof fn stays_permitted(
  program: Program,
  work: [Work],
  more: [Work],
  expected: [Work],
  credits: [allocation.Credit],
) {
  require rules.is_permitted(program, work + more, credits), covers(program, expected, more)
  claim rules.is_permitted(program, work + expected, credits)

  // No record gives more than the whole program asks for, so the limit takes nothing away.
  allocation.within_required_hours(program, work + more, credits, program.requirements.size)
}

proof fn permitted_with_more(
  program: Program,
  work: [Work],
  more: [Work],
  credits: [allocation.Credit],
) {
  require rules.is_permitted(program, work, credits)
  claim rules.is_permitted(program, work + more, credits)
}

// The work is of the program's kinds, and leaves room for the most that a pace could add.
spec fn can_forecast(program: Program, booked: [Work]) -> Bool {
  (every work in booked { work.kind < program.kinds.size })
    and booked.sum(work => work.hours) <= Size.largest()
    and booked.sum(work => work.hours) + rules.required_hours(program) * program.kinds.size
      <= Size.largest()
}

proof fn can_be_added_up(program: Program, person: Apprentice) {
  require can_assess(program, person)
  claim 0 <= rules.required_hours(program) <= Size.largest()
  claim can_forecast(program, person.records.map(record => record.work))
}
