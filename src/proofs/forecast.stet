// Why the one future that the forecast tries is as good as any that her pace allows.
part of progress

// `expected` has as much of each kind as `more` has, or else all that the program asks for.
spec fn covers(program: Program, expected: [Work], more: [Work]) -> Bool {
  expected.size == more.size and every at, work in expected {
    work.is_signed
      and work.kind == more[at].kind
      and work.hours
        >= min(more[at].hours, program.requirements.sum(requirement => requirement.hours))
  }
}

proof fn stays_permitted(
  program: Program,
  work: [Work],
  more: [Work],
  expected: [Work],
  credits: [allocation.Credit],
) {
  require rules.is_permitted(program, work + more, credits), covers(program, expected, more)
  claim rules.is_permitted(program, work + expected, credits)

  allocation.within_required_hours(program, work + more, credits, program.requirements.size)
  prove every at, logged in work + expected {
    rules.from_record(credits, at) <= rules.signed_hours(logged)
  } by {
    prove rules.from_record(credits, at) <= rules.total(credits)
    prove rules.from_record(credits, at) <= rules.signed_hours((work + more)[at])
  }

  prove every credit in credits {
    rules.kind_of(work + expected, credit) == rules.kind_of(work + more, credit)
  }

  prove every kind in 0..program.kinds.size {
    rules.of_kind(work + expected, credits, kind) == rules.of_kind(work + more, credits, kind)
  }
}

proof fn permitted_with_more(
  program: Program,
  work: [Work],
  more: [Work],
  credits: [allocation.Credit],
) {
  require rules.is_permitted(program, work, credits)
  claim rules.is_permitted(program, work + more, credits)

  prove every credit in credits {
    credit.record < work.size and rules.kind_of(work + more, credit) == rules.kind_of(work, credit)
  }

  prove every at in work.size..work.size + more.size { rules.from_record(credits, at) == 0 }
  prove every kind in 0..program.kinds.size {
    rules.of_kind(work + more, credits, kind) == rules.of_kind(work, credits, kind)
  }
}
