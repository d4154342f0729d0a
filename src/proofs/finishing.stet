// Why she could finish exactly when the program can be met and she has the hours that she still
// needs.
part of placing

proof fn what_it_takes(program: Program, records: [Work], needed: Int, hours: Int) {
  require rules.is_greatest_total(program, records, rules.required_hours(program) - needed)
  require records.size <= Size.max_items(), rules.required_hours(program) <= Size.largest()
  claim rules.could_finish_with(program, records, hours)
    == (needed <= hours and rules.can_be_met(program))

  // No finish takes fewer hours than she still needs.
  prove every finish: Finish {
    if rules.is_finish(program, records, finish) {
      needed <= finish.more.sum(work => work.hours) and rules.can_be_met(program)
    }
  } by {
    adds_no_more_than_its_hours(program, records, finish)

    prove rules.is_finish(program, [], Finish {
      more: records + finish.more,
      credits: finish.credits,
    })
  }

  // And there's one that takes no more.
  prove every finish: Finish {
    every ours: List<Credit> {
      if rules.is_finish(program, [], finish)
          and is_permitted(program, records, ours)
          and rules.required_hours(program) - total(ours) <= hours {
        rules.could_finish_with(program, records, hours)
      }
    }
  } by {
    finish_from(program, records, ours, finish, hours)
  }
}

proof fn adds_no_more_than_its_hours(program: Program, records: [Work], finish: Finish) {
  require rules.is_finish(program, records, finish)
  claim {
    earlier = finish.credits.filter(credit => credit.record < records.size)
    is_permitted(program, records, earlier)
      and rules.required_hours(program) - total(earlier) <= finish.more.sum(work => work.hours)
  }

  credits_all_that_is_asked(program, records + finish.more, finish.credits)
  within_new_hours(records, finish.more, finish.credits, finish.more.size)
}

proof fn credits_all_that_is_asked(program: Program, records: [Work], credits: [Credit]) {
  require is_permitted(program, records, credits), rules.meets_every_requirement(program, credits)
  claim total(credits) == rules.required_hours(program)

  needs = program.requirements.map(requirement => Size(requirement.hours))
  allocation.total_by_requirement(credits, needs, needs.size)
}

proof fn within_new_hours(records: [Work], more: [Work], credits: [Credit], count: Int) {
  require 0 <= count <= more.size
  require every at, work in more { from_record(credits, records.size + at) <= work.hours }
  decreases count
  claim credits.sum(credit => if records.size <= credit.record < records.size + count {
    credit.hours
  } else {
    0
  }) <= more[..count].sum(work => work.hours)

  if count > 0 { within_new_hours(records, more, credits, count - 1) }
}

// The same credits, each with its kind in place of its record.
spec fn by_kind(records: [Work], credits: [Credit]) -> [Credit] {
  credits.map(credit => Credit { ..credit, record: records.get(credit.record)?.kind else 0 })
}

spec fn qualifies_by_kind(program: Program, credit: Credit) -> Bool {
  credit.record < program.kinds.size
    and credit.requirement < program.requirements.size
    and program.kinds[credit.record].counts_toward.has(credit.requirement)
}

// Whatever work would meet the requirements, so would all that they ask for in each kind.
proof fn plenty_is_enough(program: Program, plenty: [Work], finish: Finish) {
  require rules.is_finish(program, [], finish)
  require plenty.size == program.kinds.size and every kind, work in plenty {
    work.kind == kind and work.is_signed and work.hours == rules.required_hours(program)
  }

  claim is_permitted(program, plenty, by_kind(finish.more, finish.credits))
  claim rules.meets_every_requirement(program, by_kind(finish.more, finish.credits))

  credits_all_that_is_asked(program, finish.more, finish.credits)
}

proof fn finish_from(
  program: Program,
  records: [Work],
  ours: [Credit],
  finish: Finish,
  hours: Int,
) {
  require rules.is_finish(program, [], finish), is_permitted(program, records, ours)
  require rules.required_hours(program) - total(ours) <= hours
  require records.size <= Size.max_items(), rules.required_hours(program) <= Size.largest()
  claim rules.could_finish_with(program, records, hours)

  credits_all_that_is_asked(program, finish.more, finish.credits)
  exchange(program, records, [], ours, by_kind(finish.more, finish.credits), hours)
}

// `done` and `ours` are credits from her records, and `done` and `rest` meet every requirement.
// `rest` is by kind, and is for work that she hasn't done.
spec fn is_under_way(
  program: Program,
  records: [Work],
  done: [Credit],
  ours: [Credit],
  rest: [Credit],
) -> Bool {
  (every credit in done { rules.qualifies(program, records, credit) })
    and (every credit in ours { rules.qualifies(program, records, credit) })
    and (every credit in rest { qualifies_by_kind(program, credit) })
    and (every at, work in records {
      from_record(done, at) + from_record(ours, at) <= rules.signed_hours(work)
    })
    and (every at, kind in program.kinds {
      if kind.cap is some(cap) {
        of_kind(records, done, at) + of_kind(records, ours, at) <= cap
          and of_kind(records, done, at) + from_record(rest, at) <= cap
      }
    })
    and every at, requirement in program.requirements {
      toward(done, at) + toward(rest, at) == requirement.hours
    }
}

spec fn fits_by_requirement(program: Program, ours: [Credit], rest: [Credit]) -> Bool {
  every at in 0..program.requirements.size { toward(ours, at) <= toward(rest, at) }
}

spec fn fits_by_kind(program: Program, records: [Work], ours: [Credit], rest: [Credit]) -> Bool {
  every kind in 0..program.kinds.size { of_kind(records, ours, kind) <= from_record(rest, kind) }
}

// Puts her credited hours in place of new work, a hundredth at a time. While she has more of some
// kind than the rest calls for, that replaces whatever else is under its requirement. After that,
// each of hers replaces new work of its own kind. Neither step can pass a cap.
proof fn exchange(
  program: Program,
  records: [Work],
  done: [Credit],
  ours: [Credit],
  rest: [Credit],
  hours: Int,
) {
  require is_under_way(program, records, done, ours, rest), total(rest) - total(ours) <= hours
  require fits_by_requirement(program, ours, rest) or fits_by_kind(program, records, ours, rest)
  require records.size <= Size.max_items(), total(rest) <= Size.largest()
  decreases total(ours)
  claim rules.could_finish_with(program, records, hours)

  if ours.find_where(
    credit => credit.hours > 0
      and of_kind(records, ours, kind_of(records, credit))
        > from_record(rest, kind_of(records, credit))
  ) is some(at) {
    prove toward(ours, ours[at].requirement) > 0
    if rest.find_where(credit => credit.hours > 0 and credit.requirement == ours[at].requirement)
        is some(other) {
      one_step(program, records, done, ours, rest, at, other)
      exchange(
        program,
        records,
        done + [moved(ours[at], rest[other])],
        less_one(ours, at),
        less_one(rest, other),
        hours,
      )
    }
  } else if ours.find_where(credit => credit.hours > 0) is some(at) {
    prove fits_by_kind(program, records, ours, rest)
    prove of_kind(records, ours, kind_of(records, ours[at])) > 0
    if rest.find_where(credit => credit.hours > 0 and credit.record == kind_of(records, ours[at]))
        is some(other) {
      one_step(program, records, done, ours, rest, at, other)
      exchange(
        program,
        records,
        done + [moved(ours[at], rest[other])],
        less_one(ours, at),
        less_one(rest, other),
        hours,
      )
    }
  } else {
    do_the_rest(program, records, done, ours, rest, hours)
  }
}

spec fn moved(ours: Credit, replaced: Credit) -> Credit {
  Credit { record: ours.record, requirement: replaced.requirement, hours: 1 }
}

spec fn less_one(credits: [Credit], at: Int) -> [Credit] {
  credit = credits.get(at) else return credits
  credits.with_item_at(at, Credit { ..credit, hours: max(credit.hours - 1, 0) })
}

proof fn one_less(records: [Work], credits: [Credit], at: Int) {
  require 0 <= at < credits.size and credits[at].hours > 0
  claim total(less_one(credits, at)) == total(credits) - 1
  claim every record: Int {
    from_record(less_one(credits, at), record)
      == from_record(credits, record) - Int(record == credits[at].record)
  }

  claim every requirement: Int {
    toward(less_one(credits, at), requirement)
      == toward(credits, requirement) - Int(requirement == credits[at].requirement)
  }

  claim every kind: Int {
    of_kind(records, less_one(credits, at), kind)
      == of_kind(records, credits, kind) - Int(kind == kind_of(records, credits[at]))
  }
}

proof fn one_step(
  program: Program,
  records: [Work],
  done: [Credit],
  ours: [Credit],
  rest: [Credit],
  at: Int,
  other: Int,
) {
  require is_under_way(program, records, done, ours, rest)
  require 0 <= at < ours.size
    and ours[at].hours > 0
    and 0 <= other < rest.size
    and rest[other].hours > 0
  require {
    kind = kind_of(records, ours[at])
    (rest[other].record == kind and fits_by_kind(program, records, ours, rest))
      or (rest[other].requirement == ours[at].requirement
        and of_kind(records, ours, kind) > from_record(rest, kind)
        and fits_by_requirement(program, ours, rest))
  }

  claim is_under_way(
    program,
    records,
    done + [moved(ours[at], rest[other])],
    less_one(ours, at),
    less_one(rest, other),
  )
  claim fits_by_requirement(program, less_one(ours, at), less_one(rest, other))
    or fits_by_kind(program, records, less_one(ours, at), less_one(rest, other))
  claim total(less_one(ours, at)) == total(ours) - 1 >= 0
  claim total(less_one(rest, other)) == total(rest) - 1

  one_less(records, ours, at)
  one_less(records, rest, other)
}

// Once all of her credit is used, what's left is the work that she has to do.
proof fn do_the_rest(
  program: Program,
  records: [Work],
  done: [Credit],
  ours: [Credit],
  rest: [Credit],
  hours: Int,
) {
  require is_under_way(program, records, done, ours, rest), total(rest) <= hours
  require records.size <= Size.max_items(), total(rest) <= Size.largest()
  claim rules.could_finish_with(program, records, hours)

  more = range_list(0, program.kinds.size)
    .map(kind => Work { kind, hours: from_record(rest, kind), is_signed: true })
  added = rest.map(credit => Credit { ..credit, record: records.size + credit.record })
  all_of_the_rest(rest, more, more.size)
  prove every credit in added {
    kind_of(records + more, credit) == credit.record - records.size
  }

  prove every at: Int {
    from_record(added, at) == from_record(rest, at - records.size)
  }

  prove every at: Int { toward(added, at) == toward(rest, at) }
  prove every kind: Int {
    of_kind(records + more, added, kind) == from_record(rest, kind)
  }

  prove every kind: Int {
    of_kind(records + more, done, kind) == of_kind(records, done, kind)
  }

  prove every at in 0..records.size { from_record(added, at) == 0 }
  prove every at in records.size..records.size + more.size { from_record(done, at) == 0 }
  prove rules.is_finish(program, records, Finish { more, credits: done + added })
}

proof fn all_of_the_rest(rest: [Credit], more: [Work], count: Int) {
  require 0 <= count <= more.size,
    every kind, work in more { work.hours == from_record(rest, kind) }
  decreases count
  claim more[..count].sum(work => work.hours)
    == rest.sum(credit => if credit.record < count { credit.hours } else { 0 })

  if count > 0 { all_of_the_rest(rest, more, count - 1) }
}
