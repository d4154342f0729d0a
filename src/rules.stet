// What it means for an allocation to be permitted, in the spec's terms. These definitions are only
// for claims, and call none of the code that they judge.
import ./allocation { Credit, Work }
import ./program { Program }

pub spec fn signed_hours(work: Work) -> Int {
  if work.is_signed { work.hours } else { 0 }
}

pub spec fn total(credits: [Credit]) -> Int { credits.sum(credit => credit.hours) }

pub spec fn from_record(credits: [Credit], record: Int) -> Int {
  credits.sum(credit => if credit.record == record { credit.hours } else { 0 })
}

pub spec fn toward(credits: [Credit], requirement: Int) -> Int {
  credits.sum(credit => if credit.requirement == requirement { credit.hours } else { 0 })
}

// The kind of work that a credit is for, or -1 if there's no such record.
pub spec fn kind_of(records: [Work], credit: Credit) -> Int {
  if credit.record < records.size { records[credit.record].kind } else { -1 }
}

pub spec fn of_kind(records: [Work], credits: [Credit], kind: Int) -> Int {
  credits.sum(credit => if kind_of(records, credit) == kind { credit.hours } else { 0 })
}

pub spec fn qualifies(program: Program, records: [Work], credit: Credit) -> Bool {
  0 <= kind_of(records, credit) < program.kinds.size
    and credit.requirement < program.requirements.size
    and program.kinds[kind_of(records, credit)].counts_toward.has(credit.requirement)
}

// Hours count only where they qualify, and no more of them than a record has signed, a cap allows
// or a requirement asks for.
pub spec fn is_permitted(program: Program, records: [Work], credits: [Credit]) -> Bool {
  (every credit in credits { qualifies(program, records, credit) })
    and (every at, work in records { from_record(credits, at) <= signed_hours(work) })
    and (every at, kind in program.kinds {
      if kind.cap is some(cap) { of_kind(records, credits, at) <= cap }
    })
    and every at, requirement in program.requirements { toward(credits, at) <= requirement.hours }
}

pub spec fn meets_every_requirement(program: Program, credits: [Credit]) -> Bool {
  every at, requirement in program.requirements { toward(credits, at) >= requirement.hours }
}

// Any credits at all, even more of them than a List could hold.
pub spec data AnyCredits { credits: List<Credit> }

pub spec fn none_credit_more(program: Program, records: [Work], hours: Int) -> Bool {
  every other: AnyCredits {
    if is_permitted(program, records, other.credits) { total(other.credits) <= hours }
  }
}

// Some permitted allocation credits this many hours, and none credits more.
pub spec fn is_greatest_total(program: Program, records: [Work], hours: Int) -> Bool {
  (any credits: List<Credit> {
    is_permitted(program, records, credits) and total(credits) == hours
  }) and none_credit_more(program, records, hours)
}

pub spec fn all_signed(records: [Work]) -> [Work] {
  records.map(work => Work { kind: work.kind, hours: work.hours, is_signed: true })
}

// One way to finish: some more work of any kinds, and an allocation that meets every requirement.
pub spec data Finish { more: List<Work>, credits: List<Credit> }

pub spec fn is_finish(program: Program, records: [Work], finish: Finish) -> Bool {
  is_permitted(program, records + finish.more, finish.credits)
    and meets_every_requirement(program, finish.credits)
}

// Some choice of work, of at most this many hours in all, would meet every requirement.
pub spec fn could_finish_with(program: Program, records: [Work], hours: Int) -> Bool {
  any finish: Finish {
    is_finish(program, records, finish) and finish.more.sum(work => work.hours) <= hours
  }
}

pub spec fn can_be_met(program: Program) -> Bool {
  any finish: Finish { is_finish(program, [], finish) }
}

pub spec fn required_hours(program: Program) -> Int {
  program.requirements.sum(requirement => requirement.hours)
}
