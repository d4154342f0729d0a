// What follows from adding up the credits by requirement and by record.
part of allocation

// The credits' total can be added up requirement by requirement.
pub proof fn total_by_requirement(credits: [Credit], credited: [Size], count: Int) {
  require 0 <= count <= credited.size
  require every at, hours in credited { hours == toward(credits, at) }
  decreases count
  claim credits.sum(credit => if credit.requirement < count { credit.hours } else { 0 })
    == credited[..count].sum()

  if count > 0 { total_by_requirement(credits, credited, count - 1) }
}

proof fn total_by_record(records: [Work], credits: [Credit], unused: [Size], count: Int) {
  require 0 <= count <= records.size and unused.size == records.size
  require every at, work in records { from_record(credits, at) + unused[at] == signed_hours(work) }
  decreases count
  claim credits.sum(credit => if credit.record < count { credit.hours } else { 0 })
      + unused[..count].sum()
    == records[..count].sum(work => signed_hours(work))

  if count > 0 { total_by_record(records, credits, unused, count - 1) }
}

// If some permitted allocation meets every requirement, so does any that credits as much.
pub proof fn as_much_is_enough(
  program: Program,
  records: [Work],
  credited: [Size],
  other: [Credit],
) {
  require is_permitted(program, records, other), rules.meets_every_requirement(program, other)
  require credited.size == program.requirements.size and total(other) <= credited.sum()
  require every at, requirement in program.requirements { credited[at] <= requirement.hours }
  claim every at, requirement in program.requirements { credited[at] == requirement.hours }

  needs = program.requirements.map(requirement => Size(requirement.hours))
  total_by_requirement(other, needs, needs.size)
  no_slack(credited, needs)
}

proof fn no_slack(lower: [Size], upper: [Size]) {
  require lower.size == upper.size and every at, hours in lower { hours <= upper[at] }
  decreases lower.size
  claim lower.sum() <= upper.sum()
  claim if lower.sum() == upper.sum() { lower == upper }

  if lower.size > 0 { no_slack(lower[..lower.size - 1], upper[..upper.size - 1]) }
}

// No permitted allocation credits more than the first `count` requirements ask for, toward those.
pub proof fn within_required_hours(
  program: Program,
  records: [Work],
  credits: [Credit],
  count: Int,
) {
  require 0 <= count <= program.requirements.size, is_permitted(program, records, credits)
  decreases count
  claim credits.sum(credit => if credit.requirement < count { credit.hours } else { 0 })
    <= program.requirements[..count].sum(requirement => requirement.hours)
  claim if count == program.requirements.size {
    total(credits) <= program.requirements.sum(requirement => requirement.hours)
  }

  if count > 0 { within_required_hours(program, records, credits, count - 1) }
}
