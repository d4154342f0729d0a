// The employers that an apprentice could turn to for the work that she lacks.
import time { Date }
import ./apprentice { Record }
import ./program { Program }

// What the signed records show that one employer has offered toward one requirement.
pub data Lead { employer: Text, kinds: List<Size> = [], hours: Size = 0, latest: Date }

// The record shows that its employer has offered work that counts toward the requirement.
spec fn offers(program: Program, record: Record, requirement: Size) -> Bool {
  record.work.is_signed
    and record.work.hours > 0
    and program.kinds.get(record.work.kind) is some(kind)
    and kind.counts_toward.has(requirement)
}

pub spec fn has_offered(
  program: Program,
  records: [Record],
  employer: Str,
  requirement: Size,
) -> Bool {
  any record in records {
    record.employer == employer and offers(program, record, requirement)
  }
}

// No employer that has offered the requirement's work in these records is left out.
pub spec fn lists_all(
  program: Program,
  records: [Record],
  requirement: Size,
  found: [Lead],
) -> Bool {
  every record in records {
    if offers(program, record, requirement) {
      any lead in found { lead.employer == record.employer }
    }
  }
}

// Lists the employers that have offered the most hours first.
pub fn find(program: Program, records: [Record], requirement: Size) -> List<Lead> {
  claim lists_all(program, records, requirement, result)
  claim every lead in result { has_offered(program, records, lead.employer, requirement) }

  var by_employer = Map<Text, Lead>()
  for at, record in records {
    invariant every employer, lead in by_employer { lead.employer == employer }
    invariant every earlier in records[..at] {
      if offers(program, earlier, requirement) { by_employer.has(earlier.employer) }
    }

    invariant every employer, _ in by_employer {
      any earlier in records {
        earlier.employer == employer and offers(program, earlier, requirement)
      }
    }

    work = record.work
    if not work.is_signed or work.hours == 0 or not program.qualifies(work.kind, requirement) {
      continue
    }

    edit lead = by_employer.get_or_insert_by(record.employer, () => Lead {
      employer: record.employer,
      latest: record.date,
    })

    lead.kinds.push_unique(work.kind)
    lead.hours += work.hours
    if record.date > lead.latest { lead.latest = record.date }
  }

  by_employer.values().sorted_by(lead => -lead.hours)
}
