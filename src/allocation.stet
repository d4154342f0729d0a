// Decides where each hour of one apprentice's work counts.
part proofs/drawing, proofs/greatest_total, proofs/totals

import ./flow { Grid, column_total }
import ./program { Program }
import ./rules { from_record, is_permitted, kind_of, of_kind, signed_hours, total, toward }

// What the rules need to know about a work record.
pub data Work { kind: Size, hours: Size, is_signed: Bool }

// Some of one record's hours, counted toward one requirement.
pub data Credit { record: Size, requirement: Size, hours: Size }

pub type Allocation {
  pub readonly credits: List<Credit>,
  // For each record, the signed hours that aren't credited.
  pub readonly unused: List<Size>,
  // For each requirement, the hours that it has and the hours that it still lacks.
  pub readonly credited: List<Size>,
  pub readonly lacking: List<Size>,
}

pub fn Allocation.is_complete(self) -> Bool { @lacking.all(hours => hours == 0) }

// Allocates for the greatest total credit. Among records of one kind, the earlier are used first.
pub fn allocate(program: Program, records: [Work]) -> Allocation {
  require records.all(work => work.kind < program.kinds.size)
  require records.sum(work => work.hours) <= Size.largest()

  // There's always an answer.
  claim terminates
  claim never panics

  claim is_permitted(program, records, result.credits)

  // No hour is credited twice, and none goes missing.
  claim result.unused.size == records.size
  claim every at, work in records {
    from_record(result.credits, at) + result.unused[at] == signed_hours(work)
  }

  claim result.credited.sum() + result.unused.sum() == records.sum(work => signed_hours(work))

  // Unsigned hours are never credited.
  claim every credit in result.credits { records[credit.record].is_signed }

  // Each requirement's figures are those of its credits.
  claim result.credited.size == result.lacking.size == program.requirements.size
  claim every at, requirement in program.requirements {
    result.credited[at] == toward(result.credits, at)
      and result.lacking[at] == requirement.hours - result.credited[at]
  }

  claim result.credited.sum() == total(result.credits)

  // No permitted allocation credits more.
  claim rules.none_credit_more(program, records, total(result.credits))

  // Nobody is short if some permitted allocation would meet every requirement.
  claim every other: List<Credit> {
    if is_permitted(program, records, other) and rules.meets_every_requirement(program, other) {
      result.is_complete()
    }
  }

  // Nobody is passed who hasn't met them all.
  claim if result.is_complete() { rules.meets_every_requirement(program, result.credits) }

  supplies = creditable_by_kind(program, records)
  sharing = flow.share_out(program, supplies)
  grid = sharing.grid
  (credits, unused) = draw_from_records(program, records, grid)
  credited = List.filled_by(program.requirements.size, at => flow.credited_to(grid, at))
  prove every at, hours in credited { hours <= program.requirements[at].hours }
  lacking = List.filled_by(credited.size, at => Size(program.requirements[at].hours - credited[at]))

  proof total_by_record(records, credits, unused, records.size)
  proof total_by_requirement(credits, credited, credited.size)
  prove every other: rules.AnyCredits {
    if is_permitted(program, records, other.credits) { total(other.credits) <= total(credits) }
  } by {
    none_credits_more(program, records, supplies, grid, sharing.last_search, credits, other.credits)
  }

  prove every other: List<Credit> {
    if is_permitted(program, records, other) and rules.meets_every_requirement(program, other) {
      lacking.all(hours => hours == 0)
    }
  } by {
    if is_permitted(program, records, other) and rules.meets_every_requirement(program, other) {
      as_much_is_enough(program, records, credited, other)
    }
  }

  Allocation { credits, unused, credited, lacking }
}

// The signed hours of each kind, up to its cap.
fn creditable_by_kind(program: Program, records: [Work]) -> List<Size> {
  claim result.size == program.kinds.size
  claim every at, hours in result { hours == creditable(program, records, at) }

  var totals = List.filled(program.kinds.size, Size(0))
  for record, work in records {
    invariant every at, hours in totals { hours == signed_of_kind(records[..record], at) }

    if work.is_signed { totals[work.kind] += work.hours }
  }

  for at, kind in program.kinds {
    if kind.cap is some(cap) { totals[at] = min(totals[at], cap) }
  }

  totals
}

// Finds the records that the grid's hours come from. Returns the credits, and what's left of each
// record.
fn draw_from_records(program: Program, records: [Work], grid: Grid) -> (List<Credit>, List<Size>) {
  proved require flow.has_shape(program, grid) and records.all(work => work.kind < grid.size)
  proved require every kind, row in grid { row.sum() <= signed_of_kind(records, kind) }
  claim every credit in result.0 { is_drawn(records, grid, credit) }
  claim every kind, row in grid { of_kind(records, result.0, kind) == row.sum() }
  claim every at in 0..program.requirements.size { toward(result.0, at) == column_total(grid, at) }
  claim result.1.size == records.size
  claim every at, work in records {
    from_record(result.0, at) + result.1[at] == signed_hours(work)
  }

  var owed = grid, credits = List<Credit>(), unused = List<Size>()
  for record, work in records {
    invariant adds_up(program, records, credits, owed, grid)
    invariant every credit in credits { is_drawn(records, grid, credit) }
    invariant every at, hours in unused {
      from_record(credits, at) + hours == signed_hours(records[at])
    }

    invariant unused.size == record and every credit in credits { credit.record < record }
    invariant every kind, row in owed { row.sum() <= signed_of_kind(records[record..], kind) }

    var left: Size = if work.is_signed { work.hours } else { 0 }
    for requirement in 0..program.requirements.size {
      invariant adds_up(program, records, credits, owed, grid)
      invariant every credit in credits { is_drawn(records, grid, credit) }
      invariant every at, hours in unused {
        from_record(credits, at) + hours == signed_hours(records[at])
      }

      invariant every credit in credits { credit.record <= record }
      invariant from_record(credits, record) + left == signed_hours(work)
      invariant left == 0 or every at in 0..requirement { owed[work.kind][at] == 0 }
      invariant every kind, row in owed {
        row.sum()
          <= signed_of_kind(records[record + 1..], kind) + if kind == work.kind { left } else { 0 }
      }

      hours = min(left, owed[work.kind][requirement])
      if hours == 0 { continue }
      credits.push(Credit { record, requirement, hours })
      flow.set_cell(edit owed, work.kind, requirement, owed[work.kind][requirement] - hours)
      left -= hours
    }

    unused.push(left)
  }

  (credits, unused)
}
