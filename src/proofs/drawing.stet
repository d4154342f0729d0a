// The terms that tie the records to the grid of hours by kind.
part of allocation

spec fn signed_of_kind(records: [Work], kind: Int) -> Int {
  claim result >= 0

  records.sum(work => if work.kind == kind { signed_hours(work) } else { 0 })
}

spec fn creditable(program: Program, records: [Work], kind: Int) -> Int {
  signed = signed_of_kind(records, kind)
  if program.kinds.get(kind)?.cap is some(cap) { min(signed, cap) } else { signed }
}

// The credits and what's still owed add up to the grid, by kind and by requirement.
spec fn adds_up(
  program: Program,
  records: [Work],
  credits: [Credit],
  owed: [List<Size>],
  grid: [List<Size>],
) -> Bool {
  flow.has_shape(program, owed)
    and flow.has_shape(program, grid)
    and (every kind, row in owed {
      of_kind(records, credits, kind) + row.sum() == grid[kind].sum()
    })
    and (every at in 0..program.requirements.size {
      toward(credits, at) + column_total(owed, at) == column_total(grid, at)
    })
    and every kind, row in owed {
      every at, hours in row { hours <= grid[kind][at] }
    }
}

// The credit is for signed hours that the grid has.
spec fn is_drawn(records: [Work], grid: [List<Size>], credit: Credit) -> Bool {
  credit.record < records.size
    and records[credit.record].is_signed
    and kind_of(records, credit) < grid.size
    and credit.requirement < grid[kind_of(records, credit)].size
    and grid[kind_of(records, credit)][credit.requirement] > 0
}
