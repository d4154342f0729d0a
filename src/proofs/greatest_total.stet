// Why no permitted allocation credits more. This is the minimum cut of a maximum flow.
//
// When the last search ends, the kinds that it didn't reach are used up, and the requirements that
// it did reach are full. Any permitted credit belongs to at least one of those two groups, and each
// of ours to exactly one. Nobody can have more than we do in either group, and so not in all.
part of allocation

proof fn none_credits_more(
  program: Program,
  records: [Work],
  supplies: [Size],
  grid: [List<Size>],
  search: flow.Search,
  ours: [Credit],
  other: [Credit],
) {
  require flow.is_exhaustive(program, supplies, grid, search), flow.is_stuck(program, grid, search)
  require every kind, hours in supplies { hours == creditable(program, records, kind) }
  require every credit in ours { is_drawn(records, grid, credit) }
  require every kind, row in grid { of_kind(records, ours, kind) == row.sum() }
  require every at in 0..program.requirements.size { toward(ours, at) == column_total(grid, at) }
  require is_permitted(program, records, other)
  claim total(other) <= total(ours)

  used_up = search.sources.map(source => source is none)
  full = search.givers.map(giver => giver is not none)
  prove every kind in 0..grid.size {
    of_kind(records, other, kind) <= signed_of_kind(records, kind)
  } by {
    within_signed_hours(records, other, kind, records.size)
  }

  groups_compare(other, ours, credit => kind_of(records, credit), used_up, used_up.size)
  groups_compare(other, ours, credit => credit.requirement, full, full.size)
  prove total(other)
    <= in_groups(other, credit => kind_of(records, credit), used_up, used_up.size)
      + in_groups(other, credit => credit.requirement, full, full.size)

  // None of our credits is in both groups, so for us the bound is exact.
  prove total(ours)
    == in_groups(ours, credit => kind_of(records, credit), used_up, used_up.size)
      + in_groups(ours, credit => credit.requirement, full, full.size)
}

// The hours in the chosen groups, among the first `count`.
spec fn in_groups(
  credits: [Credit],
  group_of: fn(Credit) -> Int,
  is_chosen: [Bool],
  count: Int,
) -> Int {
  credits.sum(credit => if group_of(credit) < count and is_chosen.get(group_of(credit)) == true {
    credit.hours
  } else {
    0
  })
}

spec fn in_group(credits: [Credit], group_of: fn(Credit) -> Int, group: Int) -> Int {
  credits.sum(credit => if group_of(credit) == group { credit.hours } else { 0 })
}

proof fn one_more_group(
  credits: [Credit],
  group_of: fn(Credit) -> Int,
  is_chosen: [Bool],
  group: Int,
) {
  require 0 <= group < is_chosen.size
  claim in_groups(credits, group_of, is_chosen, group + 1)
    == in_groups(credits, group_of, is_chosen, group)
      + if is_chosen[group] { in_group(credits, group_of, group) } else { 0 }
}

proof fn groups_compare(
  fewer: [Credit],
  more: [Credit],
  group_of: fn(Credit) -> Int,
  is_chosen: [Bool],
  count: Int,
) {
  require 0 <= count <= is_chosen.size
  require every group in 0..count {
    if is_chosen[group] {
      in_group(fewer, group_of, group) <= in_group(more, group_of, group)
    }
  }

  decreases count
  claim in_groups(fewer, group_of, is_chosen, count) <= in_groups(more, group_of, is_chosen, count)

  if count > 0 {
    groups_compare(fewer, more, group_of, is_chosen, count - 1)

    // Both sides gain the last group.
    one_more_group(fewer, group_of, is_chosen, count - 1)
    one_more_group(more, group_of, is_chosen, count - 1)  // This is the other side.
  }
}

// Credits that stay within each record's signed hours stay within each kind's too.
proof fn within_signed_hours(records: [Work], credits: [Credit], kind: Int, count: Int) {
  require 0 <= count <= records.size and kind >= 0
  require every at, work in records { from_record(credits, at) <= signed_hours(work) }
  decreases count
  claim in_groups(credits, credit => credit.record, records.map(work => work.kind == kind), count)
    <= signed_of_kind(records[..count], kind)
  claim if count == records.size {
    of_kind(records, credits, kind) <= signed_of_kind(records, kind)
  }

  if count > 0 { within_signed_hours(records, credits, kind, count - 1) }
}
