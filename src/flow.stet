// Shares out the hours of each kind of work among the requirements, for the greatest total.
//
// This is a maximum flow, found by augmenting paths. A short requirement can take spare hours, or
// it can take hours from another requirement that can replace them in the same way.
part proofs/search

import ./program { Program }

// The hours that are credited, by kind of work and then by requirement.
pub type Grid = List<List<Size>>

// How many hours of a kind can be had without lowering any requirement's credit. They're spare
// unless they have to be taken from a requirement.
pub data Source {
  hours: Size,
  taken_from: Size? = none,
  // How many sources were found before this one. It falls along a path, so no path is a circle.
  rank: ProofOnly<Size>,
}

pub data Search {
  // For each kind, where more of it can be had.
  sources: List<Source?>,
  // For each requirement, a kind that qualifies for it and has a source.
  givers: List<Size?>,
}

// The last search, which found nothing more to do, is the evidence that the grid is the best.
pub data Sharing { grid: Grid, last_search: ProofOnly<Search> }

pub spec fn column_total(grid: [List<Size>], requirement: Int) -> Int {
  claim result >= 0

  grid.sum(row => row.get(requirement) else 0)
}

pub spec fn has_shape(program: Program, grid: [List<Size>]) -> Bool {
  grid.size == program.kinds.size and every row in grid { row.size == program.requirements.size }
}

// The grid gives only hours that there are, where they qualify and are asked for.
pub spec fn fits(program: Program, supplies: [Size], grid: [List<Size>]) -> Bool {
  has_shape(program, grid)
    and supplies.size == grid.size
    and (every kind, row in grid { row.sum() <= supplies[kind] })
    and (every at, requirement in program.requirements {
      column_total(grid, at) <= requirement.hours
    })
    and every kind, row in grid {
      every at, hours in row { hours == 0 or program.kinds[kind].counts_toward.has(at) }
    }
}

// The search has reached every kind with spare hours, and has followed every way on from there.
pub spec fn is_exhaustive(
  program: Program,
  supplies: [Size],
  grid: [List<Size>],
  search: Search,
) -> Bool {
  fits(program, supplies, grid)
    and search.sources.size == grid.size
    and search.givers.size == program.requirements.size
    and (every kind, source in search.sources {
      source is not none or grid[kind].sum() == supplies[kind]
    })
    and every kind, source in search.sources {
      every at, giver in search.givers {
        (source is none or giver is not none or not program.kinds[kind].counts_toward.has(at))
          and (source is not none or giver is none or grid[kind][at] == 0)
      }
    }
}

// Every requirement that the search could give more to is full.
pub spec fn is_stuck(program: Program, grid: [List<Size>], search: Search) -> Bool {
  search.givers.size == program.requirements.size and every at, giver in search.givers {
    giver is none or column_total(grid, at) == program.requirements[at].hours
  }
}

// `supplies` has the hours of each kind that may be credited. Where requirements compete for them,
// the earlier one is filled first.
pub fn share_out(program: Program, supplies: [Size]) -> Sharing {
  require supplies.size == program.kinds.size
  claim terminates
  claim never panics
  claim is_exhaustive(program, supplies, result.grid, result.last_search)
  claim is_stuck(program, result.grid, result.last_search)

  var grid = List.filled(supplies.size, List.filled(program.requirements.size, Size(0)))
  loop {
    // Each round turns one grid that fits into another with a greater total.
    invariant fits(program, supplies, grid)
    decreases spare_hours(supplies, grid)

    search = find_sources(program, supplies, grid)
    target = first_to_fill(program, grid, search)
      else return Sharing { grid, last_search: proof_only(search) }
    fill(program, proof_only(supplies), edit grid, search, target)
  }
}

// Searches breadth first from the kinds that have spare hours. Taking the shortest paths is what
// keeps the number of rounds independent of the number of hours.
fn find_sources(program: Program, supplies: [Size], grid: Grid) -> Search {
  proved require fits(program, supplies, grid)
  claim terminates
  claim never panics
  claim is_exhaustive(program, supplies, grid, result)
  claim has_sound_paths(program, supplies, grid, result.sources, result.givers)

  var sources = List<Source?>(), waiting = List<Size>()
  for kind, supply in supplies {
    invariant sources.size == kind
    invariant is_queue_of(sources, waiting)

    spare = supply - grid[kind].sum()
    sources.push(
      if spare > 0 { Source { hours: spare, rank: proof_only(waiting.size) } } else { none }
    )
    if spare > 0 { waiting.push(kind) }
  }

  var givers = List<Size?>.filled(program.requirements.size, none), next = 0
  while next < waiting.size {
    invariant has_sound_paths(program, supplies, grid, sources, givers)
    invariant every at, source in sources {
      if source is none { grid[at].sum() == supplies[at] } else { waiting.has(at) }
    }

    invariant next <= waiting.size
      and every i in 0..next { is_followed(program, givers, waiting[i]) }
    invariant every at, found in givers { found is none or is_freed(grid, sources, at) }
    invariant is_queue_of(sources, waiting)
    decreases sources.size - next

    giver = waiting[next]
    available = sources[giver]?.hours else panic("a kind only waits once it has a source")
    for requirement in 0..givers.size {
      invariant next < waiting.size
        and waiting[next] == giver
        and sources[giver] is some(own)
        and own.hours == available
      invariant is_followed(program, givers[..requirement], giver)
      invariant every at, found in givers { found is none or is_freed(grid, sources, at) }
      invariant is_queue_of(sources, waiting)

      if givers[requirement] is not none or not program.qualifies(giver, requirement) { continue }
      givers[requirement] = giver

      // The giver could replace what this requirement has now, which frees those hours.
      for kind, row in grid {
        invariant has_sound_paths(program, supplies, grid, sources, givers)
        invariant is_queue_of(sources, waiting)
        invariant every at, found in givers {
          found is none or at == requirement or is_freed(grid, sources, at)
        }

        invariant every at in 0..kind { sources[at] is not none or grid[at][requirement] == 0 }

        if sources[kind] is not none or row[requirement] == 0 { continue }
        sources[kind] = Source {
          hours: min(available, row[requirement]),
          taken_from: requirement,
          rank: proof_only(waiting.size),
        }

        waiting.push(kind)
      }
    }

    next += 1
  }

  Search { sources, givers }
}

fn first_to_fill(program: Program, grid: Grid, search: Search) -> Size? {
  proved require has_shape(program, grid) and search.givers.size == program.requirements.size
  claim if result is some(target) {
    can_fill(program, grid, search, target)
  } else {
    is_stuck(program, grid, search)
  }

  for requirement, giver in search.givers {
    if giver is not none and room(program, grid, requirement) > 0 { return requirement }
  }

  none
}

// Gives the target as much as its path allows, and leaves every other requirement's total as it
// was.
fn fill(
  program: Program,
  supplies: ProofOnly<List<Size>>,
  edit grid: Grid,
  search: Search,
  target: Size,
) {
  proved require fits(program, supplies, grid)
  proved require has_sound_paths(program, supplies, grid, search.sources, search.givers)
  proved require can_fill(program, grid, search, target)
  claim terminates
  claim never panics
  claim fits(program, supplies, grid)
  claim spare_hours(supplies, grid) < spare_hours(supplies, old grid)

  var requirement = target, hours = room(program, grid, target)
  loop {
    invariant fits(program, supplies, grid)
    invariant every at, row in grid { row.sum() == (old grid)[at].sum() }
    invariant column_total(grid, requirement) + hours <= program.requirements[requirement].hours
    invariant hours > 0 and giver_rank(search, requirement) >= 0

    // The rest of the path hasn't been touched, so it still has the hours that the search saw.
    invariant every at, found in search.sources {
      if found is some(ahead) and ahead.rank <= giver_rank(search, requirement) {
        grid[at] == (old grid)[at]
      }
    }

    decreases giver_rank(search, requirement)

    kind = search.givers[requirement] else panic("a path only has requirements with givers")
    source = search.sources[kind] else panic("a giver has a source")

    // A source's hours allow for the rest of its path, so only the first one lowers this.
    hours = min(hours, source.hours)
    set_cell(edit grid, kind, requirement, grid[kind][requirement] + hours)
    requirement = source.taken_from else return
    set_cell(edit grid, kind, requirement, grid[kind][requirement] - hours)
  }
}

fn room(program: Program, grid: Grid, requirement: Size) -> Size {
  program.requirements[requirement].hours - credited_to(grid, requirement)
}

pub fn credited_to(grid: Grid, requirement: Size) -> Size {
  claim result == column_total(grid, requirement)

  grid.sum(row => row[requirement])
}

pub fn set_cell(edit grid: Grid, kind: Size, requirement: Size, hours: Size) {
  require kind < grid.size and requirement < grid[kind].size
  claim grid == (old grid).with_item_at(kind, (old grid)[kind].with_item_at(requirement, hours))
  claim grid[kind].sum() == (old grid)[kind].sum() + hours - (old grid)[kind][requirement]
  claim every at: Int {
    column_total(grid, at)
      == column_total(old grid, at)
        + if at == requirement { hours - (old grid)[kind][requirement] } else { 0 }
  }

  grid[kind][requirement] = hours
}
