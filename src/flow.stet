// Shares out the hours of each kind of work among the requirements, for the greatest total.
//
// This is a maximum flow, found by augmenting paths. A short requirement can take spare hours, or
// it can take hours from another requirement that can replace them in the same way.
import ./program { Program }

// The hours that are credited, by kind of work and then by requirement.
pub type Grid = List<List<Size>>

// How many hours of a kind can be had without lowering any requirement's credit. They're spare
// unless they have to be taken from a requirement.
data Source { hours: Size, taken_from: Size? = none }

data Search {
  // For each kind, where more of it can be had.
  sources: List<Source?>,
  // For each requirement, a kind that qualifies for it and has a source.
  givers: List<Size?>,
}

// `supplies` has the hours of each kind that may be credited. Where requirements compete for them,
// the earlier one is filled first.
pub fn share_out(program: Program, supplies: [Size]) -> Grid {
  require supplies.size == program.kinds.size

  var grid = List.filled(supplies.size, List.filled(program.requirements.size, Size(0)))
  loop {
    search = find_sources(program, supplies, grid)
    target = first_to_fill(program, grid, search) else return grid
    fill(program, edit grid, search, target)
  }
}

// Searches breadth first from the kinds that have spare hours. Taking the shortest paths is what
// keeps the number of rounds independent of the number of hours.
fn find_sources(program: Program, supplies: [Size], grid: Grid) -> Search {
  var sources = List<Source?>(), waiting = List<Size>()
  for kind, supply in supplies {
    spare = supply - grid[kind].sum()
    sources.push(if spare > 0 { Source { hours: spare } } else { none })
    if spare > 0 { waiting.push(kind) }
  }

  var givers = List<Size?>.filled(program.requirements.size, none), next = 0
  while next < waiting.size {
    giver = waiting[next]
    available = sources[giver]?.hours else panic("a kind only waits once it has a source")
    for requirement in 0..givers.size {
      if givers[requirement] is not none or not program.qualifies(giver, requirement) { continue }
      givers[requirement] = giver

      // The giver could replace what this requirement has now, which frees those hours.
      for kind, row in grid {
        if sources[kind] is not none or row[requirement] == 0 { continue }
        sources[kind] = Source { hours: min(available, row[requirement]), taken_from: requirement }
        waiting.push(kind)
      }
    }

    next += 1
  }

  Search { sources, givers }
}

fn first_to_fill(program: Program, grid: Grid, search: Search) -> Size? {
  for requirement, giver in search.givers {
    if giver is not none and room(program, grid, requirement) > 0 { return requirement }
  }

  none
}

// Gives the target as much as its path allows, and leaves every other requirement's total as it
// was.
fn fill(program: Program, edit grid: Grid, search: Search, target: Size) {
  var requirement = target, hours = room(program, grid, target)
  loop {
    kind = search.givers[requirement] else panic("a path only has requirements with givers")
    source = search.sources[kind] else panic("a giver has a source")

    // A source's hours allow for the rest of its path, so only the first one lowers this.
    hours = min(hours, source.hours)
    grid[kind][requirement] += hours
    requirement = source.taken_from else return
    grid[kind][requirement] -= hours
  }
}

fn room(program: Program, grid: Grid, requirement: Size) -> Size {
  program.requirements[requirement].hours - credited_to(grid, requirement)
}

pub fn credited_to(grid: Grid, requirement: Size) -> Size { grid.sum(row => row[requirement]) }
