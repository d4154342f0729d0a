// The terms that describe a search that's under way.
part of flow

// Each giver qualifies, and no source promises more than the rest of its path can give. Every path
// has some hours, and ends at spare ones.
spec fn has_sound_paths(
  program: Program,
  supplies: [Size],
  grid: [List<Size>],
  sources: [Source?],
  givers: [Size?],
) -> Bool {
  sources.size == program.kinds.size
    and supplies.size == sources.size
    and grid.size == sources.size
    and givers.size == program.requirements.size
    and (every at, giver in givers {
      if giver is some(kind) {
        kind < sources.size
          and sources[kind] is not none
          and program.kinds[kind].counts_toward.has(at)
      }
    })
    and every kind, found in sources {
      if found is some(source) {
        source.hours > 0
          and if source.taken_from is some(at) {
            at < givers.size
              and givers[at] is some(giver)
              and giver < sources.size
              and sources[giver] is some(next)
              and source.hours <= next.hours
              and source.hours <= (grid[kind].get(at) else 0)
              and next.rank < source.rank
          } else {
            source.hours <= supplies[kind] - grid[kind].sum()
          }
      }
    }
}

// Every requirement that this kind qualifies for has a giver.
spec fn is_followed(program: Program, givers: [Size?], kind: Int) -> Bool {
  0 <= kind < program.kinds.size and every at, giver in givers {
    giver is not none or not program.kinds[kind].counts_toward.has(at)
  }
}

// Every kind that's credited to this requirement has a source.
spec fn is_freed(grid: [List<Size>], sources: [Source?], requirement: Int) -> Bool {
  sources.size == grid.size
    and every kind, source in sources { source is not none or grid[kind].get(requirement) == 0 }
}

// Only kinds with a source have joined the queue, and none of them twice.
spec fn is_queue_of(sources: [Source?], waiting: [Size]) -> Bool {
  waiting.size == sources.count(source => source is not none)
    and (every kind in waiting { kind < sources.size and sources[kind] is not none })
    and every found in sources {
      if found is some(source) { source.rank < waiting.size }
    }
}

// The requirement is short, and the search has found a way to give it more.
spec fn can_fill(program: Program, grid: [List<Size>], search: Search, target: Size) -> Bool {
  target < search.givers.size == program.requirements.size
    and search.givers[target] is not none
    and column_total(grid, target) < program.requirements[target].hours
}

// The rank of the source that a path goes to from this requirement, or -1 if there's none.
spec fn giver_rank(search: Search, requirement: Size) -> Int {
  if requirement < search.givers.size
      and search.givers[requirement] is some(kind)
      and kind < search.sources.size
      and search.sources[kind] is some(source) {
    source.rank
  } else {
    -1
  }
}

spec fn spare_hours(supplies: [Size], grid: [List<Size>]) -> Int {
  range_list(0, min(supplies.size, grid.size)).sum(kind => supplies[kind] - grid[kind].sum())
}
