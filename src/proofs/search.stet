// The terms that describe a search that's under way.
part of flow

// Each giver qualifies, and no source promises more than the rest of its path can give.
spec fn has_sound_paths(
  program: Program,
  supplies: [Size],
  grid: [List<Size>],
  sources: [Source?],
  givers: [Size?],
) -> Bool {
  sources.size == program.kinds.size
    and supplies.size == sources.size
    and grid.size == sources.size
    and givers.size == program.requirements.size
    and (every at, giver in givers {
      if giver is some(kind) {
        kind < sources.size
          and sources[kind] is not none
          and program.kinds[kind].counts_toward.has(at)
      }
    })
    and every kind, found in sources {
      if found is some(source) {
        if source.taken_from is some(at) {
          at < givers.size
            and givers[at] is some(giver)
            and giver < sources.size
            and sources[giver] is some(next)
            and source.hours <= next.hours
        } else {
          source.hours <= supplies[kind] - grid[kind].sum()
        }
      }
    }
}

// Every requirement that this kind qualifies for has a giver.
spec fn is_followed(program: Program, givers: [Size?], kind: Int) -> Bool {
  0 <= kind < program.kinds.size and every at, giver in givers {
    giver is not none or not program.kinds[kind].counts_toward.has(at)
  }
}

// Every kind that's credited to this requirement has a source.
spec fn is_freed(grid: [List<Size>], sources: [Source?], requirement: Int) -> Bool {
  sources.size == grid.size
    and every kind, source in sources { source is not none or grid[kind].get(requirement) == 0 }
}
