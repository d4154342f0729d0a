// Decides where each hour of one apprentice's work counts.
import ./flow { Grid }
import ./program { Program }

// What the rules need to know about a work record.
pub data Work { kind: Size, hours: Size, is_signed: Bool }

// Some of one record's hours, counted toward one requirement.
pub data Credit { record: Size, requirement: Size, hours: Size }

pub type Allocation {
  pub readonly credits: List<Credit>,
  // For each record, the signed hours that aren't credited.
  pub readonly unused: List<Size>,
  // For each requirement, the hours that it has and the hours that it still lacks.
  pub readonly credited: List<Size>,
  pub readonly lacking: List<Size>,
}

pub fn Allocation.is_complete(self) -> Bool { @lacking.all(hours => hours == 0) }

// Allocates for the greatest total credit. Among records of one kind, the earlier are used first.
pub fn allocate(program: Program, records: [Work]) -> Allocation {
  require records.all(work => work.kind < program.kinds.size)

  grid = flow.share_out(program, creditable_by_kind(program, records)).grid
  (credits, unused) = draw_from_records(program, records, grid)
  credited = List.filled_by(program.requirements.size, at => flow.credited_to(grid, at))
  lacking = List.filled_by(credited.size, at => Size(program.requirements[at].hours - credited[at]))
  Allocation { credits, unused, credited, lacking }
}

// The signed hours of each kind, up to its cap.
fn creditable_by_kind(program: Program, records: [Work]) -> List<Size> {
  var totals = List.filled(program.kinds.size, Size(0))
  for work in records {
    if work.is_signed { totals[work.kind] += work.hours }
  }

  for at, kind in program.kinds {
    if kind.cap is some(cap) { totals[at] = min(totals[at], cap) }
  }

  totals
}

// Finds the records that the grid's hours come from. Returns the credits, and what's left of each
// record.
fn draw_from_records(program: Program, records: [Work], grid: Grid) -> (List<Credit>, List<Size>) {
  var owed = grid, credits = List<Credit>(), unused = List<Size>()
  for record, work in records {
    var left: Size = if work.is_signed { work.hours } else { 0 }
    for requirement in 0..program.requirements.size {
      hours = min(left, owed[work.kind][requirement])
      if hours == 0 { continue }
      credits.push(Credit { record, requirement, hours })
      owed[work.kind][requirement] -= hours
      left -= hours
    }

    unused.push(left)
  }

  (credits, unused)
}
