import random
import ./program { Program, Requirement }

type Few = Int where 0 <= it <= 5

test "the reason for unused hours is true" (needs: [Few; 2], cap: Few?, worked: [Few; 3]) {
  kinds: List<Kind> = [
    Kind { name: "", counts_toward: [0, 1], cap },
    Kind { name: "", counts_toward: [0] },
    Kind { name: "", counts_toward: [] },
  ]
  requirements = needs.map(hours => Requirement { name: "", hours })
  records = List.filled_by(3, kind => Work { kind, hours: worked[kind], is_signed: true })
  found = allocation.allocate(Program { requirements, kinds }, records)
  for at, kind in kinds {
    if found.unused[at] == 0 { continue }
    match why_unused(kinds, records, found, at) {
      :counts_nowhere => expect at == 2
      :not_needed => expect at < 2 and kind.counts_toward.all(it => found.credited[it] == needs[it])
      :over_cap => expect kind.cap == credits_of(found, at).sum(credit => credit.hours)
    }
  }
}

test "hours are put down to a cap exactly when lifting it would add to her credit" (seed: u32) {
  var rng = random.new(seed)
  requirements = List.filled_by(6, _ => Requirement { name: "", hours: 1 + rng.below(6) })
  kinds = List.filled_by(7, _ => Kind {
    name: "",
    counts_toward: Set.of([Size(rng.below(6)), Size(rng.below(6))]).keys(),
    cap: if rng.below(2) == 0 { none } else { rng.below(4) },
  })

  records = List.filled_by(12, _ => Work {
    kind: rng.below(7),
    hours: rng.below(6),
    is_signed: rng.below(6) > 0,
  })

  program = Program { requirements, kinds }
  found = allocation.allocate(program, records)
  for at, work in records {
    if found.unused[at] == 0 { continue }
    var lifted = copy program
    lifted.kinds[work.kind].cap = none
    would_gain = allocation.allocate(lifted, records).credited.sum() > found.credited.sum()
    reason = why_unused(kinds, records, found, work.kind)
    expect reason == if would_gain { :over_cap } else { :not_needed }
  }
}

test "only signed hours of the kind reach its cap" {
  kinds = [Kind { name: "", counts_toward: [], cap: 5 }, Kind { name: "", counts_toward: [] }]
  records: List<Work> = [
    Work { kind: 0, hours: 4, is_signed: true },
    Work { kind: 0, hours: 9, is_signed: false },
    Work { kind: 1, hours: 9, is_signed: true },
  ]
  expect not has_reached_cap(kinds, records, each(0, 1))
  expect has_reached_cap(kinds, records + [Work { kind: 0, hours: 1, is_signed: true }], 0)
}
