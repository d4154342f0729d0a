import ./program { Program, Requirement }

type Few = Int where 0 <= it <= 5

test "the reason for unused hours is true" (needs: [Few; 2], cap: Few?, worked: [Few; 3]) {
  kinds: List<Kind> = [
    Kind { name: "", counts_toward: [0, 1], cap },
    Kind { name: "", counts_toward: [0] },
    Kind { name: "", counts_toward: [] },
  ]
  requirements = needs.map(hours => Requirement { name: "", hours })
  records = List.filled_by(3, kind => Work { kind, hours: worked[kind], is_signed: true })
  found = allocation.allocate(Program { requirements, kinds }, records)
  for at, kind in kinds {
    if found.unused[at] == 0 { continue }
    match why_unused(kind, found) {
      :counts_nowhere => expect at == 2
      :not_needed => expect at < 2 and kind.counts_toward.all(it => found.credited[it] == needs[it])
      :over_cap => expect kind.cap == credits_of(found, at).sum(credit => credit.hours)
    }
  }
}

test "only signed hours of the kind reach its cap" {
  kinds = [Kind { name: "", counts_toward: [], cap: 5 }, Kind { name: "", counts_toward: [] }]
  records: List<Work> = [
    Work { kind: 0, hours: 4, is_signed: true },
    Work { kind: 0, hours: 9, is_signed: false },
    Work { kind: 1, hours: 9, is_signed: true },
  ]
  expect not has_reached_cap(kinds, records, each(0, 1))
  expect has_reached_cap(kinds, records + [Work { kind: 0, hours: 1, is_signed: true }], 0)
}
