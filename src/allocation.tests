import ./program { Kind, Requirement }
import ./testing/samples { signed }

const wiring_and_safety = Program {
  requirements: [
    Requirement { name: "Wiring", hours: 10 },
    Requirement { name: "Safety", hours: 6 },
  ],
  kinds: [
    Kind { name: "Inspection", counts_toward: [0, 1], cap: 8 },
    Kind { name: "Conduit", counts_toward: [0] },
  ],
}

test "a record is split between requirements, and what's over the cap is unused" {
  found = allocate(wiring_and_safety, [signed(0, 5), signed(1, 8), signed(0, 5)])
  expect found.credits == [
    Credit { record: 0, requirement: 0, hours: 2 },
    Credit { record: 0, requirement: 1, hours: 3 },
    Credit { record: 1, requirement: 0, hours: 8 },
    Credit { record: 2, requirement: 1, hours: 3 },
  ]
  expect found.unused == [0, 0, 2] and found.is_complete()
}

test "unsigned hours are neither credited nor unused" {
  found = allocate(wiring_and_safety, [Work { kind: 1, hours: 10, is_signed: false }])
  expect found.credits.is_empty() and found.unused == [0] and found.lacking == [10, 6]
}

test "one hundredth of an hour short is short" {
  expect not allocate(wiring_and_safety, [signed(0, 8), signed(1, 7)]).is_complete()
}

// A world small enough to search, with three requirements and three kinds.
type Few = Int where 0 <= it <= 3
type OneOfThree = Int where 0 <= it <= 2
data SmallKind { qualifies: [Bool; 3], cap: Few? }
data SmallRecord { kind: OneOfThree, hours: Few, is_signed: Bool }

// Tries every place for every signed hour, and returns each requirement's credit in every
// permitted allocation.
fn all_outcomes(needs: [Few; 3], kinds: [SmallKind; 3], records: [SmallRecord]) -> List<List<Int>> {
  var states = Set<(List<Int>, List<Int>)>()
  states.add(([0, 0, 0], [0, 0, 0]))
  for record in records.filter(it => it.is_signed) {
    for _ in 0..record.hours {
      for (by_requirement, by_kind) in states.keys() {
        if kinds[record.kind].cap == by_kind[record.kind] { continue }
        for at in 0..3 {
          if not kinds[record.kind].qualifies[at] or by_requirement[at] == needs[at] { continue }
          var credited = by_requirement, used = by_kind
          credited[at] += 1
          used[record.kind] += 1
          states.add((credited, used))
        }
      }
    }
  }

  states.keys().map(state => state.0)
}

test "agrees with a search of every allocation" (
  needs: [Few; 3],
  kinds: [SmallKind; 3],
  records: [SmallRecord; 6],
) {
  small = Program {
    requirements: needs.map(hours => Requirement { name: "", hours }),
    kinds: kinds.map(kind => Kind {
      name: "",
      counts_toward: [Size(0), 1, 2].filter(at => kind.qualifies[at]),
      cap: kind.cap,
    }),
  }

  works = records.map(it => Work { kind: it.kind, hours: it.hours, is_signed: it.is_signed })
  found = allocate(small, works)

  // The greatest total wins, and then the most for the earliest requirement.
  outcomes = all_outcomes(needs, kinds, records)
  best =
    outcomes.max_by(it => (it.sum(), it[0], it[1])) else panic("crediting nothing is permitted")
  expect found.credited.map(hours => Int(hours)) == best
  expect found.is_complete() == outcomes.has(needs.map(hours => Int(hours)))

  for at, record in records {
    used = found.credits.filter(credit => credit.record == at).sum(credit => credit.hours)
    expect used + found.unused[at] == if record.is_signed { record.hours } else { 0 }
  }
}
