import ./allocation { Work }
import ./program { Kind, Requirement }

const electrical = Program {
  requirements: [
    Requirement { name: "Wiring", hours: 100 },
    Requirement { name: "Safety", hours: 20 },
  ],
  kinds: [
    Kind { name: "Conduit", counts_toward: [0] },
    Kind { name: "Inspection", counts_toward: [0, 1] },
  ],
}

fn march(day: Int) -> Date { Date.of(2026, 3, day) else panic("that's a date") }

fn logged(employer: Str, day: Int, kind: Size, hours: Size, is_signed: Bool = true) -> Record {
  Record { line: 2, date: march(day), employer, work: Work { kind, hours, is_signed } }
}

test "each employer is listed once, with the most hours first" {
  records = [
    logged("Amp", 1, 0, 5),
    logged("Volt", 9, 1, 4),
    logged("Volt", 2, 0, 3),
    logged("Volt", 3, 0, 1),
  ]
  expect find(electrical, records, 0) == [
    Lead { employer: "Volt", kinds: [1, 0], hours: 8, latest: march(9) },
    Lead { employer: "Amp", kinds: [0], hours: 5, latest: march(1) },
  ]
  expect find(electrical, records, 1)
    == [Lead { employer: "Volt", kinds: [1], hours: 4, latest: march(9) }]
}

test "an unsigned or empty record isn't evidence of an offer" {
  records = [logged("Amp", 1, 0, 5, is_signed: false), logged("Volt", 1, 0, 0)]
  expect find(electrical, records, 0).is_empty()
}
