import ./allocation { Work }
import ./program { Kind, Requirement }

const electrical = Program {
  requirements: [
    Requirement { name: "Wiring", hours: 10 },
    Requirement { name: "Safety", hours: 10 },
  ],
  kinds: [
    Kind { name: "Conduit", counts_toward: [0] },
    Kind { name: "Inspection", counts_toward: [1] },
  ],
}

fn march(day: Int) -> Date { Date.of(2026, 3, day) else panic("that's a date") }

fn logged(employer: Str, kind: Size, hours: Size) -> Record {
  Record { line: 2, date: march(1), employer, work: Work { kind, hours, is_signed: true } }
}

fn enrolled(name: Str, due: Int, records: List<Record> = []) -> Apprentice {
  Apprentice { name, start: march(1), due: march(due), records }
}

test "a tie in standing goes by due date, and then by name in any case" {
  people = [
    enrolled("Cy", 20),
    enrolled("bo", 20),
    enrolled("Ed", 9),
    enrolled("Al", 21),
    enrolled("Di", 19),
  ]
  found = Class.new(electrical, people.list(), [], march(10))
  expect found.members.map(member => member.person.name) == ["Al", "bo", "Cy", "Di", "Ed"]
  expect found.by_urgency.map(at => found.members[at].person.name) == ["Ed", "Di", "bo", "Cy", "Al"]
}

test "an employer's hours are added up once over this class and earlier ones" {
  people: List<Apprentice> = [
    enrolled("Bo", 20, [logged("Volt", 0, 1), logged("Amp", 1, 8)]),
    enrolled("Al", 20, [logged("Volt", 0, 2)]),
  ]
  found = Class.new(electrical, people, [logged("Volt", 0, 4), logged("Ohm", 1, 16)], march(10))
  expect found.leads.map(each_list => each_list.map(lead => "{lead.employer} {lead.hours}"))
    == [["Volt 7"], ["Ohm 16", "Amp 8"]]
}

test "a name with an accent is listed under its letter" {
  names = ["\u{c1}lvaro", "Ana", "\u{c9}mile", "Eva", "Jos\u{e9}", "Josh", "\u{141}ukasz", "Zoe"]
  people = names.reversed().map(name => enrolled(name, 20))
  found = Class.new(electrical, people, [], march(10))
  expect found.members.map(member => member.person.name).join(" ") == names.join(" ")
}
