import ./testing/samples { day, electrical, logged }

fn enrolled(name: Str, due: Int, records: List<Record> = []) -> Apprentice {
  Apprentice { name, start: day(1), due: day(due), records }
}

test "a tie in standing goes by due date, and then by name in any case" {
  people = [
    enrolled("Cy", 20),
    enrolled("bo", 20),
    enrolled("Ed", 9),
    enrolled("Al", 21),
    enrolled("Di", 19),
  ]
  found = Class.new(electrical, people.list(), [], day(10))
  expect found.members.map(member => member.person.name) == ["Al", "bo", "Cy", "Di", "Ed"]
  expect found.by_urgency.map(at => found.members[at].person.name) == ["Ed", "Di", "bo", "Cy", "Al"]
}

test "an employer's hours are added up once over this class and earlier ones" {
  people: List<Apprentice> = [
    enrolled("Bo", 20, [logged(1, 0, 1, employer: "Volt"), logged(1, 1, 8, employer: "Amp")]),
    enrolled("Al", 20, [logged(1, 0, 2, employer: "Volt")]),
  ]
  past = [logged(1, 0, 4, employer: "Volt"), logged(1, 1, 16, employer: "Ohm")].list()
  found = Class.new(electrical, people, past, day(10))
  expect found.leads.map(each_list => each_list.map(lead => "{lead.employer} {lead.hours}"))
    == [["Ohm 16", "Amp 8", "Volt 7"], ["Ohm 16", "Amp 8"]]
}

test "a name with an accent is listed under its letter" {
  names = ["\u{c1}lvaro", "Ana", "\u{c9}mile", "Eva", "Jos\u{e9}", "Josh", "\u{141}ukasz", "Zoe"]
  people = names.reversed().map(name => enrolled(name, 20))
  found = Class.new(electrical, people, [], day(10))
  expect found.members.map(member => member.person.name).join(" ") == names.join(" ")
}
