// Reads who is in the class, and the names that each of them goes by.
part of load

fn read_roster(roster: Sheet) -> (List<Apprentice>, Names) {
  claim if succeeds {
    reading.is_roster(roster, result.0) and result.1.are_of(result.0.map(known => known.name))
  }

  claim if succeeds {
    every person in result.0 { person.records.size == 0 and person.placements.size == 0 }
  }

  var apprentices = List<Apprentice>(), names = Names { noun: "apprentice" }
  var row = roster.open(["apprentice", "start", "due"], optional: ["other names"])
  while row.next() {
    invariant row.sheet == roster and apprentices.size == row.at + 1
    invariant every at, known in apprentices {
      reading.is_apprentice_on(roster, at, known)
        and known.records.size == 0
        and known.placements.size == 0
    }

    invariant names.are_of(apprentices.map(known => known.name))

    name = row.name("apprentice")
    person = Apprentice {
      name,
      other_names: other_names(name, row.optional_text("other names").split(';').list()),
      start: row.date("start"),
      due: row.date("due"),
    }

    names.add(row, person.name)
    if person.due < person.start { fail row.mistake("the due date is before the start") }
    apprentices.push(person)
  }

  (apprentices, names)
}

// Leaves out the parts that are blank, or that repeat her own name or an earlier part.
fn other_names(own_name: Str, parts: [Str]) -> List<Text> {
  var names = List<Text>(), seen = Set<Text>()
  seen.add(spelling.key(own_name))
  for written in parts {
    name = unicode.trim(written)
    if not spelling.is_blank(name) and seen.add(spelling.key(name)) { names.push(name) }
  }

  names
}
