// Reads who is in the class, and the names that each of them goes by.
part of load

fn read_roster(roster: Sheet) -> (List<Apprentice>, Directory) {
  claim if succeeds {
    reading.is_roster(roster, result.0) and result.1.is_of(result.0)
  }

  claim if succeeds {
    every person in result.0 { person.records.size == 0 and person.placements.size == 0 }
  }

  var apprentices = List<Apprentice>(), directory = Directory {}
  var row = roster.open(["apprentice", "start", "due"], optional: ["other names"])
  while row.next() {
    invariant row.sheet == roster and apprentices.size == row.at + 1
    invariant every at, known in apprentices {
      reading.is_apprentice_on(roster, at, known)
        and known.records.size == 0
        and known.placements.size == 0
    }

    invariant directory.is_of(apprentices)

    name = row.name("apprentice")
    person = Apprentice {
      name,
      other_names: other_names(name, row.optional_text("other names").split(';').list()),
      start: row.date("start"),
      due: row.date("due"),
    }

    directory.enroll(row, apprentices, person)
    if person.due < person.start { fail row.mistake("the due date is before the start") }
    apprentices.push(person)
  }

  proof no_name_is_shared(directory, apprentices)
  (apprentices, directory)
}

// Leaves out the parts that are blank, or that repeat her own name or an earlier part.
fn other_names(own_name: Str, parts: [Str]) -> List<Text> {
  claim reading.are_other_names(parts, own_name, result)

  var names = List<Text>(), seen = Set<Text>()
  seen.add(spelling.key(own_name))
  for done, written in parts {
    invariant reading.are_other_names(parts[..done], own_name, names)
    invariant seen.has(spelling.key(own_name)) and every key in seen {
      key == spelling.key(own_name) or any known in names { spelling.key(known) == key }
    }

    name = unicode.trim(written)
    if not spelling.is_blank(name) and seen.add(spelling.key(name)) { names.push(name) }
  }

  names
}

// Whose a name is, and which of her other names it is, unless it's her own.
data Listing { apprentice: Size, other_name: Size? = none }

// Every name on the roster.
type Directory { names: Names<Listing> = Names { noun: "apprentice" } }

fn Directory.enroll(edit self, row: Row, earlier: [Apprentice], person: Apprentice) {
  proved require @is_of(earlier)
  claim if succeeds { @is_of(earlier + [person]) }

  @add(row, earlier, person.name, none)
  for at, name in person.other_names {
    invariant @lists_only(earlier + [person])
    invariant every who, known in earlier { @lists_all(who, known.name, known.other_names) }
    invariant @lists_all(earlier.size, person.name, person.other_names[..at])

    @add(row, earlier, name, at)
  }
}

// A shared name is refused, since a row that gave it could be credited to the wrong person.
fn Directory.add(edit self, row: Row, earlier: [Apprentice], name: Str, other_name: Size?) {
  taken = @names.add_if_new(name, Listing { apprentice: earlier.size, other_name }) else return
  if taken.other_name is none and other_name is none { fail @names.listed_twice(row, name) }
  fail row.mistake(
    "\"{name}\" is already a name of {earlier[taken.apprentice].name}. Two apprentices can't share a name"
  )
}

// Who did some work. Someone who isn't on the roster is known only by the key of her name.
type Worker = enrolled(Size) | former(Text)

fn Directory.worker(self, name: Str) -> Worker {
  key = spelling.key(name)
  if @names.by_key.get(key) is some(listing) { :enrolled(listing.apprentice) } else { :former(key) }
}
