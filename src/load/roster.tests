import ../testing/small_files {
  also_called, ana_and_bo, booking, called, loaded, mistake_in, nobody, shift,
}

// Each name has two spellings, side by side. The last two are blank.
const spellings: [Str] = [
  "Ana",
  "ANA",
  "Bo",
  "bo",
  "C D",
  "c  d",
  "E'F",
  "e\u{2019}f",
  "G",
  "g",
  "",
  "\u{200b}",
]

test "a roster with a mistake is refused" {
  expect mistake_in(ana_and_bo.with_rows("apprentices.csv", ["ana,2026-01-01,2026-12-31"]))
    == `apprentices.csv:4: the apprentice "ana" is listed twice`
  expect mistake_in(nobody.with_rows("apprentices.csv", ["Ana,2026-01-02,2026-01-01"]))
    == "apprentices.csv:2: the due date is before the start"
}

test "her other names are kept as first spelled, without blanks, repeats or her own name" {
  found = loaded(called("; ANA;Ana  Ito;;\u{200b};\u{a0}A. Ito ;ana ito; ", "")).apprentices
  expect found.map(person => person.name) == ["Ana", "Bo"]
  expect found.map(person => person.other_names) == [["Ana  Ito", "A. Ito"], []]
}

test "the column of other names may be left out, but can't be there twice" {
  expect loaded(ana_and_bo).apprentices.all(person => person.other_names.is_empty())

  twice = mistake_in(nobody.with_column("apprentices.csv", "due"))
  headings = "other names,apprentice,start,due,OTHER NAMES"
  expect twice.starts_with("apprentices.csv:1: ")
  expect mistake_in(nobody.replacing("apprentices.csv", "apprentice,start,due", headings)) == twice
}

test "a name that would mean two apprentices is refused, though no row gives it" {
  (anas, bos, name) =
    each(("", "ana", "ana"), ("BO", "", "Bo"), ("A. Ito", "Bob; a. ito", "a. ito"))
  expect mistake_in(called(anas, bos))
    == "apprentices.csv:3: \"{name}\" is already a name of Ana. Two apprentices can't share a name"
}

// The claims would also hold of a loader that refused every roster.
test "other names are refused only if they're shared, and are logged as first spelled" (
  choices: [[u8; 3]; 2],
) {
  parts = choices.map(cell => cell.map(choice => choice % spellings.size))
  cells = parts.map(cell => cell.map(at => spellings[at]).join(" ; "))
  is_shared = [0, 1, 2, 3, 4].any(
    name => [0, 1].all(who => who == name or parts[who].any(at => at / 2 == name))
  )
  files = called(cells[0], cells[1])
  mistake = mistake_in(files)
  if is_shared {
    expect mistake.starts_with("apprentices.csv:3: ") and mistake.ends_with("can't share a name")
    return
  }

  expect mistake == "none"
  for who, cell in parts {
    for given, name in spellings[..10] {
      first = cell.first_where(at => at / 2 == given / 2) else continue
      person = loaded(files.with_records([shift.replace("Ana", name)])).apprentices[who]
      logged_as = person.records[0].other_name.map(at => person.other_names[at])
      expect if given / 2 == who { logged_as is none } else { logged_as == spellings[first] }
    }
  }
}

test "a record or a placement under one of her other names is hers" {
  name = each("Ana Ito", " a.\u{a0} ITO")
  (record, placement) = (shift.replace("Ana", name), booking.replace("Ana", name))
  found = loaded(also_called.with_records([record]).with_placements([placement])).apprentices
  expect found.map(person => (person.records.size, person.placements.size)) == [(1, 1), (0, 0)]
}

test "nothing is guessed from part of a name, or from the whole cell" {
  name = each("Ito", "A Ito", "Ana Ito; A. Ito")
  expect mistake_in(also_called.with_records([shift.replace("Ana", name)]))
    == "records.csv:2: there's no apprentice called \"{name}\""
}
