// Reads the program's requirements and kinds of work.
part of load

// Also returns the position of each kind, by its name.
fn read_program(requirement_sheet: Sheet, kind_sheet: Sheet) -> (Program, Names<Size>) {
  claim if succeeds { reading.is_program(requirement_sheet, kind_sheet, result.0) }
  claim if succeeds { reading.has_distinct_names(result.0) }
  claim if succeeds {
    are_positions(result.1, result.0.kinds.map(kind => kind.name))
  }

  var requirements = List<Requirement>(), requirement_names = Names<Size> { noun: "requirement" }
  var row = requirement_sheet.open(["requirement", "hours"])
  while row.next() {
    invariant row.sheet == requirement_sheet and requirements.size == row.at + 1
    invariant every at, known in requirements {
      reading.is_requirement_on(requirement_sheet, at, known)
    }

    invariant are_positions(requirement_names, requirements.map(known => known.name))

    name = row.name("requirement")
    if name.has(';') {
      fail row.mistake(
        "\"{name}\" has a \";\", which separates requirements in kinds.csv. Name it without one"
      )
    }

    requirement_names.add(row, name, requirements.size)
    requirements.push(Requirement { name, hours: row.hours("hours") })
  }

  // Everyone would be complete.
  if requirements.is_empty() {
    fail requirement_sheet.mistake(1, "there are no requirements")
  }

  var kinds = List<Kind>(), kind_names = Names<Size> { noun: "kind of work" }
  row = kind_sheet.open(["kind", "counts toward", "cap"])
  while row.next() {
    invariant row.sheet == kind_sheet and kinds.size == row.at + 1
    invariant every at, known in kinds { reading.is_kind_on(kind_sheet, at, requirements, known) }
    invariant are_positions(kind_names, kinds.map(known => known.name))

    name = row.name("kind")
    kind_names.add(row, name, kinds.size)
    headings = row.text("counts toward").split(';').list()
    var kind = Kind { name, counts_toward: find_all(requirement_names, row, headings) }
    if not row.text("cap").is_empty() { kind.cap = row.hours("cap") }
    kinds.push(kind)
  }

  (Program { requirements, kinds }, kind_names)
}
