// Looks up the names that rows give.
part of load

// The positions of the names in one list, by their keys.
type Names { noun: Text, positions: Map<Text, Size> = Map() }

fn Names.add(edit self, row: Row, name: Str) {
  key = spelling.key(name)
  if @positions.has(key) { fail row.mistake("the {@noun} \"{name}\" is listed twice") }
  @positions[key] = @positions.size
}

fn Names.find(self, row: Row, name: Str) -> Size {
  @positions.get(spelling.key(name)) else fail row.mistake("there's no {@noun} called \"{name}\"")
}

// Blanks and repeats are left out.
fn Names.find_all(self, row: Row, names: [Str]) -> List<Size> {
  claim if succeeds { @are_found(names, result) }

  var found = List<Size>()
  for done, name in names {
    invariant @are_found(names[..done], found)

    if not spelling.is_blank(name) { found.push_unique(@find(row, unicode.trim(name))) }
  }

  found
}
