// Looks up the names that rows give.
part of load

// What each name in one list means, by the name's key. The noun is for messages.
type Names<T> { noun: Text, by_key: Map<Text, T> = Map() }

fn Names.add<T: Copy>(edit self, row: Row, name: Str, take meaning: T) {
  if @add_if_new(name, meaning) is not none { fail @listed_twice(row, name) }
}

// If the name is taken, this returns what it already means.
fn Names.add_if_new<T: Copy>(edit self, name: Str, take meaning: T) -> T? {
  key = spelling.key(name)
  if @by_key.get(key) is some(taken) { return taken }
  @by_key[key] = meaning
  none
}

fn Names.listed_twice(self, row: Row, name: Str) -> sheet.Mistake {
  row.mistake("the {@noun} \"{name}\" is listed twice")
}

fn Names.find<T: Copy>(self, row: Row, name: Str) -> T {
  @by_key.get(spelling.key(name)) else fail row.mistake("there's no {@noun} called \"{name}\"")
}

// Blanks and repeats are left out.
fn find_all(known: Names<Size>, row: Row, names: [Str]) -> List<Size> {
  claim if succeeds { are_found(known, names, result) }

  var found = List<Size>()
  for done, name in names {
    invariant are_found(known, names[..done], found)

    if not spelling.is_blank(name) { found.push_unique(known.find(row, unicode.trim(name))) }
  }

  found
}

// The kinds of work and the apprentices that a record or a placement may name. The program is here
// for the claims, which say which kind each position is.
type Lookup { program: Program, kinds: Names<Size>, directory: Directory }
  claim every key, at in @kinds.by_key {
    at < @program.kinds.size and spelling.key(@program.kinds[at].name) == key
  }

// No file lists the employers, so each is known by how it was first spelled.
type Employers { by_key: Map<Text, Text> = Map() }
  claim every key, name in @by_key { spelling.key(name) == key }

data Employer { key: Text, name: Text }

fn Employers.find_or_add(edit self, spelled: Str) -> Employer {
  key = spelling.key(spelled)
  Employer { name: @by_key.get_or_insert(key, spelled), key }
}
