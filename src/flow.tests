import ./program { Kind, Requirement }

fn program_of(needs: [Int], counts_toward: [List<Size>]) -> Program {
  Program {
    requirements: needs.map(hours => Requirement { name: "", hours }),
    kinds: counts_toward.map(each_kind => Kind { name: "", counts_toward: each_kind }),
  }
}

test "flexible hours give way to hours that count in only one place" {
  expect share_out(program_of([10, 10], [[0, 1], [0]]), [10, 10]).grid == [[0, 10], [10, 0]]
}

test "hours are moved along a chain of requirements" {
  chain = program_of([5, 5, 5], [[0, 1], [1, 2], [0]])
  expect share_out(chain, [5, 5, 3]).grid == [[2, 3, 0], [0, 2, 3], [3, 0, 0]]
}

test "the earlier requirement is filled first" {
  expect share_out(program_of([10, 10], [[1, 0]]), [14]).grid == [[10, 4]]
}

test "a requirement gets no more than it asks for" {
  expect share_out(program_of([10, 0], [[0, 1], []]), [99, 99]).grid == [[10, 0], [0, 0]]
}

test "a program may be empty" {
  expect share_out(program_of([], []), []).grid.is_empty()
  expect share_out(program_of([5], []), []).grid.is_empty()
  expect share_out(program_of([], [[]]), [5]).grid == [[]]
}
