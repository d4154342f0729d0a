import graph
import random
import ./program { Kind, Requirement }

fn program_of(needs: [Int], counts_toward: [List<Size>]) -> Program {
  Program {
    requirements: needs.map(hours => Requirement { name: "", hours }),
    kinds: counts_toward.map(each_kind => Kind { name: "", counts_toward: each_kind }),
  }
}

test "flexible hours give way to hours that count in only one place" {
  expect share_out(program_of([10, 10], [[0, 1], [0]]), [10, 10]).grid == [[0, 10], [10, 0]]
}

test "hours are moved along a chain of requirements" {
  chain = program_of([5, 5, 5], [[0, 1], [1, 2], [0]])
  expect share_out(chain, [5, 5, 3]).grid == [[2, 3, 0], [0, 2, 3], [3, 0, 0]]
}

test "the earlier requirement is filled first" {
  expect share_out(program_of([10, 10], [[1, 0]]), [14]).grid == [[10, 4]]
}

test "a requirement gets no more than it asks for" {
  expect share_out(program_of([10, 0], [[0, 1], []]), [99, 99]).grid == [[10, 0], [0, 0]]
}

test "a program may be empty" {
  expect share_out(program_of([], []), []).grid.is_empty()
  expect share_out(program_of([5], []), []).grid.is_empty()
  expect share_out(program_of([], [[]]), [5]).grid == [[]]
}

// The greatest total for the first `count` requirements alone, by the library's algorithm.
fn reference_total(program: Program, supplies: [Size], count: Size) -> Int {
  (source, sink) = (supplies.size + count, supplies.size + count + 1)
  var edges = List<(Int, Int)>(), capacities = List<u32>()
  for kind, supply in supplies {
    edges.push((source, kind))
    capacities.push(u32(supply))
  }

  for at in 0..count {
    edges.push((supplies.size + at, sink))
    capacities.push(u32(program.requirements[at].hours))
    for kind, details in program.kinds {
      if not details.counts_toward.has(at) { continue }
      edges.push((kind, supplies.size + at))
      capacities.push(u32.max_value())
    }
  }

  network = graph.Network.from_edges(sink + 1, edges) else panic("the nodes are all there")
  network.max_flow(source, sink, capacities).edge_flows[..supplies.size].sum(hours => Int(hours))
}

// The proofs don't say which requirement is filled first.
test "with large amounts and long paths, each requirement gets all that the earlier ones leave" (
  seed: u32,
) {
  var rng = random.new(seed)
  needs = List.filled_by(12, _ => rng.below(1_000_000_00))
  tangled = program_of(needs, List.filled_by(16, _ => List.filled_by(2, _ => Size(rng.below(12)))))
  supplies = List.filled_by(16, _ => Size(rng.below(750_000_00)))
  grid = share_out(tangled, supplies).grid
  for count in 1..=12 {
    expect grid.sum(row => row[..count].sum()) == reference_total(tangled, supplies, count)
  }
}
