import random

// Resolves every layer in turn by README.md's rule, with no shortcuts, and returns the last one's.
fn plain_winner(parents: [List<Int>], writers: [Int]) -> Int? {
  var offers = List<Int?>(), lineages = List<Set<Int>>()
  for layer, extends in parents {
    var winner: Int? = none, earlier = Set<Int>()
    for parent in extends {
      if offers[parent] is some(writer) and not earlier.has(writer) { winner = writer }
      earlier.add_all(lineages[parent])
    }

    offers.push(if writers.has(layer) { layer } else { winner })
    earlier.add(layer)
    lineages.push(earlier)
  }

  offers[parents.size - 1]
}

test "the winner is the one that the plain rule gives" (seed: u64) {
  var rng = random.new(seed)
  parents = List.filled_by(1 + rng.below(80), layer => {
    List.filled_by(rng.below(min(layer, 4) + 1), _ => Int(rng.below(layer)))
  })

  hierarchy = Hierarchy(parents)
  for _ in 0..20 {
    writers = List.filled_by(rng.below(12), _ => Int(rng.below(parents.size)))
    expect hierarchy.winner(writers, effort.unlimited) == plain_winner(parents, writers)
  }
}

test "a deep ladder whose sides disagree takes neither a deep stack nor exponential time" {
  // Each rung has two layers, which extend both of those below, with their own side first.
  var parents: Parents = [[], []]
  for layer in 2..20_000 { parents.push([layer - 2, (layer - 2) ^ 1]) }
  expect Hierarchy(parents).winner([0, 1], effort.unlimited) == 0
  expect Hierarchy(parents).winner([0, 1, 5_000, 5_001], effort.unlimited) == 5_000
}

test "a long chain of layers that each ask two parents takes no deep stack" {
  // Each link puts the strict layer 0 before the link below, and the first link has it win.
  var parents: Parents = [[], [], [1, 0]]
  for layer in 3..20_000 { parents.push([0, layer - 1]) }
  expect Hierarchy(parents).winner([0, 1], effort.unlimited) == 0
}
