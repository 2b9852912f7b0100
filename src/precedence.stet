// Decides whose setting a contract gets, when several of its layers write the same one. A layer is
// known here by its position. Each comes after its parents, and the contract is the last.
import bitset { BitSet }

// `ancestry` has each layer's own position and its ancestors'. `overtakes` has the highest position
// that any layer ranks it above, or 0.
pub type Hierarchy { parents: List<List<Size>>, ancestry: List<BitSet>, overtakes: List<Size> }

// `parents` has each layer's `extends`.
pub fn Hierarchy.new(take parents: List<List<Size>>) -> Hierarchy {
  var ancestry = List<BitSet>(), overtakes = List.filled(parents.size, Size(0))
  for layer, extends in parents {
    var reached = BitSet.new(), highest: Size = 0
    for parent in extends {
      if reached.has(parent) { continue }
      if not reached.is_empty() {
        var added = copy ancestry[parent]
        added.remove_all(reached)
        var from = 0
        while added.first_from(from) is some(lower) and lower < highest {
          overtakes[lower] = max(overtakes[lower], highest)
          from = lower + 1
        }
      }

      reached.add_all(ancestry[parent])
      highest = max(highest, parent)
    }

    reached.add(layer)
    ancestry.push(reached)
  }

  Hierarchy { parents, ancestry, overtakes }
}

// If this is false of each of a setting's writers, the last of them wins.
pub fn Hierarchy.may_beat_a_later_layer(self, layer: Size) -> Bool { @overtakes[layer] > layer }

// A layer that has heard `done` of its parents. `unreached` has the writers that may still replace
// its `winner`.
data Visit { layer: Size, done: Size = 0, winner: Size? = none, unreached: List<Size> = [] }

// Returns the one of `writers` whose setting the contract gets. This keeps its own stack, since
// users decide how deep a chain goes.
pub fn Hierarchy.winner(self, writers: [Size]) -> Size? {
  var offers = Map<Size, Size?>(), waiting = List<Visit>()
  var visit = @visit(@parents.size - 1, writers)
  loop {
    if visit.unreached.is_empty() {
      child = waiting.pop() else return visit.winner
      offers[@parents[child.layer][child.done]] = visit.winner
      visit = child
    }

    parent = @parents[visit.layer][visit.done]
    if visit.unreached.any(writer => @ancestry[parent].has(writer)) {
      offer = offers.get(parent) else {
        waiting.push(replace(edit visit, @visit(parent, writers)))
        continue
      }

      if offer is some(writer) and visit.unreached.has(writer) { visit.winner = writer }
      visit.unreached.retain(writer => not @ancestry[parent].has(writer))
    }

    visit.done += 1
  }
}

// The last writer usually wins, and then no parent has to be asked.
fn Hierarchy.visit(self, layer: Size, writers: [Size]) -> Visit {
  inherited = writers.filter(writer => @ancestry[layer].has(writer))
  last = inherited.max() else return Visit { layer }
  if inherited.all(writer => @ancestry[last].has(writer) or @overtakes[writer] < last) {
    return Visit { layer, winner: last }
  }

  var fork = layer
  while @sole_source(fork, inherited) is some(parent) { fork = parent }
  Visit { layer: fork, unreached: inherited }
}

// If the first parent that has any of the writers has them all, no other's offer counts.
fn Hierarchy.sole_source(self, layer: Size, writers: [Size]) -> Size? {
  for parent in @parents[layer] {
    count = writers.count(writer => @ancestry[parent].has(writer))
    if count == writers.size { return parent }
    if count > 0 { break }
  }

  none
}
