// Decides whose setting a contract gets, when several of its layers write the same one. A layer is
// known here by its position. Each comes after its parents, and the contract is the last.
part proofs/precedence

import bitset { BitSet }
import ./effort { Spend }

// Each layer's `extends`.
pub type Parents = List<List<Int>>

pub spec fn come_first(parents: Parents) -> Bool {
  every layer, extends in parents {
    every parent in extends { 0 <= parent < layer }
  }
}

// Whether parents come first, and each layer but the last is the parent of another.
pub spec fn is_lineage(parents: Parents) -> Bool {
  parents.size > 0 and come_first(parents) and every layer in 0..parents.size - 1 {
    any extends in parents { extends.has(layer) }
  }
}

spec fn parent_count(parents: Parents, layer: Int) -> Int { parents.get(layer)?.size else 0 }

// None is only for arguments that `come_first` and `parent_count` rule out.
spec fn nth_parent(parents: Parents, layer: Int, n: Int) -> Int? {
  parent = try (try parents.get(layer)).get(n)
  if 0 <= parent < layer { parent } else { none }
}

spec fn includes(parents: Parents, layer: Int, other: Int) -> Bool {
  other == layer or is_reached(parents, layer, parent_count(parents, layer), other)
}

// Whether `other` is one of the layer's first `count` parents, or an ancestor of one.
spec fn is_reached(parents: Parents, layer: Int, count: Int, other: Int) -> Bool {
  decreases (layer, count)
  claim if result { 0 <= other < layer }

  parent = nth_parent(parents, layer, count - 1) else return false
  is_reached(parents, layer, count - 1, other)
    or other == parent
    or is_reached(parents, parent, parent_count(parents, parent), other)
}

// The rule, for a setting that `writers` spell out. It returns the one whose setting the layer has
// when it's resolved by itself.
pub spec fn writer_for(parents: Parents, writers: [Int], layer: Int) -> Int? {
  if writers.has(layer) { return layer }
  best_offer(parents, writers, layer, parent_count(parents, layer))
}

// A later parent's offer replaces an earlier one, unless the earlier parents reach its writer.
spec fn best_offer(parents: Parents, writers: [Int], layer: Int, count: Int) -> Int? {
  decreases (layer, count)
  claim if result is some(writer) {
    writers.has(writer) and is_reached(parents, layer, count, writer)
  } else {
    every writer in writers { not is_reached(parents, layer, count, writer) }
  }

  parent = try nth_parent(parents, layer, count - 1)
  offer = if writers.has(parent) {
    some(parent)
  } else {
    best_offer(parents, writers, parent, parent_count(parents, parent))
  }

  if offer is some(writer) and not is_reached(parents, layer, count - 1, writer) { return writer }
  best_offer(parents, writers, layer, count - 1)
}

// The harm that the rule has to avoid: a layer's setting that none of its parents has.
pub proof fn an_inherited_writer_is_a_parents(parents: Parents, writers: [Int], layer: Int) {
  require come_first(parents) and 0 <= layer < parents.size
  claim writers.has(layer) or parents[layer].is_empty() or any parent in parents[layer] {
    writer_for(parents, writers, parent) == writer_for(parents, writers, layer)
  }

  the_best_offer_was_made(parents, writers, layer, parents[layer].size)
}

// `ancestry` has each layer's own position and its ancestors'. A layer *overtakes* a later one if
// some layer reaches that one through an earlier parent, and so ranks them the other way round.
// `overtakes` has the highest position that each layer overtakes, or 0.
pub type Hierarchy { pub readonly parents: Parents, ancestry: List<BitSet>, overtakes: List<Int> }
  claim come_first(@parents) and @ancestry.size == @parents.size == @overtakes.size
  claim is_ancestry(@parents, @ancestry)
  claim every layer in 0..@parents.size {
    has_overtaking_in(@parents, @overtakes, layer, parent_count(@parents, layer))
  }

pub fn Hierarchy.new(take parents: Parents) -> Hierarchy {
  proved require come_first(parents)
  claim result.parents == parents

  var ancestry = List<BitSet>(), overtakes = List.filled(parents.size, 0)
  for layer, extends in parents {
    invariant ancestry.size == layer and overtakes.size == parents.size
    invariant is_ancestry(parents, ancestry)

    spec before = overtakes
    var reached = BitSet.new(), highest = 0
    for count, parent in extends {
      // `overtakes` only rises, so it still allows for the layers before this one.
      invariant is_raised(before, overtakes)
      invariant every other: Int {
        reached.has(other) == is_reached(parents, layer, count, other)
      }

      invariant every other: Int {
        if reached.has(other) { other <= highest }
      }

      // `overtakes` allows for the order of this layer's parents so far.
      invariant has_overtaking_in(parents, overtakes, layer, count)

      spec was = overtakes
      if reached.has(parent) {
        prove every other: Int {
          if includes(parents, parent, other) { is_reached(parents, layer, count, other) }
        } by {
          reaching_carries_over(parents, layer, count, parent, other)
        }

        continue
      }

      note_overtaking(edit overtakes, ancestry[parent], reached, highest)
      proof raising_keeps_overtaking(parents, was, overtakes, layer, count)
      reached.add_all(ancestry[parent])
      highest = max(highest, parent)
    }

    reached.add(layer)
    ancestry.push(reached)
  }

  Hierarchy { parents, ancestry, overtakes }
}

// The layers that a parent `brings` are ranked above those that were `reached` before it, of which
// `highest` is the last.
fn note_overtaking(edit overtakes: List<Int>, brings: BitSet, reached: BitSet, highest: Int) {
  claim is_raised(old overtakes, overtakes)
  claim every layer in 0..min(highest, overtakes.size) {
    if brings.has(layer) and not reached.has(layer) { overtakes[layer] >= highest }
  }

  if highest == 0 { return }  // This saves a copy for each layer's first parent.
  var added = copy brings, from = 0
  added.remove_all(reached)
  while added.first_from(from) is some(layer) and layer < highest {
    invariant every done in 0..min(from, overtakes.size) {
      if added.has(done) { overtakes[done] >= highest }
    }

    overtakes[layer] = max(overtakes[layer], highest)
    from = layer + 1
  }
}

// If this is false of each of a setting's writers, the last of them wins.
pub fn Hierarchy.overtakes_another(self, layer: Int) -> Bool { @overtakes[layer] > layer }

// The search for the offer of `asked`, which is the same as that of `layer`. `done` of its parents
// have been heard, and `unreached` has the writers that may still replace the `winner`.
data Visit {
  asked: Int,
  layer: Int,
  done: Size = 0,
  winner: Int? = none,
  unreached: List<Int> = [],
}

// Returns the one of `writers` whose setting the contract gets. This keeps its own stack, since
// users decide how deep a chain goes.
pub fn Hierarchy.winner<E>(self, writers: [Int], spend: Spend<E>) -> Int? {
  require not @parents.is_empty()
  claim if succeeds { result == writer_for(@parents, writers, @parents.size - 1) }

  var offers = Map<Int, Int?>(), waiting = List<Visit>()
  var visit = @visit(@parents.size - 1, writers, spend)
  loop {
    // Each offer that's known is what the rule gives.
    invariant every asked, offer in offers { offer == writer_for(@parents, writers, asked) }

    // So is each visit so far.
    invariant visit.is_sound(@parents, writers)
    invariant every child in waiting { child.is_sound(@parents, writers) }
    invariant (waiting.first() else visit).asked == @parents.size - 1

    spend(visit.unreached.size)
    if visit.unreached.is_empty() {
      proof a_finished_visit_has_the_winner(visit, @parents, writers)
      offers[visit.asked] = visit.winner
      visit = waiting.pop() else return visit.winner
    } else if @hear_next_parent(edit visit, offers, writers) is some(parent) {
      waiting.push(replace(edit visit, @visit(parent, writers, spend)))
    }
  }
}

// Returns that parent instead, if its offer matters and isn't known yet.
fn Hierarchy.hear_next_parent(
  self,
  edit visit: Visit,
  offers: Map<Int, Int?>,
  writers: [Int],
) -> Int? {
  proved require visit.is_sound(@parents, writers) and not visit.unreached.is_empty()
  proved require every asked, offer in offers { offer == writer_for(@parents, writers, asked) }
  claim visit.is_sound(@parents, writers) and visit.asked == old visit.asked

  parent = @parents[visit.layer][visit.done]
  prove every writer in writers {
    if includes(@parents, parent, writer) {
      is_reached(@parents, visit.layer, parent_count(@parents, visit.layer), writer)
    }
  } by {
    more_parents_reach_more(
      @parents,
      visit.layer,
      visit.done + 1,
      parent_count(@parents, visit.layer),
      writer,
    )
  }

  prove if writer_for(@parents, writers, parent) is some(writer) {
    writers.has(writer) and @ancestry[parent].has(writer)
  }

  if visit.unreached.any(writer => @ancestry[parent].has(writer)) {
    offer = offers.get(parent) else return parent
    if offer is some(writer) and visit.unreached.has(writer) { visit.winner = writer }
    visit.unreached.retain(writer => not @ancestry[parent].has(writer))
  }

  visit.done += 1
  none
}

fn Hierarchy.visit<E>(self, asked: Int, writers: [Int], spend: Spend<E>) -> Visit {
  claim if succeeds { result.asked == asked and result.is_sound(@parents, writers) }

  spend(writers.size)

  // The last writer usually wins, and then no parent has to be asked.
  inherited = writers.filter(writer => @ancestry[asked].has(writer))
  last = inherited.max() else return Visit { asked, layer: asked }
  if inherited.all(writer => @ancestry[last].has(writer) or @overtakes[writer] < last) {
    proof the_last_writer_wins(@parents, @overtakes, writers, asked, last)
    return Visit { asked, layer: asked, winner: last }
  }

  var layer = asked
  while @sole_source(layer, inherited, spend) is some(n) {
    invariant writer_for(@parents, writers, layer) == writer_for(@parents, writers, asked)
    invariant every writer in writers { inherited.has(writer) == includes(@parents, layer, writer) }

    proof a_sole_source_decides(@parents, writers, layer, n)
    layer = @parents[layer][n]
  }

  Visit { asked, layer, unreached: inherited }
}

// Returns the index in `extends` of the first parent that includes any of the writers, if it
// includes them all. No other parent's offer can count then.
fn Hierarchy.sole_source<E>(self, layer: Int, writers: [Int], spend: Spend<E>) -> Size? {
  claim if succeeds and result is some(n) {
    n < parent_count(@parents, layer) and every writer in writers {
      includes(@parents, @parents[layer][n], writer) and not is_reached(@parents, layer, n, writer)
    }
  }

  for n, parent in @parents[layer] {
    spend(writers.size)
    if writers.any(writer => @ancestry[parent].has(writer)) {
      return if writers.all(writer => @ancestry[parent].has(writer)) { n } else { none }
    }
  }

  none
}
