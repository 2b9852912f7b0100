// Why the shortcuts in precedence.stet give the rule's answer.
part of precedence

spec fn is_ancestry(parents: Parents, ancestry: [BitSet]) -> Bool {
  every layer, found in ancestry {
    every other: Int { found.has(other) == includes(parents, layer, other) }
  }
}

proof fn reaching_carries_over(parents: Parents, layer: Int, count: Int, middle: Int, other: Int) {
  decreases (layer, count)
  claim if is_reached(parents, layer, count, middle) and includes(parents, middle, other) {
    is_reached(parents, layer, count, other)
  }

  if nth_parent(parents, layer, count - 1) is some(parent) {
    reaching_carries_over(parents, layer, count - 1, middle, other)
    reaching_carries_over(parents, parent, parent_count(parents, parent), middle, other)
  }
}

// Whether `overtakes` allows for the order in which the layer's first `count` parents are reached.
spec fn has_overtaking_in(parents: Parents, overtakes: [Int], layer: Int, count: Int) -> Bool {
  decreases count

  if count <= 0 { return true }
  has_overtaking_in(parents, overtakes, layer, count - 1) and every lower, highest in overtakes {
    every higher: Int {
      if lower < higher
          and is_reached(parents, layer, count - 1, higher)
          and is_reached(parents, layer, count, lower)
          and not is_reached(parents, layer, count - 1, lower) {
        higher <= highest
      }
    }
  }
}

spec fn is_raised(before: [Int], after: [Int]) -> Bool {
  before.size == after.size and every at in 0..before.size { before[at] <= after[at] }
}

proof fn raising_keeps_overtaking(
  parents: Parents,
  before: [Int],
  after: [Int],
  layer: Int,
  count: Int,
) {
  decreases count
  require is_raised(before, after) and has_overtaking_in(parents, before, layer, count)
  claim has_overtaking_in(parents, after, layer, count)

  if count > 0 {
    raising_keeps_overtaking(parents, before, after, layer, count - 1)
  }
}

// Whether `writer` has no way to replace the offer of `last`.
spec fn yields_to(parents: Parents, overtakes: [Int], writer: Int, last: Int) -> Bool {
  includes(parents, last, writer)
    or (writer < last and overtakes.get(writer) is some(highest) and highest < last)
}

proof fn the_last_writer_wins(
  parents: Parents,
  overtakes: [Int],
  writers: [Int],
  layer: Int,
  last: Int,
) {
  require every child in 0..parents.size {
    has_overtaking_in(parents, overtakes, child, parent_count(parents, child))
  }

  require writers.has(last) and includes(parents, layer, last)
  require every writer in writers {
    if includes(parents, layer, writer) { yields_to(parents, overtakes, writer, last) }
  }

  claim writer_for(parents, writers, layer) == last

  if layer != last {
    the_last_offer_wins(parents, overtakes, writers, layer, parent_count(parents, layer), last)
  }
}

proof fn the_last_offer_wins(
  parents: Parents,
  overtakes: [Int],
  writers: [Int],
  layer: Int,
  count: Int,
  last: Int,
) {
  decreases (layer, count)
  require every child in 0..parents.size {
    has_overtaking_in(parents, overtakes, child, parent_count(parents, child))
  }

  require has_overtaking_in(parents, overtakes, layer, count)
  require writers.has(last) and is_reached(parents, layer, count, last)
  require every writer in writers {
    if is_reached(parents, layer, count, writer) { yields_to(parents, overtakes, writer, last) }
  }

  claim best_offer(parents, writers, layer, count) == last

  if nth_parent(parents, layer, count - 1) is some(parent) {
    if is_reached(parents, layer, count - 1, last) {
      the_last_offer_wins(parents, overtakes, writers, layer, count - 1, last)
      if writer_for(parents, writers, parent) is some(writer) {
        reaching_carries_over(parents, layer, count - 1, last, writer)
      }
    } else if parent != last {
      the_last_offer_wins(parents, overtakes, writers, parent, parent_count(parents, parent), last)
    }
  }
}

// Parents that bring in no more writers change nothing.
proof fn later_offers_are_ignored(
  parents: Parents,
  writers: [Int],
  layer: Int,
  done: Int,
  count: Int,
) {
  decreases count
  require come_first(parents) and 0 <= done <= count <= parent_count(parents, layer)
  require every writer in writers {
    if is_reached(parents, layer, count, writer) { is_reached(parents, layer, done, writer) }
  }

  claim best_offer(parents, writers, layer, count) == best_offer(parents, writers, layer, done)

  if done < count {
    later_offers_are_ignored(parents, writers, layer, done, count - 1)
    if writer_for(parents, writers, parents[layer][count - 1]) is some(writer) {
      more_parents_reach_more(parents, layer, done, count - 1, writer)
    }
  }
}

proof fn more_parents_reach_more(parents: Parents, layer: Int, fewer: Int, count: Int, other: Int) {
  decreases count
  require come_first(parents) and 0 <= fewer <= count <= parent_count(parents, layer)
  claim if is_reached(parents, layer, fewer, other) { is_reached(parents, layer, count, other) }

  if fewer < count {
    more_parents_reach_more(parents, layer, fewer, count - 1, other)
  }
}

spec fn Visit.is_sound(self, parents: Parents, writers: [Int]) -> Bool {
  count = parent_count(parents, @layer)
  if @unreached.is_empty() and @winner == writer_for(parents, writers, @asked) { return true }
  writer_for(parents, writers, @layer) == writer_for(parents, writers, @asked)
    and not writers.has(@layer)
    and @done <= count
    and @winner == best_offer(parents, writers, @layer, @done)
    and every writer in writers {
      @unreached.has(writer)
        == (is_reached(parents, @layer, count, writer)
          and not is_reached(parents, @layer, @done, writer))
    }
}

proof fn a_finished_visit_has_the_winner(visit: Visit, parents: Parents, writers: [Int]) {
  require come_first(parents) and visit.is_sound(parents, writers) and visit.unreached.is_empty()
  claim visit.winner == writer_for(parents, writers, visit.asked)

  if visit.winner != writer_for(parents, writers, visit.asked) {
    later_offers_are_ignored(
      parents,
      writers,
      visit.layer,
      visit.done,
      parent_count(parents, visit.layer),
    )
  }
}

proof fn a_sole_source_decides(parents: Parents, writers: [Int], layer: Int, n: Int) {
  require come_first(parents) and 0 <= n < parent_count(parents, layer)

  spec parent = parents[layer][n]

  require every writer in writers {
    if includes(parents, layer, writer) {
      includes(parents, parent, writer) and not is_reached(parents, layer, n, writer)
    }
  }

  claim writer_for(parents, writers, parent) == writer_for(parents, writers, layer)
  claim every writer in writers {
    includes(parents, parent, writer) == includes(parents, layer, writer)
  }

  count = parent_count(parents, layer)
  prove every writer in writers {
    if includes(parents, parent, writer) { is_reached(parents, layer, count, writer) }
  } by {
    more_parents_reach_more(parents, layer, n + 1, count, writer)
  }

  later_offers_are_ignored(parents, writers, layer, n + 1, count)
}

proof fn the_best_offer_was_made(parents: Parents, writers: [Int], layer: Int, count: Int) {
  decreases count
  require come_first(parents) and 0 <= layer < parents.size and 0 <= count <= parents[layer].size
  claim count == 0 or any n in 0..count {
    writer_for(parents, writers, parents[layer][n]) == best_offer(parents, writers, layer, count)
  }

  if count > 0 { the_best_offer_was_made(parents, writers, layer, count - 1) }
}

proof fn the_contract_includes(parents: Parents, layer: Int) {
  decreases parents.size - layer
  require is_lineage(parents) and 0 <= layer < parents.size
  claim includes(parents, parents.size - 1, layer)

  top = parents.size - 1
  if parents.find_where(extends => extends.has(layer)) is some(child)
      and parents[child].find(layer) is some(n) {
    the_contract_includes(parents, child)
    more_parents_reach_more(parents, child, n + 1, parent_count(parents, child), layer)
    reaching_carries_over(parents, top, parent_count(parents, top), child, layer)
  }
}

pub spec fn ends_with_its_highest(writers: [Int], parents: Parents) -> Bool {
  every writer in writers { 0 <= writer <= writers[writers.size - 1] < parents.size }
}

pub proof fn the_last_writer_wins_if_none_overtakes(hierarchy: Hierarchy, writers: [Int]) {
  require is_lineage(hierarchy.parents) and ends_with_its_highest(writers, hierarchy.parents)
  require every writer in writers { not hierarchy.overtakes_another(writer) }
  claim writer_for(hierarchy.parents, writers, hierarchy.parents.size - 1) == writers.last()

  if writers.last() is some(last) {
    the_contract_includes(hierarchy.parents, last)
    the_last_writer_wins(
      hierarchy.parents,
      hierarchy.overtakes,
      writers,
      hierarchy.parents.size - 1,
      last,
    )
  }
}

pub proof fn the_last_writer_wins_a_chain(parents: Parents, writers: [Int]) {
  require is_lineage(parents) and ends_with_its_highest(writers, parents)
  require every extends in parents { extends.size <= 1 }
  claim writer_for(parents, writers, parents.size - 1) == writers.last()

  if writers.last() is some(last) {
    the_contract_includes(parents, last)
    overtakes = range_list(0, parents.size)

    the_last_writer_wins(parents, overtakes, writers, parents.size - 1, last)
  }
}
