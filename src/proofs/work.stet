// Lemmas about the sums of a parent's children.
part of work

proof fn empty_bar_adds_nothing(nodes: [Node], counts: [Count], node: Node) {
  require counts.size == nodes.size, is_tree(nodes)
  require if node.parent is some(parent) { parent < nodes.size }
  claim every bar in 0..nodes.size {
    children_done(nodes + [node], counts + [Count {}], bar) == children_done(nodes, counts, bar)
      and children_known(nodes + [node], counts + [Count {}], bar)
        == children_known(nodes, counts, bar)
  }

  claim children_done(nodes + [node], counts + [Count {}], nodes.size) == 0
  claim children_known(nodes + [node], counts + [Count {}], nodes.size) == 0
}

proof fn one_count_changes(nodes: [Node], counts: [Count], at: Int, count: Count, parent: Int) {
  require counts.size == nodes.size, 0 <= at < nodes.size
  claim children_done(nodes, counts.with_item_at(at, count), parent)
    == children_done(nodes, counts, parent)
      + (if is_child(nodes, at, parent) { count.done - counts[at].done } else { 0 })
  claim children_known(nodes, counts.with_item_at(at, count), parent)
    == children_known(nodes, counts, parent)
      + (if is_child(nodes, at, parent) { count.known - counts[at].known } else { 0 })
}
