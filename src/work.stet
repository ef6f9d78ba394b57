// The installer's books: a tree of bars, with how much work each has finished and knows of. This
// module knows nothing about where the bars are.
part proofs/work

pub data Count { done: Size = 0, known: Size = 0 } where done <= known

// Returns how many cells are filled in a bar of this width.
pub fn Count.length(self, width: Size) -> Size {
  // **A bar never lies.** It's finished work divided by known work, rounded down.
  claim if @known > 0 { result * @known <= @done * width < (result + 1) * @known }
  claim if @known == 0 { result == 0 }

  // A bar never overflows, and it looks full only when there's no work left.
  claim result <= width
  claim if width > 0 { (result == width) == (0 < @done and @done == @known) }

  if @known == 0 { 0 } else { @done * width / @known }
}

// A task has work of its own. Any other bar is a parent, which totals its children.
pub data Node { parent: Size?, is_task: Bool }

// A bar is known by its index, which is the same in both lists.
pub type Work { pub readonly nodes: List<Node> = [], pub readonly counts: List<Count> = [] }
  claim @counts.size == @nodes.size and is_tree(@nodes)
  // **The totals add up.** A parent's counts are the sums of its children's.
  claim every bar in 0..@nodes.size {
    if not @nodes[bar].is_task {
      @counts[bar].done == children_done(@nodes, @counts, bar)
        and @counts[bar].known == children_known(@nodes, @counts, bar)
    }
  }

// Each parent comes before its children, and no task has any.
spec fn is_tree(nodes: [Node]) -> Bool {
  every bar in 0..nodes.size {
    if nodes[bar].parent is some(parent) { parent < bar and not nodes[parent].is_task }
  }
}

spec fn children_done(nodes: [Node], counts: [Count], parent: Int) -> Int {
  range_list(0, nodes.size).sum(bar => if is_child(nodes, bar, parent) and bar < counts.size {
    counts[bar].done
  } else {
    0
  })
}

spec fn children_known(nodes: [Node], counts: [Count], parent: Int) -> Int {
  range_list(0, nodes.size).sum(bar => if is_child(nodes, bar, parent) and bar < counts.size {
    counts[bar].known
  } else {
    0
  })
}

spec fn is_child(nodes: [Node], bar: Int, parent: Int) -> Bool {
  0 <= bar < nodes.size and nodes[bar].parent is some(its) and its == parent
}

// Whether `bar` is `whole`, or is one of its descendants.
pub spec fn is_part_of(nodes: [Node], bar: Int, whole: Int) -> Bool {
  decreases max(bar, 0)
  claim if result { whole <= bar }
  claim if result and bar != whole and is_tree(nodes) { whole >= 0 and not nodes[whole].is_task }

  if bar == whole { return true }
  0 <= bar < nodes.size
    and nodes[bar].parent is some(parent)
    and parent < bar
    and is_part_of(nodes, parent, whole)
}

pub fn Work.new() -> Work { Work {} }

// Returns whether work on this task counts toward this bar.
pub fn Work.counts_toward(self, task: Size, bar: Size) -> Bool {
  require task < @nodes.size

  claim result == is_part_of(@nodes, task, bar)

  var at = task
  while at != bar { at = @nodes[at].parent else return false }

  true
}

// Adds a bar that has no work yet, and returns its index.
pub fn Work.add_bar(edit self, node: Node) -> Size {
  require if node.parent is some(parent) { parent < @nodes.size and not @nodes[parent].is_task }

  proof empty_bar_adds_nothing(@nodes, @counts, node)
  @nodes.push(node)
  @counts.push(Count {})
  @nodes.size - 1
}

// Adds finished and known work to a task, and to every bar that totals it.
pub fn Work.add(edit self, task: Size, done: Size, known: Size) {
  require task < @nodes.size, @nodes[task].is_task
  require @counts[task].done + done <= @counts[task].known + known

  claim @nodes == old @nodes
  claim every bar in 0..@nodes.size {
    if is_part_of(@nodes, task, bar) {
      @counts[bar].done == (old @counts)[bar].done + done
        and @counts[bar].known == (old @counts)[bar].known + known
    } else {
      @counts[bar] == (old @counts)[bar]
    }
  }

  var next: Size? = task
  while next is some(at) {
    invariant every bar in 0..@nodes.size {
      if next is some(first) and bar <= first {
        @counts[bar] == (old @counts)[bar]
          and is_part_of(@nodes, task, bar) == is_part_of(@nodes, first, bar)
      } else if is_part_of(@nodes, task, bar) {
        @counts[bar].done == (old @counts)[bar].done + done
          and @counts[bar].known == (old @counts)[bar].known + known
      } else {
        @counts[bar] == (old @counts)[bar]
      }
    }

    // Only the next bar is behind its children.
    invariant every bar in 0..@nodes.size {
      if not @nodes[bar].is_task {
        @counts[bar].done + (if next == some(bar) { done } else { 0 })
            == children_done(@nodes, @counts, bar)
          and @counts[bar].known + (if next == some(bar) { known } else { 0 })
            == children_known(@nodes, @counts, bar)
      }
    }

    count = Count { done: @counts[at].done + done, known: @counts[at].known + known }
    prove every bar in 0..@nodes.size {
      children_done(@nodes, @counts.with_item_at(at, count), bar)
          == children_done(@nodes, @counts, bar)
            + (if is_child(@nodes, at, bar) { done } else { 0 })
        and children_known(@nodes, @counts.with_item_at(at, count), bar)
          == children_known(@nodes, @counts, bar)
            + (if is_child(@nodes, at, bar) { known } else { 0 })
    } by {
      one_count_changes(@nodes, @counts, at, count, bar)
    }

    @counts[at] = count
    next = @nodes[at].parent
  }
}

// How many of these units of work count toward a bar. Each unit is the task that it belongs to.
pub spec fn units_for(units: [Size], nodes: [Node], bar: Int) -> Int {
  units.count(task => is_part_of(nodes, task, bar))
}

// Adds a unit of known work to each of these tasks.
pub fn Work.discover(edit self, units: [Size]) {
  claim @nodes == old @nodes
  claim every bar, count in old @counts {
    @counts[bar].done == count.done
      and @counts[bar].known == count.known + units_for(units, @nodes, bar)
  }

  for task in units { @add(task, done: 0, known: 1) }
}

// Whether the only change is that some work has been finished. It doesn't say which, or how much.
pub spec fn only_finishes(before: Work, after: Work) -> Bool {
  after.nodes == before.nodes and every bar, count in before.counts {
    after.counts[bar].done >= count.done and after.counts[bar].known == count.known
  }
}

// Finishes the work that's left in a task.
pub fn Work.complete(edit self, task: Size) {
  require task < @nodes.size, @nodes[task].is_task

  claim @counts[task].done == @counts[task].known
  claim only_finishes(old self, self)
  claim every other, node in @nodes {
    if node.is_task and other != task { @counts[other] == (old @counts)[other] }
  }

  @add(task, done: @counts[task].known - @counts[task].done, known: 0)
}
