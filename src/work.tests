fn length_of(done: Size, known: Size, width: Size) -> Size { Count { done, known }.length(width) }

test length_of {
  1, 2, 10      => 5
  2, 3, 10      => 6
  1, 11, 10     => 0
  999, 1000, 10 => 9
  7, 7, 10      => 10
  0, 0, 10      => 0
}

test "work is counted by a task's parent and grandparent, and not by its uncle" {
  var work = Work.new()
  root = work.add_bar(Node { parent: none, is_task: false })
  fonts = work.add_bar(Node { parent: root, is_task: false })
  serif = work.add_bar(Node { parent: fonts, is_task: true })
  readme = work.add_bar(Node { parent: root, is_task: true })
  work.add(serif, done: 1, known: 4)
  work.add(readme, done: 2, known: 3)
  expect work.counts[fonts] == Count { done: 1, known: 4 }
  expect work.counts[root] == Count { done: 3, known: 7 }

  work.complete(serif)
  expect work.counts[serif] == Count { done: 4, known: 4 }
  expect work.counts[readme] == Count { done: 2, known: 3 }
  expect work.counts[root] == Count { done: 6, known: 7 }
}
