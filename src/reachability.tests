test "a node leads to itself, along edges either way, and around a cycle" {
  successors: List<List<Size>> = [[2], [3], [1], [2], [0], []]
  expect of_each(successors.map(nodes => BitSet.of(nodes))).map(row => row.list())
    == [[0, 1, 2, 3], [1, 2, 3], [1, 2, 3], [1, 2, 3], [0, 1, 2, 3, 4], [5]]
}
