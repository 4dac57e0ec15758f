part of reachability

// The search has reached nothing that it shouldn't.
spec fn is_sound(edges: [BitSet], start: Int, reached: BitSet) -> Bool {
  every to: Int {
    if reached.has(to) { leads(edges, start, to) }
  }
}

// The search has reached all of a node's successors.
spec fn is_expanded(edges: [BitSet], node: Int, reached: BitSet) -> Bool {
  0 <= node < edges.size and every to: Int {
    if edges[node].has(to) { reached.has(to) }
  }
}

// No edge leaves the set.
spec fn is_closed(edges: [BitSet], reached: BitSet) -> Bool {
  every node in 0..edges.size {
    if reached.has(node) { is_expanded(edges, node, reached) }
  }
}

proof fn leads_by(edges: [BitSet], from: Int, to: Int, hops: Hops) {
  require leads_within(edges, from, to, hops.count)
  claim leads(edges, from, to)
}

proof fn leads_one_further(edges: [BitSet], from: Int, last: Int, to: Int) {
  require leads(edges, from, last), 0 <= last < edges.size, edges[last].has(to)
  claim leads(edges, from, to)

  prove every hops: Hops {
    if leads_within(edges, from, last, hops.count) { leads(edges, from, to) }
  } by {
    leads_by(edges, from, to, Hops { count: max(hops.count, 0) + 1 })
  }
}

proof fn leads_on(edges: [BitSet], from: Int, middle: Int, to: Int, hops: Int) {
  require leads(edges, from, middle), leads_within(edges, middle, to, hops)
  claim leads(edges, from, to)
  decreases max(hops, 0)

  if middle == to { return }
  prove every last in 0..edges.size {
    if edges[last].has(to) and leads_within(edges, middle, last, hops - 1) {
      leads(edges, from, to)
    }
  } by {
    leads_on(edges, from, middle, last, hops - 1)
    leads_one_further(edges, from, last, to)
  }
}

proof fn stays_inside(edges: [BitSet], reached: BitSet, from: Int, to: Int, hops: Int) {
  require is_closed(edges, reached), reached.has(from), leads_within(edges, from, to, hops)
  claim reached.has(to)
  decreases max(hops, 0)

  if from == to { return }
  prove every last in 0..edges.size {
    if edges[last].has(to) and leads_within(edges, from, last, hops - 1) { reached.has(to) }
  } by {
    stays_inside(edges, reached, from, last, hops - 1)
  }
}

proof fn finished_row(edges: [BitSet], start: Int, next: Size, row: BitSet) {
  require leads(edges, start, next), is_reach_of(edges, next, row)
  claim row.has(next) and is_sound(edges, start, row) and is_closed(edges, row)

  prove every to: Int, hops: Hops {
    if leads_within(edges, next, to, hops.count) { leads(edges, start, to) }
  } by {
    leads_on(edges, start, next, to, hops.count)
  }

  prove every last: Int, to: Int {
    if 0 <= last < edges.size and row.has(last) and edges[last].has(to) { row.has(to) }
  } by {
    leads_one_further(edges, next, last, to)
  }
}

proof fn finished_search(edges: [BitSet], start: Size, reached: BitSet) {
  require reached.has(start), is_sound(edges, start, reached), is_closed(edges, reached)
  claim is_reach_of(edges, start, reached)

  prove every to: Int, hops: Hops {
    if leads_within(edges, start, to, hops.count) { reached.has(to) }
  } by {
    stays_inside(edges, reached, start, to, hops.count)
  }
}
