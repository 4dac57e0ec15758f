part of flow

proof fn same_within(build: Build, edges: [BitSet], from: Int, to: Int, hops: Int) {
  require is_graph_of(build, edges), 0 <= to < edges.size
  claim reachability.leads_within(edges, from, to, hops) == affects_within(build, from, to, hops)
  decreases max(hops, 0)

  if hops <= 0 { return }
  prove every last in 0..edges.size {
    reachability.leads_within(edges, from, last, hops - 1)
      == affects_within(build, from, last, hops - 1)
  } by {
    same_within(build, edges, from, last, hops - 1)
  }
}

proof fn edges_follow_files(build: Build, edges: [BitSet]) {
  require is_graph_of(build, edges)
  claim every from in 0..edges.size, to in 0..edges.size {
    reachability.leads(edges, from, to) == affects(build, from, to)
  }

  prove every from in 0..edges.size, to in 0..edges.size, hops: Hops {
    reachability.leads_within(edges, from, to, hops.count)
      == affects_within(build, from, to, hops.count)
  } by {
    same_within(build, edges, from, to, hops.count)
  }
}
