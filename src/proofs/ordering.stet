part of ordering

proof fn same_within(steps: [Step], edges: [BitSet], earlier: Int, later: Int, hops: Int) {
  require is_graph_of(steps, edges), 0 <= later < steps.size
  claim reachability.leads_within(edges, earlier, later, hops)
    == needs_within(steps, later, earlier, hops)
  decreases max(hops, 0)

  if hops <= 0 { return }
  prove every needed in 0..steps.size {
    reachability.leads_within(edges, earlier, needed, hops - 1)
      == needs_within(steps, needed, earlier, hops - 1)
  } by {
    same_within(steps, edges, earlier, needed, hops - 1)
  }
}

proof fn edges_follow_needs(steps: [Step], edges: [BitSet]) {
  require is_graph_of(steps, edges)
  claim every earlier in 0..steps.size, later in 0..steps.size {
    waits_for(steps, later, earlier)
      == (earlier != later and reachability.leads(edges, earlier, later))
  }

  prove every earlier in 0..steps.size, later in 0..steps.size, hops: Hops {
    reachability.leads_within(edges, earlier, later, hops.count)
      == needs_within(steps, later, earlier, hops.count)
  } by {
    same_within(steps, edges, earlier, later, hops.count)
  }
}

proof fn needs_only_earlier(steps: [Step], later: Int, earlier: Int, hops: Int) {
  require is_sorted(steps), needs_within(steps, later, earlier, hops)
  claim earlier <= later
  decreases max(hops, 0)

  if later == earlier { return }
  prove every needed in 0..steps.size {
    if needs_within(steps, needed, earlier, hops - 1) { earlier <= needed }
  } by {
    needs_only_earlier(steps, needed, earlier, hops - 1)
  }
}

pub proof fn waits_only_for_earlier(steps: [Step], later: Int) {
  require is_sorted(steps)
  claim every earlier: Int {
    if waits_for(steps, later, earlier) { earlier < later }
  }

  prove every earlier: Int, hops: Hops {
    if needs_within(steps, later, earlier, hops.count) { earlier <= later }
  } by {
    needs_only_earlier(steps, later, earlier, hops.count)
  }
}
