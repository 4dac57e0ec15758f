part of flow

// Whether the edges never lead from a step to one that it waits for.
spec fn only_leads_forward(build: Build, edges: [BitSet], from: Int) -> Bool {
  every to in 0..edges.size {
    not (reachability.leads(edges, from, to) and waits_for(build.plan.steps, from, to))
  }
}

spec fn agree_within(build: Build, edges: [BitSet], from: Int, to: Int, hops: Int) -> Bool {
  if affects_within(build, from, to, hops) {
    reachability.leads_within(edges, from, to, hops)
  } else {
    not (reachability.leads_within(edges, from, to, hops)
      and only_leads_forward(build, edges, from))
  }
}

proof fn same_within(build: Build, edges: [BitSet], from: Int, to: Int, hops: Int) {
  require is_graph_of(build, edges), 0 <= to < edges.size
  claim agree_within(build, edges, from, to, hops)
  decreases max(hops, 0)

  if hops <= 0 { return }
  prove every last in 0..edges.size { agree_within(build, edges, from, last, hops - 1) } by {
    same_within(build, edges, from, last, hops - 1)
  }
}

proof fn edges_follow_files(build: Build, edges: [BitSet], from: Int) {
  require is_graph_of(build, edges)
  claim every to in 0..edges.size {
    if affects(build, from, to) {
      reachability.leads(edges, from, to)
    } else {
      not (reachability.leads(edges, from, to) and only_leads_forward(build, edges, from))
    }
  }

  prove every to in 0..edges.size, hops: Hops {
    agree_within(build, edges, from, to, hops.count)
  } by {
    same_within(build, edges, from, to, hops.count)
  }
}

proof fn affects_by(build: Build, from: Int, to: Int, hops: Hops) {
  require affects_within(build, from, to, hops.count)
  claim affects(build, from, to)
}

proof fn affects_one_further(build: Build, from: Int, last: Int, to: Int) {
  require affects(build, from, last), 0 <= last < build.plan.steps.size, feeds(build, last, to)
  require not waits_for(build.plan.steps, from, to)
  claim affects(build, from, to)

  prove every hops: Hops {
    if affects_within(build, from, last, hops.count) { affects(build, from, to) }
  } by {
    affects_by(build, from, to, Hops { count: max(hops.count, 0) + 1 })
  }
}

// No step that `start` affects is missing from the set, if a step in the set feeds it.
spec fn is_closed(build: Build, start: Int, reached: BitSet) -> Bool {
  every from in 0..build.plan.steps.size, to in 0..build.plan.steps.size {
    if reached.has(from) and feeds(build, from, to) and affects(build, start, to) {
      reached.has(to)
    }
  }
}

proof fn stays_inside(build: Build, reached: BitSet, start: Int, to: Int, hops: Int) {
  require is_closed(build, start, reached), reached.has(start)
  require 0 <= to < build.plan.steps.size, affects_within(build, start, to, hops)
  claim reached.has(to)
  decreases max(hops, 0)

  if start == to { return }
  prove every last in 0..build.plan.steps.size {
    if affects_within(build, start, last, hops - 1) { reached.has(last) }
  } by {
    stays_inside(build, reached, start, last, hops - 1)
  }
}

proof fn finished_search(build: Build, start: Int, reached: BitSet) {
  require is_closed(build, start, reached), reached.has(start)
  claim every to in 0..build.plan.steps.size {
    if affects(build, start, to) { reached.has(to) }
  }

  prove every to in 0..build.plan.steps.size, hops: Hops {
    if affects_within(build, start, to, hops.count) { reached.has(to) }
  } by {
    stays_inside(build, reached, start, to, hops.count)
  }
}

pub proof fn own_file_counts_once(build: Build, origin: Origin, end: Size) {
  spec files = range_list(0, end).filter(id => is_shipped(build, id))
  spec is_extra = origin.file is some(own)
    and own < end
    and is_shipped(build, own)
    and not is_downstream_of(build, origin.steps, own)
  claim files.count(id => can_vary(build, origin, id))
    == files.count(id => is_downstream_of(build, origin.steps, id)) + if is_extra { 1 } else { 0 }

  decreases end

  if end > 0 { own_file_counts_once(build, origin, end - 1) }
}
