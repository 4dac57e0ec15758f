// Follows variation from step to step, through the files between them, to what's shipped. A trace
// can't see inside a step, so whatever a step takes in may affect all that it writes.
import bitset { BitSet }
import ./builds { Build }
import ./file_names { covers }
import ./ordering { Order, waits_for }
import ./plans { StepId }
import ./reachability { Hops }
import ./traces { Resource, ResourceId }

part proofs/flow

// Where variation enters a build.
pub data Origin {
  steps: List<StepId>,       // The steps that see it directly.
  file: ResourceId? = none,  // A file that's left with varying bytes, whether or not it's read.
}

// Whether a step can take in what another writes to a resource, in some order that's allowed.
pub spec fn hands_over(build: Build, resource: Resource, from: Int, to: Int) -> Bool {
  resource.writers.has(from)
    and resource.readers.has(to)
    and not waits_for(build.plan.steps, from, to)
}

spec fn affects_within(build: Build, from: Int, to: Int, hops: Int) -> Bool {
  decreases max(hops, 0)

  if from == to { return true }
  if hops <= 0 { return false }
  any last in 0..build.plan.steps.size {
    feeds(build, last, to) and affects_within(build, from, last, hops - 1)
  }
}

spec fn feeds(build: Build, from: Int, to: Int) -> Bool {
  any resource in build.trace.resources { hands_over(build, resource, from, to) }
}

// Whether variation can pass from one step to another, through any number of files.
pub spec fn affects(build: Build, from: Int, to: Int) -> Bool {
  any hops: Hops { affects_within(build, from, to, hops.count) }
}

pub spec fn can_vary(build: Build, origin: Origin, id: Int) -> Bool {
  if origin.file is some(itself) and itself == id { return true }
  file = build.trace.resources.get(id) else return false
  any writer, _ in file.writers {
    any step in origin.steps { affects(build, step, writer) }
  }
}

pub spec fn is_shipped(build: Build, id: Int) -> Bool {
  resource = build.trace.resources.get(id) else return false
  resource.kind is :file and covers(build.plan.shipped, resource.name)
}

pub spec fn shipped_files(build: Build) -> [Int] {
  range_list(0, build.trace.resources.size).filter(id => is_shipped(build, id))
}

pub type Flow { downstream: List<BitSet>, pub readonly shipped: List<ResourceId> }

// Whether it holds just what a build ships, and just which of its steps affect which.
pub spec fn Flow.describes(self, build: Build) -> Bool {
  @shipped == shipped_files(build)
    and @downstream.size == build.plan.steps.size
    and every from in 0..@downstream.size, to in 0..@downstream.size {
      @downstream[from].has(to) == affects(build, from, to)
    }
}

pub fn Flow.of(build: Build) -> Flow {
  // No shipped file is left out. Variation is followed through any number of steps, and only where
  // something passes between them.
  claim result.describes(build)

  edges = handovers(build)
  proof edges_follow_files(build, edges)
  Flow { downstream: reachability.of_each(edges), shipped: find_shipped(build) }
}

fn find_shipped(build: Build) -> List<ResourceId> {
  claim result == shipped_files(build)

  var shipped = List<ResourceId>()
  for id, resource in build.trace.resources {
    if resource.kind is :file and covers(build.plan.shipped, resource.name) { shipped.push(id) }
  }

  shipped
}

// A reader can see a write in some run unless it's declared to come first.
pub fn can_see(order: Order, reader: StepId, writer: StepId) -> Bool {
  not order.is_before(reader, writer)
}

spec fn passes_through(resource: Resource, order: Order, from: StepId, to: StepId) -> Bool {
  resource.writers.has(from) and resource.readers.has(to) and not order.precedes(to, from)
}

spec fn is_graph_of(build: Build, edges: [BitSet]) -> Bool {
  edges.size == build.plan.steps.size and every from in 0..edges.size, to in 0..edges.size {
    edges[from].has(to) == feeds(build, from, to)
  }
}

// For each step, the steps that can see something that it writes.
fn handovers(build: Build) -> List<BitSet> {
  claim is_graph_of(build, result)

  var edges = List.filled(build.plan.steps.size, BitSet.new())
  for resource in build.trace.resources { add_handovers(edit edges, resource, build.order) }

  prove every from in 0..edges.size, to in 0..edges.size {
    edges[from].has(to)
      == any resource in build.trace.resources { passes_through(resource, build.order, from, to) }
  }

  edges
}

fn add_handovers(edit edges: [BitSet], resource: Resource, order: Order) {
  claim every from in 0..edges.size, to in 0..edges.size {
    edges[from].has(to) == ((old edges)[from].has(to) or passes_through(resource, order, from, to))
  }

  for writer, _ in resource.writers {
    invariant every from in 0..edges.size, to in 0..edges.size {
      edges[from].has(to)
        == ((old edges)[from].has(to)
          or (not _rest.has(from) and passes_through(resource, order, from, to)))
    }

    edges[writer].add_all(audience(resource, order, writer))
  }
}

fn audience(resource: Resource, order: Order, writer: StepId) -> BitSet {
  claim every to: StepId {
    result.has(to) == (resource.readers.has(to) and not order.precedes(to, writer))
  }

  BitSet.of(resource.readers.keys().filter(reader => can_see(order, reader, writer)))
}

// Returns these steps, and all that they can affect.
pub fn Flow.affected_by(self, steps: [StepId]) -> BitSet {
  claim every step in steps { step < @downstream.size }
  claim every to: Int {
    result.has(to) == any step in steps { @downstream[step].has(to) }
  }

  var affected = BitSet.new()
  for step in steps { affected.add_all(@downstream[step]) }

  affected
}

// Returns the shipped files that can vary because of an origin.
pub fn Flow.reached_from(self, build: Build, origin: Origin) -> List<ResourceId> {
  proved require @describes(build)
  claim result == shipped_files(build).filter(id => can_vary(build, origin, id))

  affected = @affected_by(origin.steps)
  prove every to in 0..build.plan.steps.size {
    affected.has(to) == any step in origin.steps { affects(build, step, to) }
  }

  prove every id in @shipped {
    id < build.trace.resources.size
      and can_vary(build, origin, id)
        == (origin.file == id
          or any writer, _ in build.trace.resources[id].writers { affected.has(writer) })
  }

  @shipped.filter(id => {
    origin.file == id or build.trace.resources[id].writers.any((writer, _) => affected.has(writer))
  })
}

// Returns the steps that can affect a shipped file.
pub fn Flow.contributors(self, build: Build) -> BitSet {
  writers = BitSet.of(@shipped.flat_map(id => build.trace.resources[id].writers.keys()))
  var steps = BitSet.new()
  for step, affected in @downstream {
    if affected.has_any(writers) { steps.add(step) }
  }

  steps
}
