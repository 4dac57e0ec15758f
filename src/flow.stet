// Follows variation from step to step, through the files between them, to what's shipped. A trace
// can't see inside a step, so whatever a step takes in may affect all that it writes.
import bitset { BitSet }
import ./builds { Build }
import ./file_names { covers }
import ./ordering { Order }
import ./plans { StepId }
import ./reachability
import ./traces { Resource, ResourceId }

// Where variation enters a build.
pub data Origin {
  steps: List<StepId>,       // The steps that see it directly.
  file: ResourceId? = none,  // A file that's left with varying bytes, whether or not it's read.
}

pub type Flow { downstream: List<BitSet>, pub readonly shipped: List<ResourceId> }

pub fn Flow.of(build: Build) -> Flow {
  // Variation is followed through any number of steps, and only where something passes between
  // them.
  claim every from in 0..build.plan.steps.size {
    every to: Int {
      result.affects(from, to) == reachability.leads(handovers(build), from, to)
    }
  }

  var shipped = List<ResourceId>()
  for id, resource in build.trace.resources {
    if resource.kind is :file and covers(build.plan.shipped, resource.name) { shipped.push(id) }
  }

  Flow { downstream: reachability.of_each(handovers(build)), shipped }
}

pub spec fn Flow.affects(self, from: StepId, to: Int) -> Bool {
  from < @downstream.size and @downstream[from].has(to)
}

// A reader can see a write in some run unless it's declared to come first.
pub fn can_see(order: Order, reader: StepId, writer: StepId) -> Bool {
  not order.is_before(reader, writer)
}

spec fn passes_through(resource: Resource, order: Order, from: StepId, to: StepId) -> Bool {
  resource.writers.has(from) and resource.readers.has(to) and not order.precedes(to, from)
}

// For each step, the steps that can see something that it writes.
fn handovers(build: Build) -> List<BitSet> {
  claim result.size == build.plan.steps.size
  claim every from in 0..result.size, to in 0..result.size {
    result[from].has(to)
      == any resource in build.trace.resources { passes_through(resource, build.order, from, to) }
  }

  var edges = List.filled(build.plan.steps.size, BitSet.new())
  for resource in build.trace.resources { add_handovers(edit edges, resource, build.order) }

  edges
}

fn add_handovers(edit edges: [BitSet], resource: Resource, order: Order) {
  claim every from in 0..edges.size, to in 0..edges.size {
    edges[from].has(to) == ((old edges)[from].has(to) or passes_through(resource, order, from, to))
  }

  for writer, _ in resource.writers {
    invariant every from in 0..edges.size, to in 0..edges.size {
      edges[from].has(to)
        == ((old edges)[from].has(to)
          or (not _rest.has(from) and passes_through(resource, order, from, to)))
    }

    edges[writer].add_all(audience(resource, order, writer))
  }
}

fn audience(resource: Resource, order: Order, writer: StepId) -> BitSet {
  claim every to: StepId {
    result.has(to) == (resource.readers.has(to) and not order.precedes(to, writer))
  }

  BitSet.of(resource.readers.keys().filter(reader => can_see(order, reader, writer)))
}

// Returns these steps, and all that they can affect.
pub fn Flow.affected_by(self, steps: [StepId]) -> BitSet {
  claim every to: Int {
    result.has(to) == any step in steps { @affects(step, to) }
  }

  var affected = BitSet.new()
  for step in steps { affected.add_all(@downstream[step]) }

  affected
}

pub spec fn Flow.can_vary(self, build: Build, origin: Origin, id: ResourceId) -> Bool {
  if origin.file == id { return true }
  file = build.trace.resources.get(id) else return false
  any writer, _ in file.writers {
    any step in origin.steps { @affects(step, writer) }
  }
}

// Returns the shipped files that can vary because of an origin.
pub fn Flow.reached_from(self, build: Build, origin: Origin) -> List<ResourceId> {
  claim every id in result { @shipped.has(id) and @can_vary(build, origin, id) }
  claim every id in @shipped {
    if @can_vary(build, origin, id) { result.has(id) }
  }

  claim result.size == @shipped.count(id => @can_vary(build, origin, id))

  affected = @affected_by(origin.steps)
  @shipped.filter(id => {
    origin.file == id or build.trace.resources[id].writers.any((writer, _) => affected.has(writer))
  })
}

// Returns the steps that can affect a shipped file.
pub fn Flow.contributors(self, build: Build) -> BitSet {
  writers = BitSet.of(@shipped.flat_map(id => build.trace.resources[id].writers.keys()))
  var steps = BitSet.new()
  for step, affected in @downstream {
    if affected.has_any(writers) { steps.add(step) }
  }

  steps
}
