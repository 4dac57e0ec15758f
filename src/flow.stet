// Follows variation from step to step, through the files between them, to what's shipped. A trace
// can't see inside a step, so whatever a step takes in may affect all that it writes.
import bitset { BitSet }
import ./builds { Build }
import ./file_names { covers }
import ./ordering { Order, waits_for }
import ./plans { StepId }
import ./reachability { Hops }
import ./step_sets { StepSet }
import ./traces { Resource, ResourceId }

part proofs/flow

// Where variation enters a build.
pub data Origin {
  steps: List<StepId>,       // The steps that see it directly.
  file: ResourceId? = none,  // A file that's left with varying bytes, whether or not it's read.
}

// Whether a step can take in what another writes to a resource, in some order that's allowed.
pub spec fn hands_over(build: Build, resource: Resource, from: Int, to: Int) -> Bool {
  resource.writers.by_any.has(from)
    and resource.readers.has(to)
    and not waits_for(build.plan.steps, from, to)
}

spec fn affects_within(build: Build, from: Int, to: Int, hops: Int) -> Bool {
  decreases max(hops, 0)

  if from == to { return true }
  if hops <= 0 or waits_for(build.plan.steps, from, to) { return false }
  any last in 0..build.plan.steps.size {
    feeds(build, last, to) and affects_within(build, from, last, hops - 1)
  }
}

spec fn feeds(build: Build, from: Int, to: Int) -> Bool {
  any resource in build.trace.resources { hands_over(build, resource, from, to) }
}

// Whether variation can pass from one step to another, through any number of files. It can't pass
// to or through a step that's over before the first one starts.
pub spec fn affects(build: Build, from: Int, to: Int) -> Bool {
  any hops: Hops { affects_within(build, from, to, hops.count) }
}

pub spec fn can_vary(build: Build, origin: Origin, id: Int) -> Bool {
  (origin.file is some(itself) and itself == id) or is_downstream_of(build, origin.steps, id)
}

// Whether a resource is written by one of these steps, or by one that they affect.
pub spec fn is_downstream_of(build: Build, steps: [StepId], id: Int) -> Bool {
  file = build.trace.resources.get(id) else return false
  any writer, _ in file.writers.by_any {
    any step in steps { affects(build, step, writer) }
  }
}

pub spec fn is_shipped(build: Build, id: Int) -> Bool {
  resource = build.trace.resources.get(id) else return false
  resource.kind is :file
    and covers(build.plan.shipped, resource.name)
    and (resource.readers.size > 0 or resource.writers.by_write_or_remove().size > 0)
    and not build.always_removes(resource)
}

pub spec fn shipped_files(build: Build) -> [Int] {
  range_list(0, build.trace.resources.size).filter(id => is_shipped(build, id))
}

pub type Flow {
  downstream: List<BitSet>,
  pub readonly shipped: List<ResourceId>,
  pub readonly contributors: BitSet,  // No chain to a shipped file has any other step.
}

// Whether it holds just what a build ships, and just which of its steps affect which.
pub spec fn Flow.describes(self, build: Build) -> Bool {
  @shipped == shipped_files(build)
    and @downstream.size == build.plan.steps.size
    and every from in 0..@downstream.size, to in 0..@downstream.size {
      @downstream[from].has(to) == affects(build, from, to)
    }
}

pub fn Flow.of(build: Build) -> Flow {
  // No shipped file is left out. Variation is followed through any number of steps, and only where
  // something passes between them.
  claim result.describes(build)

  rows = handovers(build)
  spec edges = rows
  var downstream = reachability.of_each(rows)
  shipped = find_shipped(build)

  // This comes first, since a step may pass another's variation to where its own can't go.
  contributors = leading_to(build, downstream, shipped)
  successors = as_step_sets(rows)
  for start in 0..downstream.size {
    invariant every from in 0..start, to in 0..edges.size {
      downstream[from].has(to) == affects(build, from, to)
    }

    invariant every from in start..edges.size, to in 0..edges.size {
      downstream[from].has(to) == reachability.leads(edges, from, to)
    }

    // Only races can lead back in time, so most builds need no second search.
    proof edges_follow_files(build, edges, start)
    if build.waits_for_any(start, downstream[start]) {
      downstream[start] = search_forward(build, successors, start, downstream[start])
    }
  }

  Flow { downstream, shipped, contributors }
}

fn as_step_sets(take rows: List<BitSet>) -> List<StepSet> {
  claim result.size == (old rows).size
  claim every at, steps in result { identical(steps.bits, (old rows)[at]) }

  var sets = List<StepSet>()
  for row in take rows { sets.push(StepSet.of(row)) }

  sets
}

// Returns the candidates that `start` gets to without passing through a step that it waits for.
fn search_forward(
  build: Build,
  successors: [StepSet],
  start: StepId,
  candidates: BitSet,
) -> BitSet {
  spec size = build.plan.steps.size
  proved require successors.size == size and start < size
  proved require every from in 0..size, to in 0..size {
    successors[from].bits.has(to) == feeds(build, from, to)
  }

  proved require every to in 0..size {
    if affects(build, start, to) { candidates.has(to) }
  }

  claim every to in 0..size { result.has(to) == affects(build, start, to) }

  var others = build.unfinished_at(start, candidates)
  others.remove(start)
  var open = StepSet.of(others)
  var reached = BitSet.of([start]), pending: List<StepId> = [start]
  while pending.pop() is some(step) {
    invariant reached.has(start)
      and every waiting in pending { waiting < size and reached.has(waiting) }
    invariant every to: StepId {
      if open.bits.has(to) { to < size and not waits_for(build.plan.steps, start, to) }
    }

    invariant every to in 0..size {
      if reached.has(to) {
        affects(build, start, to)
      } else {
        open.bits.has(to) or not affects(build, start, to)
      }
    }

    invariant every from in 0..size, to in 0..size {
      if reached.has(from) and open.bits.has(to) and successors[from].bits.has(to) {
        pending.has(from)
      }
    }

    found = open.remove_shared(successors[step])
    prove every next in found { affects(build, start, next) } by {
      affects_one_further(build, start, step, next)
    }

    add_each(edit reached, found)
    pending.append(found)
  }

  proof finished_search(build, start, reached)
  reached
}

fn add_each(edit set: BitSet, steps: [StepId]) {
  claim every step: StepId { set.has(step) == ((old set).has(step) or steps.has(step)) }

  for step in steps { set.add(step) }
}

fn find_shipped(build: Build) -> List<ResourceId> {
  claim result == shipped_files(build)

  var shipped = List<ResourceId>()
  for id, resource in build.trace.resources {
    if build.ships(resource) { shipped.push(id) }
  }

  shipped
}

// A reader can see a write in some run unless it's declared to come first.
pub fn can_see(order: Order, reader: StepId, writer: StepId) -> Bool {
  not order.is_before(reader, writer)
}

spec fn passes_through(resource: Resource, order: Order, from: StepId, to: StepId) -> Bool {
  resource.writers.by_any.has(from) and resource.readers.has(to) and not order.precedes(to, from)
}

spec fn is_graph_of(build: Build, edges: [BitSet]) -> Bool {
  edges.size == build.plan.steps.size and every from in 0..edges.size, to in 0..edges.size {
    edges[from].has(to) == feeds(build, from, to)
  }
}

// For each step, the steps that can see something that it writes.
fn handovers(build: Build) -> List<BitSet> {
  claim is_graph_of(build, result)

  var edges = List.filled(build.plan.steps.size, BitSet.new())
  for resource in build.trace.resources { add_handovers(edit edges, resource, build.order) }

  prove every from in 0..edges.size, to in 0..edges.size {
    edges[from].has(to)
      == any resource in build.trace.resources { passes_through(resource, build.order, from, to) }
  }

  edges
}

fn add_handovers(edit edges: [BitSet], resource: Resource, order: Order) {
  claim every from in 0..edges.size, to in 0..edges.size {
    edges[from].has(to) == ((old edges)[from].has(to) or passes_through(resource, order, from, to))
  }

  for writer, _ in resource.writers.by_any {
    invariant every from in 0..edges.size, to in 0..edges.size {
      edges[from].has(to)
        == ((old edges)[from].has(to)
          or (not _rest.has(from) and passes_through(resource, order, from, to)))
    }

    edges[writer].add_all(audience(resource, order, writer))
  }
}

fn audience(resource: Resource, order: Order, writer: StepId) -> BitSet {
  claim every to: StepId {
    result.has(to) == (resource.readers.has(to) and not order.precedes(to, writer))
  }

  BitSet.of(resource.readers.keys().filter(reader => can_see(order, reader, writer)))
}

// Returns these steps, and all that they can affect.
pub fn Flow.affected_by(self, steps: [StepId]) -> BitSet {
  claim every step in steps { step < @downstream.size }
  claim every to: Int {
    result.has(to) == any step in steps { @downstream[step].has(to) }
  }

  var affected = BitSet.new()
  for step in steps { affected.add_all(@downstream[step]) }

  affected
}

// Returns the shipped files that can vary because of what these steps see.
pub fn Flow.reached_from(self, build: Build, steps: [StepId]) -> List<ResourceId> {
  proved require @describes(build)
  claim result == shipped_files(build).filter(id => is_downstream_of(build, steps, id))

  affected = @affected_by(steps)
  prove every id in @shipped {
    id < build.trace.resources.size
      and is_downstream_of(build, steps, id)
        == any writer, _ in build.trace.resources[id].writers.by_any { affected.has(writer) }
  }

  @shipped.filter(
    id => build.trace.resources[id].writers.by_any.any((writer, _) => affected.has(writer))
  )
}

// Whether an origin leaves a shipped file varying that its steps don't reach.
pub fn Flow.ships_only_directly(self, build: Build, origin: Origin) -> Bool {
  proved require @describes(build)
  claim result
    == (origin.file is some(id)
      and is_shipped(build, id)
      and not is_downstream_of(build, origin.steps, id))

  file = build.trace.resources[origin.file else return false]
  if not build.ships(file) { return false }

  affected = @affected_by(origin.steps)
  not file.writers.by_any.any((writer, _) => affected.has(writer))
}

// Returns the steps that lead to a writer of one of these files.
fn leading_to(build: Build, downstream: [BitSet], files: [ResourceId]) -> BitSet {
  writers = BitSet.of(files.flat_map(id => build.trace.resources[id].writers.by_any.keys()))
  var steps = BitSet.new()
  for step, affected in downstream {
    if affected.has_any(writers) { steps.add(step) }
  }

  steps
}
