// Explains how a cause gets to a shipped file, by a chain with as few steps as possible.
import bitset { BitSet }
import ./builds { Build }
import ./flow { Flow, Origin }
import ./plans { StepId }
import ./traces { ResourceId }

// A step takes in what's before it in the chain, and writes this resource.
pub data Link { step: StepId, written: ResourceId }

// It's empty if the cause is in the shipped file itself.
pub type Chain = List<Link>

pub type Finder {
  build: read Build,
  variation: read Flow,
  written_by: List<List<ResourceId>>,
  shipped: BitSet,
  contributors: BitSet,
}

pub fn Finder.new(build: Build, variation: Flow) -> Finder {
  var written_by = List.filled(build.plan.steps.size, List<ResourceId>())
  for id, resource in build.trace.resources {
    for writer, _ in resource.writers { written_by[writer].push(id) }
  }

  // A file says more than the name of its folder does, so chains try files first.
  for edit ids in written_by { ids.sort_by(id => build.trace.resources[id].kind is :folder) }

  Finder {
    build,
    variation,
    written_by,
    shipped: BitSet.of(variation.shipped),
    contributors: variation.contributors(build),
  }
}

// Returns a chain to each of the nearest shipped files, for up to `wanted` of them.
pub fn Finder.chains_from(self, origin: Origin, wanted: Size) -> List<Chain> {
  var chains = Map<ResourceId, Chain>()
  if wanted == 0 { return [] }
  if origin.file is some(id) and @shipped.has(id) { chains[id] = [] }

  var search = Search { unvisited: @variation.affected_by(origin.steps) }
  search.unvisited.retain_all(@contributors)
  for step in origin.steps { search.visit(step) }
  while search.queue.pop_front() is some(step) {
    for written in @written_by[step] {
      if chains.size == wanted { return chains.values() }

      link = Link { step, written }
      if @shipped.has(written) and not chains.has(written) {
        chains[written] = search.chain_to(link)
      }

      search.follow(@build, link)
    }
  }

  chains.values()
}

// A breadth-first search over steps.
data Search {
  unvisited: BitSet,
  queue: Deque<StepId> = Deque(),
  reached_by: Map<StepId, Link> = Map(),
  // The readers of a resource that no writer has reached yet. Without this, a file that all steps
  // read and write would have all its readers tried again for each writer.
  waiting: Map<ResourceId, List<StepId>> = Map(),
}

fn Search.visit(edit self, step: StepId) {
  @unvisited.remove(step)
  @queue.push_back(step)
}

fn Search.follow(edit self, build: Build, link: Link) {
  readers =
    @waiting.swap_remove(link.written) else build.trace.resources[link.written].readers.keys()
  var still_waiting = List<StepId>()
  for reader in readers {
    if not @unvisited.has(reader) { continue }
    if flow.can_see(build.order, reader, link.step) {
      @reached_by[reader] = link
      @visit(reader)
    } else {
      still_waiting.push(reader)
    }
  }

  @waiting[link.written] = still_waiting
}

fn Search.chain_to(self, last: Link) -> Chain {
  var chain: Chain = [last], step = last.step
  while @reached_by.get(step) is some(link) {
    chain.push(link)
    step = link.step
  }

  chain.reversed()
}
