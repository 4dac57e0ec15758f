// Explains how a cause gets to a shipped file, by a chain with as few steps as possible.
import bitset { BitSet }
import ./builds { Build }
import ./flow { Flow, Origin }
import ./ordering { Order, waits_for }
import ./plans { StepId }
import ./traces { ResourceId }

part proofs/chains

// A step takes in what's before it in the chain, and writes this resource.
pub data Link { step: StepId, written: ResourceId }

// It's empty if the cause is in the shipped file itself.
pub type Chain = List<Link>

spec fn Link.is_traced(self, build: Build) -> Bool {
  build.trace.resources.get(@written) is some(resource) and resource.writers.by_any.has(@step)
}

spec fn Link.leads_to(self, build: Build, next: StepId) -> Bool {
  build.trace.resources.get(@written) is some(resource)
    and flow.hands_over(build, resource, @step, next)
}

// Whether a chain runs from an origin to a shipped file, by links that the trace shows and that the
// declared order allows.
pub spec fn is_chain_from(build: Build, origin: Origin, chain: [Link]) -> Bool {
  last = chain.last() else return origin.file is some(id) and flow.is_shipped(build, id)
  is_trail(build, origin, chain) and last.is_traced(build) and flow.is_shipped(build, last.written)
}

spec fn is_trail(build: Build, origin: Origin, chain: [Link]) -> Bool {
  chain.size > 0
    and origin.steps.has(chain[0].step)
    and every at in 1..chain.size { chain[at - 1].leads_to(build, chain[at].step) }
}

spec fn runs_forward(build: Build, chain: [Link]) -> Bool {
  every link in chain { not waits_for(build.plan.steps, chain[0].step, link.step) }
}

pub type Finder {
  pub readonly build: read Build,
  variation: read Flow,
  written_by: List<List<ResourceId>>,
  shipped: BitSet,
}
  claim lists_only_writes(@build, @written_by)
  claim every id: ResourceId {
    if @shipped.has(id) { flow.is_shipped(@build, id) }
  }

pub fn Finder.new(build: Build, variation: Flow) -> Finder {
  proved require variation.describes(build)
  claim identical(result.build, build)

  var written_by = List.filled(build.plan.steps.size, List<ResourceId>())
  for id, resource in build.trace.resources {
    for writer, _ in resource.writers.by_any { written_by[writer].push(id) }
  }

  shipped = BitSet.of(variation.shipped)
  for step in 0..written_by.size {
    invariant lists_only_writes(build, written_by)  // The lists only shrink.

    written_by[step] = worth_following(build, shipped, step, written_by[step])
  }

  Finder { build, variation, written_by, shipped }
}

// Keeps what's shipped, and the first resource that leads to each reader. Otherwise every cause's
// search would try each of the thousands of files that one step may hand to another.
fn worth_following(
  build: Build,
  shipped: BitSet,
  writer: StepId,
  written: [ResourceId],
) -> List<ResourceId> {
  claim every id in result { written.has(id) }

  var kept = List<ResourceId>(), fed = BitSet.of([writer])

  // A file says more than the name of its folder does, so chains try files first.
  for id in written.sorted_by(each => build.trace.resources[each].kind is :folder) {
    var is_needed = shipped.has(id)
    for reader, _ in build.trace.resources[id].readers {
      if fed.add(reader) { is_needed = true }
    }

    if is_needed { kept.push(id) }
  }

  kept
}

// Returns a chain to each of the nearest shipped files, for up to `wanted` of them.
pub fn Finder.chains_from(self, origin: Origin, wanted: Size) -> List<Chain> {
  // Every link of a chain is something that the trace shows.
  claim every chain in result { is_chain_from(@build, origin, chain) }

  // No chain passes through a step that its first step waits for.
  claim every chain in result { runs_forward(@build, chain) }

  // Thousands of steps may see a cause, and one search from all of them nearly always does. A group
  // of them is only halved if it has a chain that goes back in time, and that would be a file's
  // best.
  var groups: List<List<StepId>> = [origin.steps], best = BestChains {}
  places = places_of(origin.steps)
  while groups.pop() is some(starts) {
    invariant every group in groups {
      every step in group { origin.steps.has(step) }
    }

    invariant every _, kept in best.by_file {
      is_chain_from(@build, origin, kept.chain) and runs_forward(@build, kept.chain)
    }

    var chains = @search(origin, starts, wanted)
    prove every _, chain in chains {
      every link in chain { link.step < @build.plan.steps.size }
    } by {
      has_only_declared_steps(@build, origin, chain)
    }

    chains.retain((file, chain) => best.is_beaten(file, cost_of(chain, places)))
    if step_in_the_past(@build, chains) is some(past) {
      (first, second) = halves(@build.order, starts, past, places)
      groups.push(second)
      groups.push(first)
    } else {
      for file, chain in take chains { best.put(file, chain, cost_of(chain, places)) }
    }
  }

  best.cheapest(wanted)
}

// Each step's first position in an origin.
type Places = Map<StepId, Size>

fn places_of(steps: [StepId]) -> Places {
  var places = Places()
  for at, step in reverse steps { places[step] = at }
  places
}

// Splits a group that had a chain through `past`. The steps that wait for that one are kept
// together, so that one half is rid of this fault. Each half is in the origin's order.
fn halves(
  order: Order,
  starts: [StepId],
  past: StepId,
  places: Places,
) -> (List<StepId>, List<StepId>) {
  claim every step in result.0 { starts.has(step) }
  claim every step in result.1 { starts.has(step) }

  if starts.size < 2 {
    panic("a search from one step keeps to those that it affects")
  }

  sorted = starts.sorted_by(start => not order.is_before(past, start))
  (first, second) = (sorted[..sorted.size / 2], sorted[sorted.size / 2..])
  (first.sorted_by(start => places[start]), second.sorted_by(start => places[start]))
}

// A chain's length, and then its first step's place in the origin.
type Cost = (Size, Size)

fn cost_of(chain: [Link], places: Places) -> Cost {
  if chain.first() is some(first) { (chain.size, places[first.step]) } else { (0, 0) }
}

// The cheapest chain so far to each shipped file.
data BestChains { by_file: Map<ResourceId, KeptChain> = Map(), turns: Int = 0 }

// Of two that cost the same, the one that was kept at an earlier turn comes first.
data KeptChain { chain: Chain, cost: Cost, turn: Int }

fn BestChains.is_beaten(self, file: ResourceId, cost: Cost) -> Bool {
  kept = @by_file.get(file) else return true
  cost < kept.cost
}

fn BestChains.put(edit self, file: ResourceId, take chain: Chain, cost: Cost) {
  @by_file[file] = KeptChain { chain, cost, turn: @turns }
  @turns += 1
}

fn BestChains.cheapest(self, wanted: Size) -> List<Chain> {
  claim every chain in result {
    any _, kept in @by_file { kept.chain == chain }
  }

  var all = @by_file.values()
  all.sort_by(kept => (kept.cost, kept.turn))
  all.first_items(wanted).map(kept => copy kept.chain)
}

// Returns a step of one of the chains that its first step waits for.
fn step_in_the_past(build: Build, chains: Map<ResourceId, Chain>) -> StepId? {
  proved require every _, chain in chains {
    every link in chain { link.step < build.plan.steps.size }
  }

  claim if result is none {
    every _, chain in chains { runs_forward(build, chain) }
  }

  for _, chain in chains {
    for link in chain {
      if build.order.is_before(link.step, chain[0].step) { return link.step }
    }
  }

  none
}

// Searches from several of an origin's steps at once, so a chain from one of them may pass through
// a step that only another affects.
fn Finder.search(self, origin: Origin, starts: [StepId], wanted: Size) -> Map<ResourceId, Chain> {
  proved require every step in starts { origin.steps.has(step) }
  claim every _, chain in result { is_chain_from(@build, origin, chain) }

  var chains = Map<ResourceId, Chain>()
  if wanted == 0 { return chains }
  if origin.file is some(id) and @shipped.has(id) { chains[id] = [] }

  var search = Search { unvisited: @variation.affected_by(starts) }
  search.unvisited.retain_all(@variation.contributors)
  for step in starts { search.visit(step) }

  while search.queue.pop_front() is some(step) {
    invariant search.is_sound(@build, origin)  // So each queued step has a trail from the origin.
    invariant every _, chain in chains { is_chain_from(@build, origin, chain) }

    for written in @written_by[step] {
      if chains.size == wanted { return chains }

      link = Link { step, written }
      if @shipped.has(written) and not chains.has(written) {
        chain = search.chain_to(link)
        proof found_trail(search, @build, origin, chain)
        chains[written] = chain
      }

      search.follow(@build, link)
    }
  }

  chains
}

// A breadth-first search over steps.
data Search {
  unvisited: BitSet,
  queue: Deque<StepId> = Deque(),
  reached_by: Map<StepId, Link> = Map(),
  // The readers of a resource that no writer has reached yet. Without this, a file that all steps
  // read and write would have all its readers tried again for each writer.
  waiting: Map<ResourceId, List<StepId>> = Map(),
}

fn Search.visit(edit self, step: StepId) {
  @unvisited.remove(step)
  @queue.push_back(step)
}

fn Search.follow(edit self, build: Build, link: Link) {
  proved require link.is_traced(build)
  claim every origin: Origin {
    if (old self).is_sound(build, origin) and (old self).has_found(origin, link.step) {
      @is_sound(build, origin) and @has_found(origin, link.step)
    }
  }

  readers =
    @waiting.swap_remove(link.written) else build.trace.resources[link.written].readers.keys()
  var still_waiting = List<StepId>()
  for reader in readers {
    invariant every origin: Origin {
      if (old self).is_sound(build, origin) and (old self).has_found(origin, link.step) {
        @is_sound(build, origin) and @has_found(origin, link.step)
      }
    }

    invariant every step in still_waiting { readers.has(step) }

    if not @unvisited.has(reader) { continue }
    if flow.can_see(build.order, reader, link.step) {
      @reached_by[reader] = link
      @visit(reader)
    } else {
      still_waiting.push(reader)
    }
  }

  @waiting[link.written] = still_waiting
}

fn Search.chain_to(self, last: Link) -> Chain {
  claim result.last() == last and not @reached_by.has(result[0].step)
  claim every at in 1..result.size { @reached_by.get(result[at].step) == result[at - 1] }

  var chain: Chain = [last], step = last.step
  while @reached_by.get(step) is some(link) {
    invariant chain.size > 0 and chain[0] == last and chain[chain.size - 1].step == step
    invariant every at in 1..chain.size { @reached_by.get(chain[at - 1].step) == chain[at] }

    chain.push(link)
    step = link.step
  }

  chain.reversed()
}
