part of chains

spec fn lists_only_writes(build: Build, written_by: [List<ResourceId>]) -> Bool {
  every step, ids in written_by {
    every id in ids {
      build.trace.resources.get(id) is some(resource) and resource.writers.by_any.has(step)
    }
  }
}

spec fn Search.has_found(self, origin: Origin, step: StepId) -> Bool {
  origin.steps.has(step) or @reached_by.has(step)
}

// The search has only followed links that the trace shows, from steps that it had already found.
spec fn Search.is_sound(self, build: Build, origin: Origin) -> Bool {
  (every step in @queue { @has_found(origin, step) })
    and (every step, link in @reached_by {
      link.leads_to(build, step) and @has_found(origin, link.step)
    })
    and (every id, steps in @waiting {
      build.trace.resources.get(id) is some(resource)
        and every step in steps { resource.readers.has(step) }
    })
}

proof fn found_trail(search: Search, build: Build, origin: Origin, chain: [Link]) {
  require search.is_sound(build, origin), chain.size > 0
  require search.has_found(origin, chain[chain.size - 1].step),
    not search.reached_by.has(chain[0].step)
  require every at in 1..chain.size { search.reached_by.get(chain[at].step) == chain[at - 1] }
  claim is_trail(build, origin, chain)
}

proof fn has_only_declared_steps(build: Build, origin: Origin, chain: [Link]) {
  require is_chain_from(build, origin, chain)
  claim every link in chain { link.step < build.plan.steps.size }
}
