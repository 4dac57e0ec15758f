// Gathers everything that could make two builds differ.
import ./builds { Build }
import ./flow { Origin }
import ./inputs { Input }
import ./plans { StepId }
import ./races { Race }
import ./traces { ResourceId }

pub type Cause = race(ResourceId, Race) | clock(StepId) | input(ResourceId, Input)

pub fn find(build: Build) -> List<Cause> {
  var causes = List<Cause>()
  for id, resource in build.trace.resources {
    if races.find(resource, build.order) is some(race) { causes.push(:race(id, race)) }
  }

  for step in build.trace.clock_users { causes.push(:clock(step)) }
  for id, resource in build.trace.resources {
    for input in inputs.find(build, resource) { causes.push(:input(id, input)) }
  }

  causes
}

pub fn Cause.origin(self, build: Build) -> Origin {
  match self {
    :clock(step) => Origin { steps: [step] }
    :input(id, input) => {
      // The machine's own copy may be what's shipped, unless a step replaces it.
      is_replaced = build.trace.resources[id].is_made()
      Origin { steps: input.readers, file: if is_replaced { none } else { id } }
    }
    :race(id, race) => {
      resource = build.trace.resources[id]
      racing = Set.of(race.readers)
      steps = resource.readers.keys().filter(reader => {
        // Even a step that waits for two racing writers gets whichever of them wrote last.
        racing.has(reader) or race.writers.any(writer => flow.can_see(build.order, reader, writer))
      })

      Origin { steps, file: if race.writers.is_empty() { none } else { id } }
    }
  }
}
