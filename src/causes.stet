// Gathers everything that could make two builds differ.
import ./builds { Build }
import ./inputs { Input }
import ./plans { StepId }
import ./races { Race }
import ./traces { ResourceId }

pub type Cause = race(ResourceId, Race) | clock(StepId) | input(ResourceId, Input)

pub fn find(build: Build) -> List<Cause> {
  var causes = List<Cause>()
  for id, resource in build.trace.resources {
    if races.find(resource, build.order) is some(race) { causes.push(:race(id, race)) }
  }

  for step in build.trace.clock_users { causes.push(:clock(step)) }
  for id, resource in build.trace.resources {
    for input in inputs.find(build, resource) { causes.push(:input(id, input)) }
  }

  causes
}
