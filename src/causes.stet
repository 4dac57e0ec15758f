// Gathers everything that could make two builds differ.
import ./builds { Build }
import ./races { Race }
import ./traces { ResourceId }

pub type Cause = | race(ResourceId, Race)

pub fn find(build: Build) -> List<Cause> {
  var causes = List<Cause>()
  for id, resource in build.trace.resources {
    if races.find(resource, build.order) is some(race) { causes.push(:race(id, race)) }
  }

  causes
}
