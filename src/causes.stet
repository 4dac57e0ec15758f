// Gathers everything that could make two builds differ.
import ./builds { Build }
import ./flow { Origin }
import ./inputs { Input }
import ./ordering { waits_for }
import ./plans { StepId }
import ./races { Race }
import ./traces { ResourceId }
import ./writers { StepLines }

pub type Cause = race(ResourceId, Race) | clock(StepId) | input(ResourceId, Input)

spec fn has_rival(build: Build, writers: StepLines, step: Int) -> Bool {
  any writer, _ in writers { build.are_unordered(step, writer) }
}

spec fn is_racing_read(build: Build, id: Int, step: Int) -> Bool {
  resource = build.trace.resources.get(id) else return false
  resource.readers.has(step) and has_rival(build, resource.writers.by_any, step)
}

// At least one of the two steps has a `write` of the file, and not just a `mkdir`.
spec fn is_racing_write(build: Build, id: Int, step: Int) -> Bool {
  file = build.trace.resources.get(id) else return false
  file.kind is :file
    and file.writers.by_any.has(step)
    and if file.writers.by_write_or_remove().has(step) {
      has_rival(build, file.writers.by_any, step)
    } else {
      has_rival(build, file.writers.by_write_or_remove(), step)
    }
}

spec fn is_racing_fill(build: Build, id: Int, step: Int) -> Bool {
  folder = build.trace.resources.get(id) else return false
  is_excused = folder.has_mkdir_before_filling(step)
    or any maker, _ in folder.writers.by_mkdir() { waits_for(build.plan.steps, step, maker) }
  folder.writers.by_any_below().has(step)
    and (has_rival(build, folder.writers.by_write_or_remove(), step)
      or (has_rival(build, folder.writers.by_mkdir(), step) and not is_excused))
}

pub spec fn has_no_race(build: Build) -> Bool {
  every id in 0..build.trace.resources.size, step in 0..build.plan.steps.size {
    not is_racing_read(build, id, step)
      and not is_racing_write(build, id, step)
      and not is_racing_fill(build, id, step)
  }
}

spec fn Cause.flags_read(self, id: Int, step: Int) -> Bool {
  self is :race(raced, race) and raced == id and race.readers.has(step)
}

spec fn Cause.flags_write(self, id: Int, step: Int) -> Bool {
  self is :race(raced, race) and raced == id and race.writers.has(step)
}

spec fn Cause.flags_fill(self, id: Int, step: Int) -> Bool {
  self is :race(raced, race) and raced == id and race.fillers.has(step)
}

// Whether each step that touches a resource is flagged, if an unordered step writes it.
spec fn flags_races_on(build: Build, id: Int, causes: [Cause]) -> Bool {
  every step in 0..build.plan.steps.size {
    (if is_racing_read(build, id, step) {
      any cause in causes { cause.flags_read(id, step) }
    })
      and (if is_racing_write(build, id, step) {
        any cause in causes { cause.flags_write(id, step) }
      })
      and (if is_racing_fill(build, id, step) {
        any cause in causes { cause.flags_fill(id, step) }
      })
  }
}

pub spec fn flags_every_race(build: Build, causes: [Cause]) -> Bool {
  every id in 0..build.trace.resources.size { flags_races_on(build, id, causes) }
}

spec fn is_input(build: Build, id: Int, step: Int) -> Bool {
  build.trace.resources.get(id) is some(resource) and inputs.is_input_of(build, resource, step)
}

spec fn Cause.flags_input(self, id: Int, step: Int) -> Bool {
  self is :input(source, input) and source == id and input.readers.has(step)
}

spec fn flags_readers_of(build: Build, id: Int, causes: [Cause]) -> Bool {
  every step in 0..build.plan.steps.size {
    if is_input(build, id, step) {
      any cause in causes { cause.flags_input(id, step) }
    }
  }
}

pub spec fn flags_every_input(build: Build, causes: [Cause]) -> Bool {
  every id in 0..build.trace.resources.size { flags_readers_of(build, id, causes) }
}

spec fn accepts_clock(build: Build, step: Int) -> Bool {
  build.plan.steps.get(step) is some(declared) and declared.accepted.clock
}

pub spec fn flags_every_clock_request(build: Build, causes: [Cause]) -> Bool {
  every step in build.trace.clock_users { accepts_clock(build, step) or causes.has(:clock(step)) }
}

// Whether the plan and the trace bear out all that a cause says.
pub spec fn Cause.is_real(self, build: Build) -> Bool {
  match self {
    :race(id, race) => race.readers.size + race.writers.size + race.fillers.size > 0
      and (every step in race.readers { is_racing_read(build, id, step) })
      and (every step in race.writers { is_racing_write(build, id, step) })
      and (every step in race.fillers { is_racing_fill(build, id, step) })
    :clock(step) => build.trace.clock_users.has(step) and not accepts_clock(build, step)
    :input(id, input) => input.readers.size > 0
      and every step in input.readers { is_input(build, id, step) }
  }
}

pub data Causes {
  reported: List<Cause>,
  accepted_count: Int,  // How many are left out whole, since all their steps accept them.
}

pub fn find(build: Build) -> Causes {
  // Unordered steps that touch one file are flagged if either writes it, and ordered ones never
  // are.
  claim flags_every_race(build, result.reported)
  claim every cause in result.reported { cause.is_real(build) }

  // No clock request, listing or file that comes from the machine goes unreported, unless the very
  // step that took it in accepts it.
  claim flags_every_clock_request(build, result.reported)
  claim flags_every_input(build, result.reported)

  (clocks, taken_in) = (find_clock_requests(build), find_inputs(build))
  Causes {
    reported: find_races(build) + clocks.reported + taken_in.reported,
    accepted_count: clocks.accepted_count + taken_in.accepted_count,
  }
}

fn find_clock_requests(build: Build) -> Causes {
  askers = build.trace.clock_users.filter(step => not build.plan.steps[step].accepted.clock)
  Causes {
    reported: askers.map(step => Cause.clock(step)),
    accepted_count: build.trace.clock_users.size - askers.size,
  }
}

fn find_races(build: Build) -> List<Cause> {
  claim flags_every_race(build, result)
  claim every cause in result { cause.is_real(build) }

  var causes = List<Cause>()
  for id, resource in build.trace.resources {
    invariant every done in 0..id { flags_races_on(build, done, causes) }
    invariant every cause in causes { cause.is_real(build) }

    if races.find(resource, build.order) is some(race) { causes.push(:race(id, race)) }
  }

  causes
}

fn find_inputs(build: Build) -> Causes {
  claim flags_every_input(build, result.reported)
  claim every cause in result.reported { cause.is_real(build) }

  var reported = List<Cause>(), accepted_count = 0
  for id, resource in build.trace.resources {
    invariant every done in 0..id { flags_readers_of(build, done, reported) }

    match inputs.judge(build, resource) {
      :reported(input) => reported.push(:input(id, input))
      :accepted => accepted_count += 1
      :no_input => {}
    }
  }

  Causes { reported, accepted_count }
}

// Whether a step takes in the cause itself, and not just what other steps made of it.
spec fn Cause.is_seen_by(self, build: Build, step: Int) -> Bool {
  match self {
    :clock(asker) => step == asker
    :input(_, input) => input.readers.has(step)
    :race(id, race) => {
      resource = build.trace.resources.get(id) else return false
      sees_racing_write = any writer in race.writers {
        not waits_for(build.plan.steps, writer, step)
      }

      race.fillers.has(step)
        or (resource.readers.has(step) and (race.readers.has(step) or sees_racing_write))
    }
  }
}

// Whether the cause leaves a resource varying, even if no step reads it.
spec fn Cause.is_in(self, build: Build, id: Int) -> Bool {
  match self {
    :clock(_) => false
    :input(source, _) => source == id
      and build.trace.resources.get(id) is some(resource)
      and not resource.is_replaced()
    :race(raced, race) => raced == id and race.writers.size > 0
  }
}

// Whether a resource can differ between two builds because of this cause.
pub spec fn Cause.reaches(self, build: Build, id: Int) -> Bool {
  resource = build.trace.resources.get(id) else return false
  @is_in(build, id) or any writer, _ in resource.writers.by_any {
    any step: StepId {
      @is_seen_by(build, step) and flow.affects(build, step, writer)
    }
  }
}

pub spec fn Cause.enters_at(self, build: Build, origin: Origin) -> Bool {
  (every step: StepId { origin.steps.has(step) == @is_seen_by(build, step) })
    and (every id: ResourceId { (origin.file == id) == @is_in(build, id) })
}

pub fn Cause.origin(self, build: Build) -> Origin {
  proved require @is_real(build)
  claim @enters_at(build, result)

  match self {
    :clock(step) => Origin { steps: [step] }
    :input(id, input) => {
      // The machine's own copy may be what's shipped, unless a step replaces it.
      is_replaced = build.trace.resources[id].is_replaced()
      Origin { steps: input.readers, file: if is_replaced { none } else { id } }
    }
    :race(id, race) => {
      resource = build.trace.resources[id]
      racing = Set.of(race.readers)
      readers = resource.readers.keys().filter(reader => {
        // Even a step that waits for two racing writers gets whichever of them wrote last.
        racing.has(reader) or race.writers.any(writer => flow.can_see(build.order, reader, writer))
      })

      Origin {
        steps: readers + race.fillers,
        file: if race.writers.is_empty() { none } else { id },
      }
    }
  }
}
