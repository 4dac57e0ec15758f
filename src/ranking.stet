// Ranks causes by how many shipped files they can reach.
import ./builds { Build }
import ./causes { Cause }
import ./flow { Flow, Origin }
import ./plans { StepId }

pub data Finding { cause: Cause, origin: Origin, reach: Size }

// A race can break a build even where it can't change what's shipped.
pub fn Finding.fails_check(self) -> Bool { @reach > 0 or @cause is :race(_, _) }

pub spec fn can_ship(build: Build, cause: Cause) -> Bool {
  any id in flow.shipped_files(build) { cause.reaches(build, id) }
}

pub spec fn reach_of(build: Build, cause: Cause) -> Int {
  flow.shipped_files(build).count(id => cause.reaches(build, id))
}

// Causes that reach equally many stay in the order that they're given in.
pub fn rank(build: Build, variation: Flow, found: [Cause]) -> List<Finding> {
  proved require variation.describes(build)
  proved require every cause in found { cause.is_real(build) }

  // No cause is dropped, and those that reach more come first.
  claim result.size == found.size
  claim every cause in found {
    any finding in result { finding.cause == cause }
  }

  claim every finding in result { found.has(finding.cause) }
  claim every finding in result { finding.cause.enters_at(build, finding.origin) }
  claim every finding in result { finding.reach == reach_of(build, finding.cause) }
  claim every above in 0..result.size, below in above..result.size {
    result[above].reach >= result[below].reach
  }

  // What can't reach a shipped file is never ranked above what can.
  claim every above in 0..result.size, below in above..result.size {
    if can_ship(build, result[below].cause) { can_ship(build, result[above].cause) }
  }

  var findings = List<Finding>(), counts = Counts()
  for cause in found { findings.push(measure(build, variation, cause, edit counts)) }

  findings.sort_by(finding => -finding.reach)
  findings
}

// How many shipped files some steps reach. Thousands of causes may be seen by the same steps.
type Counts = Map<List<StepId>, Size>

spec fn reach_of_steps(build: Build, steps: [StepId]) -> Int {
  flow.shipped_files(build).count(id => flow.is_downstream_of(build, steps, id))
}

spec fn are_right(build: Build, counts: Counts) -> Bool {
  every steps, count in counts { count == reach_of_steps(build, steps) }
}

fn measure(build: Build, variation: Flow, cause: Cause, edit counts: Counts) -> Finding {
  proved require variation.describes(build) and cause.is_real(build) and are_right(build, counts)
  claim are_right(build, counts)
  claim result.cause == cause and cause.enters_at(build, result.origin)
  claim result.reach == reach_of(build, cause)
  claim (result.reach > 0) == can_ship(build, cause)

  origin = cause.origin(build)
  prove every id in flow.shipped_files(build) {
    flow.can_vary(build, origin, id) == cause.reaches(build, id)
  }

  Finding { cause, reach: count_reached(build, variation, origin, edit counts), origin }
}

fn count_reached(build: Build, variation: Flow, origin: Origin, edit counts: Counts) -> Size {
  proved require variation.describes(build) and are_right(build, counts)
  claim are_right(build, counts)
  claim result == flow.shipped_files(build).count(id => flow.can_vary(build, origin, id))

  if not counts.has(origin.steps) {
    counts[origin.steps] = variation.reached_from(build, origin.steps).size
  }

  proof flow.own_file_counts_once(build, origin, build.trace.resources.size)
  counts[origin.steps] + if variation.ships_only_directly(build, origin) { 1 } else { 0 }
}
