// Ranks causes by how many shipped files they can reach.
import ./builds { Build }
import ./causes { Cause }
import ./flow { Flow, Origin }

pub data Finding { cause: Cause, origin: Origin, reach: Size }

// A race can break a build even where it can't change what's shipped.
pub fn Finding.fails_check(self) -> Bool { @reach > 0 or @cause is :race(_, _) }

pub spec fn can_ship(build: Build, cause: Cause) -> Bool {
  any id in flow.shipped_files(build) { cause.reaches(build, id) }
}

pub spec fn reach_of(build: Build, cause: Cause) -> Int {
  flow.shipped_files(build).count(id => cause.reaches(build, id))
}

// Causes that reach equally many stay in the order that they're given in.
pub fn rank(build: Build, variation: Flow, found: [Cause]) -> List<Finding> {
  proved require variation.describes(build)
  proved require every cause in found { cause.is_real(build) }

  // No cause is dropped, and those that reach more come first.
  claim result.size == found.size
  claim every cause in found {
    any finding in result { finding.cause == cause }
  }

  claim every finding in result { found.has(finding.cause) }
  claim every finding in result { finding.cause.enters_at(build, finding.origin) }
  claim every finding in result { finding.reach == reach_of(build, finding.cause) }
  claim every above in 0..result.size, below in above..result.size {
    result[above].reach >= result[below].reach
  }

  // What can't reach a shipped file is never ranked above what can.
  claim every above in 0..result.size, below in above..result.size {
    if can_ship(build, result[below].cause) { can_ship(build, result[above].cause) }
  }

  var findings = List<Finding>()
  for cause in found { findings.push(measure(build, variation, cause)) }

  findings.sort_by(finding => -finding.reach)
  findings
}

fn measure(build: Build, variation: Flow, cause: Cause) -> Finding {
  proved require variation.describes(build) and cause.is_real(build)
  claim result.cause == cause and cause.enters_at(build, result.origin)
  claim result.reach == reach_of(build, cause)
  claim (result.reach > 0) == can_ship(build, cause)

  origin = cause.origin(build)
  prove every id in flow.shipped_files(build) {
    flow.can_vary(build, origin, id) == cause.reaches(build, id)
  }

  Finding { cause, reach: variation.reached_from(build, origin).size, origin }
}
