// Ranks causes by how many shipped files they can reach.
import ./builds { Build }
import ./causes { Cause }
import ./flow { Flow, Origin }

pub data Finding { cause: Cause, origin: Origin, reach: Size }

// A race can break a build even where it can't change what's shipped.
pub fn Finding.fails_check(self) -> Bool { @reach > 0 or @cause is :race(_, _) }

pub spec fn can_ship(build: Build, origin: Origin) -> Bool {
  any id in flow.shipped_files(build) { flow.can_vary(build, origin, id) }
}

pub spec fn reach_of(build: Build, origin: Origin) -> Int {
  flow.shipped_files(build).count(id => flow.can_vary(build, origin, id))
}

// Causes that reach equally many stay in the order that they're given in.
pub fn rank(build: Build, variation: Flow, found: [Cause]) -> List<Finding> {
  proved require variation.describes(build)

  // No cause is dropped, and those that reach more come first.
  claim result.size == found.size
  claim every cause in found {
    any finding in result { finding.cause == cause }
  }

  claim every finding in result { finding.reach == reach_of(build, finding.origin) }
  claim every above in 0..result.size, below in above..result.size {
    result[above].reach >= result[below].reach
  }

  // What can't reach a shipped file is never ranked above what can.
  claim every above in 0..result.size, below in above..result.size {
    if can_ship(build, result[below].origin) { can_ship(build, result[above].origin) }
  }

  var findings = List<Finding>()
  for cause in found { findings.push(measure(build, variation, cause)) }

  findings.sort_by(finding => -finding.reach)
  findings
}

fn measure(build: Build, variation: Flow, cause: Cause) -> Finding {
  proved require variation.describes(build)
  claim result.cause == cause
  claim result.reach == reach_of(build, result.origin)
  claim (result.reach > 0) == can_ship(build, result.origin)

  origin = cause.origin(build)
  Finding { cause, reach: variation.reached_from(build, origin).size, origin }
}
