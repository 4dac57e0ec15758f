// The dependencies of a generated build. They're drawn as pairs of steps, and the one whose name
// sorts later needs the other, so that they never form a cycle.

pub fn needs<Job: Equal + Copy + Shown>(drawn: [(Job, Job)], later: Job, earlier: Job) -> Bool {
  (drawn.has((later, earlier)) or drawn.has((earlier, later))) and "{earlier}" < "{later}"
}

// Returns those of the steps that are left which need none of the others.
pub fn ready<Job: Equal + Copy + Shown>(drawn: [(Job, Job)], left: [Job]) -> List<Job> {
  left.filter(job => not left.any(other => needs(drawn, job, other)))
}

// Returns a step's `step` line and its `needs` lines, each after a "; ".
pub fn declare<Job: Equal + Copy + Shown>(drawn: [(Job, Job)], job: Job, all: [Job]) -> Text {
  needed = all.filter(other => needs(drawn, job, other))
  "; step {job}" + needed.map(other => "; needs {other}").join("")
}
