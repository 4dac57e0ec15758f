// Runs generated builds in every allowed order, and sees whether a file is left.
import ./dependencies { declare, ready }
import ./helpers { build_of }

type Job = a | b | c | d
type Action = write | remove

data World { dependencies: List<(Job, Job)>, events: [(Job, Action); 6] }

fn World.can_leave_file(self, left: [Job], is_there: Bool) -> Bool {
  if left.is_empty() { return is_there }
  ready(@dependencies, left).any(job => {
    last = @events.last_where(event => event.0 == job)
    is_there_after = if last is some((_, action)) { action is :write } else { is_there }
    @can_leave_file(left.filter(other => other != job), is_there_after)
  })
}

test "a file is gone exactly when no allowed order leaves it in place" (world: World) {
  var declarations = "ship x"
  for job in reverse Job.all { declarations.add(declare(world.dependencies, job, Job.all)) }

  events = world.events.map(((job, action)) => "{action} {job} x").join("; ")
  build = build_of(declarations, events)
  file = build.trace.resources[0]
  can_be_left = world.can_leave_file(Job.all, is_there: true)
  expect build.is_gone(file) == not can_be_left
  expect build.ships(file) == can_be_left
}
