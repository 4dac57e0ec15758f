import bitset { BitSet }
import ./file_names { covers }
import ./ordering { Order, waits_for }
import ./plans { Plan, StepId }
import ./traces { Resource, Trace }

// What was declared, beside what happened.
pub type Build { pub readonly plan: Plan, pub readonly order: Order, pub readonly trace: Trace }
  claim ordering.is_sorted(@plan.steps)
  claim every resource in @trace.resources { resource.has_only_steps_of(@plan) }
  // Two steps are ordered exactly when declared dependencies connect them, whatever the trace
  // shows.
  claim every earlier in 0..@plan.steps.size, later in 0..@plan.steps.size {
    @order.precedes(earlier, later) == waits_for(@plan.steps, later, earlier)
  }

pub fn Build.of(take plan: Plan, take recorded: Trace) -> Build {
  require every id, step in plan.steps {
    every needed in step.needs { needed < id }
  }

  require recorded.resources.all(resource => resource.has_only_steps_of(plan))
  claim identical(result.plan, old plan) and identical(result.trace, old recorded)

  order = Order.of(plan.steps)
  Build { plan, order, trace: recorded }
}

// Whether no chain of declared dependencies connects two different steps.
pub spec fn Build.are_unordered(self, a: Int, b: Int) -> Bool {
  a != b and not waits_for(@plan.steps, a, b) and not waits_for(@plan.steps, b, a)
}

pub fn Build.waits_for_any(self, step: StepId, others: BitSet) -> Bool {
  proved require step < @plan.steps.size
  claim result == any other in 0..@plan.steps.size {
    others.has(other) and waits_for(@plan.steps, step, other)
  }

  proof ordering.waits_only_for_earlier(@plan.steps, step)
  first = others.first_from(0) else return false
  for other in first..step {
    if others.has(other) and @order.is_before(other, step) { return true }
  }

  false
}

// Returns those of the others that needn't have finished when a step starts.
pub fn Build.unfinished_at(self, step: StepId, others: BitSet) -> BitSet {
  proved require step < @plan.steps.size
  claim every other: StepId {
    result.has(other)
      == (other < @plan.steps.size
        and others.has(other)
        and not waits_for(@plan.steps, step, other))
  }

  var unfinished = BitSet.new()
  for other in 0..@plan.steps.size {
    if others.has(other) and not @order.is_before(other, step) { unfinished.add(other) }
  }

  unfinished
}

// Whether a file is removed, and each `write` of it is followed by a `remove`, in that step or one
// that waits for it.
pub spec fn Build.always_removes(self, file: Resource) -> Bool {
  removers = file.writers.by_remove()
  removers.size > 0 and every leaver, _ in file.writers.by_lasting_write() {
    any remover, _ in removers { waits_for(@plan.steps, remover, leaver) }
  }
}

pub fn Build.is_gone(self, file: Resource) -> Bool {
  claim if file.has_only_steps_of(@plan) { result == @always_removes(file) }

  (leavers, removers) = (file.writers.by_lasting_write(), file.writers.by_remove())
  not removers.is_empty()
    and leavers.all((leaver, _) => removers.any((remover, _) => @order.is_before(leaver, remover)))
}

// A file that some allowed order of the steps leaves in place is never gone. Here each step has its
// turn, and one that ends with the file written has a later turn than any other that removes it.
pub proof fn file_left_in_place_is_not_gone(
  build: Build,
  file: Resource,
  turns: [Int],
  last: StepId,
) {
  require file.has_only_steps_of(build.plan), turns.size == build.plan.steps.size, last < turns.size
  require every earlier in 0..turns.size, later in 0..turns.size {
    if waits_for(build.plan.steps, later, earlier) { turns[earlier] < turns[later] }
  }

  require if file.writers.by_remove().size > 0 {
    file.writers.by_lasting_write().has(last) and every step in 0..turns.size {
      if file.writers.by_remove().has(step) { turns[step] <= turns[last] }
    }
  }

  claim not build.is_gone(file)
}

// A path that only `mkdir` lines name is no shipped file, even under a `ship` path.
pub fn Build.ships(self, resource: Resource) -> Bool {
  resource.kind is :file
    and not (resource.readers.is_empty() and resource.writers.by_write_or_remove().is_empty())
    and covers(@plan.shipped, resource.name)
    and not @is_gone(resource)
}
