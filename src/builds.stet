import ./ordering { Order, waits_for }
import ./plans { Plan }
import ./traces { Trace }

// What was declared, beside what happened.
pub type Build { pub readonly plan: Plan, pub readonly order: Order, pub readonly trace: Trace }
  claim every resource in @trace.resources { resource.has_only_steps_of(@plan) }
  // Two steps are ordered exactly when declared dependencies connect them, whatever the trace
  // shows.
  claim every earlier in 0..@plan.steps.size, later in 0..@plan.steps.size {
    @order.precedes(earlier, later) == waits_for(@plan.steps, later, earlier)
  }

pub fn Build.of(take plan: Plan, take recorded: Trace) -> Build {
  require recorded.resources.all(resource => resource.has_only_steps_of(plan))
  claim identical(result.plan, old plan) and identical(result.trace, old recorded)

  order = Order.of(plan.steps)
  Build { plan, order, trace: recorded }
}

// Whether no chain of declared dependencies connects two different steps.
pub spec fn Build.are_unordered(self, a: Int, b: Int) -> Bool {
  a != b and not waits_for(@plan.steps, a, b) and not waits_for(@plan.steps, b, a)
}
