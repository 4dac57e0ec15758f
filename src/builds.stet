import ./ordering { Order }
import ./plans { Plan }
import ./traces { Trace }

// What was declared, beside what happened.
pub data Build { plan: Plan, order: Order, trace: Trace }

pub fn Build.of(take plan: Plan, take recorded: Trace) -> Build {
  order = Order.of(plan.steps)
  Build { plan, order, trace: recorded }
}
