// The order that the declared dependencies guarantee. It never looks at a trace.
import bitset { BitSet }
import ./plans { Step, StepId }
import ./reachability { Hops }

part proofs/ordering

pub type Order { from_step_on: List<BitSet> }

spec fn needs_within(steps: [Step], later: Int, earlier: Int, hops: Int) -> Bool {
  decreases max(hops, 0)

  if later == earlier { return true }
  if hops <= 0 or not (0 <= later < steps.size) { return false }
  any needed in 0..steps.size {
    steps[later].needs.has(needed) and needs_within(steps, needed, earlier, hops - 1)
  }
}

// Whether a chain of declared dependencies leads from one step back to another.
pub spec fn waits_for(steps: [Step], later: Int, earlier: Int) -> Bool {
  later != earlier and any hops: Hops { needs_within(steps, later, earlier, hops.count) }
}

// Whether each step comes after those that it needs.
pub spec fn is_sorted(steps: [Step]) -> Bool {
  every id, step in steps {
    every needed in step.needs { needed < id }
  }
}

pub fn Order.of(steps: [Step]) -> Order {
  // Two steps are ordered exactly when declared dependencies connect them.
  claim every earlier in 0..steps.size, later in 0..steps.size {
    result.precedes(earlier, later) == waits_for(steps, later, earlier)
  }

  edges = needed_by(steps)
  proof edges_follow_needs(steps, edges)
  Order { from_step_on: reachability.of_each(edges) }
}

spec fn is_graph_of(steps: [Step], edges: [BitSet]) -> Bool {
  edges.size == steps.size and every needed in 0..steps.size, id in 0..steps.size {
    edges[needed].has(id) == steps[id].needs.has(needed)
  }
}

fn needed_by(steps: [Step]) -> List<BitSet> {
  claim is_graph_of(steps, result)

  var edges = List.filled(steps.size, BitSet.new())
  for id, step in steps {
    for at, needed in step.needs {
      invariant every from in 0..steps.size, to in 0..steps.size {
        edges[from].has(to)
          == if to == id {
            step.needs[..at].has(from)
          } else {
            to < id and steps[to].needs.has(from)
          }
      }

      edges[needed].add(id)
    }
  }

  edges
}

pub spec fn Order.precedes(self, earlier: StepId, later: StepId) -> Bool {
  earlier != later and earlier < @from_step_on.size and @from_step_on[earlier].has(later)
}

pub spec fn Order.may_overlap(self, a: StepId, b: StepId) -> Bool {
  not (a == b or @precedes(a, b) or @precedes(b, a))
}

// Whether `earlier` is sure to finish before `later` starts.
pub fn Order.is_before(self, earlier: StepId, later: StepId) -> Bool {
  claim result == @precedes(earlier, later)

  earlier != later and @from_step_on[earlier].has(later)
}

pub fn Order.are_unordered(self, a: StepId, b: StepId) -> Bool {
  claim result == @may_overlap(a, b)

  a != b and not @is_before(a, b) and not @is_before(b, a)
}
