// The order that the declared dependencies guarantee. It never looks at a trace.
import bitset { BitSet }
import ./plans { Step, StepId }
import ./reachability

pub type Order { from_step_on: List<BitSet> }

pub fn Order.of(steps: [Step]) -> Order {
  // Two steps are ordered exactly when declared dependencies connect them.
  claim every earlier in 0..steps.size, later in 0..steps.size {
    result.precedes(earlier, later)
      == (earlier != later and reachability.leads(needed_by(steps), earlier, later))
  }

  Order { from_step_on: reachability.of_each(needed_by(steps)) }
}

fn needed_by(steps: [Step]) -> List<BitSet> {
  claim result.size == steps.size
  claim every needed in 0..steps.size, id in 0..steps.size {
    result[needed].has(id) == steps[id].needs.has(needed)
  }

  var edges = List.filled(steps.size, BitSet.new())
  for id, step in steps {
    for at, needed in step.needs {
      invariant every from in 0..steps.size, to in 0..steps.size {
        edges[from].has(to)
          == if to == id {
            step.needs[..at].has(from)
          } else {
            to < id and steps[to].needs.has(from)
          }
      }

      edges[needed].add(id)
    }
  }

  edges
}

pub spec fn Order.precedes(self, earlier: StepId, later: StepId) -> Bool {
  earlier != later and earlier < @from_step_on.size and @from_step_on[earlier].has(later)
}

pub spec fn Order.may_overlap(self, a: StepId, b: StepId) -> Bool {
  not (a == b or @precedes(a, b) or @precedes(b, a))
}

// Whether `earlier` is sure to finish before `later` starts.
pub fn Order.is_before(self, earlier: StepId, later: StepId) -> Bool {
  claim result == @precedes(earlier, later)

  earlier != later and @from_step_on[earlier].has(later)
}

pub fn Order.are_unordered(self, a: StepId, b: StepId) -> Bool {
  claim result == @may_overlap(a, b)

  a != b and not @is_before(a, b) and not @is_before(b, a)
}
