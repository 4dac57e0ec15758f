// Sets of steps that are quick to intersect if either is small, however many steps the build has.
import bitset { BitSet }
import ./plans { StepId }

const max_listed = 256

pub type StepSet {
  pub readonly bits: BitSet,
  count: Int,
  listed: List<StepId>?,  // The same steps again, if there are few.
}
  claim if @listed is some(steps) {
    every step: StepId { steps.has(step) == @bits.has(step) }
  }

pub fn StepSet.of(take bits: BitSet) -> StepSet {
  claim identical(result.bits, old bits)

  count = bits.count()
  StepSet { listed: if count <= max_listed { bits.list() } else { none }, count, bits }
}

// Removes the steps that are also in `other`, and returns them.
pub fn StepSet.remove_shared(edit self, other: StepSet) -> List<StepId> {
  claim every step: StepId {
    result.has(step) == ((old @bits).has(step) and other.bits.has(step))
  }

  claim every step: StepId {
    @bits.has(step) == ((old @bits).has(step) and not other.bits.has(step))
  }

  removed = if @count <= other.count { @shared_with(other) } else { other.shared_with(self) }
  if removed.is_empty() { return removed }

  for step in removed { @bits.remove(step) }
  @count -= removed.size
  @listed = if @count <= max_listed { @bits.list() } else { none }
  removed
}

fn StepSet.shared_with(self, other: StepSet) -> List<StepId> {
  claim every step: StepId {
    result.has(step) == (@bits.has(step) and other.bits.has(step))
  }

  if @listed is some(steps) { return steps.filter(step => other.bits.has(step)) }
  if not @bits.has_any(other.bits) { return [] }

  var shared = copy @bits
  shared.retain_all(other.bits)
  shared.list()
}
