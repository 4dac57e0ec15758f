// Which nodes of a graph lead to which. Both the declared order and the flow of data ask this of
// very many pairs, so all the answers are worked out at once, at one bit each.
import bitset { BitSet }

part proofs/reachability

pub spec fn leads_within(edges: [BitSet], from: Int, to: Int, hops: Int) -> Bool {
  decreases max(hops, 0)

  if from == to { return true }
  if hops <= 0 { return false }
  any last in 0..edges.size {
    edges[last].has(to) and leads_within(edges, from, last, hops - 1)
  }
}

pub spec data Hops { count: Int }

// Whether some number of edges, which may be none, lead from one node to another.
pub spec fn leads(edges: [BitSet], from: Int, to: Int) -> Bool {
  any hops: Hops { leads_within(edges, from, to, hops.count) }
}

spec fn is_reach_of(edges: [BitSet], from: Int, reached: BitSet) -> Bool {
  every to: Int { reached.has(to) == leads(edges, from, to) }
}

// Given each node's successors, returns all that each leads to, itself included. Cycles are
// allowed. It's fastest when most edges go to a higher number.
pub fn of_each(edges: [BitSet]) -> List<BitSet> {
  claim result.size == edges.size
  claim every from in 0..edges.size {
    every to: Int { result[from].has(to) == leads(edges, from, to) }
  }

  var rows = List.filled(edges.size, BitSet.new())
  for start in reverse 0..edges.size { rows[start] = search(edges, rows, start) }

  rows
}

// The rows after `start` are finished, so the search takes each of those whole.
fn search(edges: [BitSet], rows: [BitSet], start: Size) -> BitSet {
  proved require start < edges.size and rows.size == edges.size
  proved require every node in start + 1..edges.size { is_reach_of(edges, node, rows[node]) }
  claim is_reach_of(edges, start, result)

  var reached = BitSet.new(), pending: List<Size> = [start]
  reached.add(start)
  while pending.pop() is some(node) {
    // All that's reached is reachable, and is either pending or has had its successors added.
    invariant reached.has(start) and is_sound(edges, start, reached)
    invariant every open in pending { reached.has(open) }
    invariant every from in 0..edges.size {
      if reached.has(from) and not pending.has(from) { is_expanded(edges, from, reached) }
    }

    successors = finished_first(edges[node], start)
    for at, next in successors {
      invariant reached.has(start) and reached.has(node) and is_sound(edges, start, reached)
      invariant every open in pending { reached.has(open) }
      invariant every done in 0..at { reached.has(successors[done]) }
      invariant every from in 0..edges.size {
        if reached.has(from) and not pending.has(from) and from != node {
          is_expanded(edges, from, reached)
        }
      }

      if reached.has(next) { continue }
      proof leads_one_further(edges, start, node, next)
      if start < next < rows.size {
        proof finished_row(edges, start, next, rows[next])
        reached.add_all(rows[next])
      } else {
        reached.add(next)
        pending.push(next)
      }
    }
  }

  proof finished_search(edges, start, reached)
  reached
}

// A finished row often holds the other successors, which then needn't be searched. Otherwise, steps
// that all share one cache file would take cubic time.
fn finished_first(nodes: BitSet, start: Size) -> List<Size> {
  claim every node: Size { result.has(node) == nodes.has(node) }

  listed = nodes.list()
  listed.filter(node => node > start) + listed.filter(node => node <= start)
}
