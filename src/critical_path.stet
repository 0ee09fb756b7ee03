// Finds the chain of calls that delayed a request. At each moment, a span is waiting for whichever
// of its running children ends last. If none is running, the time is the span's own.
import ./tree { Node, Tree }

// A stretch of time in which the request was waiting for one span, or for something below it.
data Wait { start: Int, end: Int }

// Returns, for each node, how many microseconds of the request's time were its own, or none if the
// request never waited for it.
pub fn delays(tree: Tree) -> List<Int?> {
  // All of the request's time is accounted for, and none of it twice.
  claim result.size == tree.nodes.size
  claim result.sum(delay => delay else 0) == tree.nodes[0].span.duration
  claim every delay in result { (delay else 0) >= 0 }

  nodes = tree.nodes
  var children = List.filled(nodes.size, List<Size>())
  for at, node in nodes {
    invariant are_children(nodes, children)

    if node.parent is some(parent) { children[parent].push(at) }
  }

  var own_times = List<Int?>.filled(nodes.size, none)
  var pending = List<(Size, Wait)>()
  pending.push((0, Wait { start: tree.request().start, end: tree.request().end() }))
  while pending.pop() is some((at, wait)) {
    invariant are_children(nodes, children) and visits_once(nodes, own_times, pending, none)
    invariant time_in(own_times, pending) == nodes[0].span.duration
    invariant is_never_negative(own_times, pending)

    children[at].sort_by(child => -nodes[child].span.end())

    // This goes backward in time. Services' clocks differ, so a child is cut to fit its parent.
    var own_time = wait.end - wait.start, until = wait.end
    for child in children[at] {
      invariant visits_once(nodes, own_times, pending, at)
      invariant time_in(own_times, pending) + own_time == nodes[0].span.duration
      invariant is_never_negative(own_times, pending) and 0 <= until - wait.start <= own_time
      invariant every next in pending {
        next.0 != at
          and (nodes[next.0].parent != at or until <= max(nodes[next.0].span.start, wait.start))
      }

      span = nodes[child].span
      inner = Wait { start: max(span.start, wait.start), end: min(span.end(), until) }
      if inner.start >= inner.end { continue }
      own_time -= inner.end - inner.start
      until = inner.start
      pending.push((child, inner))
    }

    own_times[at] = own_time
  }

  own_times
}

spec fn are_children(nodes: [Node], children: [List<Size>]) -> Bool {
  every parent, below in children {
    every child in below { child < nodes.size and nodes[child].parent == parent }
  }
}

// The time that has been given to a node, or is still to be shared out.
spec fn time_in(own_times: [Int?], pending: [(Size, Wait)]) -> Int {
  own_times.sum(delay => delay else 0) + pending.sum(next => next.1.end - next.1.start)
}

spec fn is_never_negative(own_times: [Int?], pending: [(Size, Wait)]) -> Bool {
  (every delay in own_times { (delay else 0) >= 0 })
    and every next in pending { next.1.start <= next.1.end }
}

// No node's time is written over, since a node is only reached from its one parent.
spec fn visits_once(
  nodes: [Node],
  own_times: [Int?],
  pending: [(Size, Wait)],
  current: Size?,
) -> Bool {
  own_times.size == nodes.size
    and (every at, node in nodes {
      own_times[at] is none or is_reachable(node, own_times, current)
    })
    and (every next in pending {
      next.0 < nodes.size
        and own_times[next.0] is none
        and is_reachable(nodes[next.0], own_times, current)
    })
    and every later, next in pending {
      every earlier in 0..later { pending[earlier].0 != next.0 }
    }
}

spec fn is_reachable(node: Node, own_times: [Int?], current: Size?) -> Bool {
  if node.parent is some(parent) {
    parent == current or (parent < own_times.size and own_times[parent] is not none)
  } else {
    true
  }
}
