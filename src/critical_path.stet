// Finds the chain of calls that delayed a request. At each moment, a span is waiting for whichever
// of its running children ends last. If none is running, the time is the span's own.
import ./tree { Tree }

// A stretch of time in which the request was waiting for one span, or for something below it.
data Wait { start: Int, end: Int }

// Returns, for each node, how many microseconds of the request's time were its own, or none if the
// request never waited for it.
pub fn delays(tree: Tree) -> List<Int?> {
  nodes = tree.nodes
  var children = List.filled(nodes.size, List<Size>())
  for at, node in nodes {
    if node.parent is some(parent) { children[parent].push(at) }
  }

  var own_times = List<Int?>.filled(nodes.size, none)
  var pending = List<(Size, Wait)>()
  pending.push((0, Wait { start: tree.request().start, end: tree.request().end() }))
  while pending.pop() is some((at, wait)) {
    children[at].sort_by(child => -nodes[child].span.end())

    // This goes backward in time. Services' clocks differ, so a child is cut to fit its parent.
    var own_time = wait.end - wait.start, until = wait.end
    for child in children[at] {
      span = nodes[child].span
      inner = Wait { start: max(span.start, wait.start), end: min(span.end(), until) }
      if inner.start >= inner.end { continue }
      own_time -= inner.end - inner.start
      until = inner.start
      pending.push((child, inner))
    }

    own_times[at] = own_time
  }

  own_times
}
