// Puts a trace's spans together, whatever order they came in and whichever of them are missing.
// Nothing here is recursive, since the input sets a tree's depth.
import ./span { Span }

// `parent` is a position in the tree's nodes. It's none for the root of the request, and for a
// detached span: one whose parent never arrived, or the one at which a cycle of parents was cut.
pub data Node { span: Span, parent: Size?, depth: Size }

// The nodes are in depth-first order, with each span's children by their start times. The first one
// stands for the request: it's the longest span without a parent, or else the longest detached one.
pub type Tree { pub readonly nodes: List<Node> } where nodes.size > 0 and nodes[0].parent is none

pub fn assemble(take spans: List<Span>) -> Tree {
  require spans.size > 0

  spans.sort_by(span => (span.start, span.id[..]))
  parents = find_parents(spans)
  var tops = List<Size>(), children = List.filled(spans.size, List<Size>())
  for at, parent in parents {
    if parent is some(above) { children[above].push(at) } else { tops.push(at) }
  }

  tops.sort_by(at => (spans[at].parent_id is not none, -spans[at].duration))

  var nodes = List<Node>(), pending = List<(Size, Size?)>()
  for top in reverse tops { pending.push((top, none)) }
  while pending.pop() is some((at, parent)) {
    for child in reverse children[at] { pending.push((child, nodes.size)) }
    depth = if parent is some(above) { nodes[above].depth + 1 } else { 0 }
    nodes.push(Node { span: spans[at], parent, depth })
  }

  Tree { nodes }
}

// Returns the position of each span's parent. Following them never leads round in a circle.
fn find_parents(spans: [Span]) -> List<Size?> {
  var positions = Map<Text, Size>()
  for at, span in spans { positions[span.id] = at }
  var parents: List<Size?> = spans.map(span => positions.get(try span.parent_id))
  cut_cycles(edit parents)
  parents
}

// Climbs from each span in turn. A climb that meets its own trail has gone round a cycle.
fn cut_cycles(edit parents: [Size?]) {
  var climbed_from = List<Size?>.filled(parents.size, none)
  for first in 0..parents.size {
    var at = first
    while climbed_from[at] is none {
      climbed_from[at] = first
      at = parents[at] else break
      if climbed_from[at] == first { parents[at] = none }
    }
  }
}

pub fn Node.is_detached(self) -> Bool { @parent is none and @span.parent_id is not none }

pub fn Tree.request(self) -> read Span { @nodes[0].span }

pub fn Tree.has_root(self) -> Bool { not @nodes[0].is_detached() }
