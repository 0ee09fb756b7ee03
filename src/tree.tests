import random
import ./samples { Sketch, sketched, timed }

fn outline(take spans: List<Span>) -> Text {
  assemble(spans).nodes.map(node => "{"-".repeat(node.depth)}{node.span.id}").join(" ")
}

test "children follow their parents, in the order that they started" {
  spans = [
    timed("bank", "pay", 6, 8),
    timed("pay", "book", 5, 9),
    timed("book", none, 0, 10),
    timed("seat", "book", 1, 4),
  ]
  expect outline(spans) == "book -seat -pay --bank"
}

test "the root comes before a longer span whose parent is missing" {
  spans = [timed("lost", "gone", 0, 90), timed("book", none, 5, 10), timed("sql", "lost", 1, 2)]
  expect outline(spans) == "book lost -sql"
  expect assemble(spans).nodes.map(node => node.is_detached()) == [false, true, false]
  expect assemble(spans).has_root() and not assemble([spans[0]]).has_root()
}

test "a cycle is cut at one of its own spans" {
  expect outline([timed("c", "b", 0, 1), timed("a", "b", 1, 2), timed("b", "a", 2, 3)]) == "b -c -a"
  expect outline([timed("a", "a", 0, 1)]) == "a"
}

test "every span is in the tree once, below its parent, in whatever order they came" (
  first: Sketch,
  others: List<Sketch>,
  seed: u64,
) {
  var spans = sketched([first] + others)
  nodes = assemble(spans).nodes
  expect nodes.size == spans.size
  expect spans.all(span => nodes.any(node => node.span == span))
  for at, node in nodes {
    above = node.parent else continue
    expect above < at and node.span.parent_id == nodes[above].span.id
    expect node.depth == nodes[above].depth + 1
  }

  var rng = random.new(seed)
  rng.shuffle(edit spans)
  expect assemble(spans).nodes == nodes
}
