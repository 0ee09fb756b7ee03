import ./samples { Sketch, sketched, timed }
import ./span { Span }

fn blame(take spans: List<Span>) -> Text {
  assembled = tree.assemble(spans)
  var steps = List<Text>()
  for at, delay in delays(assembled) {
    if delay is some(micros) { steps.push("{assembled.nodes[at].span.id}={micros}") }
  }

  steps.join(" ")
}

const book = timed("book", none, 10, 110)

test "calls that follow each other all delay the request" {
  calls = [
    timed("seat", "book", 15, 40),
    timed("pay", "book", 40, 100),
    timed("bank", "pay", 50, 90),
  ]
  expect blame([book] + calls) == "book=15 seat=25 pay=20 bank=40"
}

test "of calls that run side by side, the last to end delays the request" {
  expect blame([book, timed("fares", "book", 20, 90), timed("seats", "book", 20, 60)])
    == "book=30 fares=70"
}

test "only the part of a call that's inside its parent counts" {
  calls = [
    timed("early", "book", 0, 30),
    timed("hung", "book", 90, 500),
    timed("mail", "book", 110, 120),
  ]
  expect blame([book] + calls) == "book=60 early=20 hung=20"
}

test "a detached span delays nothing" {
  expect blame([book, timed("lost", "gone", 20, 90)]) == "book=100"
}

// Follows the definition down from the request, for a single microsecond.
fn waited_for(nodes: [tree.Node], at: Size, moment: Int) -> Size {
  var last: Size? = none
  for child, node in nodes {
    if node.parent != at or not (node.span.start <= moment < node.span.end()) { continue }
    if last is some(other) and nodes[other].span.end() >= node.span.end() { continue }
    last = child
  }

  if last is some(child) { waited_for(nodes, child, moment) } else { at }
}

test "each microsecond of the request goes to the span that it was waiting for" (
  sketches: List<Sketch>,
  is_connected: Bool,
) {
  var all: List<Sketch> = [Sketch { parent: none, start: 2, duration: 12 }]
  for sketch in sketches {
    parent = if is_connected { some((sketch.parent else 0) % all.size) } else { sketch.parent }
    all.push(Sketch { ..sketch, parent })
  }

  assembled = tree.assemble(sketched(all))
  var expected = List.filled(all.size, 0)
  request = assembled.request()
  for moment in request.start..request.end() {
    expected[waited_for(assembled.nodes, 0, moment)] += 1
  }

  expect delays(assembled).map(delay => delay else 0) == expected
}
