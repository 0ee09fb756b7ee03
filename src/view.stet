// Draws kept traces for a terminal.
import printf
import ./critical_path
import ./delay_totals { DelayTotals }
import ./lookup { Trace }
import ./span { Call }
import ./tree { Node }

// A deeper span shows its depth as a number, or a long chain would print mostly spaces.
const max_indent = 24

pub fn trace_text(trace: Trace) -> Text {
  nodes = trace.tree.nodes
  request = trace.tree.request()
  delays = critical_path.delays(trace.tree)
  var text = "trace {printable(trace.id)}: {nodes.size.with_noun("span", "spans")}, "
  text.add("kept as {trace.decision.kind.name} at {trace.decision.at}\n\n")

  text.add(row("start ms", "took ms", "  call (* is on the critical path)"))
  for at, node in nodes {
    mark = if delays[at] is none { " " } else { "*" }
    start = milliseconds(node.span.start - request.start)
    call = "{mark} {indent(node.depth)}{call_text(node.span.call())}{remarks(node)}"
    text.add(row(start, milliseconds(node.span.duration), call))
  }

  text.add("\n" + row("delay ms", "share", "  critical path"))
  for at, node in nodes {
    delay = delays[at] else continue
    call = "  {indent(node.depth)}{call_text(node.span.call())}"
    text.add(row(milliseconds(delay), share(delay, request.duration), call))
  }

  text
}

pub fn listed_line(trace: Trace) -> Text { summary_line(trace.decision.at, trace) }

pub fn found_line(trace: Trace) -> Text {
  summary_line(Moment.from_ms(trace.tree.request().start / 1000), trace)
}

fn summary_line(time: Moment, trace: Trace) -> Text {
  request = trace.tree.request()
  columns = [
    "{time}",
    trace.decision.kind.name.pad_end(8),
    printable(trace.id),
    "{milliseconds(request.duration).pad_start(9)} ms",
    trace.tree.nodes.size.with_noun("span ", "spans").pad_start(9),
    call_text(request.call()),
  ]
  columns.join("  ")
}

pub fn delays_text(totals: DelayTotals) -> Text {
  var text = "{totals.traces.with_noun("trace")}, {milliseconds(totals.micros)} ms in all\n\n"
  text.add(counted_row("delay ms", "share", "traces", "call"))
  for (call, delay) in totals.rows() {
    percent = share(delay.micros, totals.micros)
    count = delay.traces.with_commas()
    text.add(counted_row(milliseconds(delay.micros), percent, count, call_text(call)))
  }

  text
}

fn counted_row(first: Str, second: Str, count: Str, rest: Str) -> Text {
  "{first.pad_start(10)} {row(second, count, rest)}"
}

fn row(first: Str, second: Str, rest: Str) -> Text {
  "{first.pad_start(10)} {second.pad_start(10)}  {rest}\n"
}

fn indent(depth: Size) -> Text {
  if depth <= max_indent { "  ".repeat(depth) } else { "  ".repeat(max_indent) + "({depth}) " }
}

fn call_text(call: Call) -> Text { printable("{call.service}: {call.name}") }

fn remarks(node: Node) -> Text {
  var text = ""
  for key, value in node.span.attributes { text.add("  {key}={value}") }
  if node.span.error is some(message) { text.add("  ERROR: {message}") }
  if node.is_detached() and node.span.parent_id is some(id) { text.add("  (detached from {id})") }
  printable(text)
}

fn milliseconds(micros: i128) -> Text {
  sign = if micros < 0 { "-" } else { "" }
  "{sign}{micros.abs() / 1000}.{Int(micros.abs() % 1000).zero_pad(3)}"
}

fn share(delay: i128, whole: i128) -> Text {
  if whole == 0 { "-" } else { "{(100.0 * F64(delay) / F64(whole)).to_fixed(1)}%" }
}

// Spans can hold whatever a customer typed, which mustn't reach the terminal as escape codes.
fn printable(text: Str) -> Text { printf.replace_control_chars(text) }
