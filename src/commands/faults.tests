// Commands that meet a kill, a power cut, a failing disk or each other.
import server/scenarios { check_all_or_nothing, check_concurrent, power_loss, run_command }
import ../main {
  fill_store, keep_three_traces, listed, not_shown, now, output_of, pruning, refusal, roomy,
  seal_late_spans, sealed_files, send, span_line, status_but_files, tight, with_store,
  without_store,
}

fn more_spans(span_id: Str) -> Text {
  ["kept", "dropped", "waiting", "new"].map(trace_id => span_line(trace_id, span_id)).join("")
}

// These leave out status, whose totals rightly count the spans of a second try as repeated.
const reads: List<Text> = [
  "db list", "db show dropped", "db show waiting", "db show new", "db check",
]

test "whatever fails in init, there's a store afterward or one can be made" with scenarios {
  without_store(() => {
    first = simulate(() => run_command("db init --budget 200"))
    second = run_command("db init --budget 200")
    if first.exit_code == 0 {
      expect second == refusal("there's a store in that folder already")
    }

    fill_store()
    expect output_of("list").lines().size == 1
  })
}

test "whatever fails, a batch and its decisions are stored whole or not at all" with scenarios {
  with_store(tight, () => {
    fill_store()
    check_all_or_nothing("db ingest {now(80)}", more_spans("pay"), reads: reads)
  })
}

test "whatever fails, a period is sealed whole or not at all" with scenarios {
  with_store(tight, () => {
    fill_store()
    check_all_or_nothing("db ingest {now(120)}", more_spans("pay"), reads: reads)
  })
}

test "whatever fails as a trace is marked too large, none of it is ever kept" with scenarios {
  with_store(tight, () => {
    send(55, ["a", "b", "c", "d"].map(span_id => span_line("t", span_id)))
    _ = simulate(() => run_command("db decide {now(60)}"))
    send(61, [span_line("t", "e", error: "declined")])
    expect run_command("db show t") == not_shown("t is too large to keep")
    send(71, [])
    expect run_command("db show t") == not_shown("t was dropped")
  })
}

test "whatever fails, prune removes all of its traces for good, or none" with scenarios {
  with_store(roomy, () => {
    seal_late_spans()
    send(301, [span_line("a", "seat", "book"), span_line("b", "seat", "book")])
    (state, shown) = (status_but_files(), output_of("show b"))
    first = simulate(() => run_command("db {pruning(61)}"))
    power_loss()
    expect listed() == "c b"
      or (first.exit_code != 0 and output_of("show a").contains("a: 4 spans"))
    expect output_of("show b") == shown and status_but_files() == state

    // After a success, an earlier time brings nothing back. Otherwise a second try finishes the
    // job.
    if first.exit_code == 0 { expect sealed_files() == [1, 3, 4] }
    _ = output_of(pruning(if first.exit_code == 0 { 0 } else { 61 }))
    power_loss()
    expect listed() == "c b" and sealed_files() == [1, 3, 4] and output_of("show b") == shown
  })
}

// A command that appends, one that ends the period, and one that reads.
table Concurrent | arguments: Str {
  append         | "db ingest --now 1970-01-01T00:01:20Z"
  seal           | "db ingest --now 1970-01-01T00:02:00Z"
  list           | "db list"
}

test "two commands at once act as if one ran after the other" with scenarios {
  first = each(Concurrent.all)
  second = each(Concurrent.all)
  with_store(tight, () => {
    fill_store()
    check_concurrent(
      first.arguments,
      second.arguments,
      reads: reads,
      first_input: more_spans("pay"),
      second_input: more_spans("seat"),
    )
  })
}

test "find and delays see all of a commit that overlaps them, or none of it" with scenarios {
  writer = each(Concurrent.append, Concurrent.seal)
  reader = each("db find --name pay", "db delays")
  with_store(tight, () => {
    fill_store()
    check_concurrent(writer.arguments, reader, reads: reads, first_input: more_spans("pay"))
  })
}

test "prune and another writer at once act as if one ran after the other" with scenarios {
  ours = "db {pruning(each(61, 9999))}"
  theirs = "db {each("ingest {now(80)}", "ingest {now(120)}", pruning(100))}"
  (first, second) = each((ours, theirs), (theirs, ours))
  with_store(tight, () => {
    fill_store()
    input = more_spans("pay")
    check_concurrent(
      first,
      second,
      reads: reads + ["db status"],
      first_input: input,
      second_input: input,
    )
  })
}

test "a lookup that answers at its end sees all of a prune that overlaps it, or none"
    with scenarios {
  reader = "db {each("show a", "find", "delays", "check")}"
  with_store(tight, () => {
    keep_three_traces()
    check_concurrent(reader, "db {pruning(9999)}", reads: ["db list"])
  })
}
