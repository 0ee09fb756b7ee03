// What show and list print.
import server/scenarios { CommandResult, run_command }
import ../main { keep_three_traces, not_shown, output_of, send, span_line, tight, with_store }

test "a trace is shown with its late spans, whether or not they're sealed yet" with scenarios {
  with_store(tight, () => {
    send(1, [span_line("t", "pay", "book", error: "declined")])
    send(20, [span_line("t", "seat", "book")])
    expect output_of("show t").starts_with("trace t: 2 spans, kept as failed")
    send(60, [])
    send(70, [span_line("t", "book")])
    send(120, [])
    send(130, [span_line("t", "bank", "pay"), span_line("t", "seat", "book")])
    expect output_of("show t").lines()[..7] == [
      "trace t: 4 spans, kept as failed at 1970-01-01T00:00:20.000Z",
      "",
      "  start ms    took ms    call (* is on the critical path)",
      "     0.000      2.000  * web: book",
      "     0.000      2.000  *   web: pay  ERROR: declined",
      "     0.000      2.000  *     web: bank",
      "     0.000      2.000      web: seat",
    ]
  })
}

test "an id that's used after its grace period is a second trace" with scenarios {
  with_store(tight, () => {
    send(1, [span_line("t", "book", error: "declined")])
    send(20, [])
    send(321, [span_line("t", "mail")])
    send(360, [span_line("t", "smtp")])
    expect output_of("show t").lines().filter(line => line.starts_with("trace")) == [
      "trace t: 2 spans, kept as ordinary at 1970-01-01T00:06:00.000Z",
      "trace t: 1 span, kept as failed at 1970-01-01T00:00:20.000Z",
    ]
  })
}

test "show says why it has no trace to print" with scenarios {
  with_store(tight, () => {
    expect run_command("db show t") == not_shown("t isn't in the store")
    send(1, ["a", "b", "c", "d"].map(id => span_line("t", id)))
    expect run_command("db show t") == not_shown("t is waiting for a decision, with 4 spans")
    send(60, [])
    expect run_command("db show t") == not_shown("t was dropped")
  })
}

test "show says that a trace is too large, after any earlier one with its id" with scenarios {
  with_store(tight, () => {
    send(1, [span_line("t", "book", error: "declined")])
    send(20, [])
    earlier = output_of("show t")
    for id in ["t", "u"] {
      send(355, ["a", "b", "c", "d"].map(span_id => span_line(id, span_id)))
    }

    expect output_of("show t") == earlier

    send(360, [span_line("u", "e", error: "declined")])
    expect output_of("status").contains("waiting  2 traces, 1 failed")
    expect run_command("db show u") == not_shown("u is too large to keep")
    expect run_command("db show t")
      == CommandResult { ..not_shown("t is too large to keep"), stdout: earlier }

    send(420, [])
    expect run_command("db show u") == not_shown("u was dropped") and output_of("show t") == earlier
  })
}

test "kept traces are listed newest first" with scenarios {
  with_store(tight, () => {
    expect output_of("list") == ""
    keep_three_traces()
    lines = [
      "1970-01-01T00:02:10.000Z  failed    c      2.000 ms    1 span   web: book",
      "1970-01-01T00:02:00.000Z  ordinary  b      2.000 ms    1 span   web: search",
      "1970-01-01T00:01:00.000Z  failed    a      2.000 ms    2 spans  web: book",
    ]
    expect output_of("list").lines() == lines
    expect output_of("list -n 2").lines() == lines[..2]
    expect output_of("list --kind failed").lines() == [lines[0], lines[2]]
  })
}
