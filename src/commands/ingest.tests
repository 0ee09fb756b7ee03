// How ingest reads its input, and what it does while that stays open.
import server/scenarios { run_command, start_command, wait }
import ../main { not_shown, now, output_of, roomy, send, span_line, summary, tight, with_store }
import ../span

test "a wrong line is reported, and the others are stored" with scenarios {
  with_store(tight, () => {
    input = span_line("t", "a") + "\n" + span_line("", "b") + span_line("t", "c").trim()
    result = run_command("db ingest", input: input)
    expect result.exit_code == 1 and result.stdout.starts_with("spans    2 collected")
    expect result.stderr == "traces: line 3: \"trace_id\": can't be empty\n"
  })
}

test "a wrong field is reported with the input's line" with scenarios {
  with_store(tight, () => {
    input = span_line("t", "a") + span_line("t", "b", error: "").replace("error", "eror")
    expect run_command("db ingest", input: input).stderr
      == "traces: line 2: eror isn't allowed here. Did you mean error?\n"
  })
}

test "whatever is wrong with a line, its message gives just that line's number" with scenarios {
  sound = span_line("t", "a", "", error: "", attributes: `{"k":"v"}`).trim()
  var lines = List<Text>()
  for at in 0..sound.size {
    for slip in ["", "x", " ", "\r", "\"", "\\", "é", `"a":1,`, `"k":null,`] {
      lines.push("{sound[..at]}{slip}{sound[at + 1..]}")
      lines.push("{sound[..at]}{slip}{sound[at..]}")
    }
  }

  var expected = List<Text>()
  for at, line in lines {
    _ = span.parse_arrival(line) catch _ { expected.push("line {at + 1}") }
  }

  with_store(tight, () => {
    messages = run_command("db ingest", input: lines.join("\n")).stderr.lines()
    expect messages.size == expected.size
    for at, message in messages {
      expect message.starts_with("traces: {expected[at]}: ") and message.count("line ") == 1
    }
  })
}

test "an empty parent_id or error is none" with scenarios {
  with_store(tight, () => {
    send(1, [span_line("t", "book", parent_id: "", error: "")])
    expect output_of("decide {now(60)}") == summary(0, kept_ordinary: 1)
  })
}

test "half an emoji in an error doesn't hide the failure" with scenarios {
  with_store(roomy, () => {
    send(0, [span_line("t", "book"), span_line("t", "pay", "book", error: `declined \ud83d`)])
    send(60, [])
    shown = output_of("show t")
    expect shown.starts_with("trace t: 2 spans, kept as failed")
    expect shown.contains("ERROR: declined \u{fffd}\n")
  })
}

test "while its input stays open, ingest stores spans and decides traces" with scenarios {
  with_store(tight, () => {
    process = start_command("db ingest")
    line = span_line("t", "book", error: "declined")
    process.type_bytes(line.bytes[..20])
    wait(1s)
    process.type_bytes(line.bytes[20..])
    wait(9s)
    expect run_command("db show t") == not_shown("t is waiting for a decision, with 1 span")
    wait(2s)
    expect output_of("show t").starts_with("trace t: 1 span, kept as failed")
    wait(1m)
    expect output_of("status").contains("1 sealed")

    process.close_input()
    expect process.wait_for_exit(1s) == 0 and process.stdout().contains("kept     1 failed")
  })
}

test "an idle ingest decides the traces that another command stored" with scenarios {
  with_store(tight, () => {
    process = start_command("db ingest")
    wait(1s)
    _ = output_of("ingest", span_line("t", "book", error: "declined"))
    wait(11s)
    expect output_of("show t").starts_with("trace t: 1 span, kept as failed")

    process.close_input()
    expect process.wait_for_exit(1s) == 0
  })
}

test "a signal stops ingest once it has stored the lines that it has read" with scenarios {
  with_store(tight, () => {
    process = start_command("db ingest")
    process.type_text(span_line("t", "book") + span_line("t", "pay")[..20])
    wait(100ms)
    process.signal(each(:term, :int, :hup))
    expect process.wait_for_exit(1s) == 1 and process.stderr() == "traces: stopped after line 1\n"
    expect run_command("db show t") == not_shown("t is waiting for a decision, with 1 span")
  })
}
