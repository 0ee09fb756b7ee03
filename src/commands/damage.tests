// What each command does about a damaged, missing or misplaced file.
import server/scenarios { CommandResult, read_file_bytes, remove_file, run_command, write_file }
import ../main {
  contents_of, ids_in, keep_three_traces, listed, misplaced, now, output_of, pruning, refusal,
  roomy, seal_late_spans, sealed_files, send, span_line, tight, with_store,
}

test "a damaged head or segment stops every command" with scenarios {
  with_store(tight, () => {
    send(1, [span_line("t", "book")])
    file = each("db/head", "db/segments/00000000.spans")
    var contents = contents_of(file)
    contents[contents.size - 1] ^= 1
    write_file(file, contents)
    for command in ["check", "show t", "decide"] {
      result = run_command("db {command}")
      expect result.exit_code == 3 and result.stderr.contains("\"{file}\" is damaged")
    }
  })
}

test "a damaged or missing sealed file is reported, and hides no other" with scenarios {
  with_store(tight, () => {
    keep_three_traces()
    expect output_of("check") == "no damage found\n"
    file = "db/sealed/00000001.traces"
    if each(false, true) { remove_file(file) } else { write_file(file, "something else") }

    for command in ["check", "list", "show a", "show b"] {
      result = run_command("db {command}")
      expect result.exit_code == 3 and result.stderr.contains(file)
    }

    expect run_command("db show a").stdout.starts_with("trace a: 2 spans")
    expect run_command("db list").stdout.lines().size == 2
  })
}

test "a sealed file that's copied over another is reported, and nothing is listed twice"
    with scenarios {
  (from, to) = each((0, 1), (1, 0))
  with_store(tight, () => {
    keep_three_traces()
    file = "db/sealed/0000000{to}.traces"
    write_file(file, contents_of("db/sealed/0000000{from}.traces"))
    for command in ["check", "list", "show a", "show b"] {
      expect CommandResult { ..run_command("db {command}"), stdout: "" } == misplaced(file)
    }

    expect ids_in(run_command("db list").stdout) == ["c a", "c b"][from]
  })
}

test "another store's sealed file is reported, even with the same number and trace" with scenarios {
  with_store(tight, () => {
    keep_three_traces()
    expect run_command("other init").exit_code == 0
    _ = run_command("other ingest {now(1)}", input: span_line("a", "book", error: "timedout"))
    _ = run_command("other decide {now(60)}")
    write_file("db/sealed/00000000.traces", contents_of("other/sealed/00000000.traces"))
    expect run_command("db show a") == misplaced("db/sealed/00000000.traces")
  })
}

test "beside a file that can't be read, find and delays answer from the others" with scenarios {
  with_store(tight, () => {
    keep_three_traces()
    file = "db/sealed/00000001.traces"
    if each(false, true) { remove_file(file) } else { write_file(file, "something else") }
    damage = run_command("db check")
    result = run_command("db find")
    expect ids_in(result.stdout) == "c a" and CommandResult { ..result, stdout: "" } == damage
    expect run_command("db find -n 1").exit_code == 3
    expect run_command("db find --name search") == damage

    summed = run_command("db delays")
    expect summed.stdout.starts_with("2 traces, 4.000 ms in all")
    expect CommandResult { ..summed, stdout: "" } == damage
    expect run_command("db delays --name search") == damage
  })
}

test "prune reports and leaves a file that it can't read, and prunes the rest" with scenarios {
  with_store(roomy, () => {
    seal_late_spans()
    file = "db/sealed/00000000.traces"
    sound = contents_of(file)
    match each(0..3) {
      0 => remove_file(file)
      1 => write_file(file, "something else")
      else => write_file(file, contents_of("db/sealed/00000001.traces"))
    }

    (damage, damaged) = (run_command("db check"), read_file_bytes(file))
    expect run_command("db {pruning(121)}")
      == CommandResult { ..damage, stdout: "pruned 1 trace\n" }
    expect damage.exit_code == 3 and run_command("db check") == damage
    expect read_file_bytes(file) == damaged

    // Its trace has lost its late spans, so it mustn't come back with the file.
    write_file(file, sound)
    expect listed() == "c" and sealed_files() == [0, 4]
    expect output_of(pruning(0)) == "pruned 0 traces\n" and sealed_files() == [4]
  })
}

test "prune reads a file's traces only if some are old enough" with scenarios {
  with_store(tight, () => {
    keep_three_traces()
    file = "db/sealed/00000001.traces"
    var contents = contents_of(file)
    contents[0] ^= 1
    write_file(file, contents)
    expect output_of(pruning(120)) == "pruned 1 trace\n"
    expect run_command("db {pruning(121)}")
      == CommandResult { ..refusal("\"{file}\" is damaged at byte 0"), stdout: "pruned 0 traces\n" }
  })
}

test "a file that's lost after a prune doesn't pass for a pruned one" with scenarios {
  with_store(roomy, () => {
    seal_late_spans()
    _ = output_of(pruning(61))
    file = "db/sealed/0000000{each(1, 3)}.traces"
    remove_file(file)
    for command in ["check", "list", "find", "delays", "show b"] {
      result = run_command("db {command}")
      expect result.exit_code == 3 and result.stderr.contains(file)
    }
  })
}
