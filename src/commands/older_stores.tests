// What the commands do with files that earlier programs wrote.
import server/scenarios { run_command, write_file }
import ../main {
  contents_of, found, keep_three_traces, listed, misplaced, output_of, pruning, refusal,
  sealed_files, status_but_files, tight, with_store,
}

// These are the files that the first version of the program left after `keep_three_traces`.
const first_format = embed "../first_format/"

test "a store in the first format is refused by every command, and left as it is" with scenarios {
  with_store(tight, () => {
    for (name, contents) in first_format { write_file("db/{name}", contents) }
    commands: List<Text> = [
      "check",
      "list",
      "find",
      "delays",
      "show a",
      "status",
      "decide",
      "ingest",
      pruning(999),
    ]
    for command in commands {
      expect run_command("db {command}")
        == refusal("that store has files in the first format, which is no longer read")
    }

    expect run_command("db init") == refusal("there's a store in that folder already")
    for (name, contents) in first_format { expect contents_of("db/{name}") == contents }
  })
}

test "a sealed file in the first format doesn't pass for a stamped one" with scenarios {
  with_store(tight, () => {
    keep_three_traces()
    for (name, contents) in first_format {
      if name == "sealed/00000000.traces" { write_file("db/{name}", contents) }
    }

    expect run_command("db check") == misplaced("db/sealed/00000000.traces")
  })
}

const before_root_wait = embed "../before_root_wait/"

test "find and delays read an older store, and leave even its overdue traces" with scenarios {
  with_store(tight, () => {
    for (name, contents) in before_root_wait { write_file("db/{name}", contents) }
    expect found("") == "kept" and output_of("delays").starts_with("1 trace, ")
    for (name, contents) in before_root_wait { expect contents_of("db/{name}") == contents }
  })
}

test "prune works on an older store, and leaves even its overdue traces waiting" with scenarios {
  with_store(tight, () => {
    for (name, contents) in before_root_wait { write_file("db/{name}", contents) }
    state = status_but_files()
    expect output_of(pruning(1)) == "pruned 0 traces\n" and listed() == "kept"
    expect output_of(pruning(9999)) == "pruned 1 trace\n" and listed() == ""
    expect sealed_files() == [] and status_but_files() == state
  })
}
