// These tests run the real main on a simulated machine. Each command is a restart.
// This file has the helpers that the tests in commands/ share, and then tests of the command line.
import server/scenarios {
  CommandResult, check_all_or_nothing, check_concurrent, power_loss, read_file_bytes, remove_file,
  run_command, write_file,
}

pub fn without_store(scene: fn()) { scenarios.run(main, autostart: false, scene) }

// The first has room for one small trace in each period. The defaults have room for every trace.
pub const tight = "--budget 200"
pub const roomy = ""

// Makes a store in the folder db, with these options for init.
pub fn with_store(options: Str, scene: fn()) {
  without_store(() => {
    expect run_command("db init {options}") == CommandResult {}
    scene()
  })
}

// 2024-05-01T09:00:00Z
pub const nine = Moment.from_seconds(1_714_554_000)

// `call` is a service and a name, and is otherwise "web" and the span's id. `attributes` is JSON.
// Nothing is escaped, and a field that's none is left out.
pub fn span_line(
  trace_id: Str,
  span_id: Str,
  parent_id: Str? = none,
  call: Str = "web",
  start: Moment = Moment.epoch(),
  took: Duration = 2ms,
  error: Str? = none,
  attributes: Str? = none,
) -> Text {
  (service, name) = call.cut(' ')
  var fields = "\"trace_id\":\"{trace_id}\",\"span_id\":\"{span_id}\""
  if parent_id is some(id) { fields.add(",\"parent_id\":\"{id}\"") }
  fields.add(",\"service\":\"{service}\",\"name\":\"{name else span_id}\"")
  fields.add(",\"start_us\":{start.micros()},\"duration_us\":{took.micros()}")
  if error is some(message) { fields.add(",\"error\":\"{message}\"") }
  if attributes is some(json) { fields.add(",\"attributes\":{json}") }
  "\{{fields}}\n"
}

pub fn now(seconds: Int) -> Text { "--now {Moment.from_seconds(seconds)}" }

pub fn pruning(seconds: Int) -> Text { "prune --before {Moment.from_seconds(seconds)}" }

// Runs a command that has to succeed, and returns what it prints.
pub fn output_of(command: Str, input: Str = "") -> Text {
  result = run_command("db {command}", input: input)
  expect result.stderr == "" and result.exit_code == 0
  result.stdout
}

pub fn send(seconds: Int, lines: [Text]) { _ = output_of("ingest {now(seconds)}", lines.join("")) }

pub fn ids_in(listing: Str) -> Text {
  listing.lines().map(line => line.words().get(2) else "").join(" ")
}

pub fn listed() -> Text { ids_in(output_of("list")) }

pub fn found(options: Str) -> Text { ids_in(output_of("find {options}")) }

pub fn status_but_files() -> List<Text> {
  output_of("status").lines().filter(line => not line.starts_with("files")).map(line => copy line)
}

pub fn contents_of(file: Str) -> List<u8> {
  read_file_bytes(file) else panic("the store has this file")
}

// Returns the numbers of the sealed files on the disk, and expects that status counts just those.
pub fn sealed_files() -> List<Int> {
  numbers =
    [0, 1, 2, 3, 4, 5].filter(n => read_file_bytes("db/sealed/0000000{n}.traces") is not none)
  expect output_of("status").contains("files    {numbers.size} sealed")
  numbers
}

// What ingest and decide print.
pub fn summary(
  collected: Int,
  late_kept: Int = 0,
  late_dropped: Int = 0,
  kept_failed: Int = 0,
  kept_ordinary: Int = 0,
  dropped_ordinary: Int = 0,
) -> Text {
  late = "{late_kept} late and kept, {late_dropped} late and dropped"
  """
    spans    {collected} collected, {late}, 0 repeated
    kept     {kept_failed} failed, 0 slow, 0 rare, {kept_ordinary} ordinary
    dropped  0 failed, 0 slow, 0 rare, {dropped_ordinary} ordinary

    """
}

pub fn not_shown(message: Str) -> CommandResult {
  CommandResult { exit_code: 1, stderr: "traces: {message}\n" }
}

pub const no_match = not_shown("no trace matches")

pub fn given_twice(option: Str) -> CommandResult {
  CommandResult { exit_code: 2, stderr: "traces: {option} was given twice (see --help)\n" }
}

pub fn refusal(message: Str) -> CommandResult {
  CommandResult { exit_code: 3, stderr: "traces: {message}\n" }
}

pub fn misplaced(file: Str) -> CommandResult {
  refusal("\"{file}\" isn't the file that this store wrote there")
}

// Leaves a in the first sealed file, b in the second, and c and a late span of a unsealed.
pub fn keep_three_traces() {
  send(1, [span_line("a", "book", error: "declined")])
  send(60, [span_line("b", "search")])
  send(120, [span_line("c", "book", error: "declined")])
  send(130, [span_line("a", "mail", "book")])
}

// Leaves a sealed trace, a dropped one, and a failed one that goes quiet at second 75.
pub fn fill_store() {
  send(1, [span_line("kept", "book", error: "declined"), span_line("dropped", "book")])
  send(60, [])
  send(65, [span_line("waiting", "book", error: "declined")])
}

// The five files hold a; b; a late span of a; late spans of a and b; and c.
pub fn seal_late_spans() {
  send(1, [span_line("a", "book")])
  send(60, [span_line("b", "book")])
  send(120, [])
  send(180, [span_line("a", "mail", "book")])
  send(240, [span_line("a", "pay", "book"), span_line("b", "pay", "book"), span_line("c", "book")])
  send(300, [])
}

test "init sets the root wait" with scenarios {
  with_store("--root-wait 1.5m", () => {
    expect output_of("status").lines()[0]
      == "timing   quiet 10s, root wait 90s, grace 300s, period 60s"
  })
}

test "a command that can't be carried out says why" with scenarios {
  with_store(tight, () => {
    expect run_command("db init") == refusal("there's a store in that folder already")
    expect run_command("other ingest")
      == refusal("there's no store in that folder; make one with init")

    send(5, [])
    expect run_command("db decide {now(4)}")
      == refusal("the store has already reached 1970-01-01T00:00:05.000Z")
    durations = ["--period 0s", "--quiet=-1s", "--root-wait 0s", "--root-wait 90"]
    for option in durations[..] + ["--budget lots", "--budget 9000PB"] {
      expect run_command("other init {option}").exit_code == 2
    }
  })
}

test "a damaged or missing sealed file is reported, and hides no other" with scenarios {
  with_store(tight, () => {
    keep_three_traces()
    expect output_of("check") == "no damage found\n"
    file = "db/sealed/00000001.traces"
    if each(false, true) { remove_file(file) } else { write_file(file, "something else") }

    for command in ["check", "list", "show a", "show b"] {
      result = run_command("db {command}")
      expect result.exit_code == 3 and result.stderr.contains(file)
    }

    expect run_command("db show a").stdout.starts_with("trace a: 2 spans")
    expect run_command("db list").stdout.lines().size == 2
  })
}

test "wrong conditions are a wrong command line" with scenarios {
  with_store(tight, () => {
    time = "2024-05-01T09:00:00Z"
    for options in ["--attr status", "--since {time} --until {time}", "--span-min 5", "-n 0"] {
      expect run_command("db find {options}").exit_code == 2
      expect run_command("db delays {options}").exit_code == 2
    }
  })
}

test "beside a file that can't be read, find and delays answer from the others" with scenarios {
  with_store(tight, () => {
    keep_three_traces()
    file = "db/sealed/00000001.traces"
    if each(false, true) { remove_file(file) } else { write_file(file, "something else") }
    damage = run_command("db check")
    result = run_command("db find")
    expect ids_in(result.stdout) == "c a" and CommandResult { ..result, stdout: "" } == damage
    expect run_command("db find -n 1").exit_code == 3
    expect run_command("db find --name search") == damage

    summed = run_command("db delays")
    expect summed.stdout.starts_with("2 traces, 4.000 ms in all")
    expect CommandResult { ..summed, stdout: "" } == damage
    expect run_command("db delays --name search") == damage
  })
}

test "a sealed file that's copied over another is reported, and nothing is listed twice"
    with scenarios {
  (from, to) = each((0, 1), (1, 0))
  with_store(tight, () => {
    keep_three_traces()
    file = "db/sealed/0000000{to}.traces"
    write_file(file, contents_of("db/sealed/0000000{from}.traces"))
    for command in ["check", "list", "show a", "show b"] {
      expect CommandResult { ..run_command("db {command}"), stdout: "" } == misplaced(file)
    }

    expect ids_in(run_command("db list").stdout) == ["c a", "c b"][from]
  })
}

test "another store's sealed file is reported, even with the same number and trace" with scenarios {
  with_store(tight, () => {
    keep_three_traces()
    expect run_command("other init").exit_code == 0
    _ = run_command("other ingest {now(1)}", input: span_line("a", "book", error: "timedout"))
    _ = run_command("other decide {now(60)}")
    write_file("db/sealed/00000000.traces", contents_of("other/sealed/00000000.traces"))
    expect run_command("db show a") == misplaced("db/sealed/00000000.traces")
  })
}

// These are the files that the first version of the program left after `keep_three_traces`.
const first_format = embed "first_format/"

test "a store in the first format is refused by every command, and left as it is" with scenarios {
  with_store(tight, () => {
    for (name, contents) in first_format { write_file("db/{name}", contents) }
    commands: List<Text> = [
      "check",
      "list",
      "find",
      "delays",
      "show a",
      "status",
      "decide",
      "ingest",
      pruning(999),
    ]
    for command in commands {
      expect run_command("db {command}")
        == refusal("that store has files in the first format, which is no longer read")
    }

    expect run_command("db init") == refusal("there's a store in that folder already")
    for (name, contents) in first_format { expect contents_of("db/{name}") == contents }
  })
}

test "a sealed file in the first format doesn't pass for a stamped one" with scenarios {
  with_store(tight, () => {
    keep_three_traces()
    for (name, contents) in first_format {
      if name == "sealed/00000000.traces" { write_file("db/{name}", contents) }
    }

    expect run_command("db check") == misplaced("db/sealed/00000000.traces")
  })
}

test "a damaged head or segment stops every command" with scenarios {
  with_store(tight, () => {
    send(1, [span_line("t", "book")])
    file = each("db/head", "db/segments/00000000.spans")
    var contents = contents_of(file)
    contents[contents.size - 1] ^= 1
    write_file(file, contents)
    for command in ["check", "show t", "decide"] {
      result = run_command("db {command}")
      expect result.exit_code == 3 and result.stderr.contains("\"{file}\" is damaged")
    }
  })
}

const before_root_wait = embed "before_root_wait/"

test "find and delays read an older store, and leave even its overdue traces" with scenarios {
  with_store(tight, () => {
    for (name, contents) in before_root_wait { write_file("db/{name}", contents) }
    expect found("") == "kept" and output_of("delays").starts_with("1 trace, ")
    for (name, contents) in before_root_wait { expect contents_of("db/{name}") == contents }
  })
}

fn more_spans(span_id: Str) -> Text {
  ["kept", "dropped", "waiting", "new"].map(trace_id => span_line(trace_id, span_id)).join("")
}

// These leave out status, whose totals rightly count the spans of a second try as repeated.
const reads: List<Text> = [
  "db list", "db show dropped", "db show waiting", "db show new", "db check",
]

test "whatever fails, a batch and its decisions are stored whole or not at all" with scenarios {
  with_store(tight, () => {
    fill_store()
    check_all_or_nothing("db ingest {now(80)}", more_spans("pay"), reads: reads)
  })
}

test "whatever fails, a period is sealed whole or not at all" with scenarios {
  with_store(tight, () => {
    fill_store()
    check_all_or_nothing("db ingest {now(120)}", more_spans("pay"), reads: reads)
  })
}

test "whatever fails as a trace's spans are let go, none of it is ever kept" with scenarios {
  with_store(tight, () => {
    send(55, ["a", "b", "c", "d"].map(span_id => span_line("t", span_id)))
    _ = simulate(() => run_command("db decide {now(60)}"))
    send(61, [span_line("t", "e", error: "declined")])
    expect run_command("db show t") == not_shown("t is too large to keep")
    send(71, [])
    expect run_command("db show t") == not_shown("t was dropped")
  })
}

test "whatever fails in init, there's a store afterward or one can be made" with scenarios {
  without_store(() => {
    first = simulate(() => run_command("db init --budget 200"))
    second = run_command("db init --budget 200")
    if first.exit_code == 0 {
      expect second == refusal("there's a store in that folder already")
    }

    fill_store()
    expect output_of("list").lines().size == 1
  })
}

// A command that appends, one that ends the period, and one that reads.
table Concurrent | arguments: Str {
  append         | "db ingest --now 1970-01-01T00:01:20Z"
  seal           | "db ingest --now 1970-01-01T00:02:00Z"
  list           | "db list"
}

test "two commands at once act as if one ran after the other" with scenarios {
  first = each(Concurrent.all)
  second = each(Concurrent.all)
  with_store(tight, () => {
    fill_store()
    check_concurrent(
      first.arguments,
      second.arguments,
      reads: reads,
      first_input: more_spans("pay"),
      second_input: more_spans("seat"),
    )
  })
}

test "find and delays see all of a commit that overlaps them, or none of it" with scenarios {
  writer = each(Concurrent.append, Concurrent.seal)
  reader = each("db find --name pay", "db delays")
  with_store(tight, () => {
    fill_store()
    check_concurrent(writer.arguments, reader, reads: reads, first_input: more_spans("pay"))
  })
}

test "prune needs a time and a store" with scenarios {
  with_store(tight, () => {
    for options in ["", "--before", "--before 7d", "--before 2024-05-01", "--before ''"] {
      expect run_command("db prune {options}").exit_code == 2
    }

    expect output_of(pruning(0)) == "pruned 0 traces\n"
    expect run_command("other {pruning(0)}")
      == refusal("there's no store in that folder; make one with init")
  })
}

test "a second --service or --before doesn't take the place of the first" with scenarios {
  with_store(tight, () => {
    keep_three_traces()
    expect run_command("db find --service nope --service web").exit_code == 2
    expect run_command("db {pruning(0)} --before 9999-01-01T00:00:00Z").exit_code == 2
    expect listed() == "c b a"
  })
}

test "each option that's given a value twice is named, and nothing is done" with scenarios {
  time = "9999-01-01T00:00:00Z"
  options: List<(Str, Str, Str)> = [
    ("init", "--quiet --root-wait --grace --period", "1s"),
    ("init", "--budget", "1MB"),
    ("ingest decide", "--now", time),
    ("prune", "--before", time),
    ("list find", "--limit", "1"),
    ("list find delays", "--kind", "failed"),
    ("find delays", "--since --until", time),
    ("find delays", "--request-min --span-min", "1s"),
    ("find delays", "--service --name --error", "web"),
  ]

  with_store(tight, () => {
    keep_three_traces()
    head = contents_of("db/head")
    for (commands, names, value) in options {
      for command in commands.words() {
        for name in names.words() {
          expect run_command("db {command} {name} {value} {name}={value}") == given_twice(name)
        }
      }
    }

    expect run_command("db list -n 1 --limit 2") == given_twice("--limit")
    expect run_command("db find -n 1 -n 2") == given_twice("--limit")
    expect contents_of("db/head") == head
    expect found("--longest --longest") == "c b a"
    expect run_command("db find --attr a=b --attr a=b") == no_match
  })
}

test "prune reports and leaves a file that it can't read, and prunes the rest" with scenarios {
  with_store(roomy, () => {
    seal_late_spans()
    file = "db/sealed/00000000.traces"
    sound = contents_of(file)
    match each(0..3) {
      0 => remove_file(file)
      1 => write_file(file, "something else")
      else => write_file(file, contents_of("db/sealed/00000001.traces"))
    }

    (damage, damaged) = (run_command("db check"), read_file_bytes(file))
    expect run_command("db {pruning(121)}")
      == CommandResult { ..damage, stdout: "pruned 1 trace\n" }
    expect damage.exit_code == 3 and run_command("db check") == damage
    expect read_file_bytes(file) == damaged

    // Its trace has lost its late spans, so it mustn't come back with the file.
    write_file(file, sound)
    expect listed() == "c" and sealed_files() == [0, 4]
    expect output_of(pruning(0)) == "pruned 0 traces\n" and sealed_files() == [4]
  })
}

test "a file that's lost after a prune doesn't pass for a pruned one" with scenarios {
  with_store(roomy, () => {
    seal_late_spans()
    _ = output_of(pruning(61))
    file = "db/sealed/0000000{each(1, 3)}.traces"
    remove_file(file)
    for command in ["check", "list", "find", "delays", "show b"] {
      result = run_command("db {command}")
      expect result.exit_code == 3 and result.stderr.contains(file)
    }
  })
}

test "prune works on an older store, and leaves even its overdue traces waiting" with scenarios {
  with_store(tight, () => {
    for (name, contents) in before_root_wait { write_file("db/{name}", contents) }
    state = status_but_files()
    expect output_of(pruning(1)) == "pruned 0 traces\n" and listed() == "kept"
    expect output_of(pruning(9999)) == "pruned 1 trace\n" and listed() == ""
    expect sealed_files() == [] and status_but_files() == state
  })
}

test "whatever fails, prune removes all of its traces for good, or none" with scenarios {
  with_store(roomy, () => {
    seal_late_spans()
    send(301, [span_line("a", "seat", "book"), span_line("b", "seat", "book")])
    (state, shown) = (status_but_files(), output_of("show b"))
    first = simulate(() => run_command("db {pruning(61)}"))
    power_loss()
    expect listed() == "c b"
      or (first.exit_code != 0 and output_of("show a").contains("a: 4 spans"))
    expect output_of("show b") == shown and status_but_files() == state

    // After a success, an earlier time brings nothing back. Otherwise a second try finishes the
    // job.
    if first.exit_code == 0 { expect sealed_files() == [1, 3, 4] }
    _ = output_of(pruning(if first.exit_code == 0 { 0 } else { 61 }))
    power_loss()
    expect listed() == "c b" and sealed_files() == [1, 3, 4] and output_of("show b") == shown
  })
}

test "prune and another writer at once act as if one ran after the other" with scenarios {
  ours = "db {pruning(each(61, 9999))}"
  theirs = "db {each("ingest {now(80)}", "ingest {now(120)}", pruning(100))}"
  (first, second) = each((ours, theirs), (theirs, ours))
  with_store(tight, () => {
    fill_store()
    input = more_spans("pay")
    check_concurrent(
      first,
      second,
      reads: reads + ["db status"],
      first_input: input,
      second_input: input,
    )
  })
}

test "a lookup that answers at its end sees all of a prune that overlaps it, or none"
    with scenarios {
  reader = "db {each("show a", "find", "delays", "check")}"
  with_store(tight, () => {
    keep_three_traces()
    check_concurrent(reader, "db {pruning(9999)}", reads: ["db list"])
  })
}

test "prune reads a file's traces only if some are old enough" with scenarios {
  with_store(tight, () => {
    keep_three_traces()
    file = "db/sealed/00000001.traces"
    var contents = contents_of(file)
    contents[0] ^= 1
    write_file(file, contents)
    expect output_of(pruning(120)) == "pruned 1 trace\n"
    expect run_command("db {pruning(121)}")
      == CommandResult { ..refusal("\"{file}\" is damaged at byte 0"), stdout: "pruned 0 traces\n" }
  })
}
