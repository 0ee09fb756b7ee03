// These tests run the real main on a simulated machine. Each command is a restart.
// This file has the helpers that the tests in commands/ share, and then tests of the command line.
import server/scenarios { CommandResult, read_file_bytes, run_command }

pub fn without_store(scene: fn()) { scenarios.run(main, autostart: false, scene) }

// The first has room for one small trace in each period. The defaults have room for every trace.
pub const tight = "--budget 200"
pub const roomy = ""

// Makes a store in the folder db, with these options for init.
pub fn with_store(options: Str, scene: fn()) {
  without_store(() => {
    expect run_command("db init {options}") == CommandResult {}
    scene()
  })
}

// 2024-05-01T09:00:00Z
pub const nine = Moment.from_seconds(1_714_554_000)

// `call` is a service and a name, and is otherwise "web" and the span's id. `attributes` is JSON.
// Nothing is escaped, and a field that's none is left out.
pub fn span_line(
  trace_id: Str,
  span_id: Str,
  parent_id: Str? = none,
  call: Str = "web",
  start: Moment = Moment.epoch(),
  took: Duration = 2ms,
  error: Str? = none,
  attributes: Str? = none,
) -> Text {
  (service, name) = call.cut(' ')
  var fields = "\"trace_id\":\"{trace_id}\",\"span_id\":\"{span_id}\""
  if parent_id is some(id) { fields.add(",\"parent_id\":\"{id}\"") }
  fields.add(",\"service\":\"{service}\",\"name\":\"{name else span_id}\"")
  fields.add(",\"start_us\":{start.micros()},\"duration_us\":{took.micros()}")
  if error is some(message) { fields.add(",\"error\":\"{message}\"") }
  if attributes is some(json) { fields.add(",\"attributes\":{json}") }
  "\{{fields}}\n"
}

pub fn now(seconds: Int) -> Text { "--now {Moment.from_seconds(seconds)}" }

pub fn pruning(seconds: Int) -> Text { "prune --before {Moment.from_seconds(seconds)}" }

// Runs a command that has to succeed, and returns what it prints.
pub fn output_of(command: Str, input: Str = "") -> Text {
  result = run_command("db {command}", input: input)
  expect result.stderr == "" and result.exit_code == 0
  result.stdout
}

pub fn send(seconds: Int, lines: [Text]) { _ = output_of("ingest {now(seconds)}", lines.join("")) }

pub fn ids_in(listing: Str) -> Text {
  listing.lines().map(line => line.words().get(2) else "").join(" ")
}

pub fn listed() -> Text { ids_in(output_of("list")) }

pub fn found(options: Str) -> Text { ids_in(output_of("find {options}")) }

pub fn status_but_files() -> List<Text> {
  output_of("status").lines().filter(line => not line.starts_with("files")).map(line => copy line)
}

pub fn contents_of(file: Str) -> List<u8> {
  read_file_bytes(file) else panic("the store has this file")
}

// Returns the numbers of the sealed files on the disk, and expects that status counts just those.
pub fn sealed_files() -> List<Int> {
  numbers =
    [0, 1, 2, 3, 4, 5].filter(n => read_file_bytes("db/sealed/0000000{n}.traces") is not none)
  expect output_of("status").contains("files    {numbers.size} sealed")
  numbers
}

// What ingest and decide print.
pub fn summary(
  collected: Int,
  late_kept: Int = 0,
  late_dropped: Int = 0,
  repeated: Int = 0,
  kept_failed: Int = 0,
  kept_slow: Int = 0,
  kept_rare: Int = 0,
  kept_ordinary: Int = 0,
  dropped_ordinary: Int = 0,
) -> Text {
  late = "{late_kept} late and kept, {late_dropped} late and dropped"
  """
    spans    {collected} collected, {late}, {repeated} repeated
    kept     {kept_failed} failed, {kept_slow} slow, {kept_rare} rare, {kept_ordinary} ordinary
    dropped  0 failed, 0 slow, 0 rare, {dropped_ordinary} ordinary

    """
}

pub fn not_shown(message: Str) -> CommandResult {
  CommandResult { exit_code: 1, stderr: "traces: {message}\n" }
}

pub const no_match = not_shown("no trace matches")

pub fn given_twice(option: Str) -> CommandResult {
  CommandResult { exit_code: 2, stderr: "traces: {option} was given twice (see --help)\n" }
}

pub fn refusal(message: Str) -> CommandResult {
  CommandResult { exit_code: 3, stderr: "traces: {message}\n" }
}

pub fn misplaced(file: Str) -> CommandResult {
  refusal("\"{file}\" isn't the file that this store wrote there")
}

// Leaves a in the first sealed file, b in the second, and c and a late span of a unsealed.
pub fn keep_three_traces() {
  send(1, [span_line("a", "book", error: "declined")])
  send(60, [span_line("b", "search")])
  send(120, [span_line("c", "book", error: "declined")])
  send(130, [span_line("a", "mail", "book")])
}

// Leaves a sealed trace, a dropped one, and a failed one that goes quiet at second 75.
pub fn fill_store() {
  send(1, [span_line("kept", "book", error: "declined"), span_line("dropped", "book")])
  send(60, [])
  send(65, [span_line("waiting", "book", error: "declined")])
}

// The five files hold a; b; a late span of a; late spans of a and b; and c.
pub fn seal_late_spans() {
  send(1, [span_line("a", "book")])
  send(60, [span_line("b", "book")])
  send(120, [])
  send(180, [span_line("a", "mail", "book")])
  send(240, [span_line("a", "pay", "book"), span_line("b", "pay", "book"), span_line("c", "book")])
  send(300, [])
}

test "init sets the root wait" with scenarios {
  with_store("--root-wait 1.5m", () => {
    expect output_of("status").lines()[0]
      == "timing   quiet 10s, root wait 90s, grace 300s, period 60s"
  })
}

test "a command that can't be carried out says why" with scenarios {
  with_store(tight, () => {
    expect run_command("db init") == refusal("there's a store in that folder already")
    expect run_command("other ingest")
      == refusal("there's no store in that folder; make one with init")

    send(5, [])
    expect run_command("db decide {now(4)}")
      == refusal("the store has already reached 1970-01-01T00:00:05.000Z")
    durations = ["--period 0s", "--quiet=-1s", "--root-wait 0s", "--root-wait 90"]
    for option in durations[..] + ["--budget lots", "--budget 9000PB"] {
      expect run_command("other init {option}").exit_code == 2
    }
  })
}

test "wrong conditions are a wrong command line" with scenarios {
  with_store(tight, () => {
    time = "2024-05-01T09:00:00Z"
    for options in ["--attr status", "--since {time} --until {time}", "--span-min 5", "-n 0"] {
      expect run_command("db find {options}").exit_code == 2
      expect run_command("db delays {options}").exit_code == 2
    }
  })
}

test "prune needs a time and a store" with scenarios {
  with_store(tight, () => {
    for options in ["", "--before", "--before 7d", "--before 2024-05-01", "--before ''"] {
      expect run_command("db prune {options}").exit_code == 2
    }

    expect output_of(pruning(0)) == "pruned 0 traces\n"
    expect run_command("other {pruning(0)}")
      == refusal("there's no store in that folder; make one with init")
  })
}

test "a second --service or --before doesn't take the place of the first" with scenarios {
  with_store(tight, () => {
    keep_three_traces()
    expect run_command("db find --service nope --service web").exit_code == 2
    expect run_command("db {pruning(0)} --before 9999-01-01T00:00:00Z").exit_code == 2
    expect listed() == "c b a"
  })
}

test "each option that's given a value twice is named, and nothing is done" with scenarios {
  time = "9999-01-01T00:00:00Z"
  options: List<(Str, Str, Str)> = [
    ("init", "--quiet --root-wait --grace --period", "1s"),
    ("init", "--budget", "1MB"),
    ("ingest decide", "--now", time),
    ("prune", "--before", time),
    ("list find", "--limit", "1"),
    ("list find delays", "--kind", "failed"),
    ("find delays", "--since --until", time),
    ("find delays", "--request-min --span-min", "1s"),
    ("find delays", "--service --name --error", "web"),
  ]

  with_store(tight, () => {
    keep_three_traces()
    head = contents_of("db/head")
    for (commands, names, value) in options {
      for command in commands.words() {
        for name in names.words() {
          expect run_command("db {command} {name} {value} {name}={value}") == given_twice(name)
        }
      }
    }

    expect run_command("db list -n 1 --limit 2") == given_twice("--limit")
    expect run_command("db find -n 1 -n 2") == given_twice("--limit")
    expect contents_of("db/head") == head
    expect found("--longest --longest") == "c b a"
    expect run_command("db find --attr a=b --attr a=b") == no_match
  })
}
