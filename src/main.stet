import cli
import io
import settings
import system
import ./baseline { Kind }
import ./conditions { Conditions }
import ./delay_totals { DelayTotals }
import ./engine { Interval, Settings, default_root_wait }
import ./ingest
import ./lookup { Query }
import ./report
import ./shortlist { Shortlist }
import ./store { Store }
import ./view

// Keeps the request traces that failed, were slow or took a rare path, within a byte budget.
data Options {
  folder: cli.File,  // the store's folder
  command: Command,
}

type Command =
  | init(Init)               // make an empty store
  | ingest(When)             // add the spans on standard input, one JSON object on each line
  | decide(When)             // make the decisions that are due
  | show(trace_id: Text)     // print a trace's tree, and the calls that delayed it
  | list(Filter)             // list the kept traces, newest first
  | find(Conditions, Order)  // list the kept traces that match, the latest request first
  | delays(Conditions)       // add up the calls that delayed the kept traces that match
  | prune(Prune)             // remove the traces that were kept before a time
  | status                   // print the settings, the budget and the totals
  | check                    // read every file, and report any damage

data Init {
  quiet: Interval = 10s,  // how long a trace gets no new span before it's quiet
  root_wait: Interval = default_root_wait,  // the same, while it has no root span and no error
  grace: Interval = 5m,  // how long late spans follow a decision
  period: Interval = 1m,  // how often the budget is renewed
  budget: ByteCount = ByteCount { size: 10_000_000 },  // bytes to keep in each period, as in 50MB
}

data When {
  now: Moment?,  // use this time in place of the clock's, as in 2024-05-01T09:00:00Z
}

data Filter {
  kind: Kind?,               // only traces that were kept as this kind
  limit: lookup.Limit = 20,  // how many to list
}

data Order {
  longest: Bool,             // put the longest request first
  limit: lookup.Limit = 20,  // how many to list
}

data Prune {
  before: Moment,  // a time as list prints it, such as 2024-05-01T00:00:00Z
}

Options is cli.Cli { folder as "STORE", command as "COMMAND" }
Filter is cli.Cli { kind as "--kind", limit as "-n --limit" }
Order is cli.Cli { limit as "-n --limit" }
Init is cli.Cli { budget as "--budget SIZE" }

data ByteCount { size: Size }

ByteCount is Shown {
  fn text(self) -> Text { "{@size}" }
}

ByteCount is FromText {
  misfit = "must be a size, such as 4096, 50MB or 1GiB"

  fn read(text: Str) -> ByteCount? {
    ByteCount { size: try Size.of(try settings.SizeBase.decimal.parse_size(text)) }
  }
}

// A wrong command line exits with 2.
const exit_incomplete: u8 = 1
const exit_failed: u8 = 3

fn main() -> u8 {
  options = cli.read<Options>("traces", reject_repeats: true) catch e { return cli.report(e) }
  run(options.folder.path(), options.command) catch e { io.report(exit_failed, "traces: {e}") }
}

fn run(folder: Path, command: Command) -> u8 {
  match command {
    :init(Init { quiet, root_wait, grace, period, budget }) =>
      store.create(folder, Settings { quiet, root_wait, grace, period, budget: budget.size })
    :ingest(when) => {
      var opened = store.open(folder)
      summary = ingest.run(edit opened, when.now)
      io.write_stdout(report.tally_text(summary.tally))
      if not summary.is_complete { return exit_incomplete }
    }
    :decide(when) => {
      var opened = store.open(folder)
      io.write_stdout(report.tally_text(opened.commit([], when.now)))
    }
    :show(trace_id) => return answer(folder, opened => show(opened, trace_id))
    :list(filter) => return list(store.open(folder), filter)
    :find(wanted, order) => return answer(folder, opened => find(opened, wanted, order))
    :delays(wanted) => return answer(folder, opened => delays(opened, wanted))
    :prune(Prune { before }) => return prune(folder, before)
    :check => return check(store.open(folder))
    :status => io.write_stdout(report.status_text(store.open(folder)))
  }

  0
}

// A lookup has printed nothing, and may have seen only some of the traces that a prune removed.
type Overtaken {}

// Starts the lookup again until it has answered from one state of the store.
fn answer<E>(folder: Path, look_up: fn(Store) -> u8 fails Overtaken | E) -> u8 {
  loop {
    return look_up(store.open(folder)) catch Overtaken(_) { continue }
  }
}

fn show(opened: Store, trace_id: Str) -> u8 {
  var texts = List<Text>()
  findings = lookup.search(opened, Query { trace_id }, trace => texts.push(view.trace_text(trace)))
  if findings.was_overtaken { fail Overtaken {} }
  io.write_stdout(texts.join("\n"))
  if not findings.problems.is_empty() { return report_all(findings.problems) }

  // An earlier trace with the same id doesn't hide that this one is too large.
  if findings.count > 0 and not opened.engine.is_too_large(trace_id) { return 0 }

  reason = report.unkept_text(opened, trace_id) else "isn't in the store"
  io.report(exit_incomplete, "traces: {trace_id} {system.unquoted_line(reason)}")
}

fn list(opened: Store, filter: Filter) -> u8 {
  query = Query { conditions: Conditions { kind: filter.kind }, limit: filter.limit }
  var findings = lookup.Findings {}
  io.with_stdout(add => {
    findings = lookup.search(opened, query, trace => add("{view.listed_line(trace)}\n"))
  })

  report_all(findings.problems)
}

// A trace that was kept long ago may still come first, so the search has no limit of its own.
fn find(opened: Store, wanted: Conditions, order: Order) -> u8 {
  claim never uses files except [files.read]
  claim before view.found_line(trace) { wanted.are_met_by(trace.decision.kind, trace.tree) }

  var best = Shortlist(order.limit)
  findings = lookup.search(opened, Query { conditions: wanted }, trace => {
    request = trace.tree.request()
    best.offer(if order.longest { request.duration } else { request.start }, view.found_line(trace))
  })

  if findings.was_overtaken { fail Overtaken {} }
  lines = best.into_lines()
  io.with_stdout(add => {
    for line in lines { add("{line}\n") }
  })

  report_search(findings)
}

fn delays(opened: Store, wanted: Conditions) -> u8 {
  claim never uses files except [files.read]
  claim before DelayTotals.add(_, tree) {
    any kind: Kind { wanted.are_met_by(kind, tree) }
  }

  var totals = DelayTotals()
  findings = lookup.search(opened, Query { conditions: wanted }, trace => totals.add(trace.tree))
  if findings.was_overtaken { fail Overtaken {} }
  if findings.count > 0 { io.write_stdout(view.delays_text(totals)) }
  report_search(findings)
}

// A file that can't be read may hold a match, so there's then no saying that none does.
fn report_search(findings: lookup.Findings) -> u8 {
  if findings.count > 0 or not findings.problems.is_empty() { return report_all(findings.problems) }
  io.report(exit_incomplete, "traces: no trace matches")
}

fn prune(folder: Path, before: Moment) -> u8 {
  pruned = store.prune(folder, before)
  io.write_stdout("pruned {pruned.count.with_noun("trace", "traces")}\n")
  report_all(pruned.problems)
}

// Opening the store has already checked its head and its segment.
fn check(opened: Store) -> u8 {
  problems = lookup.find_damage(opened)
  if problems.is_empty() { io.write_stdout("no damage found\n") }
  report_all(problems)
}

fn report_all(problems: [Text]) -> u8 {
  for problem in problems { io.print_error("traces: {problem}") }
  if problems.is_empty() { 0 } else { exit_failed }
}
