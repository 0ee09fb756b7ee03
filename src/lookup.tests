import io
import system { FakeDisk }
import tasks
import ./engine { Settings }
import ./samples { failing, fine, rootless }

with Fs, Disk, FileInfo, FileControl = FakeDisk.new()

fn new_store(budget: Size = 1000) -> Store {
  store.create("db", Settings { quiet: 10s, grace: 5m, period: 1m, budget })
  store.open("db")
}

pub fn id_and_span_count(trace: Trace) -> Text { "{trace.id}:{trace.tree.nodes.size}" }

// Each of three traces has a span in each of two sealed files, and one that isn't sealed.
fn scattered_store() -> Store {
  var writer = new_store()
  for seconds in [0, 60, 61, 120, 121] {
    ids: List<Text> = if seconds is 60 | 120 { [] } else { ["a", "b", "c"] }
    _ = writer.commit(ids.map(id => failing(id, "{seconds}")), Moment.from_seconds(seconds))
  }

  writer
}

test "traces are whole, however few of their late spans a search has room for" {
  opened = scattered_store()
  for room in 0..200 {
    var found = List<Text>()
    findings = search(opened, Query {}, trace => found.push(id_and_span_count(trace)), room)
    expect found == ["c:3", "b:3", "a:3"] and findings.problems == []
  }
}

test "a file that's lost or replaced before its late spans are read again is reported once" {
  file: Path = "db/sealed/00000001.traces"
  is_lost = each(true, false)
  findings = search(scattered_store(), Query {}, _ => {
    if is_lost { io.remove(file) } else { io.save(file, io.read("db/sealed/00000000.traces")) }
  }, late_room: 0)

  expect findings.count == 3
  expect findings.problems is [problem] and problem.contains("00000001.traces")
}

test "a search that a prune overtakes reports no damage, and gives no trace in part" {
  // Both traces begin in the first file. The second has only a late span of the older trace.
  var writer = new_store()
  for (seconds, id) in [
    (0, "old"),
    (20, "new"),
    (60, "waits"),
    (61, "old"),
    (120, "last"),
    (130, "waits"),
  ] {
    arrival = if id == "waits" { rootless(fine(id)) } else { failing(id, "{seconds}") }
    _ = writer.commit([arrival], Moment.from_seconds(seconds))
  }

  (pruned_at, room) = (each("last", "new", "old"), each(0, 1000))
  var found = List<Text>()
  findings = search(writer, Query {}, trace => {
    found.push(id_and_span_count(trace))
    if trace.id == pruned_at { expect store.prune("db", Moment.from_seconds(21)).count == 1 }
  }, room)

  was_overtaken = pruned_at == "last" or (pruned_at == "new" and room == 0)
  expect found.join(" ") == if was_overtaken { "last:1 new:1" } else { "last:1 new:1 old:2" }
  expect findings == Findings { count: found.size, was_overtaken }
  expect io.list_names("db/sealed").size == 1 and find_damage(writer) == []
}

// In each round, some failed traces are kept, and their late spans are dealt out to some files.
// Every round uses the same ids again. There are few files, since the fake disk slows with each.
table Lateness | rounds: Int | traces: Size | files: Int {
  one_file     | 1           | 30_000       | 1
  dealt_out    | 1           | 30_000       | 2
  reused_ids   | 3           | 10_000       | 2
}

fn create_with(shape: Lateness) {
  var writer = new_store(budget: 1 << 30)
  for round in 0..shape.rounds {
    start = Moment.epoch() + round * 10m
    _ = writer.commit(List.filled_by(shape.traces, number => failing("{number}")), start)
    _ = writer.commit([], start + 1m)
    for file in 0..shape.files {
      late =
        List.filled_by(shape.traces / shape.files, at => fine("{at * shape.files + file}", "b"))
      _ = writer.commit(late, start + (2 + file) * 1m)
    }
  }
}

test "a search takes a bounded amount of work for each trace, wherever its late spans are" {
  set_time_limit(120s)
  shape = each(Lateness.all)
  create_with(shape)
  (opened, count) = (store.open("db"), shape.rounds * shape.traces)

  // In a test, this limit counts calls and loop passes, so the machine's speed has no part in it.
  limits = tasks.Limits { cpu: :total(count * 20us) }
  for room in [0, 10_000, default_late_room] {
    findings = tasks.isolated(limits: limits, () => {
      search(opened, Query {}, trace => { expect trace.tree.nodes.size == 2 }, room)
    })

    expect findings == Findings { count }
  }
}
