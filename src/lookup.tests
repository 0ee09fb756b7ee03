import io
import system { FakeDisk }
import ./engine { Settings }
import ./samples { failing, fine, rootless }

with Fs, Disk, FileInfo, FileControl = FakeDisk.new()

// Each of three traces has a span in each of two sealed files, and one that isn't sealed.
fn scattered_store() -> Store {
  store.create("db", Settings { quiet: 10s, grace: 5m, period: 1m, budget: 1000 })
  var writer = store.open("db")
  for seconds in [0, 60, 61, 120, 121] {
    ids: List<Text> = if seconds is 60 | 120 { [] } else { ["a", "b", "c"] }
    _ = writer.commit(ids.map(id => failing(id, "{seconds}")), Moment.from_seconds(seconds))
  }

  writer
}

test "traces are whole, however few of their late spans a search has room for" {
  opened = scattered_store()
  for room in 0..200 {
    var found = List<Text>()
    findings =
      search(opened, Query {}, trace => found.push("{trace.id}:{trace.tree.nodes.size}"), room)
    expect found == ["c:3", "b:3", "a:3"] and findings.problems == []
  }
}

test "a file that's lost before its late spans are read again is reported once" {
  file: Path = "db/sealed/00000001.traces"
  findings = search(scattered_store(), Query {}, _ => io.remove(file), late_room: 0)
  expect findings.count == 3
  expect findings.problems is [problem] and problem.contains("00000001.traces")
}

test "a search that a prune overtakes reports no damage, and gives no trace in part" {
  // Both traces begin in the first file. The second has only a late span of the older trace.
  store.create("db", Settings { quiet: 10s, grace: 5m, period: 1m, budget: 1000 })
  var writer = store.open("db")
  for (seconds, id) in [
    (0, "old"),
    (20, "new"),
    (60, "waits"),
    (61, "old"),
    (120, "last"),
    (130, "waits"),
  ] {
    arrival = if id == "waits" { rootless(fine(id)) } else { failing(id, "{seconds}") }
    _ = writer.commit([arrival], Moment.from_seconds(seconds))
  }

  (pruned_at, room) = (each("last", "new", "old"), each(0, 1000))
  var found = List<Text>()
  findings = search(writer, Query {}, trace => {
    found.push("{trace.id}:{trace.tree.nodes.size}")
    if trace.id == pruned_at { expect store.prune("db", Moment.from_seconds(21)).count == 1 }
  }, room)

  was_overtaken = pruned_at == "last" or (pruned_at == "new" and room == 0)
  expect found.join(" ") == if was_overtaken { "last:1 new:1" } else { "last:1 new:1 old:2" }
  expect findings == Findings { count: found.size, was_overtaken }
  expect io.list_names("db/sealed").size == 1 and find_damage(writer) == []
}
