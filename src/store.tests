import random
import system { FakeDisk, FakeLog }
import tasks
import ./lookup { id_and_span_count }
import ./samples { failing, fine, rootless }

with Fs, Disk, FileInfo, FileControl = FakeDisk.new()

fn new_store(budget: Size = 150) -> Store {
  create("db", Settings { quiet: 10s, grace: 100s, period: 60s, budget })
  open("db")
}

fn Store.at(edit self, seconds: Int, take arrivals: List<Arrival> = []) {
  _ = @commit(arrivals, Moment.from_seconds(seconds))
}

// Returns all that the store holds, or none if it reports a problem.
fn read_everything() -> (List<u8>, List<lookup.Trace>)? {
  store = open("db") catch _ { return none }
  var found = List<lookup.Trace>()
  findings = lookup.search(store, lookup.Query {}, trace => found.push(trace))
  expect findings.problems.sorted() == lookup.find_damage(store)
  if findings.problems.is_empty() { (bytes.encode(store.engine), found) } else { none }
}

fn kept_traces() -> List<lookup.Trace> {
  (_, found) = read_everything() else panic("nothing is damaged")
  found
}

test "a store opens as it was left" {
  var store = new_store()
  for seconds in [0, 15, 55, 60, 65, 500] {
    store.at(seconds, [failing("f", "{seconds}"), fine("o", "{seconds}")])
    expect bytes.encode(open("db").engine) == bytes.encode(store.engine)
  }
}

test "a clock that keeps being set back starts new segments, and nothing is lost or sealed" {
  var writers: List<Store> = [new_store(budget: 10_000), open("db")]
  var expected = copy writers[0].engine
  for tick in 0..38 {
    at = Moment.from_seconds(tick + 2 * (tick % 2))
    batch = Batch { at, arrivals: [failing("{tick}")] }
    Clock.now.answer_next(at)
    expect writers[tick % 2].commit(batch.arrivals, none) == expected.run(batch)
    expect bytes.encode(open("db").engine) == bytes.encode(expected)
  }

  expect io.list_names("db/segments") == ["00000002.spans"] and open("db").sealed_count() == 0
}

test "when a period ends, kept traces are sealed and dropped spans leave the disk" {
  var store = new_store()
  store.at(0, [failing("f"), fine("o", "humdrum")])
  expect Fs.files.any((_, contents) => contents.contains("humdrum"))
  store.at(60)
  expect not Fs.files.any((_, contents) => contents.contains("humdrum"))
  expect store.open_sealed(0).find("f").size == 1

  store.at(120)
  expect io.list_names("db/segments") == ["00000002.spans"] and store.sealed_count() == 1
}

test "a trace that never goes quiet doesn't fill the disk" {
  var store = new_store()
  for seconds in 0..=600 by 5 { store.at(seconds, [fine("worker", "{seconds}")]) }
  expect store.engine.waiting.has("worker") and store.segment_size() < 400
}

test "each writer takes in what the other has written" {
  var first = new_store(budget: 1000), second = open("db")
  first.at(0, [fine("t", "a")])
  second.at(1, [fine("t", "b")])
  first.at(59, [fine("t", "c")])
  second.at(61, [fine("t", "d")])
  first.at(62)
  expect first.engine.waiting.get("t")?.spans.ids.keys() == ["a", "b", "c", "d"]
}

test "a commit that failed leaves nothing behind for the next one" {
  var store = new_store()
  store.at(0, [failing("f")])
  Fs.free_bytes = 0
  expect store.at(each(20, 60), [fine("lost")]) fails io.Error { reason: :full, .. }
  Fs.free_bytes = 1 << 20
  store.at(61)
  expect store.engine.waiting.is_empty() and store.open_sealed(0).find("f").size == 1
}

fn open_older(files: [(Str, [u8])]) -> Store {
  for (name, contents) in files { Fs.files["db/{name}"] = contents }
  open("db")
}

// The program made this store before it had a root wait. One trace is sealed. The checkpoint has
// three from second 55: "done" has its root, "bad" has an error, and "hung" has neither. Nor has
// "logged", which is in a batch from second 62.
const before_root_wait = embed "before_root_wait/"

fn Store.deadlines(self) -> Text {
  @engine.waiting.map((id, trace) => "{id}:{trace.quiet_at.seconds()}").sorted().join(" ")
}

test "an older store gets the default root wait, even for the traces that were waiting" {
  var store = open_older(before_root_wait)
  expect store.engine.settings.root_wait == 2m
  expect store.deadlines() == "bad:65 done:65 hung:175 logged:182"

  store.at(63, [rootless(fine("done", "late"))])
  expect open("db").deadlines() == "bad:65 done:73 hung:175 logged:182"
  store.at(120)
  expect open("db").deadlines() == "hung:175 logged:182"
  expect kept_traces().map(id_and_span_count) == ["done:4", "bad:1", "kept:1"]
}

// The program made this store before it had alarms. "kept" is sealed, and has a late span. "first"
// and "second" are failed traces in the checkpoint, and later batches wake "second" and add
// "third".
const before_alarms = embed "before_alarms/"

test "an older store's failed traces are decided on time, and its decisions stand" {
  var store = open_older(before_alarms)
  store.at(64, [fine("kept", "c")])
  expect store.deadlines() == "fine:64 first:65 second:71 third:72"
  store.at(65)
  expect store.deadlines() == "fine:64 second:71 third:72"
  store.at(72)
  expect kept_traces().map(id_and_span_count) == ["third:1", "second:2", "first:1", "kept:3"]
}

// The program made this store before it had the type Fate. Each id says what became of its trace.
const before_fates = embed "before_fates/"

test "an older store's traces keep their fates, and are written back as the same bytes" {
  state = open_older(before_fates).engine
  expect state.decided["kept"].fate is :kept(_) and state.is_too_large("large")
  expect state.decided["dropped"].fate is :dropped and state.decided["pruned"].fate is :pruned
  expect io.read("db/segments/00000002.spans").starts_with(frame.encode(state))
}

const first_segment = "db/segments/00000000.spans"

test "a torn end is written over" {
  var store = new_store()
  Fs.files[first_segment] = io.read(first_segment) + List.filled(500, u8(7))
  expect open("db").engine.waiting.is_empty()
  store.at(1, [fine("t")])
  expect open("db").engine.waiting.keys() == ["t"]
}

test "a segment that has lost its last batch is damaged" {
  var store = new_store()
  before = io.read(first_segment)
  store.at(1, [fine("t")])
  Fs.files[first_segment] = before
  expect open("db") fails frame.Damaged { .. }
  expect store.at(2) fails frame.Damaged { .. }
}

test "a head that has another one after it is damaged" {
  var store = new_store()
  before = io.read("db/head")
  store.at(1, [fine("t")])
  Fs.files["db/head"] = before + io.read("db/head")
  expect open("db") fails frame.Damaged { .. }
}

test "a sound segment of the right length doesn't pass for the store's own" {
  var store = new_store()
  fresh = copy Fs.files
  store.at(1, [fine("t")])
  abandoned = io.read(first_segment)

  restore(fresh)
  var follower = open("db")
  store.at(1, [fine("u")])
  Fs.files[first_segment] = abandoned
  expect open("db") fails Refusal.wrong_segment(_)
  expect follower.at(2) fails Refusal.wrong_segment(_)
}

test "a store that was carried on from the first format is refused, if any file has no stamp" {
  var store = new_store()
  store.at(0, [failing("f")])
  store.at(each(20, 60))
  save_head("db", Head { ..store.head, sealed_count: store.sealed_count() + 1 })
  expect open("db") fails Refusal.first_format
}

type Backup = Map<Text, List<u8>>

fn restore(backup: Backup) {
  for name, contents in backup { Fs.files[name] = contents }
}

test "any file from any backup, in any place, is reported or changes nothing" {
  // The store lives two lives from one start, whose files have the same names and sizes.
  _ = new_store()
  var backups: List<Backup> = [Fs.files]
  for life in ["a", "b"] {
    restore(backups[0])
    var store = open("db")
    for seconds in [0, 20, 60, 70, 120, 130] {
      store.at(seconds, [failing("f", "{life}{seconds}"), failing("{seconds}", life)])
      backups.push(Fs.files)
    }
  }

  for backup in backups {
    restore(backup)
    whole = read_everything() else panic("a whole backup is sound")
    for other in backups {
      restore(other)
      its_own = read_everything()
      for name, _ in backup {
        for other_name, contents in other {
          restore(backup)
          Fs.files[name] = contents

          // A head that finds all of its files gives the store as it was when the head was saved.
          expected = if name == "db/head" and other_name == name { its_own } else { whole }
          if read_everything() is some(found) { expect found == expected }
        }
      }
    }
  }
}

fn read_each_file() {
  store = open("db")
  for number in 0..store.sealed_count() { store.open_sealed(number).verify() }
}

test "a file of any wrong length is reported as damaged, but for a segment's torn end" {
  var store = new_store()
  for seconds in [0, 60, 70] { store.at(seconds, [failing("{seconds}")]) }
  backup = copy Fs.files
  for name, whole in backup {
    twice = whole + whole
    longest = if name.ends_with(".spans") { whole.size } else { twice.size }
    for size in 0..=longest {
      if size == whole.size { continue }
      restore(backup)
      var writer = open("db")
      Fs.files[name] = copy twice[..size]
      expect read_each_file() fails frame.Damaged { .. }
      if not name.ends_with(".traces") { expect writer.at(71) fails frame.Damaged { .. } }
    }
  }
}

test "a store is never made over another, even one that has lost its head" {
  var store = new_store()
  expect new_store() fails Refusal.already_a_store
  store.at(0, [failing("f")])
  store.at(60)
  io.remove("db/head")
  expect new_store() fails Refusal.already_a_store
}

test "a lost head is reported, even if nothing has been sealed yet" {
  var store = new_store()
  store.at(each(1, 60), [failing("f")])
  io.remove("db/head")
  expect open("db") fails io.Error { reason: :missing, .. }
  expect new_store() fails Refusal.already_a_store
}

test "a store is never made over sealed files, even if the first of them is gone" {
  var store = new_store()
  for seconds in [0, 60, 120] { store.at(seconds, [failing("{seconds}")]) }
  io.remove("db/head")
  io.remove_tree("db/segments")
  io.remove("db/sealed/00000000.traces")
  expect new_store() fails Refusal.already_a_store
}

test "whichever of its files are left, a store is never made over them" {
  var store = new_store()
  for period in 0..each(1..=4) { store.at(60 * period, [failing("{period}")]) }
  lost = Fs.files.keys().filter(_ => each(false, true))
  Fs.files.retain((name, _) => not lost.has(name))
  if Fs.files.is_empty() {
    expect new_store().sealed_count() == 0
  } else {
    expect new_store() fails Refusal.already_a_store
  }
}

test "a store goes on working after a copy that leaves out its empty folder" {
  var store = new_store()
  store.at(0, [failing("f")])
  io.remove("db/sealed")
  store.at(60)
  expect open("db").open_sealed(0).find("f").size == 1
}

test "however the clock jumps, a prune takes just the earlier traces, and for good" (seed: u64) {
  var rng = random.new(seed), writer = new_store(budget: 10_000), pruned = 0
  for round in 0..30 {
    Clock.now.answer_next(Moment.from_seconds(10 * rng.below(20)))
    _ = writer.commit([failing("{rng.below(5)}", "{round}")], none)
    kept = kept_traces()
    expect kept.size + pruned == (writer.engine.totals.get(:kept(:failed)) else 0)
    if rng.below(4) > 0 { continue }

    before = Moment.from_seconds(10 * rng.below(22))
    pruned += prune("db", before).count
    expect kept_traces() == kept.filter(trace => trace.decision.at >= before)
  }
}

// A crowd of traces arrives at once, and then one span at each of many ticks. A step of 0 sends
// those to one of the crowd's traces, and a step of -1 to each in turn. Otherwise they're new.
table Traffic  | has_error: Bool | quiet: engine.Interval | step: Int | is_clock_unsteady: Bool {
  ordinary     | false           | 10s                    | 1         | false
  going_quiet  | true            | 10s                    | 1         | false
  waiting_long | true            | 10h                    | 1         | false
  woken        | true            | 10h                    | -1        | false
  late         | true            | 10s                    | -1        | false
  never_quiet  | true            | 10s                    | 0         | false
  set_back     | true            | 10s                    | 1         | true
}

// Half of the crowd never fails.
fn Traffic.span(self, trace: Int, tick: Int) -> Arrival {
  if @has_error and trace % 2 == 0 {
    failing("{trace}", "{tick}")
  } else {
    fine("{trace}", "{tick}")
  }
}

test "opening a store takes a bounded amount of work for each span, however they arrived" {
  set_time_limit(120s)
  (traffic, crowd, ticks) = (each(Traffic.all), 10_000, 2000)
  create("db", Settings { quiet: traffic.quiet, grace: 10h, period: 24h, budget: 1 << 30 })
  var writer = open("db")
  writer.at(0, List.filled_by(crowd, number => traffic.span(number + 1, 0)))
  for tick in 1..=ticks {
    jump = if traffic.is_clock_unsteady { 2 * (tick % 2) } else { 0 }
    Clock.now.answer_next(Moment.from_seconds(tick + jump))
    _ = writer.commit([traffic.span(crowd + tick * traffic.step, tick)], none)
  }

  // In a test, this limit counts calls and loop passes, so the machine's speed has no part in it.
  // Each span takes under 2us of it, and a look at the whole crowd at each tick would add 12us.
  limits = tasks.Limits { cpu: :total((crowd + ticks) * 5us) }
  expect tasks.isolated(limits: limits, () => open("db").engine.totals) == writer.engine.totals
}
