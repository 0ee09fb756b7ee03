// Learns what recent traces look like, so that slow requests and rare paths stand out.
import bytes { Bytes }
import splitmix
import xxh
import ./span { Micros, Span }
import ./tree { Tree }

// Counts are halved once there are more traces than this, so that old traffic fades away.
const remembered_traces = 20_000

// A request is slow if at most one in this many of its kind took even two thirds as long.
const slow_one_in = 20

// A path is rare if at most one in this many traces took it.
const rare_one_in = 100

// Traces get space in this order.
pub type Kind = failed | slow | rare | ordinary

// Among traces of one kind, a higher `priority` gets space first.
pub data Rating { kind: Kind, priority: Int = 0 }

// `operation` is a hash of the root's service and name. `path` is a hash of who called whom,
// however many times and in whatever order.
pub data Profile { operation: u64, path: u64, duration: Micros }

// A trace whose root is missing has no profile. It would always look rare, and its duration isn't
// the request's.
pub fn profile(tree: Tree) -> Profile? {
  if not tree.has_root() { return none }

  operations = tree.nodes.map(node => operation_of(node.span))
  var calls = Set<u64>()
  for at, node in tree.nodes {
    caller = if node.parent is some(parent) { operations[parent] } else { 0 }
    calls.add(splitmix.mix(splitmix.mix(caller) +% operations[at]))
  }

  var path: u64 = 0
  for call in calls { path = path +% call }
  Profile { operation: operations[0], path, duration: tree.request().duration }
}

fn operation_of(span: Span) -> u64 { xxh.xxh64(span.name, xxh.xxh64(span.service)) }

// For each operation, `durations` counts the requests that took each rounded duration.
pub type Baseline { paths: Map<u64, Int> = Map(), durations: Map<u64, Map<u64, Int>> = Map() }

pub Baseline is Bytes

pub fn Baseline.new() -> Baseline { Baseline {} }

// Rates one period's traces, none of which failed, and learns from them. Their order doesn't
// matter.
pub fn Baseline.rate(edit self, profiles: [Profile?]) -> List<Rating> {
  claim result.size == profiles.size

  // A longer request has a higher priority, and so has a path that fewer traces took.
  claim every at, rating in result {
    match rating.kind {
      :failed => false
      :slow => profiles[at] is some(trace) and rating.priority == trace.duration
      :rare =>
        profiles[at] is some(trace) and -rating.priority == (old self).takers(trace.path, profiles)
      :ordinary => rating.priority == 0
    }
  }

  // A slowdown that hits every request shows only against earlier periods, and a new operation's
  // slow requests show only against this one. So a request is compared with both.
  earlier = copy self
  for at, known in profiles {
    invariant every path: u64 {
      (@paths.get(path) else 0) == (old self).takers(path, profiles[..at])
    }

    if known is some(trace) { @learn(trace) }
  }

  total = @trace_count()
  ratings = profiles.map(known => {
    trace = known else return Rating { kind: :ordinary }
    alike = @paths.get(trace.path) else panic("the path has just been learned")
    if earlier.is_slow(trace) or @is_slow(trace) {
      Rating { kind: :slow, priority: trace.duration }
    } else if alike * rare_one_in <= total {
      Rating { kind: :rare, priority: -alike }
    } else {
      Rating { kind: :ordinary }
    }
  })

  while @trace_count() > remembered_traces { @fade() }
  ratings
}

// Counts the traces that took a path, among those that are remembered and these.
spec fn Baseline.takers(self, path: u64, profiles: [Profile?]) -> Int {
  min((@paths.get(path) else 0) + profiles.count(other => other?.path == path), Int.max_value())
}

fn Baseline.trace_count(self) -> Int { @paths.values().sum() }

fn Baseline.learn(edit self, trace: Profile) {
  @paths.increment(trace.path)
  @durations.get_or_insert(trace.operation, Map()).increment(rounded(u64(trace.duration)))
}

// Keeps the four leading bits, which rounds down by less than an eighth.
fn rounded(duration: u64) -> u64 {
  dropped = max(duration.bit_width() - 4, 0)
  (duration >> dropped) << dropped
}

fn Baseline.is_slow(self, trace: Profile) -> Bool {
  counts = @durations.get(trace.operation) else return false
  var total = 0, comparable = 0
  for duration, count in counts {
    total += count
    if Int(duration) * 3 >= trace.duration * 2 { comparable += count }
  }

  total >= slow_one_in and comparable * slow_one_in <= total
}

fn Baseline.fade(edit self) {
  halve(edit @paths)
  for _, edit counts in @durations { halve(edit counts) }
  @durations.retain((_, counts) => not counts.is_empty())
}

// An odd count passes its remainder on to the next key. So the counts from any key up are halved
// too, however small each of them is.
fn halve(edit counts: Map<u64, Int>) {
  var remainder = 0
  for entry in replace(edit counts, Map()).entry_list().sorted_by(other => other.key) {
    count = entry.value + remainder
    remainder = count % 2
    if count >= 2 { counts[entry.key] = count / 2 }
  }
}
