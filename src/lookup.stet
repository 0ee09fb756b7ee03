// Reads kept traces back, each with all of its late parts.
import ./conditions { Conditions }
import ./cutoffs { Cutoffs }
import ./sealed { Found }
import ./store { Store }
import ./traces { Decision, Part, unpack }
import ./tree { Tree }

pub data Trace { id: Text, decision: Decision, tree: Tree }

pub type Limit = Int where it > 0

// A field that's left out matches every trace. An id matches several only if it was used again
// after its grace period.
pub data Query {
  trace_id: Text? = none,
  conditions: Conditions = Conditions {},
  limit: Limit? = none,
}

// A part is enough to tell its trace's id and kind. The other conditions need the whole trace.
fn Query.may_match(self, part: Part) -> Bool {
  (@trace_id is none or @trace_id == part.trace_id) and @conditions.allow_kind(part.decision.kind)
}

// If there are `problems`, the search may have missed traces, or some of their late spans.
// If it `was_overtaken`, a prune deleted a file ahead of it, and from there on it left out the
// pruned traces. Each trace that it did visit was whole.
pub data Findings { count: Int = 0, problems: List<Text> = [], was_overtaken: Bool = false }

// With a long grace period, most of a store may be late spans. A search holds this many bytes of
// them until it reaches the rest of their traces, and reads any others twice.
const default_late_room = 32 << 20

// Visits the matching traces, most recently kept first. It goes on past a sealed file that can't be
// read, so that one damaged file doesn't hide all the others.
pub fn search<E>(
  store: Store,
  query: Query,
  visit: fn(Trace) fails E,
  late_room: Size = default_late_room,
) -> Findings {
  var reader = Reader { store, cutoffs: store.cutoffs(), room: late_room }
  for position in reverse 0..=store.sealed_count() {
    found = candidates(store, position, query) catch e {
      reader.miss_file(position, "{e}")
      continue
    }

    for at, part in reverse found.parts {
      if not query.may_match(part) or reader.cutoffs.cover(part.decision) { continue }
      if part.is_late {
        reader.set_aside(part, position, found.offsets.get(at))
        continue
      }

      trace = reader.join(part) else continue
      if not query.conditions.are_met_by(trace.decision.kind, trace.tree) { continue }
      visit(trace)
      reader.findings.count += 1
      if query.limit == reader.findings.count { return reader.findings }
    }
  }

  reader.findings
}

// The position after the last sealed file's stands for the parts that aren't sealed yet, which
// have no offsets.
fn candidates(store: Store, position: Size, query: Query) -> Found {
  if position == store.sealed_count() { return Found { parts: store.engine.unsealed.values() } }
  file = store.open_sealed(position)
  if query.trace_id is some(id) { file.find(id) } else { file.read_all() }
}

// Reads all of every sealed file, and says what's wrong with each bad one.
pub fn find_damage(store: Store) -> List<Text> {
  var problems = List<Text>()
  for position in 0..store.sealed_count() {
    store.open_sealed(position).verify() catch e {
      if store.cutoffs_if_retired(position) is none { problems.push("{e}") }
    }
  }

  problems
}

// A late part's packed spans, or where to get them again.
type LatePart = held(List<u8>) | in_file(position: Size, offset: Size) | in_engine

// Takes parts from newest to oldest, and so meets a trace's late parts before its first one.
// `room` is how many more bytes of them it may hold.
type Reader {
  store: read Store,
  cutoffs: Cutoffs,
  room: Size,
  late_parts: Map<Int, List<LatePart>> = Map(),
  findings: Findings = Findings {},
}

// A file that a prune has deleted isn't a problem. But it may have held a trace's late spans, so
// the rest of that trace has to be left out too.
fn Reader.miss_file(edit self, position: Size, take problem: Text) {
  if @store.cutoffs_if_retired(position) is some(latest) {
    @cutoffs = latest
    @findings.was_overtaken = true
  } else {
    @findings.problems.push_unique(problem)
  }
}

fn Reader.set_aside(edit self, part: Part, position: Size, offset: Size?) {
  edit late = @late_parts.get_or_insert(part.decision.serial, [])
  if part.packed.size > @room {
    return late.push(if offset is some(at) { :in_file(position, at) } else { :in_engine })
  }

  @room -= part.packed.size
  late.push(:held(part.packed))
}

// Returns none if the trace turns out to have been pruned.
fn Reader.join(edit self, first: Part) -> Trace? {
  var spans = unpack(first.packed)
  for late in @late_parts.swap_remove(first.decision.serial) else [] {
    match late {
      :held(packed) => {
        @room += packed.size
        spans.append(unpack(packed))
      }
      :in_file(position, offset) => spans.append(
        unpack(@store.read_sealed_part(position, offset).packed)
      ) catch e {
        @miss_file(position, "{e}")
      }
      :in_engine => spans.append(unpack(@store.engine.unsealed[first.decision.serial].packed))
    }
  }

  if @cutoffs.cover(first.decision) { return none }
  Trace { id: first.trace_id, decision: first.decision, tree: tree.assemble(spans) }
}
