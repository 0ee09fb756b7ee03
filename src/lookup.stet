// Reads kept traces back, each with all of its late parts.
import ./conditions { Conditions }
import ./cutoffs { Cutoffs }
import ./sealed { SealedPart }
import ./store { Store }
import ./traces { Decision, Part, unpack }
import ./tree { Tree }

pub data Trace { id: Text, decision: Decision, tree: Tree }

pub type Limit = Int where it > 0

// A field that's left out matches every trace. An id matches several only if it was used again
// after its grace period.
pub data Query {
  trace_id: Text? = none,
  conditions: Conditions = Conditions {},
  limit: Limit? = none,
}

// A part is enough to tell its trace's id and kind. The other conditions need the whole trace.
fn Query.may_match(self, part: Part) -> Bool {
  (@trace_id is none or @trace_id == part.trace_id) and @conditions.allow_kind(part.decision.kind)
}

// If there are `problems`, the search may have missed traces, or some of their late spans.
// If it `was_overtaken`, a prune deleted a file ahead of it, and from there on it left out the
// pruned traces. Each trace that it did visit was whole.
pub data Findings { count: Int = 0, problems: List<Text> = [], was_overtaken: Bool = false }

// With a long grace period, most of a store may be late spans. A search holds this many bytes of
// them until it reaches the rest of their traces, and reads any others twice.
const default_late_room = 32 << 20

// Visits the matching traces, most recently kept first. It goes on past a sealed file that can't be
// read, so that one damaged file doesn't hide all the others.
pub fn search<E>(
  store: Store,
  query: Query,
  visit: fn(Trace) fails E,
  late_room: Size = default_late_room,
) -> Findings {
  var reader = Reader { store, query, cutoffs: store.cutoffs(), room: late_room }
  for part in reverse store.engine.unsealed.values() {
    reader.take_in(part, :in_engine, visit)
    if reader.has_enough() { return reader.findings }
  }

  for position in reverse 0..store.sealed_count() {
    contents = candidates(store, position, query) catch e {
      reader.miss_file(position, "{e}")
      continue
    }

    for found in reverse contents {
      reader.take_in(found.part, :in_file(position, found.offset), visit)
      if reader.has_enough() { return reader.findings }
    }
  }

  reader.findings
}

fn candidates(store: Store, position: Size, query: Query) -> List<SealedPart> {
  file = store.open_sealed(position)
  if query.trace_id is some(id) { file.find(id) } else { file.read_all() }
}

// Reads all of every sealed file, and says what's wrong with each bad one.
pub fn find_damage(store: Store) -> List<Text> {
  var problems = List<Text>()
  for position in 0..store.sealed_count() {
    store.open_sealed(position).verify() catch e {
      if store.cutoffs_if_retired(position) is none { problems.push("{e}") }
    }
  }

  problems
}

// Where a part is.
type Place = in_engine | in_file(position: Size, offset: Size)

// A late part's packed spans, or where to get them again.
type LatePart = held(List<u8>) | left(Place)

// Takes parts from newest to oldest, and so meets a trace's late parts before its first one.
// `room` is how many more bytes of them it may hold.
type Reader {
  store: read Store,
  query: read Query,
  cutoffs: Cutoffs,
  room: Size,
  late_parts: Map<Int, List<LatePart>> = Map(),
  findings: Findings = Findings {},
}

// If the part completes a trace that matches, visits that trace.
fn Reader.take_in<E>(edit self, part: Part, place: Place, visit: fn(Trace) fails E) {
  if not @query.may_match(part) or @cutoffs.cover(part.decision) { return }
  if part.is_late { return @set_aside(part, place) }

  trace = @join(part) else return
  if not @query.conditions.are_met_by(trace.decision.kind, trace.tree) { return }
  visit(trace)
  @findings.count += 1
}

fn Reader.has_enough(self) -> Bool { @query.limit == @findings.count }

// A file that a prune has deleted isn't a problem. But it may have held a trace's late spans, so
// the rest of that trace has to be left out too.
fn Reader.miss_file(edit self, position: Size, take problem: Text) {
  if @store.cutoffs_if_retired(position) is some(latest) {
    @cutoffs = latest
    @findings.was_overtaken = true
  } else {
    @findings.problems.push_unique(problem)
  }
}

fn Reader.set_aside(edit self, part: Part, place: Place) {
  edit late = @late_parts.get_or_insert(part.decision.serial, [])
  if part.packed.size > @room { return late.push(:left(place)) }

  @room -= part.packed.size
  late.push(:held(part.packed))
}

// Returns none if the trace turns out to have been pruned.
fn Reader.join(edit self, first: Part) -> Trace? {
  var spans = unpack(first.packed)
  for late in @late_parts.swap_remove(first.decision.serial) else [] {
    match late {
      :held(packed) => {
        @room += packed.size
        spans.append(unpack(packed))
      }
      :left(:in_engine) =>
        spans.append(unpack(@store.engine.unsealed[first.decision.serial].packed))
      :left(:in_file(position, offset)) => {
        part = @store.read_sealed_part(position, offset) catch e {
          @miss_file(position, "{e}")
          continue
        }

        spans.append(unpack(part.packed))
      }
    }
  }

  if @cutoffs.cover(first.decision) { return none }
  Trace { id: first.trace_id, decision: first.decision, tree: tree.assemble(spans) }
}
