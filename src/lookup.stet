// Reads kept traces back, each with all of its late parts.
import ./conditions { Conditions }
import ./span { Span }
import ./store { Store }
import ./traces { Decision, Part, unpack }
import ./tree { Tree }

pub data Trace { id: Text, decision: Decision, tree: Tree }

pub type Limit = Int where it > 0

// A field that's left out matches every trace. An id matches several only if it was used again
// after its grace period.
pub data Query {
  trace_id: Text? = none,
  conditions: Conditions = Conditions {},
  limit: Limit? = none,
}

// A part is enough to tell its trace's id and kind. The other conditions need the whole trace.
fn Query.may_match(self, part: Part) -> Bool {
  (@trace_id is none or @trace_id == part.trace_id) and @conditions.allow_kind(part.decision.kind)
}

// If there are `problems`, the search may have missed traces, or some of their late spans.
pub data Findings { count: Int = 0, problems: List<Text> = [] }

// With a long grace period, most of a store may be late spans. A search holds this many bytes of
// them until it reaches the rest of their traces, and reads any others twice.
const default_late_room = 32 << 20

// Visits the matching traces, most recently kept first. It goes on past a sealed file that can't be
// read, so that one damaged file doesn't hide all the others.
pub fn search<E>(
  store: Store,
  query: Query,
  visit: fn(Trace) fails E,
  late_room: Size = default_late_room,
) -> Findings {
  var findings = Findings {}, joiner = Joiner { store, room: late_room }
  for position in reverse 0..=store.sealed_count() {
    parts = candidates(store, position, query) catch e {
      findings.problems.push("{e}")
      continue
    }

    for part in reverse parts {
      if not query.may_match(part) or store.cutoffs().cover(part.decision) { continue }
      if part.is_late {
        joiner.set_aside(part, position)
        continue
      }

      trace = joiner.join(part, edit findings.problems)
      if not query.conditions.are_met_by(trace.decision.kind, trace.tree) { continue }
      visit(trace)
      findings.count += 1
      if query.limit == findings.count { return findings }
    }
  }

  findings
}

// The position after the last sealed file's stands for the parts that aren't sealed yet.
fn candidates(store: Store, position: Size, query: Query) -> List<Part> {
  if position == store.sealed_count() { return store.engine.unsealed.values() }
  file = store.open_sealed(position)
  if query.trace_id is some(id) { file.find(id) } else { file.parts() }
}

// Reads all of every sealed file, and says what's wrong with each bad one.
pub fn find_damage(store: Store) -> List<Text> {
  var problems = List<Text>()
  for position in 0..store.sealed_count() {
    store.open_sealed(position).verify() catch e { problems.push("{e}") }
  }

  problems
}

// A late part's packed spans, or the position of the file to read them from again.
type LatePart = held(List<u8>) | left_in(Size)

// Takes parts from newest to oldest, and so meets a trace's late parts before its first one.
// `room` is how many more bytes of them it may hold.
type Joiner { store: read Store, room: Size, late_parts: Map<Int, List<LatePart>> = Map() }

fn Joiner.set_aside(edit self, part: Part, position: Size) {
  edit late = @late_parts.get_or_insert(part.decision.serial, [])
  if part.packed.size > @room { return late.push(:left_in(position)) }
  @room -= part.packed.size
  late.push(:held(part.packed))
}

fn Joiner.join(edit self, first: Part, edit problems: List<Text>) -> Trace {
  var spans = unpack(first.packed)
  for late in @late_parts.swap_remove(first.decision.serial) else [] {
    match late {
      :held(packed) => {
        @room += packed.size
        spans.append(unpack(packed))
      }
      :left_in(position) => spans.append(@read_again(position, first)) catch e {
        problems.push_unique("{e}")
      }
    }
  }

  Trace { id: first.trace_id, decision: first.decision, tree: tree.assemble(spans) }
}

fn Joiner.read_again(self, position: Size, first: Part) -> List<Span> {
  serial = first.decision.serial
  if position == @store.sealed_count() { return unpack(@store.engine.unsealed[serial].packed) }
  parts = @store.open_sealed(position).find(first.trace_id)
  late = parts.first_where(part => part.decision.serial == serial)
    else panic("a sealed file never changes")
  unpack(late.packed)
}
