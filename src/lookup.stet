// Reads kept traces back, each with all of its late parts.
import ./conditions { Conditions }
import ./span { Span }
import ./store { Store }
import ./traces { Decision, Part, unpack }
import ./tree { Tree }

pub data Trace { id: Text, decision: Decision, tree: Tree }

pub type Limit = Int where it > 0

// A field that's left out matches every trace. An id matches several only if it was used again
// after its grace period.
pub data Query {
  trace_id: Text? = none,
  conditions: Conditions = Conditions {},
  limit: Limit? = none,
}

// A part is enough to tell its trace's id and kind. The other conditions need the whole trace.
fn Query.may_match(self, part: Part) -> Bool {
  (@trace_id is none or @trace_id == part.trace_id) and @conditions.allow_kind(part.decision.kind)
}

// If there are `problems`, the search may have missed traces, or some of their late spans.
pub data Findings { count: Int = 0, problems: List<Text> = [] }

// Visits the matching traces, most recently kept first. It goes on past a sealed file that can't be
// read, so that one damaged file doesn't hide all the others.
pub fn search<E>(store: Store, query: Query, visit: fn(Trace) fails E) -> Findings {
  var findings = Findings {}, joiner = Joiner {}
  for number in reverse 0..=store.sealed_count() {
    parts = candidates(store, number, query) catch e {
      findings.problems.push("{e}")
      continue
    }

    for part in reverse parts {
      if not query.may_match(part) { continue }
      trace = joiner.join(part) else continue
      if not query.conditions.are_met_by(trace.decision.kind, trace.tree) { continue }
      visit(trace)
      findings.count += 1
      if query.limit == findings.count { return findings }
    }
  }

  findings
}

// The number after the last sealed file's stands for the parts that aren't sealed yet.
fn candidates(store: Store, number: Size, query: Query) -> List<Part> {
  if number == store.sealed_count() { return store.engine.unsealed.values() }
  file = store.open_sealed(number)
  if query.trace_id is some(id) { file.find(id) } else { file.parts() }
}

// Reads all of every sealed file, and says what's wrong with each bad one.
pub fn find_damage(store: Store) -> List<Text> {
  var problems = List<Text>()
  for number in 0..store.sealed_count() {
    store.open_sealed(number).verify() catch e { problems.push("{e}") }
  }

  problems
}

// Takes parts from newest to oldest, and so meets a trace's late parts before its first one.
type Joiner { late_spans: Map<Int, List<Span>> = Map() }

fn Joiner.join(edit self, part: Part) -> Trace? {
  spans = unpack(part.packed)
  if part.is_late {
    @late_spans.get_or_insert(part.decision.serial, []).append(spans)
    return none
  }

  late = @late_spans.swap_remove(part.decision.serial) else []
  Trace { id: part.trace_id, decision: part.decision, tree: tree.assemble(spans + late) }
}
