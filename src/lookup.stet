// Reads kept traces back, each with all of its late parts.
import ./span { Span }
import ./store { Store }
import ./traces { Decision, Part, unpack }
import ./tree { Tree }

pub data Trace { id: Text, decision: Decision, tree: Tree }

// Returns the kept traces with this id, newest first. There's more than one only if the id was used
// again after its grace period.
pub fn find(store: Store, id: Str) -> List<Trace> {
  var parts = store.engine.unsealed.filter((_, part) => part.trace_id == id).values().reversed()
  for number in reverse 0..store.sealed_count() {
    parts.append(store.open_sealed(number).find(id).reversed())
  }

  var joiner = Joiner {}
  parts.filter_map(part => joiner.join(part))
}

// Takes parts from newest to oldest, and so meets a trace's late parts before its first one.
type Joiner { late_spans: Map<Int, List<Span>> = Map() }

fn Joiner.join(edit self, part: Part) -> Trace? {
  spans = unpack(part.packed)
  if part.is_late {
    @late_spans.get_or_insert(part.decision.serial, []).append(spans)
    return none
  }

  late = @late_spans.swap_remove(part.decision.serial) else []
  Trace { id: part.trace_id, decision: part.decision, tree: tree.assemble(spans + late) }
}
