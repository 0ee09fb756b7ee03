// Adds up the critical paths of many traces, without holding any of them.
import ./critical_path
import ./span { Call }
import ./tree { Tree }

// `traces` counts those that the call delayed, and `last_trace` is the number of the latest one.
pub data Delay { micros: i128 = 0, traces: Size = 0, last_trace: Size = 0 }

// The sums are i128s, since 37 of the longest requests would overflow an Int.
pub type DelayTotals {
  pub readonly traces: Size = 0,
  pub readonly micros: i128 = 0,
  by_call: Map<Call, Delay> = Map(),
}
  claim @micros == @by_call.values().sum(delay => delay.micros)
  claim every _, delay in @by_call {
    delay.micros > 0 and 1 <= delay.traces <= delay.last_trace <= @traces
  }

pub fn DelayTotals.new() -> DelayTotals { DelayTotals {} }

pub fn DelayTotals.add(edit self, tree: Tree) {
  claim @traces == old @traces + 1 and @micros == old @micros + tree.nodes[0].span.duration

  @traces += 1
  @micros += tree.request().duration
  for at, own_time in critical_path.delays(tree) {
    micros = own_time else continue
    if micros == 0 { continue }
    edit delay = @by_call.get_or_insert(tree.nodes[at].span.call(), Delay {})
    delay.micros += micros
    if replace(edit delay.last_trace, @traces) != @traces { delay.traces += 1 }
  }
}

// Returns each call that delayed a request, the largest delay first.
pub fn DelayTotals.rows(self) -> List<(Call, Delay)> {
  // The rows add up to the total. None is empty, or counts more traces than there were.
  claim result.sum(row => row.1.micros) == @micros
  claim every row in result { row.1.micros > 0 and 1 <= row.1.traces <= @traces }

  var rows = @by_call.map((call, delay) => (copy call, delay))
  rows.sort_by(((call, delay)) => (-delay.micros, call.service[..], call.name[..]))
  rows
}
