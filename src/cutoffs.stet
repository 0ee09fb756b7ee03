// Says which traces have been pruned. A sealed file never changes, so it may still hold some.
import bytes { Bytes }
import ./traces { Decision }

// One prune. `next_serial` is that of the first trace to be kept after it. The time alone wouldn't
// spare that trace, since it may be in the future, and the clock may be set back.
pub data Cutoff { before: Moment, next_serial: Int }

pub type Cutoffs { all: List<Cutoff> }

pub Cutoffs is Bytes

pub fn Cutoffs.new() -> Cutoffs { Cutoffs { all: [] } }

pub fn Cutoffs.cover(self, decision: Decision) -> Bool {
  @all.any(cutoff => decision.at < cutoff.before and decision.serial < cutoff.next_serial)
}

// Leaves out those that the new one makes needless, so that nightly prunes don't pile up.
pub fn Cutoffs.add(edit self, added: Cutoff) {
  // No pruned trace comes back, and the only new ones were kept before both the time and the prune.
  claim every decision: Decision {
    @cover(decision)
      == ((old self).cover(decision)
        or (decision.at < added.before and decision.serial < added.next_serial))
  }

  @all.retain(cutoff => cutoff.before > added.before or cutoff.next_serial > added.next_serial)
  @all.push(added)
}
