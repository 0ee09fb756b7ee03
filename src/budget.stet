// Shares out one period's bytes. Failed traces draw on them while the period lasts. Every other
// trace has to wait for `close`, when no failed trace can need the space any more.
import bytes { Bytes }

// `owed` is the bytes of late spans that no period has paid for yet.
pub type Budget {
  pub readonly limit: Size,
  pub readonly spent_on_failed: Size = 0,
  pub readonly owed: Size = 0,
}
  claim @spent_on_failed <= @limit

pub Budget is Bytes

pub fn Budget.new(limit: Size) -> Budget { Budget { limit } }

// Returns whether a failed trace of this size is kept.
pub fn Budget.admit_failed(edit self, size: Size) -> Bool {
  // Nothing but the period's other failed traces can keep one out.
  claim result == (old @spent_on_failed + size <= @limit)
  claim @spent_on_failed == old @spent_on_failed + if result { size } else { 0 }
  claim @limit == old @limit and @owed == old @owed

  if size > @limit - @spent_on_failed { return false }
  @spent_on_failed += size
  true
}

// Charges for a late span, which has to be kept whether or not there's room.
pub fn Budget.owe(edit self, size: Size) {
  claim @owed == old @owed + size
  claim @limit == old @limit and @spent_on_failed == old @spent_on_failed

  @owed += size
}

pub spec fn total_kept(sizes: [Size], is_kept: [Bool], count: Int) -> Int {
  range_list(0, count).sum(at => if is_kept.get(at) == true { sizes.get(at) else 0 } else { 0 })
}

// Each size is kept just if it fits beside those that were kept before it.
pub spec fn is_first_fit(sizes: [Size], is_kept: [Bool], room: Int) -> Bool {
  every at, answer in is_kept {
    sizes.get(at) is some(size) and answer == (total_kept(sizes, is_kept, at) + size <= room)
  }
}

// What's left for other traces, after the period's failed ones and the debt.
pub spec fn Budget.room(self) -> Int { max(@limit - @spent_on_failed - @owed, 0) }

// Ends the period. What the failed traces left pays the debt first, and then goes to the traces
// with these sizes, in order. Returns which of them are kept.
pub fn Budget.close(edit self, sizes: [Size]) -> List<Bool> {
  claim result.size == sizes.size
  claim old @spent_on_failed + (old @owed - @owed) + total_kept(sizes, result, sizes.size) <= @limit
  claim is_first_fit(sizes, result, (old self).room())
  claim @owed == max(old @owed - (@limit - old @spent_on_failed), 0)
  claim @limit == old @limit and @spent_on_failed == 0

  left = @limit - @spent_on_failed
  repaid = min(@owed, left)
  @owed -= repaid
  @spent_on_failed = 0
  first_fit(sizes, left - repaid)
}

fn first_fit(sizes: [Size], room: Size) -> List<Bool> {
  claim result.size == sizes.size
  claim total_kept(sizes, result, sizes.size) <= room
  claim is_first_fit(sizes, result, room)

  var is_kept = List<Bool>(), left = room
  for at, size in sizes {
    invariant is_kept.size == at and total_kept(sizes, is_kept, at) + left == room
    invariant is_first_fit(sizes, is_kept, room)

    is_kept.push(size <= left)
    if size <= left { left -= size }
  }

  is_kept
}

// Ends this many periods in which no trace went quiet, so that all of their bytes pay the debt.
pub fn Budget.pass_idle(edit self, periods: Int) {
  require periods >= 0
  claim @owed == max(old @owed - periods * @limit, 0)
  claim @limit == old @limit and @spent_on_failed == old @spent_on_failed

  @owed -= Int(min(i128(@owed), i128(periods) * i128(@limit)))
}
