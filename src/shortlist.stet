// Picks the lines with the highest scores out of any number, and holds no more than it's to pick.
import ./lookup { Limit }

// `turn` counts the lines that were offered earlier.
data Entry { score: Int, turn: Size, line: Text }

// Of two with the same score, the one that was offered first is ahead.
fn is_behind(entry: Entry, other: Entry) -> Bool {
  claim result == ((entry.score, other.turn) < (other.score, entry.turn))

  entry.score < other.score or (entry.score == other.score and entry.turn > other.turn)
}

// The entry that's furthest behind is on top of the heap.
pub type Shortlist { limit: Limit, offered: Size = 0, best: Heap<Entry> = Heap() }
  claim @best.size == min(@offered, @limit)
  claim is_heap(@best.items(), is_behind)

pub fn Shortlist.new(limit: Limit) -> Shortlist { Shortlist { limit } }

pub fn Shortlist.offer(edit self, score: Int, take line: Text) {
  // Nothing is lost while there's room. After that just one is, and it's ahead of none that stay.
  spec all = (old @best).items() + [Entry { score, turn: old @offered, line: old line }]
  claim if old @offered < @limit {
    is_permutation(@best.items(), all)
  } else {
    any last in all {
      is_permutation(@best.items() + [last], all)
        and every other in all { not is_behind(other, last) }
    }
  }

  claim @offered == old @offered + 1 and @limit == old @limit

  @best.push(Entry { score, turn: @offered, line }, is_behind)
  @offered += 1
  if @best.size > @limit { @best.pop(is_behind) }
}

// Returns the lines, the highest score first.
pub fn Shortlist.into_lines(take self) -> List<Text> {
  claim any ranked: List<Entry> {
    is_permutation(ranked, (old @best).items())
      and result == ranked.map(entry => entry.line)
      and every at in 1..ranked.size { not is_behind(ranked[at - 1], ranked[at]) }
  }

  var entries = @best.into_list()
  entries.sort_with((entry, other) => is_behind(other, entry))
  entries.map(entry => entry.line)
}
