// Picks the lines with the highest scores out of any number, and holds no more than it's to pick.
import ./lookup { Limit }

// `turn` counts the lines that were offered earlier.
data Entry { score: Int, turn: Size, line: Text }

// Of two with the same score, the one that was offered first is ahead.
fn is_behind(entry: Entry, other: Entry) -> Bool {
  entry.score < other.score or (entry.score == other.score and entry.turn > other.turn)
}

// The entry that's furthest behind is on top of the heap.
pub type Shortlist { limit: Limit, offered: Size = 0, best: Heap<Entry> = Heap() }

pub fn Shortlist.new(limit: Limit) -> Shortlist { Shortlist { limit } }

pub fn Shortlist.offer(edit self, score: Int, take line: Text) {
  @best.push(Entry { score, turn: @offered, line }, is_behind)
  @offered += 1
  if @best.size > @limit { @best.pop(is_behind) }
}

// Returns the lines, the highest score first.
pub fn Shortlist.into_lines(take self) -> List<Text> {
  var entries = @best.into_list()
  entries.sort_with((entry, other) => is_behind(other, entry))
  entries.map(entry => entry.line)
}
