// Sealed files are numbered as they're written. A number is never used again, so a file that has
// left the store can be deleted at any time, and a lookup never finds another in its place.
import bytes { Bytes }

// A run of numbers whose files have left the store. It stops before `end`.
data Gap { start: Size, end: Size }

// The gaps are in order, and don't touch. There's usually just one, which starts at 0.
pub type Numbering { gaps: List<Gap> }

pub Numbering is Bytes

pub fn Numbering.new() -> Numbering { Numbering { gaps: [] } }

// Returns the number of the file at this position among those that remain, oldest first.
pub fn Numbering.number_at(self, position: Size) -> Size {
  var number = position
  for gap in @gaps {
    if gap.start <= number { number += gap.end - gap.start }
  }

  number
}

pub fn Numbering.is_retired(self, number: Int) -> Bool {
  @gaps.any(gap => gap.start <= number < gap.end)
}

// The later files keep their numbers, and each moves down by one position.
pub fn Numbering.retire(edit self, position: Size) {
  number = @number_at(position)
  var joined = Gap { start: number, end: number + 1 }
  for gap in @gaps {
    if gap.end == number { joined.start = gap.start }
    if gap.start == number + 1 { joined.end = gap.end }
  }

  earlier = @gaps.filter(gap => gap.end < joined.start)
  later = @gaps.filter(gap => gap.start > joined.end)
  @gaps = earlier + [joined] + later
}
