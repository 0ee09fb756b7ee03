// Sealed files are numbered as they're written. A number is never used again, so a file that has
// left the store can be deleted at any time, and a lookup never finds another in its place.
import bytes { Bytes }

// A run of numbers whose files have left the store. It stops before `end`.
data Gap { start: Size, end: Size }

pub type Numbering { gaps: List<Gap> }
  claim every gap in @gaps { gap.start < gap.end }
  // allow(slow-guard): there's usually just one gap, which starts at 0.
  claim every later in 0..@gaps.size {
    every earlier in 0..later { @gaps[earlier].end < @gaps[later].start }
  }

pub Numbering is Bytes

pub fn Numbering.new() -> Numbering { Numbering { gaps: [] } }

// Returns the number of the file at this position among those that remain, oldest first.
pub fn Numbering.number_at(self, position: Size) -> Size {
  // No file that's in use, or is written later, has a number that may be deleted.
  claim not @is_retired(result)

  var number = position
  for gap in @gaps {
    if gap.start <= number { number += gap.end - gap.start }
  }

  number
}

pub fn Numbering.is_retired(self, number: Int) -> Bool {
  @gaps.any(gap => gap.start <= number < gap.end)
}

// The later files keep their numbers, and each moves down by one position.
pub fn Numbering.retire(edit self, position: Size) {
  claim every other: Int {
    @is_retired(other) == ((old self).is_retired(other) or other == (old self).number_at(position))
  }

  number = @number_at(position)
  start = @gaps.first_where(gap => gap.end == number)?.start else number
  end = @gaps.first_where(gap => gap.start == number + 1)?.end else (number + 1)
  earlier = @gaps.filter(gap => gap.end < start)
  later = @gaps.filter(gap => gap.start > end)
  @gaps = earlier + [Gap { start, end }] + later
}
