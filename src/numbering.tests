test "files keep their numbers, in whatever order others are retired" (picks: List<u8>) {
  var numbering = Numbering(), numbers = List.filled_by(12, number => number)
  for pick in picks.first_items(12) {
    position = Int(pick) % numbers.size
    numbering.retire(position)
    _ = numbers.remove(position)

    for at, number in numbers + [12] { expect numbering.number_at(at) == number }
    for number in 0..12 { expect numbering.is_retired(number) != numbers.has(number) }
    expect not numbering.is_retired(12)
  }
}

test "retiring the oldest files, night after night, leaves one gap" {
  var numbering = Numbering()
  for _ in 0..7 {
    for position in reverse 0..100 { numbering.retire(position) }
  }

  expect numbering.gaps == [Gap { start: 0, end: 700 }]
}
