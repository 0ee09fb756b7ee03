import ./samples { Small }

test "a shortlist is the start of a stable sort by score" (scores: List<Small>, room: Small) {
  limit = each(room + 1, Int.max_value())
  var shortlist = Shortlist(limit), all = List<(Int, Text)>()
  for at, score in scores {
    shortlist.offer(score, "line {at}")
    all.push((score, "line {at}"))
    expect shortlist.best.size <= limit
  }

  all.sort_by(((score, _)) => -score)
  expect shortlist.into_lines() == all.first_items(limit).map(((_, line)) => line)
}
