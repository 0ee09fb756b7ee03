fn Cutoffs.prune(edit self, seconds: Int, next_serial: Int) {
  @add(Cutoff { before: Moment.from_seconds(seconds), next_serial })
}

fn kept(seconds: Int, serial: Int) -> Decision {
  Decision { serial, kind: :failed, at: Moment.from_seconds(seconds) }
}

test "a cutoff spares a trace that's kept at its time, or after it was made" {
  var cutoffs = Cutoffs()
  cutoffs.prune(100, next_serial: 5)
  expect cutoffs.cover(kept(99, serial: 4))
  expect not cutoffs.cover(kept(100, serial: 4)) and not cutoffs.cover(kept(99, serial: 5))
}

test "an earlier time brings nothing back, and takes only the traces before it" {
  var cutoffs = Cutoffs()
  cutoffs.prune(100, next_serial: 5)
  cutoffs.prune(50, next_serial: 9)
  expect cutoffs.cover(kept(70, serial: 4)) and cutoffs.cover(kept(40, serial: 8))
  expect not cutoffs.cover(kept(70, serial: 8))
}

test "a year of nightly prunes leaves one cutoff" {
  var cutoffs = Cutoffs()
  for day in 0..365 { cutoffs.prune(day * 86_400, next_serial: day) }
  expect cutoffs.all.size == 1
}
