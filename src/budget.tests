test "failed traces are kept until the budget is exactly full" {
  var budget = Budget(100)
  expect budget.admit_failed(60)
  expect not budget.admit_failed(41)
  expect budget.admit_failed(40)
  expect budget.close([1]) == [false]
  expect budget.admit_failed(100)
}

test "other traces get what's left, and a small one may follow one that didn't fit" {
  var budget = Budget(100)
  expect budget.admit_failed(30)
  expect budget.close([50, 21, 20, 1]) == [true, false, true, false]
}

test "a debt never keeps a failed trace out, and is paid before the others get space" {
  var budget = Budget(100)
  budget.owe(150)
  expect budget.admit_failed(90)
  expect budget.close([1]) == [false] and budget.owed == 140
  budget.pass_idle(1)
  expect budget.close([61, 60]) == [false, true] and budget.owed == 0
}

test "idle periods save nothing up" {
  var budget = Budget(100)
  budget.owe(5)
  budget.pass_idle(Int.max_value())
  expect budget == Budget(100)
}
