import ./samples { Row, at, cut_at, small_log }

test "a setting that passed and failed counts as failed, whichever came first" {
  failure = each(Outcome.burred, Outcome.burned, Outcome.unfinished)
  passed = cut_at(5, 7, :clean)
  failed = cut_at(5, 7, failure)
  expected = [Test { setting: at(5, 7), outcome: failure, is_erratic: true }]
  expect merge([passed, failed, passed]) == expected
  expect merge([failed, passed]) == expected
}

test "of two failures, the worse is kept" {
  expect merge([cut_at(1, 1, :burned), cut_at(1, 1, :burred)])
    == [Test { setting: at(1, 1), outcome: :burned }]
  expect merge([cut_at(1, 1, :burned), cut_at(1, 1, :unfinished)])
    == [Test { setting: at(1, 1), outcome: :unfinished }]
}

test "the tests are distinct and sorted, whatever the order of the rows" (rows: List<Row>) {
  log = small_log(rows)
  tests = merge(log)
  expect merge(log.reversed()) == tests
  for i in 1..tests.size {
    (a, b) = (tests[i - 1].setting, tests[i].setting)
    expect (a.speed, a.power) < (b.speed, b.power)
  }
}
