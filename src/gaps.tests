test "a limit carries over to other events, in both directions" {
  var gaps = Gaps.new(3)
  gaps.keep_at_least(0, 1, 10)
  gaps.keep_at_least(1, 0, -15)
  gaps.keep_at_least(1, 2, 20)
  gaps.keep_at_least(2, 1, -30)
  expect (gaps.widest(0, 2), gaps.widest(2, 0)) == (45, -30)

  // The second event now has to be at least 12 minutes after the first, to make up 42.
  gaps.keep_at_least(0, 2, 42)
  expect (gaps.widest(0, 1), gaps.widest(1, 0)) == (15, -12)
}

test "a looser limit changes nothing" {
  var gaps = Gaps.new(2)
  gaps.keep_at_least(0, 1, 10)
  gaps.keep_at_least(0, 1, 5)
  expect gaps.widest(1, 0) == -10
}
