// A test's CPU time is counted in the steps that its code takes, and isn't read from a clock. So
// these limits can be tight, and are the same on any machine. They aren't real seconds.

// `usual` is the least limit under which the contraction finishes, to within a few percent.
fn check_work(seed: Int, usual: Duration, separator: Char? = none) {
  tangle = draw_tangle(seed, separator)
  short = tasks.isolated(
    tasks.Limits { cpu: :total(usual * 3 / 2) },
    () => tangle.schema.contraction_over(tangle.full, tangle.base),
  )
  expect not short.is_shortest
}

test "a search that runs out of steps does at most half again its usual work" {
  set_time_limit(120s)
  (seed, usual) = each((0, 15.7s), (4, 5s), (21, 7.3s), (28, 8.6s), (30, 3.7s), (41, 3.2s))
  check_work(seed, usual)
}

test "so does one with a separator" {
  set_time_limit(120s)
  (seed, usual) = each((0, 12.9s), (4, 4.1s))
  check_work(seed, usual, separators[seed % separators.size])
}

test "so does one that runs out of room" {
  set_time_limit(120s)
  (seed, usual) = each((1, 9.2s), (6, 1.3s), (8, 970ms), (12, 650ms), (31, 5.7s), (34, 5.4s))
  check_work(seed, usual)
}
