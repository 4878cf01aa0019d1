// A test's CPU time is counted in the steps that its code takes, and isn't read from a clock. So
// these limits can be tight, and are the same on any machine. They aren't real seconds.
//
// Measure the figures again if a new toolchain counts steps differently, or the search's limit is
// changed. For each seed, with the separator that its test gives it, try a few limits like this:
//
//   stet eval stress/tangled.stet 'contraction_within(each(14s, 15s, 16s), 0, none).is_shortest'
//
// A limit that's too low prints STOPPED. Narrow in on the least one that prints false.

fn contraction_within(limit: Duration, seed: Int, separator: Char?) -> shorthand.Contraction {
  tangle = draw_tangle(seed, separator)
  tasks.isolated(
    tasks.Limits { cpu: :total(limit) },
    () => tangle.schema.contraction_over(tangle.full, tangle.base),
  )
}

// `usual` is the least limit under which the contraction finishes, to within a few percent.
fn check_work(seed: Int, usual: Duration, separator: Char? = none) {
  expect not contraction_within(usual * 3 / 2, seed, separator).is_shortest
}

test "a search that runs out of steps does at most half again its usual work" {
  set_time_limit(120s)
  (seed, usual) = each((0, 15.7s), (4, 5s), (21, 7.3s), (28, 8.6s), (30, 3.7s), (41, 3.2s))
  check_work(seed, usual)
}

test "a search with a separator that runs out of steps does at most half again its usual work" {
  set_time_limit(120s)
  (seed, usual) = each((0, 12.9s), (4, 4.1s))
  check_work(seed, usual, separators[seed % separators.size])
}

test "a search that runs out of room does at most half again its usual work" {
  set_time_limit(120s)
  (seed, usual) = each((1, 9.2s), (6, 1.3s), (8, 970ms), (12, 650ms), (31, 5.7s), (34, 5.4s))
  check_work(seed, usual)
}
