// The model can only judge small schemas, which never reach the real limit. So this lowers the
// limit, to stop their searches at every stage. tests/limit.tests has records at the real one.
import random
import /tests/comparison { check_limited_contraction, schema_of }
import /tests/drawing { any_model, random_base, random_limit, random_record }
import /tests/helpers { tree }
import /tests/model { Record, object_of }

test "wherever a search stops, its writing is permitted, and only called the shortest if it is" {
  set_time_limit(120s)
  has_separators = each(false, true)
  var finished = 0, stopped = 0
  for seed in 0..4_000 {
    var rng = random.new(seed)
    model = any_model(edit rng, seed, has_separators)
    full = random_record(edit rng, model)
    inherited = random_base(edit rng, model) else Record()
    base = if inherited.is_empty() { none } else { some(tree(object_of(inherited))) }
    short = contract_checked(schema_of(model), tree(object_of(full)), base, random_limit(edit rng))
    check_limited_contraction(seed, model, short, full, inherited)
    if short.is_shortest { finished += 1 } else { stopped += 1 }
  }

  expect finished > 1_000 and stopped > 1_000
}
