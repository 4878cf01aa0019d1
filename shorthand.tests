// The model can only judge small schemas, which never reach the real limit. So this lowers the
// limit, to stop their searches at every stage.
import random { Rng }
import ./tests/comparison { check_limited_contraction, schema_of }
import ./tests/drawing {
  nested_model, overlapping_model, random_model, random_record, with_separators,
}
import ./tests/helpers { tree }
import ./tests/model { Record, object_of }

// Is short of either steps or items, by any order of magnitude.
fn random_limit(edit rng: Rng) -> Budget {
  if rng.chance(0.5) {
    Budget { ..search_limit, steps: rng.below(1 << rng.between(6, 15)) }
  } else {
    Budget { ..search_limit, items: rng.below(1 << rng.between(4, 10)) }
  }
}

test "wherever a search stops, its writing is permitted, and only called the shortest if it is" {
  set_time_limit(120s)
  has_separators = each(false, true)
  var finished = 0, stopped = 0
  for seed in 0..4_000 {
    var rng = random.new(seed)
    var model = match seed % 3 {
      0 => random_model(edit rng)
      1 => overlapping_model(edit rng)
      else => nested_model(edit rng, depth: 2)
    }

    if has_separators { model = with_separators(edit rng, model) }
    full = random_record(edit rng, model)
    inherited = if rng.chance(0.5) { random_record(edit rng, model) } else { Record() }
    base = if inherited.is_empty() { none } else { some(tree(object_of(inherited))) }
    short = contract_checked(schema_of(model), tree(object_of(full)), base, random_limit(edit rng))
    check_limited_contraction(seed, model, short, full, inherited)
    if short.is_shortest { finished += 1 } else { stopped += 1 }
  }

  expect finished > 1_000 and stopped > 1_000
}
