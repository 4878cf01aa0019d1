// Compares the package with the model, on small schemas whose shorthands have separators.
import random
import ./comparison {
  check_contraction, check_drawn_records, check_expansion, check_padded_contraction,
}
import ./drawing {
  any_order_model, overlapping_model, random_base, random_model, random_texts, with_separators,
}

test "texts expand, or are refused, as in the model" {
  set_time_limit(120s)
  var accepted = 0, ambiguous = 0, misfits = 0
  for seed in 0..10_000 {
    var rng = random.new(seed)
    shape = random_model(edit rng)
    model = with_separators(edit rng, shape)
    base = random_base(edit rng, model)
    written = random_texts(edit rng, model)
    fault = check_expansion(seed, model, written, base)
    if fault is none and written.get("s") is some(:text(_)) { accepted += 1 }
    if fault?.reason == :ambiguous { ambiguous += 1 }
    if fault?.reason == :parts_do_not_fit { misfits += 1 }
  }

  // The drawing has to keep reaching each of these.
  expect accepted > 1_000
  expect ambiguous > 500
  expect misfits > 1_000
}

test "a contraction is the shortest with texts or without, and has a text wherever that's as short" {
  set_time_limit(120s)
  check_drawn_records(6_000, check_contraction, (edit rng, seed) => {
    shape = if seed % 3 == 0 { any_order_model(edit rng) } else { random_model(edit rng) }
    with_separators(edit rng, shape)
  })
}

test "shorthands that are too long for the model choose between texts and lists as short ones do" {
  set_time_limit(120s)
  check_drawn_records(2_000, check_padded_contraction, (edit rng, _) => {
    shape = overlapping_model(edit rng)
    with_separators(edit rng, shape)
  })
}
