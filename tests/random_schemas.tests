// Compares the package with the model, on small schemas whose kinds and shorthands often overlap.
import random
import ./comparison {
  check_contraction, check_drawn_records, check_expansion, check_padded_contraction,
}
import ./drawing {
  any_order_model, built_in_model, overlapping_model, random_base, random_model, random_record,
  random_written, shuffled,
}
import ./helpers { tree }
import ./model { object_of }

test "expansion gives the model's record or refusal, whatever the order of the members" {
  set_time_limit(120s)
  var accepted = 0, ambiguous = 0
  for seed in 0..10_000 {
    var rng = random.new(seed)
    model = random_model(edit rng)
    written = random_written(edit rng, model)
    input = shuffled(edit rng, tree(written.json()))
    _ = check_expansion(seed, model, input, none)
    fault = check_expansion(seed, model, input, random_record(edit rng, model))
    if fault is none and not written.shorthands.is_empty() { accepted += 1 }
    if fault?.reason == :ambiguous { ambiguous += 1 }
  }

  expect accepted > 2_000
  expect ambiguous > 1_000
}

test "a contraction means its record, is the shortest, is in order and has no filler" {
  set_time_limit(120s)
  for seed in 0..5_000 {
    var rng = random.new(seed)
    model = random_model(edit rng)
    full = tree(object_of(random_record(edit rng, model)))
    check_contraction(seed, model, shuffled(edit rng, full), none)
    check_contraction(seed, model, full, random_record(edit rng, model))
  }
}

test "the built-in kinds agree with the model, with objects and lists among their values" {
  set_time_limit(120s)
  for seed in 0..3_000 {
    var rng = random.new(seed)
    model = built_in_model(edit rng)
    base = random_base(edit rng, model)
    _ = check_expansion(seed, model, tree(random_written(edit rng, model).json()), base)
    check_contraction(seed, model, tree(object_of(random_record(edit rng, model))), base)
  }
}

test "parts that share values are contracted as in the model" {
  set_time_limit(120s)
  check_drawn_records(2_000, check_contraction, (edit rng, _) => any_order_model(edit rng))
}

test "shorthands that are too long for the model are contracted as well as short ones" {
  set_time_limit(120s)
  check_drawn_records(2_000, check_padded_contraction, (edit rng, _) => overlapping_model(edit rng))
}
