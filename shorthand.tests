// The model can only judge small schemas, which never reach the real limit. So this lowers the
// limit, to stop their searches at every stage.
import random { Rng }
import ./tests/comparison { check_limited_contraction, schema_of }
import ./tests/drawing {
  nested_model, overlapping_model, random_base, random_model, random_record, with_separators,
}
import ./tests/helpers { tree }
import ./tests/model { Model, Record, object_of }

// Is short of either steps or items, by any order of magnitude.
fn random_limit(edit rng: Rng) -> Budget {
  if rng.chance(0.5) {
    Budget { ..search_limit, steps: rng.below(1 << rng.between(6, 15)) }
  } else {
    Budget { ..search_limit, items: rng.below(1 << rng.between(4, 10)) }
  }
}

fn any_model(edit rng: Rng, seed: Int, has_separators: Bool) -> Model {
  model = match seed % 3 {
    0 => random_model(edit rng)
    1 => overlapping_model(edit rng)
    else => nested_model(edit rng, depth: 2)
  }

  if has_separators { with_separators(edit rng, model) } else { model }
}

test "wherever a search stops, its writing is permitted, and only called the shortest if it is" {
  set_time_limit(120s)
  has_separators = each(false, true)
  var finished = 0, stopped = 0
  for seed in 0..4_000 {
    var rng = random.new(seed)
    model = any_model(edit rng, seed, has_separators)
    full = random_record(edit rng, model)
    inherited = random_base(edit rng, model) else Record()
    base = if inherited.is_empty() { none } else { some(tree(object_of(inherited))) }
    short = contract_checked(schema_of(model), tree(object_of(full)), base, random_limit(edit rng))
    check_limited_contraction(seed, model, short, full, inherited)
    if short.is_shortest { finished += 1 } else { stopped += 1 }
  }

  expect finished > 1_000 and stopped > 1_000
}

test "a record that didn't change needs no search, even to find a bare digit" {
  set_time_limit(120s)
  has_separators = each(false, true)
  var digits = 0
  for seed in 0..3_000 {
    var rng = random.new(seed)
    model = any_model(edit rng, seed, has_separators)
    record = random_record(edit rng, model)
    full = tree(object_of(record))
    short = contract_checked(schema_of(model), full, full, Budget { steps: 0, items: 0 })
    expect (seed, short.is_shortest) == (seed, true)
    check_limited_contraction(seed, model, short, record, record)
    if model.bare == "s" and short.written is :number(_) { digits += 1 }
  }

  expect digits > 10
}

// Gives the model's fields and shorthands names that no drawn model has.
fn renamed(take model: Model) -> Model {
  for edit declared in model.fields { declared.name += "_" }
  for edit short in model.shorthands {
    short.name += "_"
    for edit pattern in short.patterns {
      for edit part in pattern { part.fields = part.fields.map(name => "{name}_") }
    }
  }

  model.bare = model.bare.map(name => "{name}_")
  model
}

fn joined(first: Record, second: Record) -> Tree {
  tree(object_of(Map.of_pairs(first.into_list() + second.into_list())))
}

test "shorthands whose fields didn't change make no difference to the rest, under any limit" {
  set_time_limit(120s)
  has_separators = each(false, true)
  var finished = 0, stopped = 0
  for seed in 0..3_000 {
    var rng = random.new(seed)
    model = any_model(edit rng, seed, has_separators)
    full = random_record(edit rng, model)
    base = random_record(edit rng, model)
    if full == base { continue }

    idle = renamed(any_model(edit rng, seed / 3, has_separators))
    kept = random_record(edit rng, idle)
    both = schema_of(Model {
      fields: idle.fields + model.fields,
      shorthands: idle.shorthands + model.shorthands,
      bare: model.bare else idle.bare,
    })

    limit = random_limit(edit rng)
    alone = contract_checked(schema_of(model), tree(object_of(full)), tree(object_of(base)), limit)
    beside = contract_checked(both, joined(kept, full), joined(kept, base), limit)
    expect (seed, beside) == (seed, alone)
    if alone.is_shortest { finished += 1 } else { stopped += 1 }
  }

  expect finished > 500 and stopped > 500
}
