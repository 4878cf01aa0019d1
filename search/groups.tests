// Lowers the limit, to show that a group with no changed field takes nothing from the budget.
// tests/unchanged_groups.tests has examples at the real limit.
import random
import /tests/comparison { check_limited_contraction, schema_of }
import /tests/drawing { any_model, random_limit, random_record }
import /tests/helpers { tree }
import /tests/model { Model, Record, object_of }

test "a record that didn't change needs no search, even to find a bare digit" {
  set_time_limit(120s)
  has_separators = each(false, true)
  var digits = 0
  for seed in 0..3_000 {
    var rng = random.new(seed)
    model = any_model(edit rng, seed, has_separators)
    record = random_record(edit rng, model)
    full = tree(object_of(record))
    short = contract_checked(schema_of(model), full, full, Budget { steps: 0, items: 0 })
    expect (seed, short.is_shortest) == (seed, true)
    check_limited_contraction(seed, model, short, record, record)
    if model.bare == "s" and short.written is :number(_) { digits += 1 }
  }

  expect digits > 10
}

// Gives the model's fields and shorthands names that no drawn model has.
fn renamed(take model: Model) -> Model {
  for edit declared in model.fields { declared.name += "_" }
  for edit short in model.shorthands {
    short.name += "_"
    for edit pattern in short.patterns {
      for edit part in pattern { part.fields = part.fields.map(name => "{name}_") }
    }
  }

  model.bare = model.bare.map(name => "{name}_")
  model
}

fn joined(first: Record, second: Record) -> Tree {
  tree(object_of(Map.of_pairs(first.into_list() + second.into_list())))
}

test "shorthands whose fields didn't change make no difference to the rest, under any limit" {
  set_time_limit(120s)
  has_separators = each(false, true)
  var finished = 0, stopped = 0
  for seed in 0..3_000 {
    var rng = random.new(seed)
    model = any_model(edit rng, seed, has_separators)
    full = random_record(edit rng, model)
    base = random_record(edit rng, model)
    if full == base { continue }

    idle = renamed(any_model(edit rng, seed / 3, has_separators))
    kept = random_record(edit rng, idle)
    both = schema_of(Model {
      fields: idle.fields + model.fields,
      shorthands: idle.shorthands + model.shorthands,
      bare: model.bare else idle.bare,
    })

    limit = random_limit(edit rng)
    alone = contract_checked(schema_of(model), tree(object_of(full)), tree(object_of(base)), limit)
    beside = contract_checked(both, joined(kept, full), joined(kept, base), limit)
    expect (seed, beside) == (seed, alone)
    if alone.is_shortest { finished += 1 } else { stopped += 1 }
  }

  expect finished > 500 and stopped > 500
}
