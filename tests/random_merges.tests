// Compares the package with the model, on layers that change some entries of a merging map.
import random { Rng }
import ./comparison { check_contraction, check_expansion, check_whole_contraction }
import ./drawing { nested_model, random_record, random_source }
import ./helpers { tree }
import ./model { Field, Model, members_of }

fn merging_model(edit rng: Rng, depth: Int) -> Model {
  map = Field { name: "m", content: :merging_map(nested_model(edit rng, depth)), default: `{}` }
  Model { fields: [map], shorthands: [], bare: none }
}

test "a layer expands as in the model, and both it and its full record contract as there" {
  set_time_limit(120s)
  var kept = 0, removed = 0, added = 0, reordered = 0
  for seed in 0..5_000 {
    var rng = random.new(seed)
    model = merging_model(edit rng, depth: seed % 2)
    base = random_record(edit rng, model)
    layer = random_source(edit rng, model)
    check_whole_contraction(seed, model, tree(layer), base)
    if check_expansion(seed, model, tree(layer), base) is not none { continue }

    full = model.expand(layer, base)
    check_contraction(seed, model, tree(layer), base)
    check_contraction(seed, model, tree(full), base)
    check_whole_contraction(seed, model, tree(full), base)

    before = members_of(base["m"])
    after = members_of(members_of(full)["m"])
    shared = after.keys().filter(name => before.has(name))
    if before != after and shared.any(name => before[name] == after[name]) { kept += 1 }
    if shared.size < before.size { removed += 1 }
    if shared.size < after.size { added += 1 }
    if shared != before.keys().filter(name => after.has(name)) { reordered += 1 }
  }

  // The drawing has to keep reaching each of these.
  expect kept > 100 and removed > 100 and added > 100 and reordered > 40
}
