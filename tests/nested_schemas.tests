// Compares the package with the model, on schemas with sections of every sort inside each other.
import random
import ./comparison { check_contraction, check_expansion, check_whole_contraction }
import ./drawing { nested_model, random_record, random_source }
import ./helpers { tree }
import ./model { Reason, Record, object_of }

test "nested records and layers expand, contract or are refused as in the model" {
  set_time_limit(120s)
  var accepted = 0, bare_lists = 0, inner_faults = List<Reason>()
  for seed in 0..5_000 {
    var rng = random.new(seed)
    model = nested_model(edit rng, depth: 2)
    written = tree(random_source(edit rng, model))
    inherited = random_record(edit rng, model)
    check_whole_contraction(seed, model, written, inherited)
    bases: List<Record?> = [none, some(inherited)]
    for base in bases {
      if check_expansion(seed, model, written, base) is some(fault) {
        if fault.path.contains(".") { inner_faults.push(fault.reason) }
        continue
      }

      check_contraction(seed, model, written, base)
      accepted += 1
      if written is :list([_, ..]) and model.bare == "a" and model.fields[0].content is :list(_) {
        bare_lists += 1
      }
    }
  }

  // The drawing has to keep reaching each of these.
  expect accepted > 4_000
  expect bare_lists > 20
  expect Reason.all.filter(reason => inner_faults.count(other => other == reason) < 10) == []
}

test "a full nested record contracts as in the model, alone and over an unrelated base" {
  set_time_limit(120s)
  for seed in 0..2_000 {
    var rng = random.new(seed)
    model = nested_model(edit rng, depth: 1 + seed % 3)
    full = tree(object_of(random_record(edit rng, model)))
    check_contraction(seed, model, full, none)
    base = random_record(edit rng, model)
    check_contraction(seed, model, full, base)
    check_whole_contraction(seed, model, full, base)
  }
}
