// Compares the package with the model, on small schemas whose kinds and shorthands often overlap.
import json { Tree }
import random { Rng }
import shorthand { Error, Omitted, Schema }
import ./helpers { tree }
import ./model {
  Fault, Field, Model, Part, Reason, Record, Shorthand, Written, members_of, object_of,
}

const values: List<Text> = [`1`, `22`, `"quite long"`, `null`, `[3]`]
const field_names: List<Text> = ["a", "bb", "third", "the_fourth", "the_fifth_field"]
const shorthand_names: List<Text> = ["s", "t", "uuuu"]

fn pick(edit rng: Rng, items: [Text]) -> Text { items[rng.below(items.size)] }

fn random_pattern(edit rng: Rng, is_any_order: Bool) -> List<Part> {
  var parts = List<Part>()
  for name in rng.sample(field_names, rng.between(1, field_names.size)) {
    if parts.is_empty() or rng.chance(0.6) {
      parts.push(Part { fields: [], is_required: not is_any_order or rng.chance(0.25) })
    }

    parts[parts.size - 1].fields.push(name)
  }

  parts
}

fn random_model(edit rng: Rng) -> Model {
  fields = field_names.map(name => {
    allowed = rng.sample(values, rng.between(1, 4))
    Field { name, default: if rng.chance(0.9) { pick(edit rng, allowed) } else { none }, allowed }
  })

  shorthands = shorthand_names[..rng.between(1, 3)].map(name => {
    is_any_order = rng.chance(0.5)
    count = if is_any_order { 1 } else { rng.between(1, 3) }
    patterns = List.filled_by(count, _ => random_pattern(edit rng, is_any_order))
    resets = rng.chance(0.6) and fields.all(field => field.default is not none)
    Shorthand { name, patterns, is_any_order, resets }
  })

  Model {
    fields,
    shorthands,
    bare: if rng.chance(0.4) { pick(edit rng, ["a", "s"]) } else { none },
  }
}

fn schema_of(model: Model) -> Schema {
  fields = model.fields.map(field => {
    shorthand.field(
      field.name,
      :custom("allowed", is_among(_, field.allowed)),
      field.default.map(value => tree(value)),
    )
  })

  Schema(fields, model.shorthands.map(short => declaration_of(short)), model.bare)
}

fn is_among(value: Tree, allowed: List<Text>) -> Bool { allowed.has(value.json()) }

fn declaration_of(short: Shorthand) -> shorthand.Shorthand {
  omitted: Omitted = if short.resets { :reset } else { :keep }
  if not short.is_any_order {
    patterns = short.patterns.map(parts => parts.map(part => part.fields))
    return shorthand.positional(short.name, patterns, omitted)
  }

  parts = short.patterns[0].map(part => {
    if part.is_required { shorthand.required(part.fields) } else { shorthand.optional(part.fields) }
  })

  shorthand.any_order(short.name, parts, omitted)
}

fn random_record(edit rng: Rng, model: Model) -> Record {
  Map.of(model.fields, field => (field.name, pick(edit rng, field.allowed)))
}

fn random_written(edit rng: Rng, model: Model) -> Written {
  var written = Written { explicit: random_record(edit rng, model), shorthands: Map() }
  written.explicit.retain((_, _) => rng.chance(0.3))
  for short in model.shorthands {
    if rng.chance(0.3) { continue }
    source = random_record(edit rng, model)
    pattern = short.patterns[rng.below(short.patterns.size)]
    var parts = pattern.filter(part => part.is_required or rng.chance(0.6))
    if short.is_any_order { rng.shuffle(edit parts) }
    written.shorthands[short.name] = parts.map(part => source[part.fields[0]])
  }

  written
}

fn shuffled(edit rng: Rng, object: Tree) -> Tree {
  :object(members) = object else panic("expected an object")
  var pairs = List.filled_by(members.names.size, at => (members.names[at][..], members.values[at]))
  rng.shuffle(edit pairs)
  json.from_members(pairs)
}

fn fault_of(error: Error) -> Fault {
  reason: Reason = match error.problem {
    :not_a_record => :not_a_record
    :unknown_name => :unknown_name
    :missing => :missing
    :wrong_kind(_) => :wrong_kind
    :parts_do_not_fit(_) => :parts_do_not_fit
    :ambiguous(_, _) => :ambiguous
    :conflict(_, _) => :conflict
  }

  Fault { path: error.path, reason }
}

fn expand(schema: Schema, written: Tree, base: Record?) -> Tree {
  if base is some(record) {
    schema.expand_over(written, tree(object_of(record)))
  } else {
    schema.expand(written)
  }
}

// Returns why the record was refused, if it was.
fn check_expansion(seed: Int, model: Model, written: Tree, base: Record?) -> Fault? {
  schema = schema_of(model)
  expected = model.expand(written.json(), base else Record()) catch refusal {
    full = expand(schema, written, base) catch error {
      fault = fault_of(error)
      expect (seed, refusal.faults.filter(other => other == fault)) == (seed, [fault])
      expect contract(schema, written, base) fails error
      return fault
    }

    panic("seed {seed}: expected {refusal}, but got {full.json()}")
  }

  expect (seed, expand(schema, written, base).json() catch error { "{error}" }) == (seed, expected)
  none
}

test "expansion gives the model's record or refusal, whatever the order of the members" {
  set_time_limit(120s)
  var accepted = 0, ambiguous = 0
  for seed in 0..10_000 {
    var rng = random.new(seed)
    model = random_model(edit rng)
    written = random_written(edit rng, model)
    input = shuffled(edit rng, tree(written.json()))
    _ = check_expansion(seed, model, input, none)
    fault = check_expansion(seed, model, input, random_record(edit rng, model))
    if fault is none and not written.shorthands.is_empty() { accepted += 1 }
    if fault?.reason == :ambiguous { ambiguous += 1 }
  }

  expect accepted > 2_000
  expect ambiguous > 1_000
}

fn contract(schema: Schema, written: Tree, base: Record?) -> Tree {
  if base is some(record) {
    schema.contract_over(written, tree(object_of(record)))
  } else {
    schema.contract(written)
  }
}

fn check_contraction(seed: Int, model: Model, written: Tree, base: Record?) {
  schema = schema_of(model)
  inherited = base else Record()
  full = model.expand(written.json(), inherited)
  short = contract(schema, written, base).json()
  expect (seed, expand(schema, tree(short), base).json()) == (seed, full)
  expect (seed, model.expand(short, inherited)) == (seed, full)
  expect (seed, short.size) == (seed, model.shortest_length(members_of(full), inherited))
  expect (seed, model.flaws(short, members_of(full))) == (seed, [])
}

test "a contraction means its record, is the shortest, is in order and has no filler" {
  set_time_limit(120s)
  for seed in 0..5_000 {
    var rng = random.new(seed)
    model = random_model(edit rng)
    full = tree(object_of(random_record(edit rng, model)))
    check_contraction(seed, model, shuffled(edit rng, full), none)
    check_contraction(seed, model, full, random_record(edit rng, model))
  }
}
