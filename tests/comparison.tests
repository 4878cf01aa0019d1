// Makes the same calls on the package and on the model. Each check reports its seed if it fails.
import json { Tree }
import random { Rng }
import shorthand { Contraction, Error, Kind, Omitted, Schema }
import ./drawing { built_in_kinds, random_base, random_record }
import ./helpers { tree }
import ./model { Fault, Model, Part, Reason, Record, Shorthand, members_of, object_of }

pub fn schema_of(model: Model) -> Schema {
  Schema(fields_of(model), model.shorthands.map(short => declaration_of(short)), model.bare)
}

// Adds the same parts to each shorthand, which are never worth writing. Another shorthand could
// give them wrong values, so they're contested, and the package searches as it does for a long one.
fn padded_schema_of(model: Model) -> Schema {
  pads = List.filled_by(10, at => "a_very_long_pad{at}")
  fields = (pads + ["pad"]).map(name => shorthand.field(name, :word([name, "pad"]), :text(name)))
  var shorthands = copy model.shorthands
  for edit short in shorthands {
    parts = pads.map(name => Part { fields: [name], is_required: not short.is_any_order })
    if short.is_any_order { short.patterns[0] += parts } else { short.patterns.push(parts) }
  }

  declared = shorthands.map(short => declaration_of(short))
  Schema(
    fields_of(model) + fields,
    declared + [shorthand.positional("pads", [[pads + ["pad"]]])],
    model.bare,
  )
}

fn fields_of(model: Model) -> List<shorthand.Field> {
  model.fields.map(field => match field.content {
    :plain(allowed) =>
      shorthand.field(field.name, kind_of(allowed), field.default.map(value => tree(value)))
    :section(inner) => shorthand.section(field.name, schema_of(inner))
    :optional_section(inner) => shorthand.optional_section(field.name, schema_of(inner))
    :list(inner) => shorthand.section_list(field.name, schema_of(inner))
    :map(inner) => shorthand.section_map(field.name, schema_of(inner))
    :merging_map(inner) => shorthand.merging_map(field.name, schema_of(inner))
  })
}

fn kind_of(allowed: List<Text>) -> Kind {
  if built_in_kinds().first_where(row => row.1 == allowed) is some(row) { return row.0 }
  :custom("allowed", is_among(_, allowed))
}

fn is_among(value: Tree, allowed: List<Text>) -> Bool { allowed.has(value.json()) }

fn declaration_of(short: Shorthand) -> shorthand.Shorthand {
  separator = short.separator else return form_of(short)
  form_of(short).separated_by(separator)
}

fn form_of(short: Shorthand) -> shorthand.Shorthand {
  omitted: Omitted = if short.resets { :reset } else { :keep }
  if not short.is_any_order {
    patterns = short.patterns.map(parts => parts.map(part => part.fields))
    return shorthand.positional(short.name, patterns, omitted)
  }

  parts = short.patterns[0].map(part => {
    if part.is_required { shorthand.required(part.fields) } else { shorthand.optional(part.fields) }
  })

  shorthand.any_order(short.name, parts, omitted)
}

pub fn fault_of(error: Error) -> Fault {
  reason: Reason = match error.problem {
    :not_a_record => :not_a_record
    :unknown_name => :unknown_name
    :missing => :missing
    :wrong_kind(_) => :wrong_kind
    :parts_do_not_fit(_) => :parts_do_not_fit
    :ambiguous(_, _) => :ambiguous
    :conflict(_, _) => :conflict
  }

  Fault { path: error.path, reason }
}

fn expand(schema: Schema, written: Tree, base: Record?) -> Tree {
  if base is some(record) {
    schema.expand_over(written, tree(object_of(record)))
  } else {
    schema.expand(written)
  }
}

fn contract(schema: Schema, written: Tree, base: Record?) -> Tree {
  short = if base is some(record) {
    schema.contraction_over(written, tree(object_of(record)))
  } else {
    schema.contraction(written)
  }

  expect short.is_shortest
  short.written
}

// Returns why the record was refused, if it was.
pub fn check_expansion(seed: Int, model: Model, written: Tree, base: Record?) -> Fault? {
  schema = schema_of(model)
  expected = model.expand(written.json(), base else Record()) catch refusal {
    full = expand(schema, written, base) catch error {
      fault = fault_of(error)
      expect (seed, refusal.faults.filter(other => other == fault)) == (seed, [fault])
      expect contract(schema, written, base) fails error
      return fault
    }

    panic("seed {seed}: expected {refusal}, but got {full.json()}")
  }

  expect (seed, expand(schema, written, base).json() catch error { "{error}" }) == (seed, expected)

  // The claim of a round trip compares two expansions, so it needs this to cover a full record.
  expect (seed, schema.expand(tree(expected)).json()) == (seed, expected)
  none
}

pub fn check_contraction(seed: Int, model: Model, written: Tree, base: Record?) {
  schema = schema_of(model)
  inherited = base else Record()
  full = model.expand(written.json(), inherited)
  short = contract(schema, written, base).json()
  expect (seed, expand(schema, tree(short), base).json()) == (seed, full)
  expect (seed, contract(schema, tree(short), base).json()) == (seed, short)
  check_shortest(seed, model, short, full, inherited)
}

// The record may be one that's refused.
pub fn check_whole_contraction(seed: Int, model: Model, record: Tree, base: Record) {
  schema = schema_of(model)
  inherited = tree(object_of(base))
  _ = schema.expand(record) catch error {
    expect schema.contraction_whole_over(record, inherited) fails error
    return
  }

  short = schema.contraction_whole_over(record, inherited)
  expect short.is_shortest
  check_shortest(seed, model, short.written.json(), model.expand(record.json(), Record()), base)
}

pub fn check_padded_contraction(seed: Int, model: Model, full: Tree, base: Record?) {
  short = contract(padded_schema_of(model), full, base).json()
  check_shortest(seed, model, short, full.json(), base else Record())
}

// For each seed, draws a model, perhaps a base, and a full record, and passes them to `check`.
pub fn check_drawn_records<E>(
  seeds: Int,
  check: fn(Int, Model, Tree, Record?) fails E,
  draw_model: fn(edit Rng, Int) -> Model fails E,
) {
  for seed in 0..seeds {
    var rng = random.new(seed)
    model = draw_model(edit rng, seed)
    base = random_base(edit rng, model)
    check(seed, model, tree(object_of(random_record(edit rng, model))), base)
  }
}

pub fn check_limited_contraction(
  seed: Int,
  model: Model,
  short: Contraction,
  full: Record,
  inherited: Record,
) {
  written = short.written.json()
  if short.is_shortest {
    return check_shortest(seed, model, written, object_of(full), inherited)
  }

  expect (seed, model.expand(written, inherited)) == (seed, object_of(full))
  expect (seed, model.flaws(written, full)) == (seed, [])
  longhand = model.without_shorthands().shortest(full, inherited)
  expect (seed, written.size <= longhand.size) == (seed, true)
}

fn check_shortest(seed: Int, model: Model, short: Str, full: Str, inherited: Record) {
  expect (seed, model.expand(short, inherited)) == (seed, full)
  expect (seed, short.size) == (seed, model.shortest(members_of(full), inherited).size)
  expect (seed, model.flaws(short, members_of(full))) == (seed, [])
}
