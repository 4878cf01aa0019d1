// Draws small schemas whose kinds and shorthands often overlap, and records for them.
import json { Tree }
import random { Rng }
import shorthand { Kind }
import ./model { Field, Model, Part, Record, Shorthand, Written }

const values: List<Text> = [`1`, `22`, `"quite long"`, `null`, `[3]`]

// Whatever is inside one of these is among them too, since it may be read as a part or a member.
const all_values: List<Text> =
  values + [`3`, `1.0`, `true`, `"é\n"`, `[]`, `[[3]]`, `{}`, `{"a":1}`]

// Each built-in kind, with those of `all_values` that it should accept.
pub fn built_in_kinds() -> List<(Kind, List<Text>)> {
  [
    (:anything, all_values),
    (:null, [`null`]),
    (:bool, [`true`]),
    (:integer, [`1`, `22`, `3`]),
    (:number, [`1`, `22`, `3`, `1.0`]),
    (:text, [`"quite long"`, `"é\n"`]),
    (:word(["1", "é\n"]), [`"é\n"`]),
    (:list(:integer), [`[]`, `[3]`]),
    (:list(:list(:anything)), [`[]`, `[[3]]`]),
    (:either([:null, :bool, :text]), [`null`, `true`, `"quite long"`, `"é\n"`]),
  ]
}

const field_names: List<Text> = ["a", "bb", "third", "the_fourth", "the_fifth_field"]
const shorthand_names: List<Text> = ["s", "t", "uuuu"]

fn pick(edit rng: Rng, items: [Text]) -> Text { items[rng.below(items.size)] }

fn random_pattern(edit rng: Rng, is_any_order: Bool) -> List<Part> {
  var parts = List<Part>()
  for name in rng.sample(field_names, rng.between(1, field_names.size)) {
    if parts.is_empty() or rng.chance(0.6) {
      parts.push(Part { fields: [], is_required: not is_any_order or rng.chance(0.25) })
    }

    parts[parts.size - 1].fields.push(name)
  }

  parts
}

pub fn random_model(edit rng: Rng) -> Model {
  fields = field_names.map(name => {
    allowed = rng.sample(values, rng.between(1, 4))
    Field { name, default: if rng.chance(0.9) { pick(edit rng, allowed) } else { none }, allowed }
  })

  with_shorthands(edit rng, fields)
}

fn built_in_field(edit rng: Rng, name: Str) -> Field {
  kinds = built_in_kinds()
  allowed = kinds[rng.below(kinds.size)].1
  Field { name, default: if rng.chance(0.9) { pick(edit rng, allowed) } else { none }, allowed }
}

pub fn built_in_model(edit rng: Rng) -> Model {
  with_shorthands(edit rng, field_names.map(name => built_in_field(edit rng, name)))
}

fn with_shorthands(edit rng: Rng, fields: List<Field>) -> Model {
  shorthands = shorthand_names[..rng.between(1, 3)].map(name => {
    is_any_order = rng.chance(0.5)
    count = if is_any_order { 1 } else { rng.between(1, 3) }
    patterns = List.filled_by(count, _ => random_pattern(edit rng, is_any_order))
    resets = rng.chance(0.6) and fields.all(field => field.default is not none)
    Shorthand { name, patterns, is_any_order, resets }
  })

  Model {
    fields,
    shorthands,
    bare: if rng.chance(0.4) { pick(edit rng, ["a", "s"]) } else { none },
  }
}

pub fn random_record(edit rng: Rng, model: Model) -> Record {
  Map.of(model.fields, field => (field.name, pick(edit rng, field.allowed)))
}

pub fn random_written(edit rng: Rng, model: Model) -> Written {
  var written = Written { explicit: random_record(edit rng, model), shorthands: Map() }
  written.explicit.retain((_, _) => rng.chance(0.3))
  for short in model.shorthands {
    if rng.chance(0.3) { continue }
    source = random_record(edit rng, model)
    pattern = short.patterns[rng.below(short.patterns.size)]
    var parts = pattern.filter(part => part.is_required or rng.chance(0.6))
    if short.is_any_order { rng.shuffle(edit parts) }
    written.shorthands[short.name] = parts.map(part => source[part.fields[0]])
  }

  written
}

pub fn shuffled(edit rng: Rng, object: Tree) -> Tree {
  :object(members) = object else panic("expected an object")
  var pairs = List.filled_by(members.names.size, at => (members.names[at][..], members.values[at]))
  rng.shuffle(edit pairs)
  json.from_members(pairs)
}
