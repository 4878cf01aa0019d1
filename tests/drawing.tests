// Draws small schemas whose kinds and shorthands often overlap, and records for them.
import json { Tree }
import random { Rng }
import shorthand { Kind }
import /search/budget { Budget, search_limit }
import ./helpers { one_of, tree }
import ./model {
  Content, Field, Model, Part, Record, Shorthand, Written, list_of, object_of, text_of,
}

const values: List<Text> = [`1`, `22`, `"quite long"`, `null`, `[3]`]

// Whatever is inside one of these is among them too, since it may be read as a part or a member.
const all_values: List<Text> =
  values + [`3`, `1.0`, `true`, `"é\n"`, `[]`, `[[3]]`, `{}`, `{"a":1}`]

// Each built-in kind, with those of `all_values` that it should accept.
pub fn built_in_kinds() -> List<(Kind, List<Text>)> {
  [
    (:anything, all_values),
    (:null, [`null`]),
    (:bool, [`true`]),
    (:integer, [`1`, `22`, `3`]),
    (:number, [`1`, `22`, `3`, `1.0`]),
    (:text, [`"quite long"`, `"é\n"`]),
    (:word(["1", "é\n"]), [`"é\n"`]),
    (:list(:integer), [`[]`, `[3]`]),
    (:list(:list(:anything)), [`[]`, `[[3]]`]),
    (:either([:null, :bool, :text]), [`null`, `true`, `"quite long"`, `"é\n"`]),
  ]
}

const field_names: List<Text> = ["a", "bb", "third", "the_fourth", "the_fifth_field"]
const shorthand_names: List<Text> = ["s", "t", "uuuu"]

fn random_pattern(edit rng: Rng, names: [Text], is_any_order: Bool) -> List<Part> {
  var parts = List<Part>()
  for name in rng.sample(names, rng.between(1, names.size)) {
    if parts.is_empty() or rng.chance(0.6) {
      parts.push(Part { fields: [], is_required: not is_any_order or rng.chance(0.25) })
    }

    parts[parts.size - 1].fields.push(name)
  }

  parts
}

fn plain_field(edit rng: Rng, name: Str, allowed: List<Text>) -> Field {
  Field {
    name,
    content: :plain(allowed),
    default: if rng.chance(0.9) { one_of(edit rng, allowed) } else { none },
  }
}

pub fn random_model(edit rng: Rng) -> Model {
  fields = field_names.map(name => {
    allowed = rng.sample(values, rng.between(1, 4))
    plain_field(edit rng, name, allowed)
  })

  with_shorthands(edit rng, fields)
}

// Has just one shorthand, in any order, so that what's shortest turns on which parts are confused.
pub fn any_order_model(edit rng: Rng) -> Model {
  fields = field_names.map(name => {
    allowed = rng.sample(all_values[..7], rng.between(2, 3))
    Field { name, content: :plain(allowed), default: one_of(edit rng, allowed) }
  })

  var parts = List<Part>()
  for name in rng.sample(field_names, field_names.size) {
    if parts.is_empty() or rng.chance(0.9) {
      parts.push(Part { fields: [], is_required: rng.chance(0.2) })
    }

    parts[parts.size - 1].fields.push(name)
  }

  only = Shorthand { name: "s", patterns: [parts], is_any_order: true, resets: rng.chance(0.5) }
  Model { fields, shorthands: [only], bare: if rng.chance(0.5) { "s" } else { none } }
}

// Has a shorthand in any order, and a second of either sort.
pub fn overlapping_model(edit rng: Rng) -> Model {
  var model = any_order_model(edit rng)
  other = with_shorthands(edit rng, model.fields).shorthands[0]
  model.shorthands.insert(rng.below(2), Shorthand { ..other, name: "t" })
  model
}

fn built_in_field(edit rng: Rng, name: Str) -> Field {
  kinds = built_in_kinds()
  allowed = kinds[rng.below(kinds.size)].1
  plain_field(edit rng, name, allowed)
}

pub fn built_in_model(edit rng: Rng) -> Model {
  with_shorthands(edit rng, field_names.map(name => built_in_field(edit rng, name)))
}

// Has sections of every sort, down to `depth` levels below the record itself.
pub fn nested_model(edit rng: Rng, depth: Int) -> Model {
  fields = field_names[..rng.between(1, 4)].map(name => {
    if depth == 0 or rng.chance(0.5) { return built_in_field(edit rng, name) }
    inner = nested_model(edit rng, depth - 1)
    defaults: Text? = some(inner.expand(`{}`, Record())) catch _ { none }
    match rng.below(5) {
      0 => Field { name, content: :section(inner), default: defaults }
      1 => Field { name, content: :optional_section(inner), default: `null` }
      2 => Field { name, content: :list(inner), default: `[]` }
      3 => Field { name, content: :map(inner), default: `{}` }
      else => Field { name, content: :merging_map(inner), default: `{}` }
    }
  })

  with_shorthands(edit rng, fields)
}

fn with_shorthands(edit rng: Rng, fields: List<Field>) -> Model {
  names = fields.filter(field => field.content is :plain(_)).map(field => field.name)
  shorthand_count = if names.is_empty() { 0 } else { rng.between(1, 3) }
  shorthands = shorthand_names[..shorthand_count].map(name => {
    is_any_order = rng.chance(0.5)
    count = if is_any_order { 1 } else { rng.between(1, 3) }
    patterns = List.filled_by(count, _ => random_pattern(edit rng, names, is_any_order))
    resets = rng.chance(0.6) and fields.all(field => field.default is not none)
    Shorthand { name, patterns, is_any_order, resets }
  })

  var can_be_bare: List<Text> = if fields[0].content is :plain(_) | :list(_) { ["a"] } else { [] }
  if shorthand_count > 0 { can_be_bare.push("s") }
  Model { fields, shorthands, bare: if rng.chance(0.4) { rng.choice(can_be_bare) } else { none } }
}

// Values that a text could confuse, split or unbalance, each beside any that it could be taken for.
// None is a text from `all_values`, or its field could get a built-in kind that also takes others.
const lookalikes: List<List<Text>> = [
  [`1`, `"1"`],
  [`1.5`, `"1.5"`],
  [`null`, `"null"`],
  [`true`, `"true"`],
  [`[1]`, `"[1]"`],
  [`{}`, `"{}"`],
  [`"x"`, `"x x"`],
  [`"y"`, `"y:y"`],
  [`"("`, `")"`],
  [`""`, `" "`],
  [`"(x y:z)"`],
  [`"ø\n"`],
  [`22`],
  [`"long_word"`],
]

// These take from one to six bytes in JSON, and some of them are in those values.
const separators: List<Char> = [' ', ' ', ' ', ':', ':', '.', '"', '\n', '×', '→', '😀', '\u{1}']

// Gives most shorthands a separator, at any depth, and the fields new values to try them with.
pub fn with_separators(edit rng: Rng, take model: Model) -> Model {
  pool = rng.sample(lookalikes, rng.between(3, 5)).join([])

  // With words of their own, many parts can be written at once without being confused.
  has_own_words = rng.chance(0.3)
  for edit field in model.fields {
    own: List<Text> = if has_own_words {
      List.filled_by(20, at => json.quote("{field.name}{at}"))
    } else {
      []
    }

    field.content = match field.content {
      :plain(_) => :plain(rng.sample(own + pool, rng.between(1, 3)))
      :section(inner) => :section(with_separators(edit rng, inner))
      :optional_section(inner) => :optional_section(with_separators(edit rng, inner))
      :list(inner) => :list(with_separators(edit rng, inner))
      :map(inner) => :map(with_separators(edit rng, inner))
      :merging_map(inner) => :merging_map(with_separators(edit rng, inner))
    }

    if field.default is none { continue }
    if field.content is :plain(allowed) { field.default = one_of(edit rng, allowed) }
    if field.content is :section(inner) { field.default = inner.expand(`{}`, Record()) }
  }

  for edit short in model.shorthands {
    if rng.chance(0.9) { short.separator = rng.choice(separators) }
  }

  model
}

// Writes most shorthands as texts, a few of which have a stray separator.
pub fn random_texts(edit rng: Rng, model: Model) -> Tree {
  var written = random_written(edit rng, model)
  for short in model.shorthands {
    if rng.chance(0.1) { continue }
    var parts = written.shorthands.swap_remove(short.name) else continue
    if rng.chance(0.1) { parts.insert(rng.below(parts.size + 1), `""`) }
    text = text_of(parts, "{short.separator else ' '}")
    if model.bare == short.name and rng.chance(0.5) { return tree(text) }
    written.explicit[short.name] = text
  }

  shuffled(edit rng, tree(written.json()))
}

// `record` draws each record that's in a section.
fn random_value(edit rng: Rng, content: Content, record: fn(edit Rng, Model) -> Text) -> Text {
  match content {
    :plain(allowed) => one_of(edit rng, allowed)
    :section(inner) => record(edit rng, inner)
    :optional_section(inner) => if rng.chance(0.3) { `null` } else { record(edit rng, inner) }
    :list(inner) => list_of(List.filled_by(rng.below(3), _ => record(edit rng, inner)))
    :map(inner) | :merging_map(inner) => {
      // A map's own names mustn't be taken for fields or shorthands.
      names: List<Text> = ["a", "s", "key"]
      object_of(Map.of(rng.sample(names, rng.below(4)), name => (name, record(edit rng, inner))))
    }
  }
}

// Returns a full record.
pub fn random_record(edit rng: Rng, model: Model) -> Record {
  Map.of(model.fields, field => (field.name, random_value(edit rng, field.content, random_full)))
}

// Returns a full record half of the time, and otherwise no base.
pub fn random_base(edit rng: Rng, model: Model) -> Record? {
  if rng.chance(0.5) { random_record(edit rng, model) } else { none }
}

fn random_full(edit rng: Rng, model: Model) -> Text { object_of(random_record(edit rng, model)) }

// Writes a record as an author might, with shorthands, bare values and a few slips at every level.
pub fn random_source(edit rng: Rng, model: Model) -> Text {
  if rng.chance(0.02) { return one_of(edit rng, all_values) }
  var written = random_written(edit rng, model)
  written.shorthands.retain((_, _) => rng.chance(0.6))
  for field in model.fields {
    if field.content is not :plain(_) and rng.chance(0.7) {
      written.explicit[field.name] = if field.content is :merging_map(_) {
        random_value(edit rng, field.content, random_entry)
      } else {
        random_value(edit rng, field.content, random_source)
      }
    }
  }

  if rng.chance(0.05) {
    name = one_of(edit rng, field_names)
    written.explicit[name] = one_of(edit rng, all_values)
  }

  object = shuffled(edit rng, tree(written.json()))
  if model.bare is some(bare) and object.get(bare) is some(value) and rng.chance(0.6) {
    return value.json()
  }

  object.json()
}

fn random_entry(edit rng: Rng, model: Model) -> Text {
  if rng.chance(0.15) { `null` } else { random_source(edit rng, model) }
}

pub fn random_written(edit rng: Rng, model: Model) -> Written {
  var written = Written { explicit: random_record(edit rng, model), shorthands: Map() }
  written.explicit.retain((_, _) => rng.chance(0.3))
  for short in model.shorthands {
    if rng.chance(0.3) { continue }
    source = random_record(edit rng, model)
    pattern = short.patterns[rng.below(short.patterns.size)]
    var parts = pattern.filter(part => part.is_required or rng.chance(0.6))
    if short.is_any_order { rng.shuffle(edit parts) }
    written.shorthands[short.name] = parts.map(part => source[part.fields[0]])
  }

  written
}

pub fn shuffled(edit rng: Rng, object: Tree) -> Tree {
  :object(members) = object else panic("expected an object")
  var pairs = List.filled_by(members.names.size, at => (members.names[at][..], members.values[at]))
  rng.shuffle(edit pairs)
  json.from_members(pairs)
}

pub fn any_model(edit rng: Rng, seed: Int, has_separators: Bool) -> Model {
  model = match seed % 3 {
    0 => random_model(edit rng)
    1 => overlapping_model(edit rng)
    else => nested_model(edit rng, depth: 2)
  }

  if has_separators { with_separators(edit rng, model) } else { model }
}

// Is short of either steps or items, by any order of magnitude.
pub fn random_limit(edit rng: Rng) -> Budget {
  if rng.chance(0.5) {
    Budget { ..search_limit, steps: rng.below(1 << rng.between(6, 15)) }
  } else {
    Budget { ..search_limit, items: rng.below(1 << rng.between(4, 10)) }
  }
}
