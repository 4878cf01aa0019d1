// What a written shorthand means, in the terms that the claims use.
part of shorthand

spec fn written_parts(written: Tree) -> [Tree] {
  if written is :list(items) { items } else { [written] }
}

spec fn Field.takes(self, value: Tree) -> Bool { @content is :value(kind) and kind.accepts(value) }

spec fn Part.takes(self, schema: Schema, value: Tree) -> Bool {
  every name in @fields {
    schema.fields.get(name) is some(declared) and declared.takes(value)
  }
}

spec fn pattern_takes(schema: Schema, pattern: [Part], values: [Tree]) -> Bool {
  pattern.size == values.size and every at, part in pattern { part.takes(schema, values[at]) }
}

// A way to read some values is the position of the one pattern that they follow, or in any order,
// the position of each value's part.
spec fn Form.allows(self, schema: Schema, values: [Tree], way: [Size]) -> Bool {
  match self {
    :positional(patterns) =>
      way is [at] and at < patterns.size and pattern_takes(schema, patterns[at], values)
    :any_order(parts) => assigns(schema, parts, values, way)
  }
}

// Each value has a part of its own that takes it, and each required part has a value.
spec fn assigns(schema: Schema, parts: [Part], values: [Tree], way: [Size]) -> Bool {
  way.size == values.size
    and (every at, part in way { part < parts.size and parts[part].takes(schema, values[at]) })
    and (every at, part in way {
      every other in 0..way.size { other == at or way[other] != part }
    })
    and every at, part in parts { not part.is_required or way.has(at) }
}

spec fn Form.has_one_way(self, schema: Schema, values: [Tree]) -> Bool {
  (any way: List<Size> { @allows(schema, values, way) }) and every a: List<Size> {
    every b: List<Size> {
      not (@allows(schema, values, a) and @allows(schema, values, b)) or a == b
    }
  }
}
