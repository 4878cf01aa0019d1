// What a written shorthand means, in the terms that the claims use.
part of shorthand

spec fn written_parts(written: Tree) -> [Tree] {
  if written is :list(items) { items } else { [written] }
}

// A custom kind's test might not return.
spec fn Kind.takes(self, value: Tree) -> Bool { @accepts(value) returns _ and @accepts(value) }

spec fn Field.takes(self, value: Tree) -> Bool { @content is :value(kind) and kind.takes(value) }

spec fn Part.takes(self, schema: Schema, value: Tree) -> Bool {
  every name in @fields {
    schema.fields.get(name) is some(declared) and declared.takes(value)
  }
}

spec fn pattern_takes(schema: Schema, pattern: [Part], values: [Tree]) -> Bool {
  pattern.size == values.size and every at, part in pattern { part.takes(schema, values[at]) }
}

// A way to read some values is the position of the one pattern that they follow, or in any order,
// the position of each value's part.
spec fn Form.allows(self, schema: Schema, values: [Tree], way: [Size]) -> Bool {
  match self {
    :positional(patterns) =>
      way is [at] and at < patterns.size and pattern_takes(schema, patterns[at], values)
    :any_order(parts) => assigns(schema, parts, values, way)
  }
}

// Each value has a part of its own that takes it, and each required part has a value.
spec fn assigns(schema: Schema, parts: [Part], values: [Tree], way: [Size]) -> Bool {
  way.size == values.size
    and (every at, part in way { part < parts.size and parts[part].takes(schema, values[at]) })
    and (every at, part in way {
      every other in 0..way.size { other == at or way[other] != part }
    })
    and every at, part in parts { not part.is_required or way.has(at) }
}

spec fn Form.has_one_way(self, schema: Schema, values: [Tree]) -> Bool {
  opaque

  (any way: List<Size> { @allows(schema, values, way) }) and every a: List<Size> {
    every b: List<Size> {
      not (@allows(schema, values, a) and @allows(schema, values, b)) or a == b
    }
  }
}

// Read in this way, the value at `at` belongs to a part that fills the field.
spec fn Form.sends(self, way: [Size], at: Int, name: Str) -> Bool {
  match self {
    :positional(patterns) => way is [chosen]
      and patterns.get(chosen) is some(pattern)
      and pattern.get(at) is some(part)
      and part.fields.has(name)
    :any_order(parts) =>
      way.get(at) is some(chosen) and parts.get(chosen) is some(part) and part.fields.has(name)
  }
}

// A written shorthand gives a field the value of its own part, or else what it's reset to.
spec fn Rule.gives(self, schema: Schema, written: Tree, name: Str, value: Tree) -> Bool {
  opaque

  values = written_parts(written)
  any way: List<Size> {
    @form.allows(schema, values, way)
      and if (any at in 0..values.size { @form.sends(way, at, name) }) {
        any at in 0..values.size { @form.sends(way, at, name) and values[at] == value }
      } else {
        @resets.get(name) == value
      }
  }
}

spec fn fills_once(parts: [Part]) -> Bool {
  every at, part in parts {
    every other in 0..parts.size {
      every name: Text {
        other == at or not (part.fields.has(name) and parts[other].fields.has(name))
      }
    }
  }
}

// `parts` has each value's part, however the values are read.
spec fn Form.is_read_as(self, schema: Schema, values: [Tree], parts: [Part]) -> Bool {
  parts.size == values.size and every way: List<Size> {
    if @allows(schema, values, way) {
      every at in 0..values.size {
        every name: Text { @sends(way, at, name) == parts[at].fields.has(name) }
      }
    }
  }
}
