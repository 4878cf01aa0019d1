// Connects the parts that the code finds with the ways in which the specs read a shorthand.
part of shorthand

proof fn count_patterns(schema: Schema, form: Form, tokens: [Token]) {
  claim if form is :positional(patterns) {
    form.has_one_way(schema, tokens)
      == (patterns.count(pattern => pattern_takes(schema, pattern, tokens)) == 1)
  }

  if form is :positional(patterns) {
    prove every at, pattern in patterns {
      form.allows(schema, tokens, [at]) == pattern_takes(schema, pattern, tokens)
    }

    if patterns.find_where(pattern => pattern_takes(schema, pattern, tokens)) is some(first) {
      prove form.allows(schema, tokens, [first])
      prove patterns[..first + 1].count(pattern => pattern_takes(schema, pattern, tokens)) == 1
      if patterns[first + 1..].find_where(pattern => pattern_takes(schema, pattern, tokens))
          is some(gap) {
        prove form.allows(schema, tokens, [first + 1 + gap])
        prove patterns[first + 1..].count(pattern => pattern_takes(schema, pattern, tokens)) > 0
      } else {
        prove patterns[first + 1..].count(pattern => pattern_takes(schema, pattern, tokens)) == 0
      }
    }
  }
}

proof fn refuses_too_many(schema: Schema, form: Form, tokens: [Token]) {
  claim every way: List<Size> {
    if form.allows(schema, tokens, way) { tokens.size <= form.most_parts() }
  } by {
    if form is :any_order(parts) { pigeonhole_in_range(way, part => part, 0, parts.size) }
  }
}

// The first `count` parts have been put over the resets.
spec fn Rule.has_offered(
  self,
  schema: Schema,
  parts: [Part],
  tokens: [Token],
  count: Int,
  offered: Map<Text, Tree>,
) -> Bool {
  count <= parts.size and count <= tokens.size and every name: Text {
    (every at in 0..count {
      not parts[at].fields.has(name) or offered.get(name) == parts[at].meaning(schema, tokens[at])
    })
      and (offered.get(name) == @resets.get(name)
        or any at in 0..count { parts[at].fields.has(name) })
  }
}

proof fn offers_what_it_gives(
  rule: Rule,
  schema: Schema,
  written: Tree,
  tokens: List<Token>,
  parts: [Part],
  offered: Map<Text, Tree>,
) {
  require rule.written_tokens(written) == tokens
  require any way: List<Size> { rule.form.allows(schema, tokens, way) }
  require rule.form.is_read_as(schema, tokens, parts)
  require rule.has_offered(schema, parts, tokens, parts.size, offered)

  claim every name: Text {
    every value: Tree {
      (offered.get(name) == value) == rule.gives(schema, written, name, value)
    }
  } by {
    if parts.find_where(part => part.fields.has(name)) is some(at) {
      prove offered.get(name) == parts[at].meaning(schema, tokens[at])
      prove every way: List<Size> {
        if rule.form.allows(schema, tokens, way) { rule.form.sends(way, at, name) }
      }
    } else {
      prove offered.get(name) == rule.resets.get(name)
    }
  }
}

proof fn list_is_read_alike(rule: Rule, schema: Schema, written: Tree, values: List<Tree>) {
  require rule.reads_values(schema, written, values)

  claim rule.can_read(schema, :list(values))
  claim rule.gives_alike(schema, written, :list(values))

  tokens = rule.written_tokens(written) else return
  items = rule.written_tokens(:list(values)) else return
  prove every way: List<Size> {
    if rule.form.yields(schema, tokens, way, values) {
      rule.form.has_one_way(schema, items) and rule.gives_alike(schema, written, :list(values))
    }
  } by {
    list_keeps_the_way(rule.form, schema, tokens, items, way, values)
    gives_by_its_way(rule, schema, written, tokens, way, values)
    gives_by_its_way(rule, schema, :list(values), items, way, values)
  }
}

proof fn list_keeps_the_way(
  form: Form,
  schema: Schema,
  tokens: [Token],
  items: [Token],
  way: List<Size>,
  values: [Tree],
) {
  require form.has_one_way(schema, tokens), form.yields(schema, tokens, way, values)
  require items == values.map(value => Token { value })

  claim form.has_one_way(schema, items), form.yields(schema, items, way, values)

  // A part that takes a piece's value takes the piece, so the list adds no way to be read.
  prove every at, value in values { tokens[at].value == value or tokens[at].literal == value }
  prove every other: List<Size> {
    if form.allows(schema, items, other) { form.allows(schema, tokens, other) }
  }

  prove form.allows(schema, items, way)
}

// What a shorthand gives a field, once its way and its parts' values are known.
spec fn Rule.gives_by(self, way: [Size], values: [Tree], name: Str, value: Tree) -> Bool {
  opaque

  if (any at in 0..values.size { @form.sends(way, at, name) }) {
    any at in 0..values.size { @form.sends(way, at, name) and values[at] == value }
  } else {
    @resets.get(name) == value
  }
}

proof fn gives_by_its_way(
  rule: Rule,
  schema: Schema,
  written: Tree,
  tokens: List<Token>,
  way: List<Size>,
  values: [Tree],
) {
  require rule.written_tokens(written) == tokens
  require rule.form.has_one_way(schema, tokens), rule.form.yields(schema, tokens, way, values)

  claim every name: Text {
    every value: Tree {
      rule.gives(schema, written, name, value) == rule.gives_by(way, values, name, value)
    }
  }

  prove every other: List<Size> { rule.form.allows(schema, tokens, other) == (other == way) }
}
