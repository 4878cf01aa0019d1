part of shorthand

// Returns the value that a written shorthand offers to each field, before overlaps are resolved.
fn Rule.read(self, schema: Schema, written: Tree) -> Map<Text, Tree> fails Problem {
  claim if succeeds { @form.is_unambiguous(schema, parts_in(written)) }

  values = parts_in(written)
  parts = match @form {
    :positional(patterns) => matching_pattern(schema, patterns, values)
    :any_order(choices) => recognized_parts(schema, choices, values)
  }

  var offered = @resets
  for at, part in parts {
    for name in part.fields { offered[name] = values[at] }
  }

  offered
}

fn parts_in(written: Tree) -> List<Tree> {
  if written is :list(items) { items } else { [written] }
}

spec fn Form.is_unambiguous(self, schema: Schema, values: [Tree]) -> Bool {
  match self {
    :positional(patterns) =>
      patterns.count(pattern => pattern_accepts(schema, pattern, values)) == 1
    :any_order(parts) => puzzle_of(schema, parts, values).is_unambiguous()
  }
}

fn Part.accepts(self, schema: Schema, value: Tree) -> Bool {
  @fields.all(name => schema.kind_of(name).accepts(value))
}

fn matching_pattern(schema: Schema, patterns: [List<Part>], values: [Tree]) -> List<Part>
    fails Problem {
  claim succeeds == (patterns.count(pattern => pattern_accepts(schema, pattern, values)) == 1)

  matching = patterns.filter(pattern => pattern_accepts(schema, pattern, values))
  match matching {
    [] => fail :parts_do_not_fit(patterns.map(pattern => usage(schema, pattern)).join(" or "))
    [only] => only
    [first, second, ..] => fail :ambiguous(reading(first, values), reading(second, values))
  }
}

fn pattern_accepts(schema: Schema, pattern: [Part], values: [Tree]) -> Bool {
  if pattern.size != values.size { return false }
  for at, part in pattern {
    if not part.accepts(schema, values[at]) { return false }
  }

  true
}

// Returns each value's part.
fn recognized_parts(schema: Schema, parts: [Part], values: [Tree]) -> List<Part> fails Problem {
  claim if succeeds { puzzle_of(schema, parts, values).is_unambiguous() }

  match puzzle_of(schema, parts, values).solve() {
    :one(only) => only.map(at => parts[at])
    :impossible => fail :parts_do_not_fit("{usage(schema, parts)} in any order")
    :several(first, second) => fail :ambiguous(
      reading(first.map(at => parts[at]), values),
      reading(second.map(at => parts[at]), values),
    )
  }
}

fn puzzle_of(schema: Schema, parts: [Part], values: [Tree]) -> Puzzle {
  Puzzle {
    fits: values.map(value => parts.map(part => part.accepts(schema, value))),
    is_required: parts.map(part => part.is_required),
  }
}

// Describes some parts for a message, as in "[a number, text]".
fn usage(schema: Schema, parts: [Part]) -> Text {
  "[{parts.map(part => part.description(schema)).join(", ")}]"
}

fn Part.description(self, schema: Schema) -> Text {
  kinds = Set.of(@fields.map(name => schema.kind_of(name).description())).keys().join(" and ")
  if @is_required { kinds } else { "optionally {kinds}" }
}

// Describes where each value would go, as in "top/bottom = 1, right/left = 2".
fn reading(parts: [Part], values: [Tree]) -> Text {
  List.filled_by(parts.size, at => "{parts[at].fields.join("/")} = {values[at].json()}").join(", ")
}
