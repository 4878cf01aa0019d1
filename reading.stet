part of shorthand

// Returns the value that a written shorthand offers to each field, before overlaps are resolved.
fn Rule.read(self, schema: Schema, written: Tree) -> Map<Text, Tree> fails Problem {
  claim succeeds == @form.has_one_way(schema, written_parts(written))
  claim if succeeds {
    every name: Text {
      every value: Tree {
        (result.get(name) == value) == @gives(schema, written, name, value)
      }
    }
  }

  values = parts_in(written)
  proof count_patterns(schema, @form, values)
  parts = match @form {
    :positional(patterns) => matching_pattern(schema, patterns, values)
    :any_order(choices) => recognized_parts(schema, choices, values)
  }

  var offered = @resets
  for at, part in parts {
    invariant @has_offered(parts, values, at, offered)

    spec earlier = offered
    for count, name in part.fields {
      invariant every other: Text {
        offered.get(other)
          == if part.fields[..count].has(other) { some(values[at]) } else { earlier.get(other) }
      }

      offered[name] = values[at]
    }
  }

  proof offers_what_it_gives(self, schema, written, parts, offered)
  offered
}

fn parts_in(written: Tree) -> List<Tree> {
  if written is :list(items) { items } else { [written] }
}

fn Part.accepts(self, schema: Schema, value: Tree) -> Bool {
  claim result == @takes(schema, value)

  @fields.all(name => schema.kind_of(name).accepts(value))
}

fn matching_pattern(schema: Schema, patterns: [List<Part>], values: [Tree]) -> List<Part>
    fails Problem {
  spec fitting = patterns.count(pattern => pattern_takes(schema, pattern, values))

  claim succeeds == (fitting == 1)
  claim if fitting > 1 { fails :ambiguous(_, _) }
  claim if succeeds {
    patterns.has(result) and pattern_takes(schema, result, values)
  }

  matching = patterns.filter(pattern => pattern_accepts(schema, pattern, values))
  match matching {
    [] => fail :parts_do_not_fit(patterns.map(pattern => usage(schema, pattern)).join(" or "))
    [only] => only
    [first, second, ..] => fail :ambiguous(reading(first), reading(second))
  }
}

fn pattern_accepts(schema: Schema, pattern: [Part], values: [Tree]) -> Bool {
  claim result == pattern_takes(schema, pattern, values)

  if pattern.size != values.size { return false }
  for at, part in pattern {
    if not part.accepts(schema, values[at]) { return false }
  }

  true
}

// Returns each value's part.
fn recognized_parts(schema: Schema, parts: [Part], values: [Tree]) -> List<Part> fails Problem {
  claim succeeds == Form.any_order(parts).has_one_way(schema, values)
  claim if succeeds { Form.any_order(parts).is_read_as(schema, values, result) }
  claim if succeeds and fills_once(parts) { fills_once(result) }

  match puzzle_of(schema, parts, values).solve() {
    :one(only) => only.map(at => parts[at])
    :impossible => fail :parts_do_not_fit("{usage(schema, parts)} in any order")
    :several(first, second) =>
      fail :ambiguous(reading(first.map(at => parts[at])), reading(second.map(at => parts[at])))
  }
}

fn puzzle_of(schema: Schema, parts: [Part], values: [Tree]) -> Puzzle {
  claim every way: List<Size> { result.allows(way) == assigns(schema, parts, values, way) }

  Puzzle {
    fits: values.map(value => parts.map(part => part.accepts(schema, value))),
    is_required: parts.map(part => part.is_required),
  }
}

// Describes some parts for a message, as in "[a number, text]".
fn usage(schema: Schema, parts: [Part]) -> Text {
  "[{parts.map(part => part.description(schema)).join(", ")}]"
}

fn Part.description(self, schema: Schema) -> Text {
  kinds = Set.of(@fields.map(name => schema.kind_of(name).description())).keys().join(" and ")
  if @is_required { kinds } else { "optionally {kinds}" }
}

// Describes where each value would go, as in "top/bottom = part 1, right/left = part 2".
fn reading(parts: [Part]) -> Text {
  List.filled_by(parts.size, at => "{parts[at].fields.join("/")} = part {at + 1}").join(", ")
}
