part of shorthand

// One part, as it was written. A piece of a text has that text as its `value`, and if it spells a
// number, a Boolean or null, it has that as its `literal`.
data Token { value: Tree, literal: Tree? = none }

// Returns the value that a written shorthand offers to each field, before overlaps are resolved.
fn Rule.read(self, schema: Schema, written: Tree) -> Map<Text, Tree> fails Problem {
  claim succeeds == @can_read(schema, written)
  claim if succeeds {
    @written_tokens(written) is some(all) and all.size <= @form.most_parts()
  }

  claim if succeeds {
    every name: Text {
      every value: Tree {
        (result.get(name) == value) == @gives(schema, written, name, value)
      }
    }
  }

  tokens = @tokens_in(written) else fail :parts_do_not_fit("a text whose brackets pair up")
  proof refuses_too_many(schema, @form, tokens)
  proof refuses_too_many(schema, @form, @written_tokens(written) else [])
  proof count_patterns(schema, @form, tokens)
  parts = match @form {
    :positional(patterns) => matching_pattern(schema, patterns, tokens)
    :any_order(choices) => recognized_parts(schema, choices, tokens)
  }

  var offered = @resets
  for at, part in parts {
    invariant @has_offered(schema, parts, tokens, at, offered)

    value = part.value_of(schema, tokens[at])
    spec earlier = offered
    for count, name in part.fields {
      invariant every other: Text {
        offered.get(other)
          == if part.fields[..count].has(other) { some(value) } else { earlier.get(other) }
      }

      offered[name] = value
    }
  }

  proof offers_what_it_gives(self, schema, written, tokens, parts, offered)
  offered
}

// Returns none for a text whose brackets don't pair up. A record can have millions of parts, and
// one too many is enough to refuse it, so this stops there.
fn Rule.tokens_in(self, written: Tree) -> List<Token>? {
  claim (result is none) == (@written_tokens(written) is none)
  claim if result is some(tokens) and @written_tokens(written) is some(all) {
    if all.size <= @form.most_parts() { tokens == all } else { tokens.size > @form.most_parts() }
  }

  enough = @form.most_parts() + 1
  match written {
    :text(text) if @separator is some(separator) =>
      (try pieces.split(text, separator, enough)).map(piece => piece_token(piece))
    :list(items) => items.first_items(enough).map(value => Token { value })
    else => [Token { value: written }]
  }
}

fn piece_token(piece: Str) -> Token {
  Token { value: :text(piece), literal: pieces.literal(piece) }
}

fn Part.accepts(self, schema: Schema, value: Tree) -> Bool {
  claim result == @takes(schema, value)

  @fields.all(name => schema.kind_of(name).accepts(value))
}

fn Part.accepts_token(self, schema: Schema, token: Token) -> Bool {
  claim result == @fits(schema, token)

  (token.literal is some(literal) and @accepts(schema, literal)) or @accepts(schema, token.value)
}

fn Part.value_of(self, schema: Schema, token: Token) -> read Tree {
  from token

  claim result == @meaning(schema, token)

  if token.literal is some(literal) and @accepts(schema, literal) { literal } else { token.value }
}

fn matching_pattern(schema: Schema, patterns: [List<Part>], tokens: [Token]) -> List<Part>
    fails Problem {
  spec fitting = patterns.count(pattern => pattern_takes(schema, pattern, tokens))

  claim succeeds == (fitting == 1)
  claim if fitting > 1 { fails :ambiguous(_, _) }
  claim if succeeds {
    patterns.has(result) and pattern_takes(schema, result, tokens)
  }

  matching = patterns.filter(pattern => pattern_accepts(schema, pattern, tokens))
  match matching {
    [] => fail :parts_do_not_fit(patterns.map(pattern => usage(schema, pattern)).join(" or "))
    [only] => only
    [first, second, ..] => fail :ambiguous(reading(first), reading(second))
  }
}

fn pattern_accepts(schema: Schema, pattern: [Part], tokens: [Token]) -> Bool {
  claim result == pattern_takes(schema, pattern, tokens)

  if pattern.size != tokens.size { return false }
  for at, part in pattern {
    if not part.accepts_token(schema, tokens[at]) { return false }
  }

  true
}

// Returns each token's part.
fn recognized_parts(schema: Schema, parts: [Part], tokens: [Token]) -> List<Part> fails Problem {
  claim succeeds == Form.any_order(parts).has_one_way(schema, tokens)
  claim if succeeds { Form.any_order(parts).is_read_as(schema, tokens, result) }
  claim if succeeds and fills_once(parts) { fills_once(result) }

  match puzzle_of(schema, parts, tokens).solve() {
    :one(only) => only.map(at => parts[at])
    :impossible => fail :parts_do_not_fit("{usage(schema, parts)} in any order")
    :several(first, second) =>
      fail :ambiguous(reading(first.map(at => parts[at])), reading(second.map(at => parts[at])))
  }
}

fn puzzle_of(schema: Schema, parts: [Part], tokens: [Token]) -> Puzzle {
  claim every way: List<Size> { result.allows(way) == assigns(schema, parts, tokens, way) }

  Puzzle {
    fits: tokens.map(token => parts.map(part => part.accepts_token(schema, token))),
    is_required: parts.map(part => part.is_required),
  }
}

// Describes some parts for a message, as in "[a number, text]".
fn usage(schema: Schema, parts: [Part]) -> Text {
  "[{parts.map(part => part.description(schema)).join(", ")}]"
}

fn Part.description(self, schema: Schema) -> Text {
  kinds = Set.of(@fields.map(name => schema.kind_of(name).description())).keys().join(" and ")
  if @is_required { kinds } else { "optionally {kinds}" }
}

// Describes where each value would go, as in "top/bottom = part 1, right/left = part 2".
fn reading(parts: [Part]) -> Text {
  List.filled_by(parts.size, at => "{parts[at].fields.join("/")} = part {at + 1}").join(", ")
}
