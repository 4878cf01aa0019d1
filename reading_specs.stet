// What a written shorthand means, in the terms that the claims use.
part of shorthand

// Only a text is split, and only if the shorthand has a separator. Nothing else has a literal.
//
// A text with too many pieces keeps just one too many. That changes nothing, since
// `refuses_too_many` shows that it has no reading either way.
spec fn Rule.written_tokens(self, written: Tree) -> List<Token>? {
  enough = @form.most_parts() + 1
  match written {
    :text(text) if @separator is some(separator) => (try pieces.split(text, separator, enough)).map(
      piece => Token { value: :text(piece), literal: pieces.literal(piece) }
    )
    :list(items) => items.map(value => Token { value })
    else => [Token { value: written }]
  }
}

// A custom kind's test might not return.
spec fn Kind.takes(self, value: Tree) -> Bool { @accepts(value) returns _ and @accepts(value) }

spec fn Field.takes(self, value: Tree) -> Bool { @content is :value(kind) and kind.takes(value) }

spec fn Part.takes(self, schema: Schema, value: Tree) -> Bool {
  every name in @fields {
    schema.fields.get(name) is some(declared) and declared.takes(value)
  }
}

// A piece is its literal for a part whose fields all take that, and otherwise it's text.
spec fn Part.meaning(self, schema: Schema, token: Token) -> Tree {
  if token.literal is some(literal) and @takes(schema, literal) { literal } else { token.value }
}

spec fn Part.fits(self, schema: Schema, token: Token) -> Bool {
  @takes(schema, @meaning(schema, token))
}

spec fn pattern_takes(schema: Schema, pattern: [Part], tokens: [Token]) -> Bool {
  pattern.size == tokens.size and every at, part in pattern { part.fits(schema, tokens[at]) }
}

// A way to read some tokens is the position of the one pattern that they follow, or in any order,
// the position of each token's part.
spec fn Form.allows(self, schema: Schema, tokens: [Token], way: [Size]) -> Bool {
  match self {
    :positional(patterns) =>
      way is [at] and at < patterns.size and pattern_takes(schema, patterns[at], tokens)
    :any_order(parts) => assigns(schema, parts, tokens, way)
  }
}

// Each token has a part of its own that it fits, and each required part has a token.
spec fn assigns(schema: Schema, parts: [Part], tokens: [Token], way: [Size]) -> Bool {
  way.size == tokens.size
    and (every at, part in way { part < parts.size and parts[part].fits(schema, tokens[at]) })
    and (every at, part in way {
      every other in 0..way.size { other == at or way[other] != part }
    })
    and every at, part in parts { not part.is_required or way.has(at) }
}

spec fn Form.has_one_way(self, schema: Schema, tokens: [Token]) -> Bool {
  opaque

  (any way: List<Size> { @allows(schema, tokens, way) }) and every a: List<Size> {
    every b: List<Size> {
      not (@allows(schema, tokens, a) and @allows(schema, tokens, b)) or a == b
    }
  }
}

spec fn Rule.can_read(self, schema: Schema, written: Tree) -> Bool {
  @written_tokens(written) is some(tokens) and @form.has_one_way(schema, tokens)
}

// Read in this way, the token at `at` belongs to a part that fills the field.
spec fn Form.sends(self, way: [Size], at: Int, name: Str) -> Bool {
  @part_at(way, at) is some(part) and part.fields.has(name)
}

spec fn Form.part_at(self, way: [Size], at: Int) -> Part? {
  match self {
    :positional(patterns) => patterns.get(try way.first())?.get(at)
    :any_order(parts) => parts.get(try way.get(at))
  }
}

// A written shorthand gives a field the value of its own part, or else what it's reset to.
spec fn Rule.gives(self, schema: Schema, written: Tree, name: Str, value: Tree) -> Bool {
  opaque

  tokens = @written_tokens(written) else return false
  any way: List<Size> {
    @form.allows(schema, tokens, way)
      and if (any at in 0..tokens.size { @form.sends(way, at, name) }) {
        any at in 0..tokens.size {
          @form.part_at(way, at) is some(part)
            and part.fields.has(name)
            and part.meaning(schema, tokens[at]) == value
        }
      } else {
        @resets.get(name) == value
      }
  }
}

// The shorthand is accepted, and these are the values that its parts get, in the order written.
spec fn Rule.reads_values(self, schema: Schema, written: Tree, values: [Tree]) -> Bool {
  tokens = @written_tokens(written) else return false
  @form.has_one_way(schema, tokens)
    and any way: List<Size> { @form.yields(schema, tokens, way, values) }
}

spec fn Form.yields(self, schema: Schema, tokens: [Token], way: [Size], values: [Tree]) -> Bool {
  @allows(schema, tokens, way) and values.size == tokens.size and every at, value in values {
    @part_at(way, at) is some(part) and part.meaning(schema, tokens[at]) == value
  }
}

spec fn Rule.gives_alike(self, schema: Schema, a: Tree, b: Tree) -> Bool {
  every name: Text {
    every value: Tree {
      @gives(schema, a, name, value) == @gives(schema, b, name, value)
    }
  }
}

spec fn fills_once(parts: [Part]) -> Bool {
  every at, part in parts {
    every other in 0..parts.size {
      every name: Text {
        other == at or not (part.fields.has(name) and parts[other].fields.has(name))
      }
    }
  }
}

// `parts` has each token's part, however the tokens are read.
spec fn Form.is_read_as(self, schema: Schema, tokens: [Token], parts: [Part]) -> Bool {
  parts.size == tokens.size and every way: List<Size> {
    if @allows(schema, tokens, way) {
      every at in 0..tokens.size { @part_at(way, at) == parts[at] }
    }
  }
}
