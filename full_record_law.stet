// One law, with the terms and the lemmas that serve only it. Expansion and contraction never ask
// whether a record is full.
part of shorthand

// With no merging map, a full record means the same as a layer as it does alone. So it can be
// saved over a base as either.
pub proof fn full_record_is_its_own_layer(schema: Schema, record: Tree, base: Tree) {
  require never_merges(schema), is_full(schema, record)

  claim if schema.expand(record) returns alone
      and schema.expand_over(record, base) returns layered {
    is_same_json(alone, layered)
  }

  if schema.expand(record) returns alone and schema.expand_over(record, base) returns layered {
    full_record_ignores_base(schema, record, schema.expand_base(base))
    expansion_is_unique(schema, record, none, alone, layered)
  }
}

// Every field is written by its own name, at any depth.
spec fn is_full(schema: Schema, written: Tree) -> Bool {
  written is :object(_) and every name, declared in schema.fields {
    written.member_named(name) is some(value) and declared.content.is_filled_by(value)
  }
}

spec fn Content.is_filled_by(self, written: Tree) -> Bool {
  match self {
    :value(_) => true
    :section(schema) => is_full(schema, written)
    :optional_section(schema) => written is :null or is_full(schema, written)
    :section_list(schema) => written is :list(items)
      and every item in items { is_full(schema, item) }
    :section_map(schema) | :merging_map(schema) => written is :object(items)
      and every item in items.values { is_full(schema, item) }
  }
}

spec fn never_merges(schema: Schema) -> Bool {
  every _, declared in schema.fields { declared.content.never_merges() }
}

// A merging map that's inside a list, or a map that's replaced, has nothing to merge with.
spec fn Content.never_merges(self) -> Bool {
  match self {
    :value(_) | :section_list(_) | :section_map(_) => true
    :section(schema) | :optional_section(schema) => never_merges(schema)
    :merging_map(_) => false
  }
}

proof fn full_record_ignores_base(schema: Schema, written: Tree, base: read Tree?) {
  claim if is_full(schema, written) and never_merges(schema) {
    every full: Tree {
      is_expansion(schema, written, base, full) == is_expansion(schema, written, none, full)
    }
  }

  if not is_full(schema, written) or not never_merges(schema) { return }
  members = object_members(written)
  prove every name, declared in schema.fields {
    every value: Tree {
      declared.holds(schema, name, members, base, value)
        == declared.holds(schema, name, members, none, value)
    }
  } by {
    if written.member_named(name) is some(explicit) {
      full_value_ignores_base(declared.content, explicit, base?.member_named(name))
    }
  }
}

proof fn full_value_ignores_base(content: Content, written: Tree, inherited: read Tree?) {
  require content.is_filled_by(written), content.never_merges()

  claim every full: Tree {
    content.means(written, inherited, full) == content.means(written, none, full)
  }

  if content is :section(schema) | :optional_section(schema) {
    full_record_ignores_base(schema, written, inherited)
  }
}
