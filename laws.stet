// Rules that follow from what the calls in shorthand.stet claim. Their terms are defined in
// expansion_specs.stet and reading_specs.stet, and their lemmas are in proofs/. One more,
// with terms of its own, is in full_record_law.stet.
part of shorthand

// A plain field that's written by its own name has that value, whatever else is written. It follows
// from `is_expansion`, but is stated without it, so that a slip in that spec can't lose the rule.
pub proof fn explicit_field_wins(schema: Schema, written: Tree, base: Tree, name: Str) {
  claim if schema.fields.get(name) is some(declared)
      and declared.content is :value(_)
      and written.member_named(name) is some(value) {
    (if schema.expand(written) returns full { full.has_member(name, value) })
      and (if schema.expand_over(written, base) returns full { full.has_member(name, value) })
  }
}

// The order of a record's members changes neither whether it's accepted nor what it means.
pub proof fn member_order_is_ignored(schema: Schema, a: Tree, b: Tree, base: Tree) {
  require have_same_members(a, b)

  claim if is_acceptable(schema, a, none) { is_acceptable(schema, b, none) }
  claim if is_acceptable(schema, a, base) { is_acceptable(schema, b, base) }
  claim if schema.expand(a) returns first and schema.expand(b) returns second {
    is_same_json(first, second)
  }

  claim if schema.expand_over(a, base) returns first
      and schema.expand_over(b, base) returns second {
    is_same_json(first, second)
  }

  specs_ignore_order(schema, a, b, none)
  specs_ignore_order(schema, a, b, base)
  if schema.expand(a) returns first and schema.expand(b) returns second {
    expansion_is_unique(schema, b, none, first, second)
  }

  if schema.expand_over(a, base) returns first and schema.expand_over(b, base) returns second {
    specs_ignore_order(schema, a, b, schema.expand_base(base))
    expansion_is_unique(schema, b, schema.expand_base(base), first, second)
  }
}

// If a shorthand accepts a text, it accepts the list of its pieces' values too, and the two give
// each field the same.
pub proof fn text_means_its_list(schema: Schema, name: Str, text: Text, values: List<Tree>) {
  claim if schema.rules.get(name) is some(rule) and rule.reads_values(schema, :text(text), values) {
    rule.can_read(schema, :list(values)) and rule.gives_alike(schema, :text(text), :list(values))
  }

  if schema.rules.get(name) is some(rule) and rule.reads_values(schema, :text(text), values) {
    list_is_read_alike(rule, schema, :text(text), values)
  }
}

// A layer loses no entry of a merging map that it doesn't name, and keeps none of any other map
// that it writes.
pub proof fn only_merging_maps_keep_entries(
  schema: Schema,
  layer: Tree,
  base: Tree,
  map: Str,
  name: Str,
) {
  claim if schema.expand_over(layer, base) returns full
      and schema.expand_base(base) returns inherited
      and schema.fields.get(map) is some(declared)
      and layer.member_named(map) is some(entries)
      and entries.member_named(name) is none {
    entry = full.member_named(map)?.member_named(name)
    match declared.content {
      :merging_map(_) => entry == inherited.member_named(map)?.member_named(name)
      :section_map(_) => entry is none
      else => true
    }
  }

  if schema.expand_over(layer, base) returns full
      and schema.fields.get(map) is some(declared)
      and layer.member_named(map) is some(entries) {
    member_is_found(layer, map)
    inherited = schema.expand_base(base).member_named(map)
    unnamed_entry_is_settled(
      declared.content,
      entries,
      inherited,
      full.member_named(map) else :null,
      name,
    )
  }
}
