// Expands compact ways of writing a record into its full form, and contracts a record to the
// shortest way of writing it. Records are `json.Tree` values.

pub module

import graph { UnionFind }
import json { Tree }
import ./assignment { Puzzle }
import ./pieces
import ./search/budget { Budget, LimitReached, search_limit, weight }
import ./search/drafting { Pick, Slot }
import ./search/planning { Choice, Longhand, Notation, Option }

part kinds
part fields
part shorthands
part errors
part reading
part overlaps
part expansion
part contraction
part merging
part search/goals, search/shortest, search/bare, search/groups, search/contested, search/choices
part search/writings, search/positional_writings, search/any_order_writings
part search/notations, search/charges
part reading_specs, expansion_specs, proofs/readings, proofs/records, proofs/order, proofs/entries

// A record's fields, and the shorter ways in which they may be written.
pub type Schema {
  fields: Map<Text, Field>,
  rules: Map<Text, Rule>,
  groups: List<Group>,
  bare: Text?,
}

// If `bare` names a field or a shorthand, its value alone may be written in place of the whole
// record. So with `bare: "image"`, "nginx" stands for {"image": "nginx"}.
pub fn Schema.new(fields: [Field], shorthands: [Shorthand] = [], take bare: Text? = none) -> Schema
    fails SchemaError {
  claim if succeeds {
    has_fields(result.fields, fields)
      and has_rules(result.rules, shorthands, result.fields)
      and result.bare == old bare
  }

  by_name = check_fields(fields)
  rules = check_shorthands(shorthands, by_name)
  if bare is some(name) and not rules.has(name) and by_name.get(name)?.can_be_bare() != true {
    fail SchemaError { name, mistake: :cannot_be_bare }
  }

  Schema { fields: by_name, groups: groups_of(rules), rules, bare }
}

// Returns the full record, which has every field in the order that they were declared.
pub fn Schema.expand(self, written: Tree) -> Tree fails Error {
  claim if succeeds { keeps_explicit_fields(self, written, result) }
  claim succeeds == is_acceptable(self, written, none)
  claim if succeeds { is_expansion(self, written, none, result) }

  expand_record(self, written, none)
}

// Expands a layer, such as a user's settings over a theme. What it leaves out comes from `base`,
// which is a record that `expand` accepts.
pub fn Schema.expand_over(self, written: Tree, base: Tree) -> Tree fails Error {
  claim if succeeds { keeps_explicit_fields(self, written, result) }
  claim succeeds
    == (is_acceptable(self, base, none) and is_acceptable(self, written, @expand_base(base)))
  claim if succeeds { is_expansion(self, written, @expand_base(base), result) }

  expand_record(self, written, @expand_base(base))
}

// Returns the shortest way to write a record, counted in bytes of JSON with no spaces. The record
// may be full, or written in any other way that `expand` accepts.
//
// The search has a fixed limit, for the record and for each section. One that reaches it is written
// with explicit fields alone. To learn whether that happened, call `contraction`.
pub fn Schema.contract(self, record: Tree) -> Tree fails Error {
  claim succeeds == (@expand(record) succeeds)
  claim if succeeds { @expand(result) == @expand(record) }

  @contraction(record).written
}

// Returns the shortest layer that means what the layer `record` does over `base`, with the same
// limit. So it keeps each entry of a merging map that `record` doesn't name.
pub fn Schema.contract_over(self, record: Tree, base: Tree) -> Tree fails Error {
  claim succeeds
    == (is_acceptable(self, base, none) and is_acceptable(self, record, @expand_base(base)))
  claim if succeeds { @expand_over(result, base) == @expand_over(record, base) }

  @contraction_over(record, base).written
}

// Returns the shortest layer that gives, over `base`, just what `record` means alone, with the same
// limit. So the layer removes each entry of a merging map that the record lacks.
pub fn Schema.contract_whole_over(self, record: Tree, base: Tree) -> Tree fails Error {
  claim succeeds == (is_acceptable(self, base, none) and is_acceptable(self, record, none))
  claim if succeeds { @expand_over(result, base) == @expand(record) }

  @contraction_whole_over(record, base).written
}

// `is_shortest` is false if the search for the record, or for any section in it, reached its limit.
// The writing then means the same, but there may be a shorter one.
pub data Contraction { written: Tree, is_shortest: Bool }

// Returns what `contract` does, and whether that's known to be the shortest.
pub fn Schema.contraction(self, record: Tree) -> Contraction fails Error {
  claim succeeds == (@expand(record) succeeds)
  claim if succeeds { @expand(result.written) == @expand(record) }

  contract_checked(self, @expand(record), none, search_limit)
}

// Returns what `contract_over` does, and whether that's known to be the shortest.
pub fn Schema.contraction_over(self, record: Tree, base: Tree) -> Contraction fails Error {
  claim succeeds
    == (is_acceptable(self, base, none) and is_acceptable(self, record, @expand_base(base)))
  claim if succeeds {
    @expand_over(result.written, base) == @expand_over(record, base)
  }

  inherited = @expand_base(base)
  contract_checked(self, expand_record(self, record, inherited), inherited, search_limit)
}

// Returns what `contract_whole_over` does, and whether that's known to be the shortest.
pub fn Schema.contraction_whole_over(self, record: Tree, base: Tree) -> Contraction fails Error {
  claim succeeds == (is_acceptable(self, base, none) and is_acceptable(self, record, none))
  claim if succeeds { @expand_over(result.written, base) == @expand(record) }

  inherited = @expand_base(base)
  contract_checked(self, @expand(record), inherited, search_limit)
}

// The order of a record's members changes neither whether it's accepted nor what it means.
pub proof fn member_order_is_ignored(schema: Schema, a: Tree, b: Tree, base: Tree) {
  require have_same_members(a, b)

  claim if is_acceptable(schema, a, none) { is_acceptable(schema, b, none) }
  claim if is_acceptable(schema, a, base) { is_acceptable(schema, b, base) }
  claim if schema.expand(a) returns first and schema.expand(b) returns second {
    is_same_json(first, second)
  }

  claim if schema.expand_over(a, base) returns first
      and schema.expand_over(b, base) returns second {
    is_same_json(first, second)
  }

  specs_ignore_order(schema, a, b, none)
  specs_ignore_order(schema, a, b, base)
  if schema.expand(a) returns first and schema.expand(b) returns second {
    expansion_is_unique(schema, b, none, first, second)
  }

  if schema.expand_over(a, base) returns first and schema.expand_over(b, base) returns second {
    specs_ignore_order(schema, a, b, schema.expand_base(base))
    expansion_is_unique(schema, b, schema.expand_base(base), first, second)
  }
}

// If a shorthand accepts a text, it accepts the list of its pieces' values too, and the two give
// each field the same.
pub proof fn text_means_its_list(schema: Schema, name: Str, text: Text, values: List<Tree>) {
  claim if schema.rules.get(name) is some(rule) and rule.reads_values(schema, :text(text), values) {
    rule.can_read(schema, :list(values)) and rule.gives_alike(schema, :text(text), :list(values))
  }

  if schema.rules.get(name) is some(rule) and rule.reads_values(schema, :text(text), values) {
    list_is_read_alike(rule, schema, :text(text), values)
  }
}

// A layer loses no entry of a merging map that it doesn't name, and keeps none of any other map
// that it writes.
pub proof fn only_merging_maps_keep_entries(
  schema: Schema,
  layer: Tree,
  base: Tree,
  map: Str,
  name: Str,
) {
  claim if schema.expand_over(layer, base) returns full
      and schema.expand_base(base) returns inherited
      and schema.fields.get(map) is some(declared)
      and layer.member_named(map) is some(entries)
      and entries.member_named(name) is none {
    entry = full.member_named(map)?.member_named(name)
    match declared.content {
      :merging_map(_) => entry == inherited.member_named(map)?.member_named(name)
      :section_map(_) => entry is none
      else => true
    }
  }

  if schema.expand_over(layer, base) returns full
      and schema.fields.get(map) is some(declared)
      and layer.member_named(map) is some(entries) {
    member_is_found(layer, map)
    inherited = schema.expand_base(base).member_named(map)
    unnamed_entry_is_settled(
      declared.content,
      entries,
      inherited,
      full.member_named(map) else :null,
      name,
    )
  }
}

// With no merging map, a full record means the same as a layer as it does alone. So it can be
// saved over a base as either.
pub proof fn full_record_is_its_own_layer(schema: Schema, record: Tree, base: Tree) {
  require never_merges(schema), is_full(schema, record)

  claim if schema.expand(record) returns alone
      and schema.expand_over(record, base) returns layered {
    is_same_json(alone, layered)
  }

  if schema.expand(record) returns alone and schema.expand_over(record, base) returns layered {
    full_record_ignores_base(schema, record, schema.expand_base(base))
    expansion_is_unique(schema, record, none, alone, layered)
  }
}

fn Schema.expand_base(self, base: Tree) -> Tree {
  claim succeeds == is_acceptable(self, base, none)
  claim if succeeds { is_expansion(self, base, none, result) }

  expand_record(self, base, none) catch error { fail error.under("(base)") }
}
