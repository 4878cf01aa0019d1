// Expands compact ways of writing a record into its full form, and contracts a record to the
// shortest way of writing it. Records are `json.Tree` values.

pub module

import graph { UnionFind }
import json { Tree }
import ./assignment { Puzzle }
import ./pieces
import ./search/budget { Budget, LimitReached, search_limit, weight }
import ./search/drafting { Pick, Slot }
import ./search/planning { Choice, Longhand, Notation, Option }

part kinds
part fields
part shorthands
part errors
part reading
part overlaps
part expansion
part contraction
part merging
part search/goals, search/shortest, search/bare, search/groups, search/contested, search/choices
part search/writings, search/positional_writings, search/any_order_writings
part search/notations, search/charges
part reading_specs, expansion_specs, laws, full_record_law
part proofs/readings, proofs/records, proofs/order, proofs/entries

// A record's fields, and the shorter ways in which they may be written.
pub type Schema {
  fields: Map<Text, Field>,
  rules: Map<Text, Rule>,
  groups: List<Group>,
  bare: Text?,
}

// If `bare` names a field or a shorthand, its value alone may be written in place of the whole
// record. So with `bare: "image"`, "nginx" stands for {"image": "nginx"}.
pub fn Schema.new(fields: [Field], shorthands: [Shorthand] = [], take bare: Text? = none) -> Schema
    fails SchemaError {
  claim if succeeds {
    has_fields(result.fields, fields)
      and has_rules(result.rules, shorthands, result.fields)
      and result.bare == old bare
  }

  by_name = check_fields(fields)
  rules = check_shorthands(shorthands, by_name)
  if bare is some(name) and not rules.has(name) and by_name.get(name)?.can_be_bare() != true {
    fail SchemaError { name, mistake: :cannot_be_bare }
  }

  Schema { fields: by_name, groups: groups_of(rules), rules, bare }
}

// Returns the full record, which has every field in the order that they were declared.
pub fn Schema.expand(self, written: Tree) -> Tree fails Error {
  claim succeeds == is_acceptable(self, written, none)
  claim if succeeds { is_expansion(self, written, none, result) }

  expand_record(self, written, none)
}

// Expands a layer, such as a user's settings over a theme. What it leaves out comes from `base`,
// which is a record that `expand` accepts.
pub fn Schema.expand_over(self, written: Tree, base: Tree) -> Tree fails Error {
  claim succeeds
    == (is_acceptable(self, base, none) and is_acceptable(self, written, @expand_base(base)))
  claim if succeeds { is_expansion(self, written, @expand_base(base), result) }

  expand_record(self, written, @expand_base(base))
}

// Returns the shortest way to write a record, counted in bytes of JSON with no spaces. The record
// may be full, or written in any other way that `expand` accepts.
//
// The search has a fixed limit, for the record and for each section. One that reaches it is written
// with explicit fields alone. To learn whether that happened, call `contraction`.
pub fn Schema.contract(self, record: Tree) -> Tree fails Error {
  claim succeeds == (@expand(record) succeeds)
  claim if succeeds { @expand(result) == @expand(record) }

  @contraction(record).written
}

// Returns the shortest layer that means what the layer `record` does over `base`, with the same
// limit. So it keeps each entry of a merging map that `record` doesn't name.
pub fn Schema.contract_over(self, record: Tree, base: Tree) -> Tree fails Error {
  claim succeeds
    == (is_acceptable(self, base, none) and is_acceptable(self, record, @expand_base(base)))
  claim if succeeds { @expand_over(result, base) == @expand_over(record, base) }

  @contraction_over(record, base).written
}

// Returns the shortest layer that gives, over `base`, just what `record` means alone, with the same
// limit. So the layer removes each entry of a merging map that the record lacks.
pub fn Schema.contract_whole_over(self, record: Tree, base: Tree) -> Tree fails Error {
  claim succeeds == (is_acceptable(self, base, none) and is_acceptable(self, record, none))
  claim if succeeds { @expand_over(result, base) == @expand(record) }

  @contraction_whole_over(record, base).written
}

// `is_shortest` is false if the search for the record, or for any section in it, reached its limit.
// The writing then means the same, but there may be a shorter one.
pub data Contraction { written: Tree, is_shortest: Bool }

// Returns what `contract` does, and whether that's known to be the shortest.
pub fn Schema.contraction(self, record: Tree) -> Contraction fails Error {
  claim succeeds == (@expand(record) succeeds)
  claim if succeeds { @expand(result.written) == @expand(record) }

  contract_checked(self, @expand(record), none, search_limit)
}

// Returns what `contract_over` does, and whether that's known to be the shortest.
pub fn Schema.contraction_over(self, record: Tree, base: Tree) -> Contraction fails Error {
  claim succeeds
    == (is_acceptable(self, base, none) and is_acceptable(self, record, @expand_base(base)))
  claim if succeeds {
    @expand_over(result.written, base) == @expand_over(record, base)
  }

  inherited = @expand_base(base)
  contract_checked(self, expand_record(self, record, inherited), inherited, search_limit)
}

// Returns what `contract_whole_over` does, and whether that's known to be the shortest.
pub fn Schema.contraction_whole_over(self, record: Tree, base: Tree) -> Contraction fails Error {
  claim succeeds == (is_acceptable(self, base, none) and is_acceptable(self, record, none))
  claim if succeeds { @expand_over(result.written, base) == @expand(record) }

  inherited = @expand_base(base)
  contract_checked(self, @expand(record), inherited, search_limit)
}

fn Schema.expand_base(self, base: Tree) -> Tree {
  claim succeeds == is_acceptable(self, base, none)
  claim if succeeds { is_expansion(self, base, none, result) }

  expand_record(self, base, none) catch error { fail error.under("(base)") }
}
