// What a written record means, in the terms that the claims use.
//
// A base is a `read Tree?`, as in the code. With a `Tree?`, the prover loses what a failed call
// claims.
part of shorthand

spec data Members { names: List<Text>, values: List<Tree> }

spec fn Members.get(self, name: Str) -> Tree? {
  at = try @names.find_where(other => other == name)
  @values.get(at)
}

// Anything but an object has no members.
spec fn object_members(written: Tree) -> Members {
  :object(members) = written else return Members { names: [], values: [] }
  Members { names: members.names, values: members.values }
}

// A bare value counts as the one member that it stands for.
spec fn members_of(schema: Schema, written: Tree) -> Members? {
  match written {
    :object(members) => Members { names: members.names, values: members.values }
    :null => none
    else => Members { names: [try schema.bare], values: [written] }
  }
}

// The member at `at` is this shorthand, and gives the field this value.
spec fn Members.offers_at(
  self,
  at: Int,
  schema: Schema,
  rule: Rule,
  name: Str,
  value: Tree,
) -> Bool {
  opaque

  @names.get(at) is some(key)
    and not schema.fields.has(key)
    and identical(schema.rules.get(key), some(rule))
    and @values.get(at) is some(written)
    and rule.gives(schema, written, name, value)
}

spec fn Members.offers(self, schema: Schema, rule: Rule, name: Str, value: Tree) -> Bool {
  opaque

  any at in 0..@names.size { @offers_at(at, schema, rule, name, value) }
}

spec fn Members.has_offer(self, schema: Schema, name: Str) -> Bool {
  any rule: Rule {
    any value: Tree { @offers(schema, rule, name, value) }
  }
}

spec fn Rule.covers_part_of(self, other: Rule) -> Bool {
  other.covered.has_all(@covered) and not @covered.has_all(other.covered)
}

// A shorthand gives the field this value, and no narrower one gives it any.
spec fn Members.is_unbeaten(self, schema: Schema, name: Str, value: Tree) -> Bool {
  opaque

  any rule: Rule {
    @offers(schema, rule, name, value) and every other: Rule {
      every rival: Tree {
        not (@offers(schema, other, name, rival) and other.covers_part_of(rule))
      }
    }
  }
}

// `full` has the schema's fields in order, and each has the right value, at any depth.
spec fn is_expansion(schema: Schema, written: Tree, base: read Tree?, full: Tree) -> Bool {
  members_of(schema, written) is some(members)
    and full is :object(expanded)
    and expanded.names == schema.fields.keys()
    and every name, declared in schema.fields {
      full.member_named(name) is some(value) and declared.holds(schema, name, members, base, value)
    }
}

spec fn Field.holds(
  self,
  schema: Schema,
  name: Str,
  members: Members,
  base: read Tree?,
  value: Tree,
) -> Bool {
  opaque

  inherited = base?.member_named(name)
  match members.get(name) {
    some(explicit) => @content.means(explicit, inherited, value)
    none if members.has_offer(schema, name) => members.is_unbeaten(schema, name, value)
    none => (inherited else @default) == value
  }
}

// What's written by a field's own name decides its value. No shorthand beside it has any say.
spec fn Content.means(self, written: Tree, inherited: read Tree?, full: Tree) -> Bool {
  match self {
    :value(_) => full == written
    :optional_section(_) if written is :null => full is :null
    :section(schema) | :optional_section(schema) => is_expansion(schema, written, inherited, full)
    :section_list(schema) => written is :list(items)
      and full is :list(records)
      and records.size == items.size
      and every at, item in items { is_expansion(schema, item, none, records[at]) }
    :merging_map(schema) if inherited is some(base) => is_merge(schema, written, base, full)
    :section_map(schema) | :merging_map(schema) => written is :object(items)
      and full is :object(records)
      and records.names == items.names
      and every at, item in items.values { is_expansion(schema, item, none, records.values[at]) }
  }
}

spec fn is_merge(schema: Schema, written: Tree, base: Tree, full: Tree) -> Bool {
  full is :object(records)
    and records.names == remaining_names(written, base)
    and every at, name in records.names {
      is_merged_entry(schema, written, base, name, records.values[at])
    }
}

// An entry that's written is expanded over the base's of that name, and any other is the base's.
spec fn is_merged_entry(schema: Schema, written: Tree, base: Tree, name: Str, full: Tree) -> Bool {
  match written.member_named(name) {
    some(entry) => is_expansion(schema, entry, base.member_named(name), full)
    none => base.member_named(name) == full
  }
}

spec fn remaining_names(written: Tree, base: Tree) -> [Text] {
  entry_order(written, base).filter(name => not removes(written, base, name))
}

// The names in either map, counting those that are removed.
spec fn entry_order(written: Tree, base: Tree) -> [Text] {
  own = object_members(written).names
  inherited = object_members(base).names
  if every name in inherited { written.member_named(name) is not none } { return own }
  inherited + own.filter(name => base.member_named(name) is none)
}

spec fn removes(written: Tree, base: Tree, name: Str) -> Bool {
  written.member_named(name) is some(:null) and base.member_named(name) is not none
}

// A record is accepted just when this holds, and it includes each section that's written in it.
spec fn is_acceptable(schema: Schema, written: Tree, base: read Tree?) -> Bool {
  members_of(schema, written) is some(members)
    and members.are_readable(schema)
    and every name, declared in schema.fields { declared.is_settled(schema, name, members, base) }
}

spec fn Members.are_readable(self, schema: Schema) -> Bool {
  every at in 0..@names.size { @is_readable_at(at, schema) }
}

// The member is a field, or a shorthand whose parts can be assigned in exactly one way.
spec fn Members.is_readable_at(self, at: Int, schema: Schema) -> Bool {
  opaque

  name = @names.get(at) else return false
  if schema.fields.has(name) { return true }
  schema.rules.get(name) is some(rule)
    and @values.get(at) is some(written)
    and rule.can_read(schema, written)
}

spec fn Field.is_settled(
  self,
  schema: Schema,
  name: Str,
  members: Members,
  base: read Tree?,
) -> Bool {
  opaque

  inherited = base?.member_named(name)
  match members.get(name) {
    some(explicit) => @content.admits(explicit, inherited)
    none if members.has_offer(schema, name) => not members.disagree(schema, name)
    none => inherited is not none or @default is not none
  }
}

spec fn Members.disagree(self, schema: Schema, name: Str) -> Bool {
  opaque

  any a: Tree {
    any b: Tree {
      a != b and @is_unbeaten(schema, name, a) and @is_unbeaten(schema, name, b)
    }
  }
}

spec fn Content.admits(self, written: Tree, inherited: read Tree?) -> Bool {
  opaque

  match self {
    :value(kind) => kind.takes(written)
    :optional_section(_) if written is :null => true
    :section(schema) | :optional_section(schema) => is_acceptable(schema, written, inherited)
    :section_list(schema) => written is :list(items)
      and every item in items { is_acceptable(schema, item, none) }
    :merging_map(schema) if inherited is some(base) => can_merge(schema, written, base)
    :section_map(schema) | :merging_map(schema) => written is :object(items)
      and every item in items.values { is_acceptable(schema, item, none) }
  }
}

spec fn can_merge(schema: Schema, written: Tree, base: Tree) -> Bool {
  written is :object(_) and every name: Text { can_merge_entry(schema, written, base, name) }
}

spec fn can_merge_entry(schema: Schema, written: Tree, base: Tree, name: Str) -> Bool {
  entry = written.member_named(name) else return true
  removes(written, base, name) or is_acceptable(schema, entry, base.member_named(name))
}

spec fn have_same_members(a: Tree, b: Tree) -> Bool {
  a is :object(_)
    and b is :object(_)
    and every name: Text { a.member_named(name) == b.member_named(name) }
}

// This is `==`, but for an object's private index, about which a proof knows nothing.
spec fn is_same_json(a: Tree, b: Tree) -> Bool {
  a == b or match a {
    :list(first) => b is :list(second)
      and first.size == second.size
      and every at, item in first { is_same_json(item, second[at]) }
    :object(first) => b is :object(second)
      and first.names == second.names
      and every at, value in first.values { is_same_json(value, second.values[at]) }
    else => false
  }
}
