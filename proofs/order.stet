// Shows that the specs leave a record just one meaning, and that they ignore its members' order.
part of shorthand

proof fn expansion_is_unique(schema: Schema, written: Tree, base: read Tree?, a: Tree, b: Tree) {
  require is_acceptable(schema, written, base)
  require is_expansion(schema, written, base, a), is_expansion(schema, written, base, b)

  claim is_same_json(a, b)

  members = members_of(schema, written) else return
  prove every name, declared in schema.fields {
    is_same_json(a.member_named(name) else :null, b.member_named(name) else :null)
  } by {
    if a.member_named(name) is some(first) and b.member_named(name) is some(second) {
      if members.get(name) is some(explicit) {
        meaning_is_unique(declared.content, explicit, base?.member_named(name), first, second)
      }
    }
  }
}

proof fn meaning_is_unique(
  content: Content,
  written: Tree,
  inherited: read Tree?,
  a: Tree,
  b: Tree,
) {
  require content.admits(written, inherited)
  require content.means(written, inherited, a), content.means(written, inherited, b)

  claim is_same_json(a, b)

  match content {
    :value(_) => {}
    :optional_section(_) if written is :null => {}
    :section(schema) | :optional_section(schema) =>
      expansion_is_unique(schema, written, inherited, a, b)
    :section_list(schema) => if written is :list(items)
        and a is :list(first)
        and b is :list(second) {
      prove every at, item in items { is_same_json(first[at], second[at]) } by {
        expansion_is_unique(schema, item, none, first[at], second[at])
      }
    }
    :merging_map(schema) if inherited is some(base) => merge_is_unique(schema, written, base, a, b)
    :section_map(schema) | :merging_map(schema) => if written is :object(items)
        and a is :object(first)
        and b is :object(second) {
      prove every at, item in items.values {
        is_same_json(first.values[at], second.values[at])
      } by {
        expansion_is_unique(schema, item, none, first.values[at], second.values[at])
      }
    }
  }
}

proof fn merge_is_unique(schema: Schema, written: Tree, base: Tree, a: Tree, b: Tree) {
  require can_merge(schema, written, base)
  require is_merge(schema, written, base, a), is_merge(schema, written, base, b)

  claim is_same_json(a, b)

  names_are_merged(written, base)
  if a is :object(first) and b is :object(second) {
    prove every at, name in first.names { is_same_json(first.values[at], second.values[at]) } by {
      prove can_merge_entry(schema, written, base, name)
      if written.member_named(name) is some(entry) {
        expansion_is_unique(
          schema,
          entry,
          base.member_named(name),
          first.values[at],
          second.values[at],
        )
      }
    }
  }
}

// Whatever the first object's members say, the second's say too.
proof fn members_carry_over(schema: Schema, a: Tree, b: Tree) {
  spec first = object_members(a)
  spec second = object_members(b)

  require have_same_members(a, b)

  claim if second.are_readable(schema) { first.are_readable(schema) }
  claim every name: Text {
    every rule: Rule {
      every value: Tree {
        if first.offers(schema, rule, name, value) { second.offers(schema, rule, name, value) }
      }
    }
  }

  prove every at, key in first.names {
    any other in 0..second.names.size {
      second.names[other] == key and second.values[other] == first.values[at]
    }
  } by {
    prove a.member_named(key) == first.values[at]
  }
}

proof fn specs_ignore_order(schema: Schema, a: Tree, b: Tree, base: read Tree?) {
  require have_same_members(a, b)

  claim if is_acceptable(schema, a, base) { is_acceptable(schema, b, base) }
  claim every full: Tree {
    if is_expansion(schema, a, base, full) { is_expansion(schema, b, base, full) }
  }

  first = object_members(a)
  second = object_members(b)
  members_carry_over(schema, a, b)
  members_carry_over(schema, b, a)
  prove every name: Text { first.get(name) == second.get(name) } by { member_is_found(a, name) }

  prove every name: Text {
    first.has_offer(schema, name) == second.has_offer(schema, name)
  }

  prove every name: Text {
    every value: Tree {
      first.is_unbeaten(schema, name, value) == second.is_unbeaten(schema, name, value)
    }
  }

  prove every name, declared in schema.fields {
    declared.is_settled(schema, name, first, base)
      == declared.is_settled(schema, name, second, base)
  }
}
