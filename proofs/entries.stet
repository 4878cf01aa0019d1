// Facts about the entries of merging maps.
part of shorthand

spec fn are_distinct(names: [Text]) -> Bool {
  every later in 0..names.size {
    every earlier in 0..later { names[earlier] != names[later] }
  }
}

proof fn filter_is_distinct(names: [Text], is_kept: fn(Text) -> Bool) {
  require are_distinct(names)

  claim are_distinct(names.filter(is_kept))

  if names.size > 0 { filter_is_distinct(names[..names.size - 1], is_kept) }
}

proof fn names_are_merged(written: Tree, base: Tree) {
  claim are_distinct(remaining_names(written, base))
  claim every name: Text {
    remaining_names(written, base).has(name)
      == ((written.member_named(name) is not none or base.member_named(name) is not none)
        and not removes(written, base, name))
  }

  filter_is_distinct(entry_order(written, base), name => not removes(written, base, name))
}

proof fn unnamed_entry_is_settled(
  content: Content,
  written: Tree,
  inherited: read Tree?,
  full: Tree,
  name: Str,
) {
  require content.means(written, inherited, full)

  claim if written.member_named(name) is none and content is :merging_map(_) {
    full.member_named(name) == inherited?.member_named(name)
  }

  claim if written.member_named(name) is none and content is :section_map(_) {
    full.member_named(name) is none
  }
}
