part of shorthand

proof fn members_are_found(schema: Schema, written: Tree) {
  claim if written is :object(_) {
    members_of(schema, written) is some(members)
      and every name: Text { members.get(name) == written.member_named(name) }
  }
}
