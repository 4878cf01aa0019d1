// A contraction only searches the groups of shorthands that have a changed field. Any other group
// is right if nothing is written for it, and has no effect on the rest of the record.
part of shorthand

// Shorthands that are joined by shared fields, directly or through others.
data Group { shorthands: List<Text> = [], fields: Set<Text> = Set() }

fn groups_of(rules: Map<Text, Rule>) -> List<Group> {
  var joined = UnionFind(), first_to_cover = Map<Text, Size>()
  for at in 0..rules.size {
    for name in rules.value_at(at).covered {
      _ = joined.union(at, first_to_cover.get_or_insert(name, at))
    }
  }

  var groups = List<Group>(), group_of_root = Map<Size, Size>()
  for at in 0..rules.size {
    own = group_of_root.get_or_insert(joined.find(at), groups.size)
    if own == groups.size { groups.push(Group {}) }
    edit group = groups[own]
    group.shorthands.push(rules.key_at(at))
    group.fields.add_all(rules.value_at(at).covered)
  }

  groups
}

fn rules_to_search(schema: Schema, goals: Map<Text, Goal>) -> List<read Rule> {
  from schema

  var rules = List<read Rule>()
  for group in schema.groups {
    if not group.fields.any(name => goals[name].is_changed) { continue }
    for name in group.shorthands { rules.push(schema.rules[name]) }
  }

  rules
}
