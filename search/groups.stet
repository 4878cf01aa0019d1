// A contraction only searches the groups of shorthands that have a changed field. Any other group
// is right if nothing is written for it, and has no effect on the rest of the record.
part of shorthand

// Shorthands that are joined by shared fields, directly or through others. `rules` has their
// positions among the schema's.
data Group { rules: List<Size> = [], fields: Set<Text> = Set() }

fn groups_of(rules: Map<Text, Rule>) -> List<Group> {
  var joined = UnionFind(), first_to_cover = Map<Text, Size>()
  for at in 0..rules.size {
    for name in rules.value_at(at).covered {
      _ = joined.union(at, first_to_cover.get_or_insert(name, at))
    }
  }

  var groups = Map<Size, Group>()
  for at in 0..rules.size {
    edit group = groups.get_or_insert(joined.find(at), Group {})
    group.rules.push(at)
    group.fields.add_all(rules.value_at(at).covered)
  }

  groups.values()
}

// Each is keyed by its position among the schema's rules.
fn rules_to_search(schema: Schema, goals: Map<Text, Goal>) -> Map<Size, read Rule> {
  from schema

  var rules = Map<Size, read Rule>()
  for group in schema.groups {
    if not group.fields.any(name => goals[name].is_changed) { continue }
    for at in group.rules { rules[at] = schema.rules.value_at(at) }
  }

  rules
}
