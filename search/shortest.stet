// Searches for the shortest way to write one record, whose sections are already contracted.
part of shorthand

fn shortest_writing(schema: Schema, edit goals: Map<Text, Goal>, edit budget: Budget) -> Tree {
  bare = shortest_bare(schema, goals, edit budget)
  rules = rules_to_search(schema, goals)
  for name in contested_fields(rules, goals) { goals[name].is_contested = true }
  object = object_with(schema, goals, choose_shorthands(schema, rules, goals, edit budget))
  if bare is some(value) and length(value) < length(object) { value } else { object }
}
