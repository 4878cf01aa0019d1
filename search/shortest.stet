// Searches for the shortest way to write one record, whose sections are already contracted.
part of shorthand

fn shortest_writing(schema: Schema, goals: Map<Text, Goal>, edit budget: Budget) -> Tree {
  // The two share a budget, so their order can only affect which records reach the limit.
  bare = shortest_bare(schema, goals, edit budget)
  object = object_with(schema, goals, choose_shorthands(schema, goals, edit budget))
  if bare is some(value) and length(value) < length(object) { value } else { object }
}
