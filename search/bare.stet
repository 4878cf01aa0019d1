// Searches for the shortest bare value that stands for a whole record.
part of shorthand

// Returns none if no bare value means this record, and may if none is shorter than an object.
fn shortest_bare(schema: Schema, goals: Map<Text, Goal>, edit budget: Budget) -> Tree? {
  bare = try schema.bare
  if goals.get(bare) is some(goal) {
    is_enough = goals.all((name, other) => name == bare or not other.is_changed)
    return if is_enough and is_bare_value(goal.explicit) { goal.explicit } else { none }
  }

  rule = schema.rules[bare]
  if goals.any((name, goal) => goal.is_changed and not rule.covered.has(name)) { return none }
  if goals.all((_, goal) => not goal.is_changed) { return rule.bare_digit(schema, goals) }

  // Nothing is written beside a bare value, so no field is contested.
  contested = Set<Text>()
  writings = rule.writings(schema, goals, contested, edit budget).list
  values = writings
    .filter(writing => writing.meets_all(goals))
    .map(writing => rule.as_text_or_list(schema, writing.parts, :bare, edit budget))
  values.min_by(value => length(value))
}

// A record with no changed field can be written as `{}`, and only a lone digit is shorter.
fn Rule.bare_digit(self, schema: Schema, goals: Map<Text, Goal>) -> Tree? {
  parts = @form.lone_parts()
  var digits = List<read Tree>()
  for part in parts {
    value = goals[part.fields[0]].value
    if length(value) == 1 { digits.push_unique(value) }
  }

  for digit in digits {
    // Reading would refuse such a digit too, but is slow to find out why.
    if parts.count(part => part.accepts(schema, digit)) != 1 { continue }
    offered = @read(schema, digit) catch _ { panic("a value that fits one lone part is accepted") }
    if offered.all((name, given) => given == goals[name].value) { return digit }
  }

  none
}

fn Writing.meets_all(self, goals: Map<Text, Goal>) -> Bool {
  @option.wrong.is_empty()
    and goals.all((_, goal) => not goal.is_changed or @option.right.has(goal.position))
}
