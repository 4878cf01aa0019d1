// A field is contested if the best way to write one shorthand for it can depend on how another is
// written. A part that fills one is left for the planner to decide.
part of shorthand

// Returns the fields that several shorthands cover, and that something could give a wrong value.
fn contested_fields(rules: [read Rule], goals: Map<Text, Goal>) -> Set<Text> {
  var cover_counts = Map<Text, Int>(), at_risk = Set<Text>()
  for rule in rules {
    for name in rule.covered { cover_counts.increment(name) }
    for name, default in rule.resets {
      if default != goals[name].value { at_risk.add(name) }
    }

    for pattern in rule.form.patterns() {
      for part in pattern {
        first = goals[part.fields[0]].value
        if part.fields.any(name => goals[name].value != first) { at_risk.extend(part.fields) }
      }
    }
  }

  var contested = Set<Text>()
  for name, count in cover_counts {
    if count > 1 and (goals[name].is_changed or at_risk.has(name)) { contested.add(name) }
  }

  contested
}
