part of shorthand

proof fn count_patterns(schema: Schema, form: Form, values: [Tree]) {
  claim if form is :positional(patterns) {
    form.has_one_way(schema, values)
      == (patterns.count(pattern => pattern_takes(schema, pattern, values)) == 1)
  }

  if form is :positional(patterns) {
    prove every at, pattern in patterns {
      form.allows(schema, values, [at]) == pattern_takes(schema, pattern, values)
    }

    if patterns.find_where(pattern => pattern_takes(schema, pattern, values)) is some(first) {
      prove form.allows(schema, values, [first])
      prove patterns[..first + 1].count(pattern => pattern_takes(schema, pattern, values)) == 1
      if patterns[first + 1..].find_where(pattern => pattern_takes(schema, pattern, values))
          is some(gap) {
        prove form.allows(schema, values, [first + 1 + gap])
        prove patterns[first + 1..].count(pattern => pattern_takes(schema, pattern, values)) > 0
      } else {
        prove patterns[first + 1..].count(pattern => pattern_takes(schema, pattern, values)) == 0
      }
    }
  }
}
