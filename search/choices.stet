// Puts the ways of writing a record's shorthands to the planner, and reads its answer.
part of shorthand

// Returns an object of just the shorthands to write.
fn choose_shorthands(schema: Schema, goals: Map<Text, Goal>, edit budget: Budget) -> Tree {
  rules = rules_to_search(schema, goals)
  contested = contested_fields(rules, goals)
  longhands =
    goals.map((_, goal) => Longhand { cost: goal.explicit_cost, is_changed: goal.is_changed })
  writings = rules.map((_, rule) => Writer { rule, schema, goals, contested }.writings(edit budget))
  picks = planning.cheapest(longhands, choices_of(rules, goals, writings), edit budget)

  var chosen = json.from_members([]), next_extra = writings.size
  for at, rule in rules.values() {
    if picks[at] is some(pick) {
      var parts = copy writings[at].list[pick].parts
      for offset, extra in writings[at].extras {
        if picks[next_extra + offset] is not none { parts[extra.part] = extra.value }
      }

      _ = chosen.put(rule.name, rule.prefer_text(schema, parts, rule.listed(parts), edit budget))
    }

    next_extra += writings[at].extras.size
  }

  chosen
}

// Returns a choice for each shorthand, and then one for each of their extras in turn.
fn choices_of(
  rules: Map<Size, read Rule>,
  goals: Map<Text, Goal>,
  writings: [Writings],
) -> List<Choice> {
  var shorthands = List<Choice>(), extras = List<Choice>()
  for _, rule in rules {
    at = shorthands.size
    wider: List<Size> = rule.wider.map(
      other => rules.position(other) else panic("a wider shorthand is in the same group")
    )
    shorthands.push(Choice {
      fields: rule.covered.map(covered => goals[covered].position),
      wider,
      options: writings[at].list.map(writing => writing.option),
    })

    extras += writings[at].extras.map(extra => Choice {
      fields: extra.options[0].right.keys(),
      wider: wider + [at],
      options: extra.options,
      extra_of: at,
    })
  }

  shorthands + extras
}
