// Puts the ways of writing a record's shorthands to the planner, and reads its answer. The planner
// knows a shorthand by the position of its choice, and the rest of the package by its name.
part of shorthand

// A shorthand that may be written. Its position among the candidates is that of its choice.
data Candidate {
  rule: read Rule,
  writings: Writings,
  // The position of each extra's choice.
  extra_choices: List<Size> = [],
}

// What the planner chooses among, and what each choice stands for.
data Menu { choices: List<Choice>, candidates: List<Candidate> }

// Returns an object of just the shorthands to write.
fn choose_shorthands(schema: Schema, goals: Map<Text, Goal>, edit budget: Budget) -> Tree {
  rules = rules_to_search(schema, goals)
  contested = contested_fields(rules, goals)
  candidates = rules.map(rule => Candidate {
    rule,
    writings: rule.writings(schema, goals, contested, edit budget),
  })

  menu = menu_of(candidates, goals)
  longhands =
    goals.map((_, goal) => Longhand { cost: goal.explicit_cost, is_changed: goal.is_changed })
  picks = planning.cheapest(longhands, menu.choices, edit budget)

  var chosen = json.from_members([])
  for at, candidate in menu.candidates {
    pick = picks[at] else continue
    rule = candidate.rule
    parts = candidate.picked_parts(pick, picks)
    _ = chosen.put(rule.name, rule.as_text_or_list(schema, parts, :member, edit budget))
  }

  chosen
}

fn menu_of(take candidates: List<Candidate>, goals: Map<Text, Goal>) -> Menu {
  var positions = Map<Text, Size>()
  for at, candidate in candidates { positions[candidate.rule.name] = at }
  var choices = candidates.map(candidate => Choice {
    fields: candidate.rule.covered.map(name => goals[name].position),
    wider: candidate.rule.wider.map(name => positions[name]),
    options: candidate.writings.list.map(writing => writing.option),
  })

  for owner, edit candidate in candidates {
    for extra in candidate.writings.extras {
      candidate.extra_choices.push(choices.size)
      choices.push(Choice {
        fields: extra.options[0].right.keys(),
        wider: choices[owner].wider + [owner],
        options: extra.options,
        extra_of: owner,
      })
    }
  }

  Menu { choices, candidates }
}

// Returns the parts of the writing that was picked, with each extra that was picked too.
fn Candidate.picked_parts(self, writing: Size, picks: [Size?]) -> List<read Tree?> {
  var parts = copy @writings.list[writing].parts
  for at, extra in @writings.extras {
    if picks[@extra_choices[at]] is not none { parts[extra.part] = extra.value }
  }

  parts
}
