part of shorthand

// `full` and `base` are full records of the schema, as `expand_record` returns them.
fn contract_checked(schema: Schema, full: Tree, base: read Tree?, limit: Budget) -> Contraction {
  var searches = Searches { limit }
  short = contract_record(schema, full, base, edit searches)

  // Saving a wrong contraction would lose someone's settings, so a bug has to stop here.
  again = expand_record(schema, short, base) catch e { panic("a contraction was refused: {e}") }
  if again != full { panic("a contraction changed its record") }
  Contraction { written: short, is_shortest: searches.are_all_finished }
}

// There's a search for the record and one for each section, and each starts with the whole limit.
data Searches { limit: Budget, are_all_finished: Bool = true }

fn contract_record(schema: Schema, full: Tree, base: read Tree?, edit searches: Searches) -> Tree {
  var goals = goals_of(schema, full, base, edit searches), budget = copy searches.limit
  shortest_writing(schema, edit goals, edit budget) catch LimitReached(_) {
    searches.are_all_finished = false
    object_with(schema, goals, chosen: json.from_members([]))
  }
}

fn shortest_writing(schema: Schema, edit goals: Map<Text, Goal>, edit budget: Budget) -> Tree {
  bare = shortest_bare(schema, goals, edit budget)
  rules = rules_to_search(schema, goals)
  for name in contested_fields(rules, goals) { goals[name].is_contested = true }
  object = object_with(schema, goals, choose_shorthands(schema, rules, goals, edit budget))
  if bare is some(value) and length(value) < length(object) { value } else { object }
}

// This is what "shortest" measures.
fn length(written: Tree) -> Size { written.json().size }

fn member_cost(name: Str, value: Tree) -> Size { json.quote(name).size + ":,".size + length(value) }

// What a contraction has to achieve for one field.
data Goal {
  position: Size,
  value: read Tree,
  // Whether the field would have another value if nothing were written for it.
  is_changed: Bool,
  // The shortest way that was found to write the value explicitly.
  explicit: Tree,
  explicit_cost: Size,
  // Whether the best way to write one shorthand for it can depend on another.
  is_contested: Bool = false,
}

fn goals_of(
  schema: Schema,
  full: Tree,
  base: read Tree?,
  edit searches: Searches,
) -> Map<Text, Goal> {
  var goals = Map<Text, Goal>()
  for name, declared in schema.fields {
    value = full.get(name) else panic("a full record has every field")
    inherited = base?.get(name)
    is_changed = declared.fallback(inherited) != value

    // An unchanged section is never written, so its search mustn't count against the whole.
    explicit: Tree = if is_changed {
      contract_explicit(declared.content, value, inherited, edit searches)
    } else {
      value
    }

    goals[name] = Goal {
      position: goals.size,
      value,
      is_changed,
      explicit_cost: member_cost(name, explicit),
      explicit,
    }
  }

  goals
}

fn contract_explicit(
  content: Content,
  value: Tree,
  inherited: read Tree?,
  edit searches: Searches,
) -> Tree {
  match content {
    :value(_) => value
    :optional_section(_) if value is :null => value
    :section(schema) | :optional_section(schema) =>
      contract_record(schema, value, inherited, edit searches)
    :merging_map(schema) if inherited is some(base) =>
      contract_entries(schema, value, base, edit searches)
    :section_list(schema) | :section_map(schema) | :merging_map(schema) =>
      contract_each(schema, value, edit searches)
  }
}

fn contract_each(schema: Schema, records: Tree, edit searches: Searches) -> Tree {
  match records {
    :list(items) => :list(items.map(item => contract_record(schema, item, none, edit searches)))
    :object(members) => {
      var short = json.from_members([])
      for at, name in members.names {
        _ = short.put(name, contract_record(schema, members.values[at], none, edit searches))
      }

      short
    }
    else => panic("sections are expanded to a list or an object")
  }
}

// Writes the chosen shorthands, and explicitly each field that they don't get right.
fn object_with(schema: Schema, goals: Map<Text, Goal>, chosen: Tree) -> Tree {
  offers = read_shorthands(schema, chosen) catch _ { panic("each writing has been read before") }

  // Each shorthand goes before the first field that it fills.
  var object = json.from_members([])
  for name, goal in goals {
    own_offers: [Offer] = offers.get(name) else []
    for offer in own_offers {
      if object.get(offer.rule.name) is none and chosen.get(offer.rule.name) is some(value) {
        _ = object.put(offer.rule.name, value)
      }
    }

    if not goal.is_met_by(own_offers) { _ = object.put(name, goal.explicit) }
  }

  object
}

fn Goal.is_met_by(self, offers: [Offer]) -> Bool {
  winner = winning_offer(offers) catch _ { return false }
  if winner is some(value) { value == @value } else { not @is_changed }
}

// Returns an object of just the shorthands to write.
fn choose_shorthands(
  schema: Schema,
  rules: Map<Size, read Rule>,
  goals: Map<Text, Goal>,
  edit budget: Budget,
) -> Tree {
  longhands =
    goals.map((_, goal) => Longhand { cost: goal.explicit_cost, is_changed: goal.is_changed })
  writings = rules.map((_, rule) => rule.writings(schema, goals, edit budget))
  picks = planning.cheapest(longhands, choices_of(rules, goals, writings), edit budget)

  var chosen = json.from_members([]), next_extra = writings.size
  for at, rule in rules.values() {
    if picks[at] is some(pick) {
      var parts = copy writings[at].list[pick].parts
      for offset, extra in writings[at].extras {
        if picks[next_extra + offset] is not none { parts[extra.part] = extra.value }
      }

      _ = chosen.put(rule.name, rule.prefer_text(schema, parts, rule.listed(parts), edit budget))
    }

    next_extra += writings[at].extras.size
  }

  chosen
}

// Returns a choice for each shorthand, and then one for each of their extras in turn.
fn choices_of(
  rules: Map<Size, read Rule>,
  goals: Map<Text, Goal>,
  writings: [Writings],
) -> List<Choice> {
  var shorthands = List<Choice>(), extras = List<Choice>()
  for _, rule in rules {
    at = shorthands.size
    wider: List<Size> = rule.wider.map(
      other => rules.position(other) else panic("a wider shorthand is in the same group")
    )
    shorthands.push(Choice {
      fields: rule.covered.map(covered => goals[covered].position),
      wider,
      options: writings[at].list.map(writing => writing.option),
    })

    extras += writings[at].extras.map(extra => Choice {
      fields: extra.options[0].right.keys(),
      wider: wider + [at],
      options: extra.options,
      extra_of: at,
    })
  }

  shorthands + extras
}

// Returns none if no bare value means this record, and may if none is shorter than an object.
// Nothing is written beside one, so no goal is contested.
fn shortest_bare(schema: Schema, goals: Map<Text, Goal>, edit budget: Budget) -> Tree? {
  bare = try schema.bare
  if goals.get(bare) is some(goal) {
    is_enough = goals.all((name, other) => name == bare or not other.is_changed)
    return if is_enough and is_bare_value(goal.explicit) { goal.explicit } else { none }
  }

  rule = schema.rules[bare]
  if goals.any((name, goal) => goal.is_changed and not rule.covered.has(name)) { return none }
  if goals.all((_, goal) => not goal.is_changed) { return rule.bare_digit(schema, goals) }
  writings = rule.writings(schema, goals, edit budget).list
  values = writings
    .filter(writing => writing.meets_all(goals))
    .map(writing => rule.prefer_text(schema, writing.parts, writing.bare_value(rule), edit budget))
  values.min_by(value => length(value))
}

// A record with no changed field can be written as `{}`, and only a lone digit is shorter.
fn Rule.bare_digit(self, schema: Schema, goals: Map<Text, Goal>) -> Tree? {
  parts = @form.lone_parts()
  var digits = List<read Tree>()
  for part in parts {
    value = goals[part.fields[0]].value
    if length(value) == 1 { digits.push_unique(value) }
  }

  for digit in digits {
    // Reading would refuse such a digit too, but is slow to find out why.
    if parts.count(part => part.accepts(schema, digit)) != 1 { continue }
    offered = @read(schema, digit) catch _ { panic("a value that fits one lone part is accepted") }
    if offered.all((name, given) => given == goals[name].value) { return digit }
  }

  none
}

fn Writing.meets_all(self, goals: Map<Text, Goal>) -> Bool {
  @option.wrong.is_empty()
    and goals.all((_, goal) => not goal.is_changed or @option.right.has(goal.position))
}

// A lone part gets its brackets back if it couldn't be bare without them.
fn Writing.bare_value(self, rule: Rule) -> Tree {
  value = rule.listed(@parts)
  if is_bare_value(value) { value } else { :list([value]) }
}
