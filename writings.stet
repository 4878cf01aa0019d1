// Lists the ways of writing a shorthand that could be in a shortest contraction. A part is always
// the value of one of the fields that it fills.
//
// Trying every combination would double the work with each part, so a part whose choice can't
// affect anything else is decided by itself.
part of shorthand

// Returns lists of parts, some of which may turn out to be ambiguous.
fn Rule.candidates(self, schema: Schema, goals: Map<Text, Goal>) -> List<List<Tree>> {
  var candidates = match @form {
    :positional(patterns) => patterns.flat_map(pattern => {
      has_rival = patterns.count(other => other.size == pattern.size) > 1
      @positional_drafts(schema, goals, pattern, has_rival)
    })
    :any_order(parts) =>
      drafting.unambiguous_drafts(List.filled_by(parts.size, at => @slot(schema, goals, parts, at)))
  }

  // A lone part saves the brackets, which the cost of each part by itself doesn't show.
  for pattern in @form.patterns() {
    required_count = pattern.count(part => part.is_required)
    for part in pattern {
      can_be_alone = required_count == (if part.is_required { 1 } else { 0 })
      if not can_be_alone { continue }
      for value in part.values(schema, goals) { candidates.push([value]) }
    }
  }

  candidates
}

// Where another pattern has the same length, any part may be the one that tells them apart.
fn Rule.positional_drafts(
  self,
  schema: Schema,
  goals: Map<Text, Goal>,
  pattern: [Part],
  has_rival: Bool,
) -> List<List<Tree>> {
  var drafts: List<List<Tree>> = [[]]
  for part in pattern {
    var values = part.values(schema, goals)
    values.sort_by_int(value => @cost_alone(goals, part, value))
    if not has_rival and not part.is_contested(goals) { values.truncate(1) }
    drafts = drafts.flat_map(draft => values.map(value => draft + [value]))
  }

  drafts
}

// What could be written for the part `own`, when the parts come in any order.
fn Rule.slot(self, schema: Schema, goals: Map<Text, Goal>, parts: [Part], own: Size) -> Slot {
  part = parts[own]
  var values: List<Tree?> = if part.is_required { [] } else { [none] }
  for value in part.values(schema, goals) { values.push(value) }
  var picks = values.map(value => Pick {
    value,
    cost: @cost_alone(goals, part, value),
    is_complete: @explicit_cost(goals, part, value) == 0,
    also_fits: also_fits(schema, parts, own, value),
  })

  // A value that fits no other part never adds a reading, so nothing dearer is worth trying.
  picks.sort_by_int(pick => pick.cost)
  clear = picks.find_where(pick => pick.value is not none and pick.also_fits.is_empty())
  is_contested = part.is_contested(goals)
  if clear is some(last) and not is_contested { picks.truncate(last + 1) }
  Slot { picks, is_required: part.is_required, is_contested }
}

// Returns the other parts that a pick for the part `own` could be taken for.
fn also_fits(schema: Schema, parts: [Part], own: Size, pick: Tree?) -> List<Size> {
  value = pick else return []
  var others = List<Size>()
  for at, part in parts {
    if at != own and part.accepts(schema, value) { others.push(at) }
  }

  others
}

// Counts the part and the explicit fields that it still needs, as if no other shorthand were
// written.
fn Rule.cost_alone(self, goals: Map<Text, Goal>, part: Part, pick: Tree?) -> Int {
  own_cost = if pick is some(value) { length(value) + ",".size } else { 0 }
  own_cost + @explicit_cost(goals, part, pick)
}

fn Rule.explicit_cost(self, goals: Map<Text, Goal>, part: Part, pick: Tree?) -> Int {
  var cost = 0
  for name in part.fields {
    goal = goals[name]
    offered = pick else @resets.get(name)
    is_wrong = if offered is some(value) { value != goal.value } else { goal.is_changed }
    if is_wrong { cost += goal.explicit_cost }
  }

  cost
}

fn Part.values(self, schema: Schema, goals: Map<Text, Goal>) -> List<Tree> {
  var values = List<Tree>()
  for name in @fields { values.push_unique(goals[name].value) }
  values.retain(value => @accepts(schema, value))
  values
}

fn Part.is_contested(self, goals: Map<Text, Goal>) -> Bool {
  @fields.any(name => goals[name].is_contested)
}

// Returns the fields that several shorthands cover, and that something could give a wrong value.
fn contested_fields(schema: Schema, goals: Map<Text, Goal>) -> List<Text> {
  var cover_counts = Map<Text, Int>(), at_risk = Set<Text>()
  for _, rule in schema.rules {
    for name in rule.covered { cover_counts.increment(name) }
    for name, default in rule.resets {
      if default != goals[name].value { at_risk.add(name) }
    }

    for pattern in rule.form.patterns() {
      for part in pattern {
        first = goals[part.fields[0]].value
        if part.fields.any(name => goals[name].value != first) { at_risk.extend(part.fields) }
      }
    }
  }

  cover_counts.keys()
    .filter(name => cover_counts[name] > 1 and (goals[name].is_changed or at_risk.has(name)))
}
