// Lists the ways of writing a shorthand that could be in a shortest contraction. A part is always
// the value of one of the fields that it fills.
//
// Trying every combination would double the work with each part, so a part whose choice can't
// affect anything else is decided by itself.
part of shorthand

// A value for each part, or none where it's left out.
type Draft = List<Tree?>

// Returns lists of parts, some of which may turn out to be ambiguous.
fn Rule.candidates(self, schema: Schema, goals: Map<Text, Goal>) -> List<List<Tree>> {
  drafts = match @form {
    :positional(patterns) => patterns.flat_map(pattern => {
      has_rival = patterns.count(other => other.size == pattern.size) > 1
      @positional_drafts(schema, goals, pattern, has_rival)
    })
    :any_order(parts) => @any_order_drafts(schema, goals, parts)
  }

  var candidates = drafts.map(draft => draft.filter_map(pick => pick))

  // A lone part saves the brackets, which the cost of each part by itself doesn't show.
  for pattern in @form.patterns() {
    required_count = pattern.count(part => part.is_required)
    for part in pattern {
      can_be_alone = required_count == (if part.is_required { 1 } else { 0 })
      if not can_be_alone { continue }
      for value in part.values(schema, goals) { candidates.push([value]) }
    }
  }

  candidates
}

// Where another pattern has the same length, any part may be the one that tells them apart.
fn Rule.positional_drafts(
  self,
  schema: Schema,
  goals: Map<Text, Goal>,
  pattern: [Part],
  has_rival: Bool,
) -> List<Draft> {
  var drafts: List<Draft> = [List.filled(pattern.size, none)]
  for at, part in pattern {
    var picks = @picks(schema, goals, part)
    if not has_rival and not part.is_contested(goals) { picks.truncate(1) }
    drafts = drafts.flat_map(draft => variations(draft, at, picks))
  }

  drafts
}

// An optional part is independent if it isn't contested and no other part's value fits it. Writing
// it can make a draft ambiguous, but can't cure that or change what another such part may be. So
// those parts are added last, each in the cheapest way that can still be read.
fn Rule.any_order_drafts(
  self,
  schema: Schema,
  goals: Map<Text, Goal>,
  parts: [Part],
) -> List<Draft> {
  var picks = parts.map(part => @picks(schema, goals, part)), confusable = Set<Size>()
  for at, part in parts {
    // A value that fits no other part never adds a reading, so nothing dearer is worth trying.
    clear = picks[at].find_where(
      pick => pick is not none and also_fits(schema, parts, at, pick).is_empty()
    )
    if clear is some(last) and not part.is_contested(goals) { picks[at].truncate(last + 1) }
    for pick in picks[at] { confusable.extend(also_fits(schema, parts, at, pick)) }
  }

  var drafts: List<Draft> = [List.filled(parts.size, none)], independent = Set<Size>()
  for at, part in parts {
    if part.is_required or part.is_contested(goals) or confusable.has(at) {
      drafts = drafts.flat_map(draft => variations(draft, at, picks[at]))
      drafts.retain(draft => not has_loose_value(schema, parts[..=at], draft[..=at]))
    } else {
      independent.add(at)
    }
  }

  drafts.retain(draft => is_readable(schema, parts, draft))
  for edit draft in drafts {
    for at in independent {
      for pick in picks[at] {
        draft[at] = pick
        if also_fits(schema, parts, at, pick).is_empty() or is_readable(schema, parts, draft) {
          break
        }
      }
    }
  }

  drafts
}

// Returns the other parts that a pick for the part `own` could be taken for.
fn also_fits(schema: Schema, parts: [Part], own: Size, pick: Tree?) -> List<Size> {
  value = pick else return []
  var others = List<Size>()
  for at, part in parts {
    if at != own and part.accepts(schema, value) { others.push(at) }
  }

  others
}

// A value that could leave an optional part for an empty one is ambiguous, whatever is added later.
fn has_loose_value(schema: Schema, parts: [Part], draft: [Tree?]) -> Bool {
  for at, pick in draft {
    if parts[at].is_required { continue }
    if also_fits(schema, parts, at, pick).any(other => draft[other] is none) { return true }
  }

  false
}

fn is_readable(schema: Schema, parts: [Part], draft: Draft) -> Bool {
  puzzle_of(schema, parts, draft.filter_map(pick => pick)).solve() is :one(_)
}

fn variations(draft: Draft, at: Size, picks: [Tree?]) -> List<Draft> {
  picks.map(pick => {
    var varied = copy draft
    varied[at] = pick
    varied
  })
}

// What could be written for a part, cheapest first.
fn Rule.picks(self, schema: Schema, goals: Map<Text, Goal>, part: Part) -> List<Tree?> {
  var picks: List<Tree?> = if part.is_required { [] } else { [none] }
  for value in part.values(schema, goals) { picks.push(value) }
  picks.sort_by_int(pick => @cost_alone(goals, part, pick))
  picks
}

// Counts the part and the explicit fields that it still needs, as if no other shorthand were
// written.
fn Rule.cost_alone(self, goals: Map<Text, Goal>, part: Part, pick: Tree?) -> Int {
  var cost = if pick is some(value) { length(value) + ",".size } else { 0 }
  for name in part.fields {
    goal = goals[name]
    offered = pick else @resets.get(name)
    is_wrong = if offered is some(value) { value != goal.value } else { goal.is_changed }
    if is_wrong { cost += goal.explicit_cost }
  }

  cost
}

fn Part.values(self, schema: Schema, goals: Map<Text, Goal>) -> List<Tree> {
  var values = List<Tree>()
  for name in @fields { values.push_unique(goals[name].value) }
  values.retain(value => @accepts(schema, value))
  values
}

fn Part.is_contested(self, goals: Map<Text, Goal>) -> Bool {
  @fields.any(name => goals[name].is_contested)
}

// Returns the fields that several shorthands cover, and that something could give a wrong value.
fn contested_fields(schema: Schema, goals: Map<Text, Goal>) -> List<Text> {
  var cover_counts = Map<Text, Int>(), at_risk = Set<Text>()
  for _, rule in schema.rules {
    for name in rule.covered { cover_counts.increment(name) }
    for name, default in rule.resets {
      if default != goals[name].value { at_risk.add(name) }
    }

    for pattern in rule.form.patterns() {
      for part in pattern {
        first = goals[part.fields[0]].value
        if part.fields.any(name => goals[name].value != first) { at_risk.extend(part.fields) }
      }
    }
  }

  cover_counts.keys()
    .filter(name => cover_counts[name] > 1 and (goals[name].is_changed or at_risk.has(name)))
}
