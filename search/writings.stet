// Lists the ways of writing a shorthand that could be in a shortest contraction. A part is always
// the value of one of the fields that it fills.
//
// Trying every combination would double the work with each part, so a part whose choice can't
// affect anything else is decided by itself, and extras are left for the plan to decide.
part of shorthand

// One way to write a shorthand, and what it does to the goals. A part that's left out is none.
data Writing { parts: List<read Tree?>, option: Option }

// A part that may be added to each writing whose option takes extras. It has an option for each
// notation in which that's so.
data Extra { part: Size, value: read Tree, options: List<Option> }

data Writings { list: List<Writing>, extras: List<Extra> = [] }

// A shorthand, and all that its writings for one record depend on.
data Writer {
  rule: read Rule,
  schema: read Schema,
  goals: read Map<Text, Goal>,
  contested: read Set<Text>,
}

fn Writer.writings(self, edit budget: Budget) -> Writings {
  var writings = @writings_in(:list, edit budget)
  if @rule.separator is not none {
    writings = writings.merged_with(@writings_in(:text, edit budget))
  }

  // A lone part saves the brackets, which the cost of each part by itself doesn't show. That's so
  // unless it would be split, and then it's one of the texts above.
  for part in @rule.form.lone_parts() {
    writings.list += @values(:list, part, edit budget).filter_map(value => {
      if @rule.splits(value) { none } else { @writing(:list, [value], edit budget) }
    })
  }

  writings
}

// A part that's an extra in both stays one extra, so that the plan takes no more steps.
fn Writings.merged_with(take self, take other: Writings) -> Writings {
  @list += other.list
  for extra in take other.extras {
    match @extras.find_where(own => own.part == extra.part) {
      some(at) => @extras[at].options += extra.options
      none => @extras.push(extra)
    }
  }

  self
}

fn Writer.writings_in(self, notation: Notation, edit budget: Budget) -> Writings {
  match @rule.form {
    :positional(patterns) => @positional_writings(notation, patterns, edit budget)
    :any_order(parts) => @any_order_writings(notation, parts, edit budget)
  }
}

// Returns none if these parts can't be written in this notation, or expansion would refuse them.
fn Writer.writing(
  self,
  notation: Notation,
  take parts: List<read Tree?>,
  edit budget: Budget,
  takes_extras: Bool = false,
) -> Writing? {
  // Even a lone part needs brackets once another is added.
  value: Tree = if takes_extras and notation is :list {
    :list(values_in(parts))
  } else {
    try @rule.written_in(notation, parts)
  }

  offered = try @rule.read_back(@schema, parts, value, edit budget)
  budget.keep(15 + parts.size / 2 + 2 * offered.size)
  var option = Option {
    cost: member_cost(@rule.name, value),
    right: Set(),
    wrong: Set(),
    takes_extras,
    notation,
  }

  for name, given in offered {
    goal = @goals[name]
    if given == goal.value {
      option.right.add(goal.position)
    } else {
      option.wrong.add(goal.position)
    }
  }

  Writing { parts, option }
}

// Returns what the parts offer when they're written as `written`, or none if that's refused.
fn Rule.read_back(
  self,
  schema: Schema,
  parts: [read Tree?],
  written: Tree,
  edit budget: Budget,
) -> Map<Text, Tree>? {
  count = parts.count(part => part is not none)
  steps = @steps_to_read(count, parts.sum(part => part.map(value => weight(value)) else 0))

  // A text is also joined and split, and a piece may be tested both as a literal and as text.
  budget.spend(if @splits(written) { 2 * steps } else { steps })
  some(@read(schema, written)) catch _ {
    // Finding out why it's refused takes a matching of all the parts, for each value.
    if @form is :any_order(all) { budget.spend((count + 1) * all.size * all.size) }
    none
  }
}

// About how long `read` takes to accept `count` values, which weigh this much in all.
fn Rule.steps_to_read(self, count: Size, total_weight: Int) -> Int {
  tests = total_weight * @covered.size * @test_steps
  15 * (total_weight + @covered.size) + match @form {
    // A field is tested with one of the values, in each pattern of the right length.
    :positional(patterns) =>
      patterns.size + patterns.count(pattern => pattern.size == count) * tests / max(count, 1)
    // Each field is tested with each value, and then the values are placed one by one.
    :any_order(parts) => tests + count * count * parts.size / 10
  }
}

fn Writer.positional_writings(
  self,
  notation: Notation,
  patterns: [List<Part>],
  edit budget: Budget,
) -> Writings {
  drafts = patterns.flat_map(pattern => {
    budget.spend(patterns.size)
    has_rival = patterns.count(other => other.size == pattern.size) > 1
    @positional_drafts(notation, pattern, has_rival, edit budget)
  })

  Writings { list: drafts.filter_map(draft => @writing(notation, copy draft, edit budget)) }
}

// Where another pattern has the same length, any part may be the one that tells them apart.
fn Writer.positional_drafts(
  self,
  notation: Notation,
  pattern: [Part],
  has_rival: Bool,
  edit budget: Budget,
) -> List<List<read Tree?>> {
  var drafts: List<List<read Tree?>> = [[]]
  for part in pattern {
    var values = @values(notation, part, edit budget)
    values.sort_by_int(value => @cost_alone(notation, part, value))
    if not has_rival and not @is_contested(part) { values.truncate(1) }
    size = drafts.size * values.size * (2 + pattern.size / 2)
    budget.spend(size)
    budget.check_room(size)
    drafts = drafts.flat_map(draft => values.map(value => draft + [some(value)]))
  }

  budget.keep(drafts.size * (2 + pattern.size / 2))
  drafts
}

fn Writer.any_order_writings(
  self,
  notation: Notation,
  parts: [Part],
  edit budget: Budget,
) -> Writings {
  slots = List.filled_by(parts.size, at => @slot(notation, parts, at, edit budget))
  extra_picks = @extra_picks(slots)
  var drafts = drafting.unambiguous_drafts(slots, extra_picks, edit budget), extras = List<Extra>()
  for part, pick in extra_picks {
    value = slots[part].picks[pick].value else panic("an extra has a value")
    right = Set.of(parts[part].fields.map(name => @goals[name].position))
    extras.push(Extra {
      part,
      value,
      options: [Option { cost: @rule.part_cost(notation, value), right, wrong: Set(), notation }],
    })

    // An extra is charged for a comma or a separator, which a first part doesn't need. So it also
    // starts a draft.
    drafts.push(List.filled_by(parts.size, at => if at == part { some(pick) } else { none }))
  }

  takes_extras = not extras.is_empty()
  list = drafts.filter_map(draft => {
    values = List.filled_by(parts.size, part => slots[part].picks[try draft[part]].value)
    @writing(notation, values, edit budget, takes_extras)
  })

  Writings { list, extras }
}

// A contested part can be an extra if its value is right for all of its fields and fits no other
// part, since adding it to a writing then spoils nothing.
fn Writer.extra_picks(self, slots: [Slot]) -> Map<Size, Size> {
  var picks = Map<Size, Size>()
  for part, slot in slots {
    if slot.is_required or not slot.is_contested { continue }
    for at, pick in slot.picks {
      if pick.value is not none and pick.is_complete and pick.also_fits.is_empty() {
        picks[part] = at
      }
    }
  }

  // Without extras, the work doubles for each of these parts. With them, it doubles for each
  // shorthand that shares a field, from a higher start. The length is the same either way.
  is_slower = @rule.covered.any(
    name => picks.size <= 4 + @schema.rules.count((_, rule) => rule.covered.has(name))
  )
  if is_slower { Map() } else { picks }
}

// What could be written for the part `own`, when the parts come in any order.
fn Writer.slot(self, notation: Notation, parts: [Part], own: Size, edit budget: Budget) -> Slot {
  part = parts[own]
  var values: List<read Tree?> = if part.is_required { [] } else { [none] }
  for value in @values(notation, part, edit budget) {
    budget.spend(weight(value) * @rule.covered.size * @rule.test_steps)
    values.push(value)
  }

  var picks = values.map(value => Pick {
    value,
    cost: @cost_alone(notation, part, value),
    is_complete: @explicit_cost(part, value) == 0,
    also_fits: @also_fits(notation, parts, own, value),
  })

  // A value that fits no other part never adds a reading, so nothing dearer is worth trying.
  picks.sort_by_int(pick => pick.cost)
  clear = picks.find_where(pick => pick.value is not none and pick.also_fits.is_empty())
  is_contested = @is_contested(part)
  if clear is some(last) and not is_contested { picks.truncate(last + 1) }
  Slot { picks, is_required: part.is_required, is_contested }
}

// Returns the other parts that a pick for the part `own` could be taken for.
fn Writer.also_fits(
  self,
  notation: Notation,
  parts: [Part],
  own: Size,
  pick: read Tree?,
) -> List<Size> {
  value = pick else return []
  token = @rule.token_for(notation, value) else panic("each pick can be written")
  var others = List<Size>()
  for at, part in parts {
    if at != own and part.accepts_token(@schema, token) { others.push(at) }
  }

  others
}

// Counts the part and the explicit fields that it still needs, as if no other shorthand were
// written.
fn Writer.cost_alone(self, notation: Notation, part: Part, pick: read Tree?) -> Int {
  own_cost = if pick is some(value) { @rule.part_cost(notation, value) } else { 0 }
  own_cost + @explicit_cost(part, pick)
}

fn Writer.explicit_cost(self, part: Part, pick: read Tree?) -> Int {
  var cost = 0
  for name in part.fields {
    goal = @goals[name]
    offered = pick else @rule.resets.get(name)
    is_wrong = if offered is some(value) { value != goal.value } else { goal.is_changed }
    if is_wrong { cost += goal.explicit_cost }
  }

  cost
}

fn Writer.values(self, notation: Notation, part: Part, edit budget: Budget) -> List<read Tree> {
  from self

  var values = List<read Tree>()
  for name in part.fields { values.push_unique(@goals[name].value) }
  budget.spend(values.sum(value => weight(value)) * part.fields.size * (@rule.test_steps + 5))
  values.retain(value => part.accepts(@schema, value))
  if notation is :text {
    budget.spend(100 * values.sum(value => weight(value)))
    values.retain(value => @rule.survives_text(@schema, part, value))
  }

  values
}

fn Writer.is_contested(self, part: Part) -> Bool { part.fields.any(name => @contested.has(name)) }
