// Lists the ways of writing a shorthand that could be in a shortest contraction. A part is always
// the value of one of the fields that it fills.
//
// Trying every combination would double the work with each part, so a part whose choice can't
// affect anything else is decided by itself, and extras are left for the plan to decide.
part of shorthand

// One way to write a shorthand, and what it does to the goals. A part that's left out is none.
data Writing { parts: List<read Tree?>, option: Option }

// A part that may be added to each writing whose option takes extras. It has an option for each
// notation in which that's so.
data Extra { part: Size, value: read Tree, options: List<Option> }

data Writings { list: List<Writing>, extras: List<Extra> = [] }

// Writes one shorthand, in one notation, for one record.
data Writer {
  rule: read Rule,
  notation: Notation,
  schema: read Schema,
  goals: read Map<Text, Goal>,
  contested: read Set<Text>,
}

fn Rule.writings(
  self,
  schema: Schema,
  goals: Map<Text, Goal>,
  contested: Set<Text>,
  edit budget: Budget,
) -> Writings {
  list_writer = Writer { rule: self, notation: :list, schema, goals, contested }
  var writings = list_writer.form_writings(edit budget)
  if @separator is not none {
    text_writer = Writer { ..list_writer, notation: :text }
    writings = writings.merged_with(text_writer.form_writings(edit budget))
  }

  for part in @form.lone_parts() {
    writings.list += list_writer.lone_writings(part, edit budget)
  }

  writings
}

// A part that's an extra in both notations stays one extra, so that the plan takes no more steps.
fn Writings.merged_with(take self, take other: Writings) -> Writings {
  @list += other.list
  for extra in take other.extras {
    match @extras.find_where(own => own.part == extra.part) {
      some(at) => @extras[at].options += extra.options
      none => @extras.push(extra)
    }
  }

  self
}

fn Writer.form_writings(self, edit budget: Budget) -> Writings {
  match @rule.form {
    :positional(patterns) => @positional_writings(patterns, edit budget)
    :any_order(parts) => @any_order_writings(parts, edit budget)
  }
}

// Tries each of a part's values with no other part, since it may then cost less than `cost_alone`
// says (see `needs_brackets`). A value that would be split is left to the writer of texts.
fn Writer.lone_writings(self, part: Part, edit budget: Budget) -> List<Writing> {
  from self

  @values(part, edit budget).filter_map(value => {
    if @rule.splits(value) { none } else { @writing([value], edit budget) }
  })
}

// Returns none if these parts can't be written in this notation, or expansion would refuse them.
fn Writer.writing(
  self,
  take parts: List<read Tree?>,
  edit budget: Budget,
  takes_extras: Bool = false,
) -> Writing? {
  place: Place = if takes_extras { :member_with_extras } else { :member }
  value = try @rule.written_in(@notation, parts, place)
  offered = try @rule.read_back(@schema, parts, value, edit budget)
  budget.keep(items_in_writing(parts.size, offered.size))
  var option = Option {
    cost: member_cost(@rule.name, value),
    right: Set(),
    wrong: Set(),
    takes_extras,
    notation: @notation,
  }

  for name, given in offered {
    goal = @goals[name]
    if given == goal.value {
      option.right.add(goal.position)
    } else {
      option.wrong.add(goal.position)
    }
  }

  Writing { parts, option }
}

// Counts the part and the explicit fields that it still needs, as if no other shorthand were
// written.
fn Writer.cost_alone(self, part: Part, pick: read Tree?) -> Int {
  own_cost = if pick is some(value) { @rule.part_cost(@notation, value) } else { 0 }
  own_cost + @explicit_cost(part, pick)
}

fn Writer.explicit_cost(self, part: Part, pick: read Tree?) -> Int {
  var cost = 0
  for name in part.fields {
    goal = @goals[name]
    offered = pick else @rule.resets.get(name)
    is_wrong = if offered is some(value) { value != goal.value } else { goal.is_changed }
    if is_wrong { cost += goal.explicit_cost }
  }

  cost
}

// Returns the values that the part could have, which are those of its fields that it can hold.
fn Writer.values(self, part: Part, edit budget: Budget) -> List<read Tree> {
  from self

  var values = List<read Tree>()
  for name in part.fields { values.push_unique(@goals[name].value) }
  budget.spend(@rule.steps_to_find_values(part, values))
  values.retain(value => part.accepts(@schema, value))
  if @notation is :text {
    budget.spend(steps_to_try_in_text(values))
    values.retain(value => @rule.survives_text(@schema, part, value))
  }

  values
}

fn Writer.is_contested(self, part: Part) -> Bool { part.fields.any(name => @contested.has(name)) }
