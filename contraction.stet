part of shorthand

// `full` and `base` are full records of the schema, as `expand_record` returns them.
fn contract_checked(schema: Schema, full: Tree, base: read Tree?) -> Tree {
  short = contract_record(schema, full, base)

  // Saving a wrong contraction would lose someone's settings, so a bug has to stop here.
  again = expand_record(schema, short, base, "") catch e { panic("a contraction was refused: {e}") }
  if again != full { panic("a contraction changed its record") }
  short
}

fn contract_record(schema: Schema, full: Tree, base: read Tree?) -> Tree {
  goals = goals_of(schema, full, base)
  object = shortest_object(goals)
  if shortest_bare(schema, goals) is some(bare) and length(bare) < length(object) {
    bare
  } else {
    object
  }
}

// This is what "shortest" measures.
fn length(written: Tree) -> Size { written.json().size }

// What a contraction has to achieve for one field.
data Goal {
  value: read Tree,
  // Whether the field would have another value if nothing were written for it.
  is_changed: Bool,
  // The shortest way to write the value explicitly.
  explicit: Tree,
}

fn goals_of(schema: Schema, full: Tree, base: read Tree?) -> Map<Text, Goal> {
  var goals = Map<Text, Goal>()
  for name, declared in schema.fields {
    value = full.get(name) else panic("a full record has every field")
    inherited = base?.get(name)
    goals[name] = Goal {
      value,
      is_changed: declared.fallback(inherited) != value,
      explicit: contract_explicit(declared.content, value, inherited),
    }
  }

  goals
}

fn contract_explicit(content: Content, value: Tree, inherited: read Tree?) -> Tree {
  match content {
    :value(_) => value
    :optional_section(_) if value is :null => value
    :section(schema) | :optional_section(schema) => contract_record(schema, value, inherited)
    :section_list(schema) | :section_map(schema) => contract_each(schema, value)
  }
}

fn contract_each(schema: Schema, records: Tree) -> Tree {
  match records {
    :list(items) => :list(items.map(item => contract_record(schema, item, none)))
    :object(members) => {
      var short = json.from_members([])
      for at, name in members.names {
        _ = short.put(name, contract_record(schema, members.values[at], none))
      }

      short
    }
    else => panic("sections are expanded to a list or an object")
  }
}

fn shortest_object(goals: Map<Text, Goal>) -> Tree {
  var object = json.from_members([])
  for name, goal in goals {
    if goal.is_changed { _ = object.put(name, goal.explicit) }
  }

  object
}

// Returns none if no bare value means this record.
fn shortest_bare(schema: Schema, goals: Map<Text, Goal>) -> Tree? {
  bare = try schema.bare
  goal = try goals.get(bare)
  is_enough = goals.all((name, other) => name == bare or not other.is_changed)
  if is_enough and is_bare_value(goal.explicit) { goal.explicit } else { none }
}
