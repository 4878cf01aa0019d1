// Contracts a record from its innermost sections outward. The code in search/ decides how each of
// them is written.
part of shorthand

// `full` and `base` are full records of the schema, as `expand_record` returns them.
fn contract_checked(schema: Schema, full: Tree, base: read Tree?, limit: Budget) -> Contraction {
  var searches = Searches { limit }
  short = contract_record(schema, full, base, edit searches)

  // Saving a wrong contraction would lose someone's settings, so a bug has to stop here.
  again = expand_record(schema, short, base) catch e { panic("a contraction was refused: {e}") }
  if again != full { panic("a contraction changed its record") }
  Contraction { written: short, is_shortest: searches.are_all_finished }
}

// There's a search for the record and one for each section, and each starts with the whole limit.
data Searches { limit: Budget, are_all_finished: Bool = true }

fn contract_record(schema: Schema, full: Tree, base: read Tree?, edit searches: Searches) -> Tree {
  goals = goals_of(schema, full, base, edit searches)
  var budget = copy searches.limit
  shortest_writing(schema, goals, edit budget) catch LimitReached(_) {
    searches.are_all_finished = false
    object_with(schema, goals, chosen: json.from_members([]))
  }
}

fn goals_of(
  schema: Schema,
  full: Tree,
  base: read Tree?,
  edit searches: Searches,
) -> Map<Text, Goal> {
  var goals = Map<Text, Goal>()
  for name, declared in schema.fields {
    value = full.get(name) else panic("a full record has every field")
    inherited = base?.get(name)
    is_changed = declared.fallback(inherited) != value

    // An unchanged section is never written, so its search mustn't count against the whole.
    explicit: Tree = if is_changed {
      contract_explicit(declared.content, value, inherited, edit searches)
    } else {
      value
    }

    goals[name] = Goal {
      position: goals.size,
      value,
      is_changed,
      explicit_cost: member_cost(name, explicit),
      explicit,
    }
  }

  goals
}

fn contract_explicit(
  content: Content,
  value: Tree,
  inherited: read Tree?,
  edit searches: Searches,
) -> Tree {
  match content {
    :value(_) => value
    :optional_section(_) if value is :null => value
    :section(schema) | :optional_section(schema) =>
      contract_record(schema, value, inherited, edit searches)
    :merging_map(schema) if inherited is some(base) =>
      contract_entries(schema, value, base, edit searches)
    :section_list(schema) | :section_map(schema) | :merging_map(schema) =>
      contract_each(schema, value, edit searches)
  }
}

fn contract_each(schema: Schema, records: Tree, edit searches: Searches) -> Tree {
  match records {
    :list(items) => :list(items.map(item => contract_record(schema, item, none, edit searches)))
    :object(members) => {
      var short = json.from_members([])
      for at, name in members.names {
        _ = short.put(name, contract_record(schema, members.values[at], none, edit searches))
      }

      short
    }
    else => panic("sections are expanded to a list or an object")
  }
}
