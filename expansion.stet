part of shorthand

// `base` is a full record of the same schema, if there is one.
fn expand_record(schema: Schema, written: Tree, base: read Tree?, path: Str) -> Tree fails Error {
  offers = read_shorthands(schema, written, path)
  var full = json.from_members([])
  for name, declared in schema.fields {
    here = member_path(path, name)
    value = match written.get(name) {
      some(explicit) => expand_explicit(declared, explicit, here)
      none => implied_value(declared, offers.get(name) else [], base?.get(name), here)
    }

    _ = full.put(name, value)
  }

  full
}

// Returns the offers for each field. A shorthand has to make sense even if all of its fields are
// overridden.
fn read_shorthands(schema: Schema, written: Tree, path: Str) -> Map<Text, List<Offer>> fails Error {
  :object(members) = written else fail Error { path, problem: :not_a_record }
  var offers = Map<Text, List<Offer>>()
  for at, name in members.names {
    if schema.fields.has(name) { continue }
    here = member_path(path, name)
    rule = schema.rules.get(name) else fail Error { path: here, problem: :unknown_name }
    offered = rule.read(schema, members.values[at]) catch problem {
      fail Error { path: here, problem }
    }

    for covered, value in offered {
      offers.get_or_insert(covered, []).push(Offer { rule, value })
    }
  }

  offers
}

fn expand_explicit(declared: Field, value: Tree, path: Str) -> Tree fails Error {
  if not declared.kind.accepts(value) {
    fail Error { path, problem: :wrong_kind(declared.kind.description()) }
  }

  value
}

// What a field holds when it isn't written explicitly.
fn implied_value(declared: Field, offers: [Offer], inherited: read Tree?, path: Str) -> Tree
    fails Error {
  offered = winning_offer(offers) catch problem { fail Error { path, problem } }
  offered else declared.fallback(inherited) else fail Error { path, problem: :missing }
}

// What a field holds when neither it nor a shorthand for it is written.
fn Field.fallback(self, inherited: read Tree?) -> Tree? {
  if inherited is some(value) { value } else { @default }
}
