part of shorthand

// Each plain field that was written by its own name has that value, whatever else was written.
spec fn keeps_explicit_fields(schema: Schema, written: Tree, full: Tree) -> Bool {
  every name, declared in schema.fields {
    if declared.content is :value(_) and written.member_named(name) is some(value) {
      full.has_member(name, value)
    }
  }
}

// `base` is a full record of the same schema. If it's none or null, nothing is inherited.
fn expand_record(schema: Schema, written: Tree, base: read Tree?, path: Str) -> Tree fails Error {
  claim if succeeds { keeps_explicit_fields(schema, written, result) }

  if schema.bare is some(name) and is_bare_value(written) {
    expand_members(schema, json.from_members([(name, written)]), base, path)
  } else {
    expand_members(schema, written, base, path)
  }
}

// An object is always the record itself, and null always means that there's no record.
fn is_bare_value(written: Tree) -> Bool { written is not :object(_) | :null }

fn expand_members(schema: Schema, written: Tree, base: read Tree?, path: Str) -> Tree fails Error {
  claim if succeeds { keeps_explicit_fields(schema, written, result) }

  offers = read_shorthands(schema, written, path)
  names = schema.fields.keys()
  var members = List<(Str, Tree)>()
  for at, name in names {
    invariant members.size == at and every done in 0..at { members[done].0 == names[done] }
    invariant every done in 0..at {
      if schema.fields[names[done]].content is :value(_)
          and written.member_named(names[done]) is some(explicit) {
        identical(members[done].1, explicit)
      }
    }

    declared = schema.fields[name]
    here = member_path(path, name)
    value = match written.get(name) {
      some(explicit) => expand_explicit(declared.content, explicit, base?.get(name), here)
      none => implied_value(declared, offers.get(name) else [], base?.get(name), here)
    }

    members.push((name, value))
  }

  json.from_members(members)
}

// Returns the offers for each field. A shorthand has to make sense even if all of its fields are
// overridden.
fn read_shorthands(schema: Schema, written: Tree, path: Str) -> Map<Text, List<Offer>> fails Error {
  :object(members) = written else fail Error { path, problem: :not_a_record }
  var offers = Map<Text, List<Offer>>()
  for at, name in members.names {
    if schema.fields.has(name) { continue }
    here = member_path(path, name)
    rule = schema.rules.get(name) else fail Error { path: here, problem: :unknown_name }
    offered = rule.read(schema, members.values[at]) catch problem {
      fail Error { path: here, problem }
    }

    for covered, value in offered {
      offers.get_or_insert(covered, []).push(Offer { rule, value })
    }
  }

  offers
}

fn expand_explicit(content: Content, written: Tree, inherited: read Tree?, path: Str) -> Tree
    fails Error {
  claim if succeeds and content is :value(_) { identical(result, written) }

  match content {
    :value(kind) if kind.accepts(written) => written
    :value(kind) => fail Error { path, problem: :wrong_kind(kind.description()) }
    :optional_section(_) if written is :null => written
    :section(schema) | :optional_section(schema) => expand_record(schema, written, inherited, path)
    :section_list(schema) =>
      map_items(written, path, (item, here) => expand_record(schema, item, none, here))
    :section_map(schema) =>
      map_members(written, path, (item, here) => expand_record(schema, item, none, here))
  }
}

fn map_items(list: Tree, path: Str, convert: fn(Tree, Str) -> Tree fails Error) -> Tree
    fails Error {
  :list(items) = list else fail Error { path, problem: :wrong_kind("a list") }
  var converted = List<Tree>()
  for at, item in items { converted.push(convert(item, "{path}[{at}]")) }
  :list(converted)
}

fn map_members(object: Tree, path: Str, convert: fn(Tree, Str) -> Tree fails Error) -> Tree
    fails Error {
  :object(members) = object else fail Error { path, problem: :not_a_record }
  var converted = json.from_members([])
  for at, name in members.names {
    _ = converted.put(name, convert(members.values[at], member_path(path, name)))
  }

  converted
}

// What a field holds when it isn't written explicitly.
fn implied_value(declared: Field, offers: [Offer], inherited: read Tree?, path: Str) -> Tree
    fails Error {
  offered = winning_offer(offers) catch problem { fail Error { path, problem } }
  offered else declared.fallback(inherited) else fail Error { path, problem: :missing }
}

// What a field holds when neither it nor a shorthand for it is written.
fn Field.fallback(self, inherited: read Tree?) -> Tree? {
  if inherited is some(value) { value } else { @default }
}
