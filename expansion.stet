part of shorthand

// `base` is a full record of the same schema, if there is one.
fn expand_record(schema: Schema, written: Tree, base: read Tree?, path: Str) -> Tree fails Error {
  :object(members) = written else fail Error { path, problem: :not_a_record }
  for name in members.names {
    if not schema.fields.has(name) {
      fail Error { path: member_path(path, name), problem: :unknown_name }
    }
  }

  var full = json.from_members([])
  for name, declared in schema.fields {
    value = expand_field(declared, written.get(name), base?.get(name), member_path(path, name))
    _ = full.put(name, value)
  }

  full
}

fn expand_field(declared: Field, given: read Tree?, inherited: read Tree?, path: Str) -> Tree
    fails Error {
  value = given else return unwritten_value(declared, inherited, path)
  if not declared.kind.accepts(value) {
    fail Error { path, problem: :wrong_kind(declared.kind.description()) }
  }

  value
}

// What a field holds when neither it nor a shorthand for it is written.
fn unwritten_value(declared: Field, inherited: read Tree?, path: Str) -> Tree fails Error {
  if inherited is some(value) { return value }
  declared.default else fail Error { path, problem: :missing }
}
