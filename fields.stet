part of shorthand

// One member of a full record.
pub type Field { name: Text, kind: Kind, default: Tree? }

// A field with no default has to be given.
pub fn field(name: Str, take kind: Kind, take default: Tree? = none) -> Field {
  Field { name, kind, default }
}

fn check_fields(fields: [Field]) -> Map<Text, Field> {
  var by_name = Map<Text, Field>()
  for declared in fields {
    name = declared.name
    if by_name.has(name) { fail SchemaError { name, mistake: :declared_twice } }
    if declared.default is some(value) and not declared.kind.accepts(value) {
      fail SchemaError { name, mistake: :bad_default }
    }

    by_name[name] = declared
  }

  by_name
}
