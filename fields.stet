part of shorthand

// One member of a full record.
pub type Field { name: Text, content: Content, default: Tree? }

type Content =
  | value(Kind)
  | section(Schema)
  | optional_section(Schema)
  | section_list(Schema)
  | section_map(Schema)
  | merging_map(Schema)

// A field with no default has to be given.
pub fn field(name: Str, take kind: Kind, take default: Tree? = none) -> Field {
  Field { name, content: :value(kind), default }
}

// A record inside a record. It may be left out if all of its own fields may. A layer changes only
// those of its fields that it writes.
pub fn section(name: Str, take schema: Schema) -> Field {
  default = schema.default_record()
  Field { name, content: :section(schema), default }
}

// A section that's null until it's written. A layer can write null to remove it.
pub fn optional_section(name: Str, take schema: Schema) -> Field {
  Field { name, content: :optional_section(schema), default: Tree.null }
}

// A list of sections, which is empty by default. A layer replaces the whole list.
pub fn section_list(name: Str, take schema: Schema) -> Field {
  Field { name, content: :section_list(schema), default: Tree.list([]) }
}

// Sections under names that the author chooses, with none by default. A layer replaces them all.
pub fn section_map(name: Str, take schema: Schema) -> Field {
  Field { name, content: :section_map(schema), default: json.from_members([]) }
}

// A map of sections in which a layer changes only the entries that it names. Each is merged with
// the base's entry of that name, or removes it if it's null.
pub fn merging_map(name: Str, take schema: Schema) -> Field {
  Field { name, content: :merging_map(schema), default: json.from_members([]) }
}

fn Schema.default_record(self) -> Tree? {
  var record = json.from_members([])
  for name, declared in @fields { _ = record.put(name, try declared.default) }
  record
}

// The other kinds of section are written as objects, which would be taken for the record itself.
fn Field.can_be_bare(self) -> Bool { @content is :value(_) | :section_list(_) }

fn Schema.kind_of(self, covered: Str) -> read Kind {
  :value(kind) = @fields[covered].content else panic("a shorthand never covers a section")
  kind
}

spec fn has_fields(by_name: Map<Text, Field>, fields: [Field]) -> Bool {
  by_name.keys() == fields.map(declared => declared.name)
    and every declared in fields { identical(by_name.get(declared.name), some(declared)) }
}

fn check_fields(fields: [Field]) -> Map<Text, Field> {
  claim if succeeds { has_fields(result, fields) }

  var by_name = Map<Text, Field>()
  for declared in fields {
    name = declared.name
    if by_name.has(name) { fail SchemaError { name, mistake: :declared_twice } }
    if declared.content is :value(kind)
        and declared.default is some(value)
        and not kind.accepts(value) {
      fail SchemaError { name, mistake: :bad_default }
    }

    by_name[name] = declared
  }

  by_name
}
