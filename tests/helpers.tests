import json { Tree }
import shorthand { Field, Schema, field }

pub fn tree(source: Str) -> Tree {
  json.parse(source).tree() catch e { panic("bad JSON: {e}") }
}

// Returns the full record as JSON, or else the message that refuses it.
pub fn expanded(schema: Schema, written: Str) -> Text {
  schema.expand(tree(written)).json() catch e { "{e}" }
}

pub fn expanded_over(schema: Schema, written: Str, base: Str) -> Text {
  schema.expand_over(tree(written), tree(base)).json() catch e { "{e}" }
}

pub fn contracted(schema: Schema, record: Str) -> Text {
  schema.contract(tree(record)).json() catch e { "{e}" }
}

pub fn contracted_over(schema: Schema, record: Str, base: Str) -> Text {
  schema.contract_over(tree(record), tree(base)).json() catch e { "{e}" }
}

pub fn is_color(value: Tree) -> Bool { value is :text(text) and text.starts_with("#") }

// An integer field for each word, whose default is 0.
pub fn integers(names: Str) -> List<Field> {
  names.words().map(name => field(name, :integer, tree("0")))
}
