import json { Tree }
import shorthand { Contraction, Schema }

pub fn tree(source: Str) -> Tree {
  json.parse(source).tree() catch e { panic("bad JSON: {e}") }
}

// Returns the full record as JSON, or else the message that refuses it.
pub fn expanded(schema: Schema, written: Str) -> Text {
  schema.expand(tree(written)).json() catch e { "{e}" }
}

pub fn expanded_over(schema: Schema, written: Str, base: Str) -> Text {
  schema.expand_over(tree(written), tree(base)).json() catch e { "{e}" }
}

// Returns the contraction as JSON, which has to be within the search's limit, or else the message.
pub fn contracted(schema: Schema, record: Str) -> Text {
  written = schema.contract(tree(record)) catch e { return "{e}" }
  expect schema.contraction(tree(record)) == Contraction { written, is_shortest: true }
  written.json()
}

pub fn contracted_over(schema: Schema, record: Str, base: Str) -> Text {
  written = schema.contract_over(tree(record), tree(base)) catch e { return "{e}" }
  expect schema.contraction_over(tree(record), tree(base))
    == Contraction { written, is_shortest: true }
  written.json()
}

pub fn contracted_whole_over(schema: Schema, record: Str, base: Str) -> Text {
  written = schema.contract_whole_over(tree(record), tree(base)) catch e { return "{e}" }
  expect schema.contraction_whole_over(tree(record), tree(base))
    == Contraction { written, is_shortest: true }
  written.json()
}

pub fn is_color(value: Tree) -> Bool { value is :text(text) and text.starts_with("#") }
