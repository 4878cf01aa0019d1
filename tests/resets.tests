import shorthand { Omitted, Schema, SchemaError, field, in_order, positional }
import ./helpers { expanded, expanded_over, integers }

fn row(omitted: Omitted) -> Schema {
  Schema(integers("a b c"), [
    in_order("ab", ["a", "b"], omitted: omitted),
    positional("all", [[["a", "b", "c"]]]),
    positional("bc", [[["b", "c"]]]),
  ])
}

test "an omitted part is inherited, unless it's declared to be reset" {
  expect expanded_over(row(:keep), `{"ab":1}`, `{"all":9}`) == `{"a":1,"b":9,"c":9}`
  expect expanded_over(row(:reset), `{"ab":1}`, `{"all":9}`) == `{"a":1,"b":0,"c":9}`
}

test "nothing is reset by a shorthand that's complete, or isn't written" {
  expect expanded_over(row(:reset), `{"ab":[1,2]}`, `{"all":9}`) == `{"a":1,"b":2,"c":9}`
  expect expanded_over(row(:reset), `{"a":1}`, `{"all":9}`) == `{"a":1,"b":9,"c":9}`
}

test "a reset overlaps like any other value of its shorthand" {
  expect expanded(row(:reset), `{"b":5,"ab":1}`) == `{"a":1,"b":5,"c":0}`
  expect expanded(row(:reset), `{"ab":1,"all":9}`) == `{"a":1,"b":0,"c":9}`
  expect expanded(row(:keep), `{"ab":1,"all":9}`) == `{"a":1,"b":9,"c":9}`
  expect expanded(row(:reset), `{"ab":1,"bc":9}`).starts_with("b: ab and bc disagree")
  expect expanded(row(:keep), `{"ab":1,"bc":9}`) == `{"a":1,"b":9,"c":9}`
}

test "only a part that can be omitted needs a default to be reset to" {
  fields = [field("name", :text)] + integers("size")
  schema = Schema(fields, [in_order("file", ["name", "size"], omitted: :reset)])
  expect expanded(schema, `{"file":"a"}`) == `{"name":"a","size":0}`
  expect Schema(fields, [in_order("file", ["size", "name"], omitted: :reset)]) fails SchemaError {
    name: "file",
    mistake: :no_default_to_reset_to("name"),
  }
}
