import json
import shorthand { Schema, field, in_order, optional_section, section, section_list, section_map }
import ./helpers { contracted, contracted_over, integers, tree }
import ./schemas { plugin }

test "what's default or inherited is left out" {
  schema = Schema(integers("a b"))
  expect contracted(schema, `{"b":2,"a":0}`) == `{"b":2}`
  expect contracted_over(schema, `{"a":0,"b":2}`, `{"a":1,"b":2}`) == `{"a":0}`
}

test "a record that can't be expanded can't be contracted" {
  expect contracted(plugin(), `{"level":1}`) == "name: a value is required"
}

test "a number keeps its spelling" {
  expect contracted(Schema([field("a", :number, tree("1"))]), `{"a":1.0}`) == `{"a":1.0}`
}

test "an object is only its field's default if its members are in the same order" {
  schema = Schema([field("extra", :anything, tree(`{"a":1,"b":2}`))])
  expect contracted(schema, `{"extra":{"a":1,"b":2}}`) == `{}`
  expect contracted(schema, `{"extra":{"b":2,"a":1}}`) == `{"extra":{"b":2,"a":1}}`
}

test "a bare value is used if it says everything" {
  expect contracted(plugin(), `{"name":"a","level":0}`) == `"a"`
  record = each(`{"name":"a","level":1}`, `{"name":null}`, `{"name":{"name":1}}`)
  expect contracted(plugin(), record) == record
  expect contracted_over(plugin(), `"a"`, `"a"`) == `{}`
}

test "a bare shorthand is used if it says everything" {
  schema =
    Schema([field("a", :anything)] + integers("b c"), [in_order("ab", ["a", "b"])], bare: "ab")
  expect contracted(schema, `{"a":1}`) == `1`
  expect contracted(schema, `{"a":1,"b":2}`) == `[1,2]`
  expect contracted(schema, `{"a":1,"c":2}`) == `{"a":1,"c":2}`

  awkward = each(`null`, `{}`, `[1,2]`)
  expect contracted(schema, `{"a":` + awkward + `}`) == "[{awkward}]"
}

test "sections are contracted too" {
  schema = Schema([
    section("one", Schema(integers("x y"))),
    optional_section("maybe", Schema(integers("x y"))),
    section_list("list", plugin()),
    section_map("map", plugin()),
  ])

  expect contracted(schema, `{"one":{"x":0},"maybe":null,"list":[],"map":{}}`) == `{}`
  expect contracted(schema, `{"maybe":{"x":0},"list":[{"name":"a"}],"map":{"k":{"name":"b"}}}`)
    == `{"maybe":{},"list":["a"],"map":{"k":"b"}}`
  expect contracted_over(schema, `{"one":{"x":1,"y":2},"maybe":null}`, `{"one":{"x":1},"maybe":{}}`)
    == `{"one":{"y":2},"maybe":null}`
}

test "any JSON value survives in a bare field" (sample: json.Sample) {
  full = json.from_members([("name", sample.tree()), ("level", tree("0"))])
  expect plugin().expand(tree(plugin().contract(full).json())) == full
}

test "a name is as long as it is with its escapes" {
  schema = Schema([field("\n\n", :integer)], [in_order("abc", ["\n\n"])])
  expect contracted(schema, `{"\n\n":1}`) == `{"abc":1}`
}

test "a map keeps the order of its names, even over a base that has them in another" {
  schema = Schema([section_map("map", plugin())])
  record = `{"map":{"y":"b","x":"a"}}`
  expect contracted_over(schema, record, `{"map":{"x":"a","y":"b"}}`) == record
  expect contracted_over(schema, record, record) == `{}`
}
