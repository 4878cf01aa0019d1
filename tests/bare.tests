import shorthand {
  Omitted, Schema, SchemaError, four_sides, in_order, optional_section, section, section_list,
  section_map,
}
import ./helpers { contracted_over, contracted_whole_over, expanded, expanded_over, integers }
import ./schemas { box, plugin }

test "a bare name stands for a whole section" {
  schema = Schema([section_list("plugins", plugin())], bare: "plugins")
  expect expanded(schema, `["lint",{"name":"test","level":2}]`)
    == `{"plugins":[{"name":"lint","level":0},{"name":"test","level":2}]}`
}

test "a bare value can be a shorthand's" {
  sides = Schema(integers("t r b l"), [four_sides("all", "t", "r", "b", "l")], bare: "all")
  expect expanded(Schema([section("margin", sides)]), `{"margin":[1,2]}`)
    == `{"margin":{"t":1,"r":2,"b":1,"l":2}}`
}

test "a bare name in a layer leaves the other fields alone" {
  expect expanded_over(plugin(), `"b"`, `{"name":"a","level":2}`) == `{"name":"b","level":2}`
}

test "an object or null is never a bare value" {
  expect expanded(plugin(), `{"level":1}`) == "name: a value is required"
  expect expanded(plugin(), "null") == "expected a record"
}

test "an unknown name or a section can't be bare" {
  declared =
    each(section("p", plugin()), optional_section("p", plugin()), section_map("p", plugin()))
  expect Schema([declared], bare: each("p", "q")) fails SchemaError { mistake: :cannot_be_bare, .. }
}

test "a bare digit is still shorter than writing nothing" {
  schema = box(kind: :integer, bare: "margin")
  (record, short): (Text, Text) =
    each((`{"top":1,"right":1,"bottom":1,"left":1}`, "1"), ("10", `{}`), ("[1,2]", `{}`))

  expect contracted_over(schema, record, record) == short
  expect contracted_whole_over(schema, record, record) == short
}

test "an empty layer contracts to a bare digit only if that resets nothing it inherited" {
  (omitted, short): (Omitted, Text) = each((Omitted.keep, `1`), (Omitted.reset, `{}`))
  schema = Schema(integers("a b c"), [in_order("ab", ["a", "b"], 1, omitted)], bare: "ab")
  expect contracted_over(schema, `{}`, `[1,2]`) == short
  expect contracted_over(schema, `{"c":3}`, `[1,2]`) == `{"c":3}`
}
