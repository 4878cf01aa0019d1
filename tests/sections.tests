import shorthand {
  Schema, SchemaError, field, in_order, optional_section, section, section_list, section_map,
}
import ./helpers { contracted_over, contracted_whole_over, expanded, expanded_over, integers }

fn point() -> Schema { Schema(integers("x y"), [in_order("at", ["x", "y"])]) }

test "a section has its own shorthands and defaults, and is merged over its base" {
  schema = Schema([section("p", point())])
  expect expanded(schema, `{}`) == `{"p":{"x":0,"y":0}}`
  expect expanded_over(schema, `{"p":{"y":3}}`, `{"p":{"at":[1,2]}}`) == `{"p":{"x":1,"y":3}}`
  expect expanded(schema, `{"p":null}`) == "p: expected a record"
}

test "a section with a required field is required" {
  schema = Schema([section("p", Schema([field("name", :text)]))])
  expect expanded(schema, `{}`) == "p: a value is required"
  expect expanded(schema, `{"p":{}}`) == "p.name: a value is required"
}

test "a layer can add, change or remove an optional section" {
  schema = Schema([optional_section("p", point())])
  expect expanded(schema, `{}`) == `{"p":null}`
  expect expanded_over(schema, `{"p":{}}`, `{}`) == `{"p":{"x":0,"y":0}}`
  expect expanded_over(schema, `{"p":{"y":2}}`, `{"p":{"x":1}}`) == `{"p":{"x":1,"y":2}}`
  expect expanded_over(schema, `{"p":null}`, `{"p":{"x":1}}`) == `{"p":null}`
}

test "each section in a list is expanded, and inherits nothing" {
  schema = Schema([section_list("ps", point())])
  expect expanded(schema, `{}`) == `{"ps":[]}`
  expect expanded_over(schema, `{"ps":[{"at":1}]}`, `{"ps":[{"y":2},{}]}`)
    == `{"ps":[{"x":1,"y":0}]}`
  expect expanded(schema, `{"ps":[{},{"y":""}]}`) == "ps[1].y: expected an integer"
  expect expanded(schema, `{"ps":{}}`) == "ps: expected a list"
}

test "each section in a map is expanded, and inherits nothing" {
  schema = Schema([section_map("ps", point())])
  expect expanded(schema, `{}`) == `{"ps":{}}`
  expect expanded_over(schema, `{"ps":{"a":{"at":1}}}`, `{"ps":{"a":{"y":2},"b":{}}}`)
    == `{"ps":{"a":{"x":1,"y":0}}}`
  expect expanded(schema, `{"ps":{"a":{"y":""}}}`) == "ps.a.y: expected an integer"
  expect expanded(schema, `{"ps":[]}`) == "ps: expected a record"
}

test "a layer inherits the sections that it leaves out, and a whole record has their defaults" {
  endpoint = Schema(integers("port"))
  schema = Schema([optional_section("tls", endpoint), section_list("routes", endpoint)])
  base = `{"tls":{"port":443},"routes":[{"port":80}]}`
  expect contracted_over(schema, `{}`, base) == `{}`
  expect contracted_whole_over(schema, `{}`, base) == `{"tls":null,"routes":[]}`
  expect contracted_whole_over(schema, `{"tls":{}}`, base) == `{"tls":{"port":0},"routes":[]}`
}

test "a shorthand can't fill a section" {
  expect Schema([section("p", point())], [in_order("s", ["p"])]) fails SchemaError {
    name: "s",
    mistake: :fills_section("p"),
  }
}

test "a long name doesn't slow down each section that's under it" {
  points = Schema([section_list("ps", point())], bare: "ps")
  schema = Schema([section_map("lines", points)])
  written = `{"lines":{"` + "x".repeat(4_000_000) + `":[` + `{},`.repeat(100_000) + `{"y":""}]}}`
  expect expanded(schema, written).ends_with("xxx.ps[100000].y: expected an integer")
}

test "a map's name can't pass for a position, or for no name, in a path" {
  schema = Schema([section_map("lines", Schema([section_list("ps", point())], bare: "ps"))])
  name = each(`""`, `"[0]"`)
  expect expanded_over(schema, `{}`, `{"lines":{` + name + `:[{},1]}}`)
    == "(base).lines.{name}.ps[1]: expected a record"
}
