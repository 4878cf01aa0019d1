import shorthand { Omitted, Part, Schema, any_order, field, in_order, optional, required }
import ./helpers { contracted, contracted_over, expanded, expanded_over, integers, is_color, tree }

fn line(omitted: Omitted = :keep) -> Schema {
  Schema(
    [
      field("width", :number, tree("1")),
      field("style", :word(["solid", "dashed"]), :text("solid")),
      field("color", :custom("a color", is_color), :text("#000")),
    ],
    [any_order("line", [optional(["width"]), optional(["style"]), optional(["color"])], omitted)],
  )
}

test "parts are recognized by kind, in any order" {
  parts = each(`[2,"dashed","#f00"]`, `["#f00",2,"dashed"]`, `["dashed","#f00",2]`)
  expect expanded(line(), `{"line":` + parts + `}`) == `{"width":2,"style":"dashed","color":"#f00"}`
}

test "omitted parts are kept or reset, as declared" {
  base = `{"line":[2,"dashed","#f00"]}`
  expect expanded_over(line(:keep), `{"line":3}`, base)
    == `{"width":3,"style":"dashed","color":"#f00"}`
  expect expanded_over(line(:reset), `{"line":3}`, base)
    == `{"width":3,"style":"solid","color":"#000"}`
  expect expanded_over(line(:reset), `{"line":[]}`, base) == expanded(line(), `{}`)
}

test "a stray or repeated part is refused" {
  expect expanded(line(), each(`{"line":"wavy"}`, `{"line":[1,2]}`))
    == `line: expected [optionally a number, optionally "solid" or "dashed", `
      + "optionally a color] in any order"
}

test "parts that could be assigned in two ways are refused" {
  schema = Schema(integers("a b"), [any_order("s", [optional(["a"]), optional(["b"])])])
  expect expanded(schema, `{"s":1}`) == "s: ambiguous: could mean (a = part 1) or (b = part 1)"
  expect expanded(schema, each(`{"s":[1,2]}`, `{"s":[1,1]}`)).starts_with("s: ambiguous")
}

test "an ambiguity's message says where each value could go" {
  fields = [field("name", :text)] + integers("a b")
  parts: List<Part> = [required(["name"]), optional(["a"]), optional(["b"])]
  expect expanded(Schema(fields, [any_order("s", parts)], bare: "s"), `[1,"x"]`)
    == "s: ambiguous: could mean (a = part 1, name = part 2) or (b = part 1, name = part 2)"
}

test "a value that fits two parts is accepted if another value needs one of them" {
  fields = integers("count") + [field("scale", :number, tree("1"))]
  schema = Schema(fields, [any_order("s", [optional(["scale"]), optional(["count"])])])
  expect expanded(schema, `{"s":[2,0.5]}`) == `{"count":2,"scale":0.5}`
}

test "a value that fits two parts is accepted if a required part needs it" {
  schema = Schema(integers("a b"), [any_order("s", [optional(["a"]), required(["b"])])])
  expect expanded(schema, `{"s":7}`) == `{"a":0,"b":7}`
  expect expanded(schema, `{"s":[]}`)
    == "s: expected [optionally an integer, an integer] in any order"
}

test "a contraction writes only the parts that are needed" {
  expect contracted(line(), `{"color":"#f00","width":2}`) == `{"line":[2,"#f00"]}`
  base = `{"line":[2,"dashed","#f00"]}`
  record = `{"width":3,"style":"solid","color":"#000"}`
  expect contracted_over(line(:reset), record, base) == `{"line":3}`
  expect contracted_over(line(:keep), record, base) == `{"line":[3,"solid","#000"]}`
  expect contracted_over(line(:reset), `{"width":3}`, base) == `{"width":3}`
}

test "a contraction avoids an ambiguity, or adds a part that settles it" {
  fields = integers("count") + [field("scale", :number, tree("0.5"))]
  schema = Schema(fields, [any_order("s", [optional(["scale"]), optional(["count"])])], bare: "s")
  expect contracted(schema, `{"count":2}`) == `[0.5,2]`
  expect contracted(schema, `{"count":2,"scale":3}`) == `{"count":2,"scale":3}`
}

test "a contraction never writes a filler, though 0 would be shorter for s here" {
  schema = Schema(integers("first_field second_field a_field_to_reset"), [
    any_order(
      "s",
      [required(["first_field", "second_field"]), optional(["a_field_to_reset"])],
      :reset,
    ),
    in_order("t", ["first_field", "second_field"], at_least: 2),
  ])

  expect contracted_over(schema, `{"s":0,"t":[100,2000]}`, `{"a_field_to_reset":1}`)
    == `{"s":100,"t":[100,2000]}`
}

test "a list of far too many parts is refused without a long search" {
  parts = "[" + "1,".repeat(200_000) + `"solid",`.repeat(200_000) + "1]"
  expect expanded(line(), `{"line":` + parts + `}`).starts_with("line: expected [")
}

test "two parts can be a byte shorter than an empty shorthand and an explicit field" {
  to_reset = field("to_reset", :either([:bool, :text]), :text("a long default"))
  fields = integers("a") + [field("b", :number, tree("0.5")), field("c", :bool, tree("false"))]
  parts = ["a", "b", "c", "to_reset"].map(name => optional([name]))
  schema = Schema(fields + [to_reset], [any_order("s", parts, :reset)])
  expect contracted_over(schema, `{"s":[],"a":1,"c":true}`, `{"to_reset":"x"}`)
    == `{"s":[1,0.5],"c":true}`
}
