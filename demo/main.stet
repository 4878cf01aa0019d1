// A theme file with a bare font name, a margin for four sides and a border in any order.
import json
import shorthand { Schema, any_order, field, four_sides, optional, section }

fn theme_schema() -> Schema {
  font = Schema([field("family", :text), field("size", :number, json.from_int(12))], bare: "family")
  zero = json.from_int(0)
  fields = [
    section("font", font),
    field("top", :number, zero),
    field("right", :number, zero),
    field("bottom", :number, zero),
    field("left", :number, zero),
    field("border_width", :number, json.from_int(1)),
    field("border_style", :word(["none", "solid", "dashed"]), :text("none")),
  ]

  Schema(fields, [
    four_sides("margin", "top", "right", "bottom", "left"),
    any_order("border", [optional(["border_width"]), optional(["border_style"])], :reset),
  ])
}

fn main() {
  schema = theme_schema()
  theme = json.parse(`{"font": "Inter", "left": 0, "margin": 8, "border": ["dashed", 3]}`).tree()
  full = schema.expand(theme)
  Console.print("expanded:   {full.json()}")
  Console.print("contracted: {schema.contract(full).json()}")

  // The layer keeps the theme's font family, but its border resets the width.
  layer = json.parse(`{"font": {"size": 16}, "border": "solid"}`).tree()
  Console.print("layered:    {schema.contract(schema.expand_over(layer, full)).json()}")

  mistake = json.parse(`{"font": {"family": "Inter", "size": "big"}}`).tree()
  _ = schema.expand(mistake) catch e { Console.print("refused:    {e}") }
}
