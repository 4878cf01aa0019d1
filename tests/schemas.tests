// The schemas that several files of tests use.
import shorthand { Schema, field, four_sides, in_order }
import ./helpers { integers, separated, tree }

pub fn box(separator: Char? = none) -> Schema {
  sides = ["top", "right", "bottom", "left"].map(side => field(side, :number, tree("0")))
  margin = four_sides("margin", "top", "right", "bottom", "left")
  Schema(sides, separated([margin], separator))
}

pub fn image() -> Schema {
  fields = [field("name", :text), field("tag", :text, :text("latest"))]
  Schema(fields, [in_order("image", ["name", "tag"]).separated_by(':')], bare: "image")
}

pub fn plugin() -> Schema {
  Schema([field("name", :anything)] + integers("level"), bare: "name")
}
