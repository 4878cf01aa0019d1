// The schemas that several files of tests use, and records that fill them.
import json { Tree }
import shorthand { Field, Kind, Omitted, Schema, any_order, field, four_sides, in_order, optional }
import ./helpers { integers, separated, tree }

pub fn box(separator: Char? = none, kind: Kind = :number, bare: Text? = none) -> Schema {
  sides = ["top", "right", "bottom", "left"].map(side => field(side, kind, tree("0")))
  margin = four_sides("margin", "top", "right", "bottom", "left")
  Schema(sides, separated([margin], separator), bare)
}

pub fn image() -> Schema {
  fields = [field("name", :text), field("tag", :text, :text("latest"))]
  Schema(fields, [in_order("image", ["name", "tag"]).separated_by(':')], bare: "image")
}

pub fn plugin() -> Schema {
  Schema([field("name", :anything)] + integers("level"), bare: "name")
}

// A row's or a column's cells, which `cell` names.
fn cells(size: Size, cell: fn(Int) -> Text) -> List<Text> { List.filled_by(size, at => cell(at)) }

fn cell_names(size: Size) -> List<Text> {
  List.filled_by(size * size, at => "r{at / size}c{at % size}")
}

pub fn grid(size: Size, separator: Char? = none, omitted: Omitted = :keep) -> Schema {
  rows = List.filled_by(
    size,
    row => in_order("row{row}", cells(size, at => "r{row}c{at}"), omitted: omitted),
  )
  columns = List.filled_by(
    size,
    column => in_order("col{column}", cells(size, at => "r{at}c{column}"), omitted: omitted),
  )
  Schema(integers(cell_names(size).join(" ")), separated(rows + columns, separator))
}

pub fn filled_grid(size: Size, value: Int) -> Tree {
  var record = json.from_members([])
  for name in cell_names(size) { _ = record.put(name, json.from_int(value)) }
  record
}

pub fn labeled_flags(
  count: Size,
  separator: Char? = none,
  omitted: Omitted = :keep,
  others: [Field] = [],
) -> Schema {
  flags = List.filled_by(count, at => field("flag{at}", :word(["off", "on{at}"]), :text("off")))
  parts = List.filled_by(count, at => optional(["flag{at}"])) + [optional(["label"])]
  shorthands =
    separated([any_order("flags", parts, omitted), any_order("style", parts, omitted)], separator)
  Schema(flags + [field("label", :text, :text(""))] + others, shorthands)
}

pub fn flags_on(count: Size) -> Tree {
  var record = json.from_members([])
  for at in 0..count { _ = record.put("flag{at}", :text("on{at}")) }
  _ = record.put("label", :text("x"))
  record
}
