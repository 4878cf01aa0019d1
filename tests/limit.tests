// Contracts records for which an exact search would take too long.
import json { Tree }
import shorthand { Schema, any_order, field, in_order, optional }
import tasks
import ./helpers { integers }

// A row's or a column's cells, which `cell` names.
fn cells(size: Size, cell: fn(Int) -> Text) -> List<Text> { List.filled_by(size, at => cell(at)) }

fn cell_names(size: Size) -> List<Text> {
  List.filled_by(size * size, at => "r{at / size}c{at % size}")
}

fn grid(size: Size) -> Schema {
  rows = List.filled_by(size, row => in_order("row{row}", cells(size, at => "r{row}c{at}")))
  columns =
    List.filled_by(size, column => in_order("col{column}", cells(size, at => "r{at}c{column}")))
  Schema(integers(cell_names(size).join(" ")), rows + columns)
}

fn filled_grid(size: Size, value: Int) -> Tree {
  var record = json.from_members([])
  for name in cell_names(size) { _ = record.put(name, json.from_int(value)) }
  record
}

fn labeled_flags(count: Size) -> Schema {
  flags = List.filled_by(count, at => field("flag{at}", :word(["off", "on{at}"]), :text("off")))
  parts = List.filled_by(count, at => optional(["flag{at}"])) + [optional(["label"])]
  Schema(flags + [field("label", :text, :text(""))], [
    any_order("flags", parts),
    any_order("style", parts),
  ])
}

fn flags_on(count: Size) -> Tree {
  var record = json.from_members([])
  for at in 0..count { _ = record.put("flag{at}", :text("on{at}")) }
  _ = record.put("label", :text("x"))
  record
}

const limits = tasks.Limits { cpu: :total(10s), memory: 1 << 30 }

test "a large grid is contracted, and in the same way each time" {
  (size, most_bytes) = each((9, 730), (12, 1_345))
  schema = grid(size)
  full = filled_grid(size, 1)
  short = tasks.isolated(limits, () => schema.contract(full))
  expect short.json().size <= most_bytes
  expect schema.expand(short) == full
  expect schema.contract(full) == short
}

test "a large grid is contracted over a base" {
  schema = grid(12)
  full = filled_grid(12, 1)
  base = filled_grid(12, 2)
  short = tasks.isolated(limits, () => schema.contract_over(full, base))
  expect short.json().size <= 1_345
  expect schema.expand_over(short, base) == full
}

test "twenty flags and a label are contracted, under two shorthands" {
  schema = labeled_flags(20)
  short = tasks.isolated(limits, () => schema.contract(flags_on(20)))
  expect short.json().size <= 313
  expect schema.expand(short) == flags_on(20)
}
