// Contracts records for which an exact search would take too long.
import json { Tree }
import shorthand {
  Contraction, Field, Omitted, Schema, any_order, field, in_order, merging_map, optional,
  four_sides, positional, section, section_list,
}
import tasks
import ./helpers { contracted, contracted_over, contracted_whole_over, integers, separated, tree }

// A row's or a column's cells, which `cell` names.
fn cells(size: Size, cell: fn(Int) -> Text) -> List<Text> { List.filled_by(size, at => cell(at)) }

fn cell_names(size: Size) -> List<Text> {
  List.filled_by(size * size, at => "r{at / size}c{at % size}")
}

fn grid(size: Size, separator: Char? = none, omitted: Omitted = :keep) -> Schema {
  rows = List.filled_by(
    size,
    row => in_order("row{row}", cells(size, at => "r{row}c{at}"), omitted: omitted),
  )
  columns = List.filled_by(
    size,
    column => in_order("col{column}", cells(size, at => "r{at}c{column}"), omitted: omitted),
  )
  Schema(integers(cell_names(size).join(" ")), separated(rows + columns, separator))
}

fn filled_grid(size: Size, value: Int) -> Tree {
  var record = json.from_members([])
  for name in cell_names(size) { _ = record.put(name, json.from_int(value)) }
  record
}

fn labeled_flags(
  count: Size,
  separator: Char? = none,
  omitted: Omitted = :keep,
  others: [Field] = [],
) -> Schema {
  flags = List.filled_by(count, at => field("flag{at}", :word(["off", "on{at}"]), :text("off")))
  parts = List.filled_by(count, at => optional(["flag{at}"])) + [optional(["label"])]
  shorthands =
    separated([any_order("flags", parts, omitted), any_order("style", parts, omitted)], separator)
  Schema(flags + [field("label", :text, :text(""))] + others, shorthands)
}

fn flags_on(count: Size) -> Tree {
  var record = json.from_members([])
  for at in 0..count { _ = record.put("flag{at}", :text("on{at}")) }
  _ = record.put("label", :text("x"))
  record
}

const limits = tasks.Limits { cpu: :total(10s), memory: 1 << 30 }
const a_second = tasks.Limits { cpu: :total(1s) }

test "a large grid is contracted, and in the same way each time" {
  (size, most_bytes) = each((9, 730), (12, 1_345))
  schema = grid(size)
  full = filled_grid(size, 1)
  short = tasks.isolated(limits, () => schema.contract(full))
  expect short.json().size <= most_bytes
  expect schema.expand(short) == full
  expect schema.contract(full) == short
}

test "a large grid is contracted over a base" {
  schema = grid(12)
  full = filled_grid(12, 1)
  base = filled_grid(12, 2)
  short = tasks.isolated(limits, () => schema.contract_over(full, base))
  expect short.json().size <= 1_345
  expect schema.expand_over(short, base) == full
}

test "twenty flags and a label are contracted, under two shorthands" {
  schema = labeled_flags(20)
  short = tasks.isolated(limits, () => schema.contract(flags_on(20)))
  expect short.json().size <= 313
  expect schema.expand(short) == flags_on(20)
}

test "a small grid, and ten flags with a label, are within the limit" {
  cells_short = grid(6).contraction(filled_grid(6, 1))
  expect cells_short.written.json().size == 127 and cells_short.is_shortest
  flags_short = labeled_flags(10).contraction(flags_on(10))
  expect flags_short.written.json().size == 75 and flags_short.is_shortest
}

test "they're within it with separators too" {
  cells_short = grid(6, ' ').contraction(filled_grid(6, 1))
  expect cells_short.written.json().size == 127 and cells_short.is_shortest
  flags_short = labeled_flags(10, ' ').contraction(flags_on(10))
  expect flags_short.written.json().size == 53 and flags_short.is_shortest
}

test "a large grid reaches the limit with separators too" {
  full = filled_grid(12, 1)
  expect tasks.isolated(limits, () => grid(12, ' ').contraction(full))
    == Contraction { written: full, is_shortest: false }
}

test "at the limit, the fields that differ are written explicitly, and not called the shortest" {
  size = each(9, 12)
  full = filled_grid(size, 1)
  expect grid(size).contraction(full) == Contraction { written: full, is_shortest: false }

  var base = filled_grid(size, 2), layer = copy full
  _ = base.put("r4c4", json.from_int(1))
  _ = layer.remove("r4c4")
  expect grid(size).contraction_over(full, base)
    == Contraction { written: layer, is_shortest: false }
}

test "each section has a limit of its own" {
  box = Schema(integers("top right bottom left"), [
    four_sides("margin", "top", "right", "bottom", "left"),
  ])
  schema = Schema([section("grid", grid(12)), section_list("boxes", box)])
  boxes = Tree.list(List.filled(2_000, tree(`{"top":8,"right":8,"bottom":8,"left":0}`)))
  margins = Tree.list(List.filled(2_000, tree(`{"margin":[8,8,8,0]}`)))
  expect schema.contraction(json.from_members([("boxes", boxes)]))
    == Contraction { written: json.from_members([("boxes", margins)]), is_shortest: true }

  full = filled_grid(12, 1)
  expect schema.contraction(json.from_members([("grid", full), ("boxes", boxes)])) == Contraction {
    written: json.from_members([("grid", full), ("boxes", margins)]),
    is_shortest: false,
  }
}

test "a section that's left out can't reach the limit" {
  schema = Schema([section_list("grids", grid(12))] + integers("level"))
  base = json.from_members([("grids", Tree.list([filled_grid(12, 1)]))])
  var record = copy base
  _ = record.put("level", json.from_int(1))
  expect schema.contraction_over(record, base)
    == Contraction { written: tree(`{"level":1}`), is_shortest: true }
}

test "only the entries of a merging map that are written can reach the limit" {
  schema = Schema([merging_map("grids", grid(12))])
  base = json.from_members([("grids", json.from_members([("a", filled_grid(12, 1))]))])
  (entry, is_shortest) = each((tree(`{}`), true), (filled_grid(12, 2), false))
  layer = json.from_members([("grids", json.from_members([("b", entry)]))])
  expect schema.contraction_over(schema.expand_over(layer, base), base)
    == Contraction { written: layer, is_shortest }
}

fn same_entries(names: [Text], entry: Tree) -> Tree {
  json.from_members([("services", json.from_members(names.map(name => (name[..], entry))))])
}

test "a small change to 100 services is saved at once, though their inherited flags reset" {
  flagged = labeled_flags(12, omitted: :reset, others: [field("replicas", :integer, tree("1"))])
  schema = Schema([merging_map("services", flagged)])
  names = List.filled_by(100, at => "s{at}")
  base = same_entries(names, flags_on(12))
  (layer, size) = each(
    (same_entries(names, tree(`{"replicas":2}`)), 2_104),
    (same_entries([names[1], names[0]] + names[2..], tree(`{}`)), 904),
  )

  expect layer.json().size == size
  full = schema.expand_over(layer, base)
  expected = Contraction { written: layer, is_shortest: true }
  expect tasks.isolated(a_second, () => schema.contraction_over(full, base)) == expected
  expect tasks.isolated(a_second, () => schema.contraction_whole_over(full, base)) == expected
}

// The limit doesn't count the work of preparing a search, so that has to be skipped too.
test "no tangle of inherited fields slows down the entries that have it, even if it may be bare" {
  names = List.filled_by(200, at => "field{at}")
  is_any_order = each(false, true)
  shorthands = List.filled_by(50, at => {
    covered = copy names[..200 - at]
    parts = covered.map(name => optional([name]))
    if is_any_order {
      any_order("s{at}", parts, :reset)
    } else {
      in_order("s{at}", covered, omitted: :reset)
    }
  })

  tangled = Schema(integers(names.join(" ") + " replicas"), shorthands, bare: "s0")
  schema = Schema([merging_map("services", tangled)])
  entries = List.filled_by(100, at => "s{at}")
  digits = List.filled_by(names.size, at => (names[at][..], json.from_int(at % 10)))
  base = same_entries(entries, json.from_members(digits))
  layer = same_entries(entries.reversed(), tree(each(`{}`, `{"replicas":2}`)))
  expect tasks.isolated(a_second, () => schema.contraction_over(layer, base))
    == Contraction { written: layer, is_shortest: true }
}

test "a grid whose rows and columns reset contracts over itself to nothing" {
  schema = grid(9, omitted: :reset)
  full = filled_grid(9, 1).json()
  expect contracted_over(schema, full, full) == `{}`
  expect contracted_whole_over(schema, full, full) == `{}`
}

test "a bare digit is still shorter than writing nothing" {
  margin = four_sides("margin", "top", "right", "bottom", "left")
  box = Schema(integers("top right bottom left"), [margin], bare: "margin")
  (record, short): (Text, Text) =
    each((`{"top":1,"right":1,"bottom":1,"left":1}`, "1"), ("10", `{}`), ("[1,2]", `{}`))

  expect contracted_over(box, record, record) == short
  expect contracted_whole_over(box, record, record) == short
}

test "a narrow shorthand mends a wide one, whether or not the group before them changed" {
  schema = Schema(integers("x y one two three four"), [
    in_order("at", ["x", "y"]),
    positional("all", [[["one", "two", "three", "four"]]]),
    positional("end", [[["three", "four"]]]),
  ])

  record = `{"x":1,"y":2,"one":1,"two":1,"three":2,"four":2}`
  expect contracted(schema, record) == `{"at":[1,2],"all":1,"end":2}`
  expect contracted_over(schema, record, `{"at":[1,2]}`) == `{"all":1,"end":2}`
  expect contracted_whole_over(schema, record, `{"at":[1,2]}`) == `{"all":1,"end":2}`
}
