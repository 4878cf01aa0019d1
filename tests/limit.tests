// Contracts records for which an exact search would take too long.
import json { Tree }
import shorthand { Contraction, Schema, merging_map, section, section_list }
import tasks
import ./helpers { integers, tree }
import ./schemas { box, filled_grid, flags_on, grid, labeled_flags }

const limits = tasks.Limits { cpu: :total(10s), memory: 1 << 30 }

test "a large grid is contracted, and in the same way each time" {
  (size, most_bytes) = each((9, 730), (12, 1_345))
  schema = grid(size)
  full = filled_grid(size, 1)
  short = tasks.isolated(limits, () => schema.contract(full))
  expect short.json().size <= most_bytes
  expect schema.expand(short) == full
  expect schema.contract(full) == short
}

test "a large grid is contracted over a base" {
  schema = grid(12)
  full = filled_grid(12, 1)
  base = filled_grid(12, 2)
  short = tasks.isolated(limits, () => schema.contract_over(full, base))
  expect short.json().size <= 1_345
  expect schema.expand_over(short, base) == full
}

test "twenty flags and a label are contracted, under two shorthands" {
  schema = labeled_flags(20)
  short = tasks.isolated(limits, () => schema.contract(flags_on(20)))
  expect short.json().size <= 313
  expect schema.expand(short) == flags_on(20)
}

test "a small grid, and ten flags with a label, are within the limit" {
  cells_short = grid(6).contraction(filled_grid(6, 1))
  expect cells_short.written.json().size == 127 and cells_short.is_shortest
  flags_short = labeled_flags(10).contraction(flags_on(10))
  expect flags_short.written.json().size == 75 and flags_short.is_shortest
}

test "a small grid, and ten flags with a label, are within the limit with separators too" {
  cells_short = grid(6, ' ').contraction(filled_grid(6, 1))
  expect cells_short.written.json().size == 127 and cells_short.is_shortest
  flags_short = labeled_flags(10, ' ').contraction(flags_on(10))
  expect flags_short.written.json().size == 53 and flags_short.is_shortest
}

test "a large grid reaches the limit with separators too" {
  full = filled_grid(12, 1)
  expect tasks.isolated(limits, () => grid(12, ' ').contraction(full))
    == Contraction { written: full, is_shortest: false }
}

test "at the limit, the fields that differ are written explicitly, and not called the shortest" {
  size = each(9, 12)
  full = filled_grid(size, 1)
  expect grid(size).contraction(full) == Contraction { written: full, is_shortest: false }

  var base = filled_grid(size, 2), layer = copy full
  _ = base.put("r4c4", json.from_int(1))
  _ = layer.remove("r4c4")
  expect grid(size).contraction_over(full, base)
    == Contraction { written: layer, is_shortest: false }
}

test "each section has a limit of its own" {
  schema = Schema([section("grid", grid(12)), section_list("boxes", box(kind: :integer))])
  boxes = Tree.list(List.filled(2_000, tree(`{"top":8,"right":8,"bottom":8,"left":0}`)))
  margins = Tree.list(List.filled(2_000, tree(`{"margin":[8,8,8,0]}`)))
  expect schema.contraction(json.from_members([("boxes", boxes)]))
    == Contraction { written: json.from_members([("boxes", margins)]), is_shortest: true }

  full = filled_grid(12, 1)
  expect schema.contraction(json.from_members([("grid", full), ("boxes", boxes)])) == Contraction {
    written: json.from_members([("grid", full), ("boxes", margins)]),
    is_shortest: false,
  }
}

test "a section that's left out can't reach the limit" {
  schema = Schema([section_list("grids", grid(12))] + integers("level"))
  base = json.from_members([("grids", Tree.list([filled_grid(12, 1)]))])
  var record = copy base
  _ = record.put("level", json.from_int(1))
  expect schema.contraction_over(record, base)
    == Contraction { written: tree(`{"level":1}`), is_shortest: true }
}

test "only the entries of a merging map that are written can reach the limit" {
  schema = Schema([merging_map("grids", grid(12))])
  base = json.from_members([("grids", json.from_members([("a", filled_grid(12, 1))]))])
  (entry, is_shortest) = each((tree(`{}`), true), (filled_grid(12, 2), false))
  layer = json.from_members([("grids", json.from_members([("b", entry)]))])
  expect schema.contraction_over(schema.expand_over(layer, base), base)
    == Contraction { written: layer, is_shortest }
}
