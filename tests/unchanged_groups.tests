// A group of shorthands whose fields didn't change is left out of a contraction's search.
import json { Tree }
import shorthand {
  Contraction, Schema, any_order, field, in_order, merging_map, optional, positional,
}
import tasks
import ./helpers { contracted, contracted_over, contracted_whole_over, integers, tree }
import ./schemas { filled_grid, flags_on, grid, labeled_flags }

const a_second = tasks.Limits { cpu: :total(1s) }

fn same_entries(names: [Text], entry: Tree) -> Tree {
  json.from_members([("services", json.from_members(names.map(name => (name[..], entry))))])
}

test "a small change to 100 services is saved at once, though their inherited flags reset" {
  flagged = labeled_flags(12, omitted: :reset, others: [field("replicas", :integer, tree("1"))])
  schema = Schema([merging_map("services", flagged)])
  names = List.filled_by(100, at => "s{at}")
  base = same_entries(names, flags_on(12))
  (layer, size) = each(
    (same_entries(names, tree(`{"replicas":2}`)), 2_104),
    (same_entries([names[1], names[0]] + names[2..], tree(`{}`)), 904),
  )

  expect layer.json().size == size
  full = schema.expand_over(layer, base)
  expected = Contraction { written: layer, is_shortest: true }
  expect tasks.isolated(a_second, () => schema.contraction_over(full, base)) == expected
  expect tasks.isolated(a_second, () => schema.contraction_whole_over(full, base)) == expected
}

// The limit doesn't count the work of preparing a search, so that has to be skipped too.
test "no tangle of inherited fields slows down the entries that have it, even if it may be bare" {
  names = List.filled_by(200, at => "field{at}")
  is_any_order = each(false, true)
  shorthands = List.filled_by(50, at => {
    covered = copy names[..200 - at]
    parts = covered.map(name => optional([name]))
    if is_any_order {
      any_order("s{at}", parts, :reset)
    } else {
      in_order("s{at}", covered, omitted: :reset)
    }
  })

  tangled = Schema(integers(names.join(" ") + " replicas"), shorthands, bare: "s0")
  schema = Schema([merging_map("services", tangled)])
  entries = List.filled_by(100, at => "s{at}")
  digits = List.filled_by(names.size, at => (names[at][..], json.from_int(at % 10)))
  base = same_entries(entries, json.from_members(digits))
  layer = same_entries(entries.reversed(), tree(each(`{}`, `{"replicas":2}`)))
  expect tasks.isolated(a_second, () => schema.contraction_over(layer, base))
    == Contraction { written: layer, is_shortest: true }
}

test "a grid whose rows and columns reset contracts over itself to nothing" {
  schema = grid(9, omitted: :reset)
  full = filled_grid(9, 1).json()
  expect contracted_over(schema, full, full) == `{}`
  expect contracted_whole_over(schema, full, full) == `{}`
}

test "a narrow shorthand mends a wide one, whether or not the group before them changed" {
  schema = Schema(integers("x y one two three four"), [
    in_order("at", ["x", "y"]),
    positional("all", [[["one", "two", "three", "four"]]]),
    positional("end", [[["three", "four"]]]),
  ])

  record = `{"x":1,"y":2,"one":1,"two":1,"three":2,"four":2}`
  expect contracted(schema, record) == `{"at":[1,2],"all":1,"end":2}`
  expect contracted_over(schema, record, `{"at":[1,2]}`) == `{"all":1,"end":2}`
  expect contracted_whole_over(schema, record, `{"at":[1,2]}`) == `{"all":1,"end":2}`
}
