// Contracts records that are large or have tangled shorthands, and prints how long each takes. A
// search that tried every combination wouldn't finish.
import json { Tree }
import shorthand {
  Field, Schema, Shorthand, any_order, field, four_sides, merging_map, optional, positional,
  section_list,
}
import /tests/helpers { integers, separated }

const sides: List<Text> = ["top", "right", "bottom", "left"]
const aspects: List<Text> = ["width", "style", "color"]

fn round_trip(title: Str, schema: Schema, record: Tree) {
  full = schema.expand(record)
  start = Clock.monotonic()
  short = schema.contraction(full)
  elapsed = Clock.monotonic() - start
  if schema.expand(short.written) != full { panic("the record changed") }
  if not short.is_shortest { panic("the search reached its limit") }
  Console.print("{title}: {full.json().size} bytes to {short.written.json().size}, in {elapsed}")
}

fn record_of(names: [Text], value_at: fn(Int, Str) -> Tree) -> Tree {
  var record = json.from_members([])
  for at, name in names { _ = record.put(name, value_at(at, name)) }
  record
}

fn has_prefix(value: Tree, prefix: Str) -> Bool {
  value is :text(text) and text.starts_with(prefix)
}

fn sides_of(name: Str) -> Shorthand {
  four_sides(name, "{name}_top", "{name}_right", "{name}_bottom", "{name}_left")
}

// Twelve fields that all differ, under CSS's eight crossing shorthands.
fn borders(separator: Char?) {
  var fields = List<Field>(), record = json.from_members([])
  for aspect in aspects {
    for at, side in sides {
      fields.push(field("{aspect}_{side}", :custom(aspect, has_prefix(_, aspect)), :text(aspect)))
      _ = record.put("{aspect}_{side}", :text("{aspect}{at}"))
    }
  }

  whole = any_order(
    "border",
    aspects.map(aspect => optional(sides.map(side => "{aspect}_{side}"))),
    :reset,
  )
  by_side =
    sides.map(side => any_order(side, aspects.map(aspect => optional(["{aspect}_{side}"])), :reset))
  round_trip(
    "borders",
    Schema(
      fields,
      separated([whole] + by_side + aspects.map(aspect => sides_of(aspect)), separator),
    ),
    record,
  )
}

// Every part also accepts "normal", so each could be confused with all of the others.
fn flags(count: Size, separator: Char?) {
  names = List.filled_by(count, at => "flag{at}")
  fields = names.map(name => field(name, :word([name, "normal"]), :text("normal")))
  all = any_order("flags", names.map(name => optional([name])), :reset)
  schema = Schema(fields, separated([all], separator))
  record = record_of(names, (at, name) => :text(if at % 3 == 0 { "normal" } else { name }))
  round_trip("{count} flags", schema, record)
}

// Two names for one shorthand, so that every part could go in either.
fn aliases(count: Size, separator: Char?) {
  names = List.filled_by(count, at => "flag{at}")
  fields = names.map(name => field(name, :word([name, "no_{name}"]), :text("no_{name}")))
  parts = names.map(name => optional([name]))
  schema = Schema(fields, separated([any_order("flags", parts), any_order("f", parts)], separator))
  round_trip("{count} aliased flags", schema, record_of(names, (_, name) => :text(name)))
}

fn boxes(count: Size, separator: Char?) {
  groups = List.filled_by(count, at => "box{at}")
  names = groups.flat_map(group => sides.map(side => "{group}_{side}"))
  shorthands = groups.map(group => sides_of(group)) + [positional("all", [[names]])]
  schema = Schema(integers(names.join(" ")), separated(shorthands, separator))
  round_trip("{count} boxes", schema, record_of(names, (at, _) => json.from_int(at / 6 % 7)))
}

fn long_list(count: Size, separator: Char?) {
  all = four_sides("all", "top", "right", "bottom", "left")
  box = Schema(integers(sides.join(" ")), separated([all], separator), bare: "all")
  items = List.filled_by(count, item => record_of(sides, (at, _) => json.from_int(item * at % 4)))
  round_trip("{count} sections", Schema([section_list("boxes", box)], bare: "boxes"), :list(items))
}

// Matching entries in a time that grew with the square of their number wouldn't finish either.
fn long_merging_map(count: Size) {
  schema = Schema([merging_map("boxes", Schema(integers(sides.join(" "))))])
  names = List.filled_by(count, at => "box{at}")
  plain = json.from_members([])
  raised = json.from_members([("top", json.from_int(1))])
  base = json.from_members([("boxes", record_of(names, (_, _) => plain))])
  changes: List<(Text, Tree)> = [
    ("one changed", record_of(["box7"], (_, _) => raised)),
    ("half removed", record_of(names[..count / 2], (_, _) => :null)),
    ("as many added", record_of(names.map(name => "new_{name}"), (_, _) => raised)),
    ("reversed", record_of(names.reversed(), (_, _) => plain)),
  ]

  for (title, entries) in changes {
    layer = json.from_members([("boxes", entries)])
    start = Clock.monotonic()
    short = schema.contraction_whole_over(schema.expand_over(layer, base), base)
    elapsed = Clock.monotonic() - start
    if short.written != layer { panic("the layer changed") }
    if schema.contraction_over(layer, base) != short { panic("saving it again changed it") }
    if not short.is_shortest { panic("the search reached its limit") }
    Console.print("{count} entries, {title}: {layer.json().size} bytes, in {elapsed}")
  }
}

fn main() {
  separators: List<Char?> = [none, ' ']
  for separator in separators {
    Console.print(if separator is none { "With no separator:" } else { "Separated by a space:" })
    borders(separator)
    flags(100, separator)
    aliases(11, separator)
    boxes(500, separator)
    long_list(100_000, separator)
  }

  Console.print("Over a base:")
  long_merging_map(100_000)
}
