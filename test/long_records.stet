// Whoever writes a record mustn't be able to make a call take much longer than reading it does.
// This puts each sort of long value in each sort of place, whether or not it belongs there. Work
// that grew with the square of a record's size would run out of time.
import json { Tree }
import shorthand {
  Schema, any_order, field, in_order, optional, required, section, section_list, section_map,
}
import tasks

fn schema() -> Schema {
  item = Schema([field("name", :anything, json.from_int(0))], bare: "name")
  fields = [
    field("width", :number, json.from_int(1)),
    field("style", :text, :text("solid")),
    field("tags", :list(:anything), :list([])),
    section("section", item),
    section_list("list", item),
    section_map("map", item),
  ]

  shorthands = [
    any_order("any_order", [required(["width"]), optional(["style"]), optional(["tags"])]),
    in_order("in_order", ["tags", "style"]),
    any_order("spaced", [optional(["width"]), optional(["style"])]).separated_by(' '),
    in_order("with_colons", ["style", "width"]).separated_by(':'),
  ]

  Schema([section_map("entries", Schema(fields, shorthands))])
}

const places: List<Text> = [
  "style", "tags", "section", "list", "map", "any_order", "in_order", "spaced", "with_colons",
  "unknown",
]

fn long_values() -> List<(Text, Tree)> {
  mixed = Tree.list(List.filled(250_000, json.from_int(1)) + List.filled(250_000, Tree.text("")))
  var object = json.from_members([])
  for at in 0..100_000 { _ = object.put("{at}", json.from_int(at)) }
  [
    ("text", :text("x".repeat(2_000_000))),
    ("text of digits", :text("1".repeat(2_000_000))),
    ("text of pieces", :text("1 x:".repeat(500_000))),
    ("text of separators", :text(" ".repeat(1_000_000) + ":".repeat(1_000_000))),
    ("text of brackets", :text("([ :".repeat(500_000) + "])".repeat(500_000))),
    ("text of open brackets", :text("(".repeat(2_000_000))),
    ("list", mixed),
    ("list in a list", :list([mixed])),
    ("object", object),
  ]
}

// Contracting a record also expands it. Giving up at the search's limit doesn't count as quick.
fn is_quick(record: Tree) -> Bool {
  tasks.isolated(limits: tasks.Limits { cpu: :total(10s) }, () => {
    schema().contraction(record).is_shortest catch shorthand.Error(_) { true }
  }) catch tasks.StopReport(_) {
    false
  }
}

fn main() -> u8 {
  var status: u8 = 0
  for (sort, value) in long_values() {
    for place in places {
      for name_size in [1, 2_000_000] {
        entry = json.from_members([(place, value)])
        entries = json.from_members([("x".repeat(name_size), entry)])
        if not is_quick(json.from_members([("entries", entries)])) {
          Console.print("too slow: a long {sort} as `{place}`, under a name of {name_size} bytes")
          status = 1
        }
      }
    }
  }

  status
}
