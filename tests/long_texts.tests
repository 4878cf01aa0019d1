// Reading a text mustn't cost more for having more pieces than its shorthand has parts.
import json { Tree }
import random
import shorthand { Schema, any_order, field, in_order, optional }
import tasks
import ./schemas { image }

fn refusal(schema: Schema, written: Tree, megabytes: Int) -> Text {
  tasks.isolated(tasks.Limits { memory: megabytes * 1_000_000 }, () => {
    schema.expand(written).json() catch error { "{error}" }
  })
}

test "an image of 30 million colons is refused within 300 MB" {
  (ending, message): (Text, Text) = each(
    ("", "image: expected [text] or [text, text]"),
    ("(", "image: expected a text whose brackets pair up"),
  )

  expect refusal(image(), :text(":".repeat(30_000_000) + ending), megabytes: 300) == message
}

test "forty flags refuse 10 million commas within a second and 100 MB" {
  names = List.filled_by(40, at => "flag{at}")
  flags = any_order("flags", names.map(name => optional([name]))).separated_by(',')
  schema = Schema(names.map(name => field(name, :word([name]), :text(name))), [flags])
  written = json.from_members([("flags", Tree.text(",".repeat(10_000_000)))])
  usage = names.map(name => "optionally \"{name}\"").join(", ")
  a_second = tasks.Limits { cpu: :total(1s) }
  expect tasks.isolated(a_second, () => refusal(schema, written, megabytes: 100))
    == "flags: expected [{usage}] in any order"
}

fn forty_texts(is_any_order: Bool, separator: Char) -> Schema {
  names = List.filled_by(40, at => "text{at}")
  parts = names.map(name => optional([name]))
  all = if is_any_order { any_order("all", parts) } else { in_order("all", names) }
  Schema(names.map(name => field(name, :text, :text(""))), [all.separated_by(separator)])
}

test "whatever a text of a megabyte repeats, it's read or saved in a few megabytes" {
  set_time_limit(120s)
  separators: List<Char> = [' ', ':', '×']
  for seed in 0..60 {
    var rng = random.new(seed)
    separator = separators[seed % 3]
    bits: List<Text> = ["{separator}", "{separator}", "{separator}", "x", "1", "\n", "[]", "("]
    unit = rng.sample(bits, rng.between(1, 3)).join("")
    text = Tree.text(unit.repeat(1_000_000 / unit.size))

    reader = forty_texts(is_any_order: seed % 2 == 0, separator)
    saver = Schema([field("name", :text)], [in_order("n", ["name"]).separated_by(separator)])
    expect tasks.isolated(tasks.Limits { memory: 16_000_000 }, () => {
      _ = reader.expand(json.from_members([("all", text)])) catch _ {}
      saver.contraction(json.from_members([("name", text)])).is_shortest
    })
  }
}

test "a list with too many parts is refused without being copied" {
  schema = forty_texts(is_any_order: each(false, true), ':')
  written = json.from_members([("all", Tree.list(List.filled(200_000, Tree.text("x"))))])
  expect refusal(schema, written, megabytes: 1).starts_with("all: expected [")
}
