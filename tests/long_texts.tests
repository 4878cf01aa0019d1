// Reading a text mustn't cost more for having more pieces than its shorthand has parts.
import json { Tree }
import shorthand { Schema, any_order, field, in_order, optional }
import tasks

fn refusal(schema: Schema, written: Tree, megabytes: Int) -> Text {
  tasks.isolated(tasks.Limits { memory: megabytes * 1_000_000 }, () => {
    schema.expand(written).json() catch error { "{error}" }
  })
}

test "an image of 30 million colons is refused within 300 MB" {
  fields = [field("name", :text), field("tag", :text, :text("latest"))]
  schema = Schema(fields, [in_order("image", ["name", "tag"]).separated_by(':')], bare: "image")
  (ending, message): (Text, Text) = each(
    ("", "image: expected [text] or [text, text]"),
    ("(", "image: expected a text whose brackets pair up"),
  )

  expect refusal(schema, :text(":".repeat(30_000_000) + ending), megabytes: 300) == message
}

test "forty flags refuse 10 million commas within a second and 100 MB" {
  names = List.filled_by(40, at => "flag{at}")
  flags = any_order("flags", names.map(name => optional([name]))).separated_by(',')
  schema = Schema(names.map(name => field(name, :word([name]), :text(name))), [flags])
  written = json.from_members([("flags", Tree.text(",".repeat(10_000_000)))])
  usage = names.map(name => "optionally \"{name}\"").join(", ")
  a_second = tasks.Limits { cpu: :total(1s) }
  expect tasks.isolated(a_second, () => refusal(schema, written, megabytes: 100))
    == "flags: expected [{usage}] in any order"
}
