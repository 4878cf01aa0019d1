// Programs log errors, so each has to be one line that's fit to print.
import json
import shorthand {
  Kind, Schema, any_order, field, in_order, merging_map, optional, positional, section_map,
}
import ./helpers { contracted, expanded, expanded_over, integers }

fn image_map() -> Schema {
  Schema([merging_map("services", Schema([field("image", :text)], bare: "image"))])
}

test "an unknown name can't break or reverse its line" {
  (name, path): (Text, Text) =
    each(("a\u{202e}b", `"a\u202eb"`), ("a\u{85}b", `"a\u0085b"`), ("aéb", `"aéb"`))

  expect expanded(image_map(), `{"` + name + `":1}`)
    == "{path}: no field or shorthand has this name"
}

test "an entry's name is escaped in an error, but not in a record" {
  shape = `{"services":{"` + "a\u{202e}b" + `":@}}`
  expect expanded(image_map(), shape.replace("@", `{}`))
    == `services."a\u202eb".image: a value is required`

  (short, full) = (shape.replace("@", `"redis"`), shape.replace("@", `{"image":"redis"}`))
  expect expanded(image_map(), short) == full
  expect contracted(image_map(), full) == short
}

const escaped: List<(Int, Int)> = [
  (0x7f, 0x9f),
  (0x61c, 0x61c),
  (0x200e, 0x200f),
  (0x2028, 0x202e),
  (0x2066, 0x2069),
]

test "a path escapes just the listed characters, and quotes every other as JSON does" {
  set_time_limit(120s)
  schema = image_map()
  for block in 0..0x1100 {
    var name = "", path = ""
    for code in block * 256..(block + 1) * 256 {
      c = Char.of(u32(code)) else continue
      name.push_char(c)
      quoted = json.quote("{c}")
      is_escaped = escaped.any(((first, last)) => first <= code <= last)
      if is_escaped { path += `\u` + code.hex(4) } else { path += quoted[1..quoted.size - 1] }
    }

    expect expanded(schema, `{` + json.quote(name) + `:1}`)
      == "\"{path}\": no field or shorthand has this name"
  }
}

test "every sort of name in a path is escaped" {
  name = "\u{2028}"
  empty = Schema([])
  (schema, shape, path): (Schema, Text, Text) = each(
    (Schema([field(name, :text, :text(""))]), `{"@":null}`, `"\u2028"`),
    (Schema(integers("x"), [in_order(name, ["x"])]), `{"@":null}`, `"\u2028"`),
    (Schema([section_map("m", empty)]), `{"m":{"@":null}}`, `m."\u2028"`),
    (Schema([merging_map("m", empty)]), `{"m":{"@":{"@":1}}}`, `m."\u2028"."\u2028"`),
  )

  written = shape.replace("@", name)
  expect expanded_over(schema, written, `{}`).starts_with("{path}: ")
  expect expanded_over(schema, `{}`, written).starts_with("(base).{path}: ")
}

fn words(count: Size) -> List<Text> { List.filled_by(count, at => "Region{at}") }

fn spelled_out(count: Size) -> Text { words(count).map(word => "\"{word}\"").join(" or ") }

fn place(zones: Size) -> Schema {
  Schema([field("zone", :word(words(zones)))] + integers("x y"), [
    in_order("at", ["zone", "x", "y"]),
  ])
}

test "a misspelled word's error gives just the count of more than 20 words" {
  misspelled = `{"zone":"Regoin"}`
  expect expanded(place(600), misspelled) == "zone: expected one of 600 words"
  expect expanded(place(21), misspelled) == "zone: expected one of 21 words"
  expect expanded(place(20), misspelled) == "zone: expected {spelled_out(20)}"
  expect expanded(place(600), `{"at":"Regoin"}`)
    == "at: expected [one of 600 words] or [one of 600 words, an integer] "
      + "or [one of 600 words, an integer, an integer]"
}

test "each list of words is counted or spelled out by its own length, wherever it's described" {
  count = each(1, 19, 20, 21, 22, 1_000)
  listed = Kind.word(words(count))
  wording = if count > 20 { "one of {count} words" } else { spelled_out(count) }
  (kind, expected): (Kind, Text) = each(
    (listed, wording),
    (Kind.list(listed), "a list (each item {wording})"),
    (Kind.either([:null, :list(listed)]), "null or a list (each item {wording})"),
    (Kind.either([listed, :word(["UTC"])]), "{wording} or \"UTC\""),
  )

  shorthands = [in_order("ordered", ["zone"]), any_order("unordered", [optional(["zone"])])]
  schema = Schema([field("zone", kind)], shorthands)
  expect expanded(schema, `{"zone":1}`) == "zone: expected {expected}"
  expect expanded(schema, `{"ordered":1}`) == "ordered: expected [{expected}]"
  expect expanded(schema, `{"unordered":1}`)
    == "unordered: expected [optionally {expected}] in any order"
}

test "a part's error gives each wording once, even for two different lists of words" {
  fields = [field("start", :word(words(600))), field("end", :word(copy words(1_200)[600..]))]
  schema = Schema(fields, [positional("both", [[["start", "end"]]])])
  expect expanded(schema, `{"both":"x"}`) == "both: expected [one of 600 words]"
}

test "either of two short lists of words is spelled out in full, in the order declared" {
  kind = Kind.either(words(30).chunks(15).map(half => Kind.word(copy half)))
  expect expanded(Schema([field("zone", kind)]), `{"zone":"x"}`)
    == "zone: expected {spelled_out(30)}"
}
