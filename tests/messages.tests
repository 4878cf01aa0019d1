// Programs log errors, so each has to be one line that's fit to print.
import json
import shorthand { Schema, field, merging_map }
import ./helpers { contracted, expanded }

fn site() -> Schema {
  Schema([merging_map("services", Schema([field("image", :text)], bare: "image"))])
}

test "an unknown name can't break or reverse its line" {
  (name, path): (Text, Text) =
    each(("a\u{202e}b", `"a\u202eb"`), ("a\u{85}b", `"a\u0085b"`), ("aéb", `"aéb"`))

  expect expanded(site(), `{"` + name + `":1}`) == "{path}: no field or shorthand has this name"
}

test "an entry's name is escaped in an error, but not in a record" {
  shape = `{"services":{"` + "a\u{202e}b" + `":@}}`
  expect expanded(site(), shape.replace("@", `{}`))
    == `services."a\u202eb".image: a value is required`

  (short, full) = (shape.replace("@", `"redis"`), shape.replace("@", `{"image":"redis"}`))
  expect expanded(site(), short) == full
  expect contracted(site(), full) == short
}
