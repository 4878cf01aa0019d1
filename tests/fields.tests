import shorthand { Kind, Schema, SchemaError, field }
import ./helpers { expanded, expanded_over, is_color, tree }

fn server() -> Schema {
  Schema([field("host", :text), field("port", :integer, tree("80"))])
}

test "a full record has every field, in the order declared" {
  expect expanded(server(), `{"host":"a"}`) == `{"host":"a","port":80}`
  expect expanded(server(), `{"port":1,"host":"a"}`) == `{"host":"a","port":1}`
}

test "a bad record is refused, with where and why" {
  expect expanded(server(), `[]`) == "expected a record"
  expect expanded(server(), `{}`) == "host: a value is required"
  expect expanded(server(), `{"host":"a","port":null}`) == "port: expected an integer"
  expect expanded(server(), `{"hots":"a"}`) == "hots: no field or shorthand has this name"
  expect expanded(server(), `{"a.b\n":1}`) == `"a.b\n": no field or shorthand has this name`
}

test "a layer inherits what it leaves out" {
  expect expanded_over(server(), `{"host":"b"}`, `{"host":"a","port":1}`) == `{"host":"b","port":1}`
  expect expanded_over(server(), `{}`, `{"host":"a"}`) == `{"host":"a","port":80}`
  expect expanded_over(server(), `{"host":"b"}`, `{"host":1}`) == "(base).host: expected text"
}

fn accepted_by(kind: Kind) -> Text {
  samples: List<Text> = [`null`, `true`, `-1`, `1.0`, `"a"`, `"#f"`, `[]`, `[1]`, `[1,"a"]`, `{}`]
  samples.filter(sample => kind.accepts(tree(sample))).join(" ")
}

test "each kind accepts just its own values" {
  expect accepted_by(:anything) == `null true -1 1.0 "a" "#f" [] [1] [1,"a"] {}`
  expect accepted_by(:either([:null, :bool])) == "null true"
  expect accepted_by(:integer) == "-1"
  expect accepted_by(:number) == "-1 1.0"
  expect accepted_by(:text) == `"a" "#f"`
  expect accepted_by(:word(["a", "b"])) == `"a"`
  expect accepted_by(:list(:integer)) == "[] [1]"
  expect accepted_by(:custom("a color", is_color)) == `"#f"`
}

test "an integer has no exponent, and fits in 64 bits" {
  expect Kind.integer.accepts(tree(each("9223372036854775807", "-9223372036854775808")))
  expect not Kind.integer.accepts(tree(each("1e2", "9223372036854775808", "-9223372036854775809")))
}

test "mistakes in the fields are refused" {
  expect Schema([field("a", :text), field("a", :bool)]) fails SchemaError {
    name: "a",
    mistake: :declared_twice,
  }

  expect Schema([field("a", :text, tree("1"))]) fails SchemaError {
    name: "a",
    mistake: :bad_default,
  }
}
