import shorthand { Schema, positional }
import ./helpers { contracted, expanded, integers }

fn crossing_row() -> Schema {
  Schema(integers("a b c"), [
    positional("ab", [[["a", "b"]]]),
    positional("all", [[["a", "b", "c"]]]),
    positional("bc", [[["b", "c"]]]),
    positional("middle", [[["b"]]]),
  ])
}

test "the narrower shorthand wins, wherever it's written" {
  written = each(`{"all":1,"ab":2}`, `{"ab":2,"all":1}`)
  expect expanded(crossing_row(), written) == `{"a":2,"b":2,"c":1}`
}

test "shorthands that cross have to agree" {
  expect expanded(crossing_row(), `{"ab":1,"bc":1}`) == `{"a":1,"b":1,"c":1}`
  expect expanded(crossing_row(), `{"ab":1,"bc":2,"all":1}`)
    == "b: ab and bc disagree, so write this field explicitly"
}

test "an explicit field or a narrower shorthand settles a disagreement" {
  written = each(`{"ab":1,"bc":2,"b":3}`, `{"ab":1,"bc":2,"middle":3}`)
  expect expanded(crossing_row(), written) == `{"a":1,"b":3,"c":2}`
}

test "a contraction can mend a wide shorthand with a narrow one" {
  schema = Schema(integers("one two three four"), [
    positional("all", [[["one", "two", "three", "four"]]]),
    positional("end", [[["three", "four"]]]),
  ])

  expect contracted(schema, `{"one":1,"two":1,"three":2,"four":2}`) == `{"all":1,"end":2}`
}
