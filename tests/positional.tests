import shorthand { Error, Schema, SchemaError, Shorthand, field, four_sides, in_order, positional }
import ./helpers { contracted, contracted_over, contracted_whole_over, expanded, integers, tree }
import ./schemas { box }

fn terse_box() -> Schema {
  Schema(integers("t r b l"), [four_sides("margin", "t", "r", "b", "l")])
}

test "one to four values fill four sides" {
  expect expanded(terse_box(), `{"margin":1}`) == `{"t":1,"r":1,"b":1,"l":1}`
  expect expanded(terse_box(), `{"margin":[1]}`) == `{"t":1,"r":1,"b":1,"l":1}`
  expect expanded(terse_box(), `{"margin":[1,2]}`) == `{"t":1,"r":2,"b":1,"l":2}`
  expect expanded(terse_box(), `{"margin":[1,2,3]}`) == `{"t":1,"r":2,"b":3,"l":2}`
  expect expanded(terse_box(), `{"margin":[1,2,3,4]}`) == `{"t":1,"r":2,"b":3,"l":4}`
}

test "an explicit field beats a shorthand, before it or after it" {
  written = each(`{"margin":1,"l":0}`, `{"l":0,"margin":1}`)
  expect expanded(terse_box(), written) == `{"t":1,"r":1,"b":1,"l":0}`
}

test "four sides contract to the fewest bytes" {
  expect contracted(terse_box(), `{"t":1,"r":1,"b":1,"l":1}`) == `{"margin":1}`
  expect contracted(terse_box(), `{"t":1,"r":2,"b":1,"l":2}`) == `{"margin":[1,2]}`
  expect contracted(terse_box(), `{"t":1,"r":2,"b":3,"l":2}`) == `{"margin":[1,2,3]}`
  expect contracted(terse_box(), `{"t":1,"r":2,"b":3,"l":4}`) == `{"margin":[1,2,3,4]}`
  expect contracted(terse_box(), `{"margin":[100,100,100,0]}`) == `{"margin":100,"l":0}`
  expect contracted(terse_box(), `{"margin":[0,0,0,1]}`) == `{"l":1}`
  expect contracted_over(terse_box(), `{"margin":[0,0]}`, `{"margin":1}`) == `{"margin":0}`
}

test "the shortest layer can pin values that it only inherited" {
  (record, base) = (`{"top":5,"bottom":5}`, `{"margin":[1,2]}`)
  expect contracted_over(box(), record, base) == `{"margin":[5,2]}`
  expect contracted_whole_over(box(), record, base) == `{"margin":[5,0]}`
}

test "an unknown name, or parts that don't fit, are reported before a fault in a field" {
  expect expanded(box(), `{"top":"x","nope":1}`) == "nope: no field or shorthand has this name"
  expect box().expand(tree(`{"top":"x","margin":[]}`)) fails Error {
    path: "margin",
    problem: :parts_do_not_fit(_),
  }
}

test "in_order takes from `at_least` parts up to one for each field" {
  at_least = each(0..=2)
  count = each(0..=3)
  schema = Schema(integers("a b"), [in_order("s", ["a", "b"], at_least)], bare: "s")
  answer = expanded(schema, "[{List.filled_by(count, at => "{at + 1}").join(",")}]")
  if at_least <= count <= 2 {
    expect answer == [`{"a":0,"b":0}`, `{"a":1,"b":0}`, `{"a":1,"b":2}`][count]
  } else {
    expect answer.starts_with("s: expected [")
  }
}

fn amount() -> Schema {
  Schema(
    [field("count", :integer, tree("0")), field("share", :number, tree("0"))],
    [positional("amount", [[["count"]], [["share"]]])],
  )
}

test "patterns of one length are told apart by kind, or else are ambiguous" {
  expect expanded(amount(), `{"amount":0.5}`) == `{"count":0,"share":0.5}`
  written = each(`{"amount":2}`, `{"amount":2,"count":1,"share":1}`)
  expect expanded(amount(), written)
    == "amount: ambiguous: could mean (count = part 1) or (share = part 1)"
}

test "parts that fit no pattern are refused" {
  written = each(`{"amount":"a"}`, `{"amount":[]}`, `{"amount":[1,2]}`)
  expect expanded(amount(), written) == "amount: expected [an integer] or [a number]"
}

test "a part that is a list goes inside the list of parts" {
  schema = Schema([field("a", :list(:integer))], [positional("s", [[["a"]]])])
  expect expanded(schema, `{"s":[[1,2]]}`) == `{"a":[1,2]}`
  expect expanded(schema, `{"s":[1,2]}`) == "s: expected [a list (each item an integer)]"
}

fn mistake_in(shorthands: [Shorthand]) -> Text {
  _ = Schema(integers("a b"), shorthands) catch e { return "{e}" }
  "none"
}

test "mistakes in a shorthand are refused" {
  expect mistake_in([positional("a", [[["b"]]])]) == "a is declared twice"
  expect mistake_in([positional("s", [[["a"]]]), positional("s", [[["b"]]])])
    == "s is declared twice"
  expect mistake_in([positional("s", [[["c"]]])]) == "s fills c, which isn't a field"
  expect mistake_in([positional("s", [[["a"], ["a"]]])]) == "s fills a twice"
  expect mistake_in([positional("s", [])])
    == "s can never fill a field, or has a part that fills none"
  expect mistake_in([positional("s", [[["a"], []]])])
    == "s can never fill a field, or has a part that fills none"
}

test "in_order with fewer fields than it needs is a mistake like any other" {
  declared = each(in_order("s", []), in_order("s", ["a", "b"], at_least: 3))
  expect Schema(integers("a b"), [declared]) fails SchemaError {
    name: "s",
    mistake: :fills_nothing,
  }
}

test "a pattern that's listed twice is still one reading" {
  schema =
    Schema(integers("a b"), [positional("s", [[["a", "b"]], [each(["a", "b"], ["b", "a"])]])])
  expect expanded(schema, `{"s":1}`) == `{"a":1,"b":1}`
  expect contracted(schema, `{"a":1,"b":1}`) == `{"s":1}`
}
