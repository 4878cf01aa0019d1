// Shorthands whose parts may be written in one text.
import json { Tree }
import shorthand {
  Error, Schema, SeparatorError, any_order, field, in_order, optional, positional, section_list,
}
import ./helpers { contracted, contracted_over, expanded, expanded_over, integers, separated, tree }
import ./schemas { box, image }

fn is_pixels(value: Tree) -> Bool { value is :text(text) and text.ends_with("px") }

fn is_css_color(value: Tree) -> Bool {
  value is :text(text) and (text.starts_with("#") or text.starts_with("rgb("))
}

fn border() -> Schema {
  fields = [
    field("width", :either([:number, :custom("pixels", is_pixels)]), tree("0")),
    field("style", :word(["none", "solid", "dashed"]), :text("none")),
    field("color", :custom("a color", is_css_color), :text("#000")),
  ]

  parts = ["width", "style", "color"].map(name => optional([name]))
  Schema(fields, [any_order("border", parts, :reset).separated_by(' ')])
}

fn port_list() -> Schema {
  fields = [
    field("host", :text, :text("0.0.0.0")),
    field("published", :either([:null, :integer]), Tree.null),
    field("target", :integer),
  ]

  port = positional("port", [
    [["target"]],
    [["published"], ["target"]],
    [["host"], ["published"], ["target"]],
  ])

  Schema([section_list("ports", Schema(fields, [port.separated_by(':')], bare: "port"))])
}

fn setting() -> Schema {
  fields = [field("name", :text), field("value", :anything, Tree.null)]
  Schema(fields, [in_order("set", ["name", "value"]).separated_by('=')], bare: "set")
}

fn font() -> Schema {
  fields = [field("size", :number, tree("16")), field("family", :text, :text("serif"))]
  Schema(fields, [any_order("font", [optional(["size"]), optional(["family"])]).separated_by(' ')])
}

fn pair(separator: Char?) -> Schema {
  fields = [field("a", :text, :text("")), field("b", :text, :text(""))]
  both = in_order("pair", ["a", "b"])
  Schema(fields, separated([both], separator))
}

test "a margin is split at whitespace, and its numbers keep their spelling" {
  expect expanded(box(' '), `{"left":0,"margin":" 4 \t 8 "}`)
    == `{"top":4,"right":8,"bottom":4,"left":0}`
  expect expanded(box(' '), `{"margin":"1.50"}`)
    == `{"top":1.50,"right":1.50,"bottom":1.50,"left":1.50}`
  expect expanded(box(' '), each(`{"margin":""}`, `{"margin":"04"}`))
    .starts_with("margin: expected [")
}

test "nothing is split or converted in a list, in a field, or with no separator" {
  expect expanded(box(' '), each(`{"margin":["4 8"]}`, `{"margin":["4"]}`))
    .starts_with("margin: expected [")
  expect expanded(box(' '), `{"top":"4"}`) == "top: expected a number"
  expect expanded(box(none), each(`{"margin":"4 8"}`, `{"margin":"4"}`))
    .starts_with("margin: expected [")
  expect expanded(pair(none), `{"pair":"("}`) == `{"a":"(","b":""}`
  expect expanded(font(), `{"font":["Times New Roman"]}`)
    == `{"size":16,"family":"Times New Roman"}`
}

test "a border's pieces come in any order, and those left out are reset" {
  expect expanded(border(), `{"border":"solid rgb(1, 2, 3) 1px"}`)
    == `{"width":"1px","style":"solid","color":"rgb(1, 2, 3)"}`
  base = `{"border":"1px solid #f00"}`
  expect expanded_over(border(), `{"border":"dashed"}`, base)
    == `{"width":0,"style":"dashed","color":"#000"}`
  expect expanded_over(border(), `{"border":" "}`, base)
    == `{"width":0,"style":"none","color":"#000"}`
}

test "a text whose brackets don't pair up is refused, and isn't quoted" {
  expect expanded(border(), each(`{"border":"solid rgb(1, 2"}`, `{"border":"solid rgb(1]"}`))
    == "border: expected a text whose brackets pair up"
  expect expanded(port_list(), `{"ports":[80,"[::1:80"]}`)
    == "ports[1].port: expected a text whose brackets pair up"
}

test "a bare text's pieces choose a pattern, and aren't trimmed" {
  expect expanded(port_list(), `{"ports":["80","8080:80","[::1]:8080:80"]}`)
    == `{"ports":[{"host":"0.0.0.0","published":null,"target":80},`
      + `{"host":"0.0.0.0","published":8080,"target":80},`
      + `{"host":"[::1]","published":8080,"target":80}]}`
  expect expanded(port_list(), `{"ports":["8080: 80"]}`).starts_with("ports[0].port: expected [")
}

test "a piece is text for a part that doesn't take its number, and may be empty" {
  expect expanded(image(), `"python:3.10"`) == `{"name":"python","tag":"3.10"}`
  expect expanded(image(), `"redis"`) == `{"name":"redis","tag":"latest"}`
  expect expanded(image(), `"redis:"`) == `{"name":"redis","tag":""}`
  expect expanded(image(), `""`) == `{"name":"","tag":"latest"}`
}

test "a piece is a literal if its part takes that, and is never a list or an object" {
  (piece, value) = each(
    ("80", `80`),
    ("true", `true`),
    ("null", `null`),
    ("080", `"080"`),
    ("[1]", `"[1]"`),
    (`{}`, `"{}"`),
  )
  expect expanded(setting(), "\"n={piece}\"") == `{"name":"n","value":` + value + `}`
}

test "a piece is text unless all of its part's fields take its literal" {
  both = positional("both", [[["a", "b"]]]).separated_by(',')
  schema = Schema([field("a", :anything), field("b", :text)], [both])
  expect expanded(schema, `{"both":"80"}`) == `{"a":"80","b":"80"}`
}

test "a piece too many is refused, and isn't quoted" {
  expect expanded(setting(), `"n=a=hunter2"`) == "set: expected [text] or [text, anything]"
}

test "a piece that's a number for one part and text for another can be ambiguous" {
  expect expanded(font(), `{"font":"Arial 12"}`) == `{"size":12,"family":"Arial"}`
  expect expanded(font(), `{"font":12}`) == `{"size":12,"family":"serif"}`
  expect expanded(font(), `{"font":"12"}`)
    == "font: ambiguous: could mean (size = part 1) or (family = part 1)"
  expect font().expand(tree(`{"font":"12 3270"}`)) fails Error {
    path: "font",
    problem: :ambiguous(_, _),
  }
}

test "a bracket can't be a separator" {
  expect pair(each('(', ')', '[', ']')) fails SeparatorError { name: "pair" }
  expect SeparatorError { name: "pair" }.text() == "pair can't have a bracket as its separator"
}

test "a shorthand has just its last separator" {
  schema = Schema(integers("a b"), [in_order("s", ["a", "b"]).separated_by(',').separated_by('x')])
  expect expanded(schema, `{"s":"1x2"}`) == `{"a":1,"b":2}`
  expect expanded(schema, `{"s":"1,2"}`).starts_with("s: expected [")
}

test "a margin contracts to a text, or to a lone number" {
  expect contracted(box(' '), `{"top":4,"right":8,"bottom":4,"left":0}`) == `{"margin":"4 8 4 0"}`
  expect contracted(box(' '), `{"margin":"1.50"}`) == `{"margin":1.50}`
}

test "a border contracts to a text, which may hold brackets, or to a lone number" {
  expect contracted(border(), `{"border":"solid rgb(1, 2, 3) 1px"}`)
    == `{"border":"1px solid rgb(1, 2, 3)"}`
  expect contracted_over(border(), `{"border":[]}`, `{"border":"1px solid #f00"}`) == `{"border":0}`
}

test "no parts are a blank text only if a space separates" {
  (separator, short) = each((Char(' '), `{"s":""}`), (Char(':'), `{"s":[]}`))
  reset = any_order("s", [optional(["label"])], :reset).separated_by(separator)
  schema = Schema([field("label", :text, :text("untitled"))], [reset])
  expect contracted_over(schema, `{"label":"untitled"}`, `{"label":"x"}`) == short
}

test "bare values contract to texts" {
  expect contracted(port_list(), `{"ports":["80","8080:80","[::1]:8080:80"]}`)
    == `{"ports":[80,"8080:80","[::1]:8080:80"]}`
  for text in [`"python:3.10"`, `"redis"`, `"redis:"`] { expect contracted(image(), text) == text }
  for text in [`"n=80"`, `"n=true"`, `"n=080"`, `"n=[1]"`] {
    expect contracted(setting(), text) == text
  }
}

test "values stay in a list if a text would split, join or convert them" {
  expect contracted(image(), `{"name":"host:5000/app"}`) == `["host:5000/app"]`
  expect contracted(image(), `{"name":"a(","tag":"b)"}`) == `["a(","b)"]`
  expect contracted(setting(), `{"name":"n","value":"80"}`) == `["n","80"]`
  expect contracted(setting(), `{"name":"n","value":[1]}`) == `["n",[1]]`
  expect contracted(font(), `{"size":12,"family":"Times New Roman"}`)
    == `{"font":[12,"Times New Roman"]}`
  expect contracted(font(), `{"size":12,"family":""}`) == `{"font":[12,""]}`
}

test "values stay in a list if a text would be ambiguous" {
  expect contracted(font(), `{"size":12,"family":"3270"}`) == `{"font":[12,"3270"]}`
}

test "a text's saving can decide whether a shorthand is used, and counts the separator's bytes" {
  record = `{"a":"x","b":"y"}`
  expect contracted(pair(none), record) == record
  expect contracted(pair(','), record) == `{"pair":"x,y"}`
  expect contracted(pair('×'), record) == `{"pair":"x×y"}`
  expect contracted(pair('"'), record) == `{"pair":"x\"y"}`
  expect contracted(pair('\u{1}'), record) == record
  expect contracted(box('×'), `{"margin":"4×8"}`) == `{"margin":[4,8]}`
}

test "a bare null is as short in a text as in a list" {
  schema = Schema([field("a", :anything)], [in_order("s", ["a"]).separated_by(',')], bare: "s")
  expect contracted(schema, `{"a":null}`) == `"null"`
}

test "a part takes the value that saves its quotes, where a list would take the other" {
  fields = [field("a", :anything), field("bb", :anything), field("third", :text)]
  s = positional("s", [[["a", "bb"], ["third"]]])
  record = `{"a":"x","bb":1,"third":"y"}`
  expect contracted(Schema(fields, [s]), record) == `{"s":[1,"y"],"a":"x"}`
  expect contracted(Schema(fields, [s.separated_by(' ')]), record) == `{"s":"x y","bb":1}`
}
