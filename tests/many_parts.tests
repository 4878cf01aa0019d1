// Contracts records whose schemas have so many parts that a search of every combination would never
// finish.
import json { Tree }
import random { Rng }
import shorthand {
  Field, Omitted, Schema, Shorthand, any_order, field, in_order, optional, positional, required,
}
import ./helpers { contracted, integers, separated }

const count = 40

fn names() -> List<Text> { List.filled_by(count, at => "flag{at}") }

// Which flags take the same words.
type Sharing =
  | keyword
  | neighbors
  | distant_pairs
  | tree
  | nested
  | catch_all
  | keyword_and_catch_all

// Each flag has two words of its own, and the first is its default.
fn own_words(at: Int) -> List<Text> { ["off{at}", "on{at}"] }

fn Sharing.words(self, at: Int) -> List<Text> {
  shared: List<Text> = match self {
    :keyword => ["inherit"]
    :neighbors => ["link{at}", "link{at + 1}"]
    :distant_pairs => ["pair{at % (count / 2)}"]
    :tree => ["node{at}", "node{2 * at + 1}", "node{2 * at + 2}"]
    :nested => List.filled_by(at, level => "level{level}")
    :catch_all if at == count / 2 => List.filled_by(count, other => own_words(other)).join([])
    :catch_all => []
    :keyword_and_catch_all => Sharing.keyword.words(at) + Sharing.catch_all.words(at)
  }

  Set.of(own_words(at) + shared).keys()
}

fn flags(sharing: Sharing) -> List<Field> {
  List.filled_by(count, at => field("flag{at}", :word(sharing.words(at)), :text("off{at}")))
}

fn random_flags(edit rng: Rng, sharing: Sharing, changes: Size) -> Tree {
  var record = json.from_members([])
  for at in rng.sample(List.filled_by(count, at => at), changes) {
    words = sharing.words(at)
    _ = record.put("flag{at}", :text(words[rng.between(1, words.size - 1)]))
  }

  record
}

fn check_round_trip(schema: Schema, record: Tree) {
  short = schema.contraction(record)
  expect schema.expand(short.written) == schema.expand(record)
  expect short.written.json().size <= record.json().size
  expect short.is_shortest
}

fn in_any_order(name: Str, fields: [Text], omitted: Omitted = :keep) -> Shorthand {
  any_order(name, fields.map(filled => optional([filled])), omitted)
}

// Has the test run twice.
fn with_and_without_separator(shorthands: [Shorthand]) -> List<Shorthand> {
  separator: Char? = each(none, some(' '))
  separated(shorthands, separator)
}

test "one flag is set to a word that they all take" {
  schema = Schema(flags(:keyword), [in_any_order("flags", names())])
  expect contracted(schema, `{"flag0":"inherit"}`) == `{"flag0":"inherit"}`
}

test "a lone shorthand is contracted, in whichever way its parts share words" {
  sharing = each(Sharing.all)
  only = in_any_order("flags", names(), each(Omitted.all))
  schema = Schema(flags(sharing), with_and_without_separator([only]))
  var rng = random.new(1)
  for changes in [0, 1, 3, count / 4, count / 2, count - 1, count] {
    check_round_trip(schema, random_flags(edit rng, sharing, changes))
  }
}

test "one flag is set, beside a shorthand that sets them all alike" {
  schema = Schema(flags(:keyword), [in_any_order("flags", names()), positional("all", [[names()]])])
  expect contracted(schema, `{"flag10":"on10"}`) == `{"flags":"on10"}`
}

// What else covers the fields of a shorthand for all of the flags.
type Overlap = all_alike | alias | each_flag | groups | wider

fn Overlap.shorthands(self, omitted: Omitted) -> List<Shorthand> {
  match self {
    :all_alike => [positional("all", [[names()]])]
    :alias => [in_any_order("f", names(), omitted)]
    :each_flag => List.filled_by(count, at => in_order("f{at}", ["flag{at}"]))
    :groups => names().chunks(10).map(group => in_any_order("from_{group[0]}", group, omitted))
    :wider => [in_any_order("style", names() + ["level"], omitted)]
  }
}

test "a long shorthand is contracted, in whichever way others overlap it" {
  overlap = each(Overlap.all)
  shorthands =
    [in_any_order("flags", names(), each(Omitted.all))] + overlap.shorthands(each(Omitted.all))
  schema = Schema(flags(:keyword) + integers("level"), with_and_without_separator(shorthands))
  var rng = random.new(1)
  for changes in [0, 1, 3, count / 2, count] {
    check_round_trip(schema, random_flags(edit rng, :keyword, changes))
  }

  check_round_trip(schema, json.from_members([
    ("flags", :list(List.filled_by(count, at => Tree.text("on{at}")))),
  ]))
}

test "of two long shorthands, the one with the longer name wins if its text saves enough" {
  (separator, winner) = each((Char(' '), "flags"), (Char('×'), "flags"), (Char('→'), "f"))
  shorthands = [in_any_order("flags", names()).separated_by(separator), in_any_order("f", names())]
  record = json.from_members([("f", :list(List.filled_by(count, at => Tree.text("on{at}"))))])
  text = List.filled_by(count, at => "on{at}").join("{separator}")
  expected = if winner == "f" { record } else { json.from_members([("flags", :text(text))]) }
  expect contracted(Schema(flags(:keyword), shorthands), record.json()) == expected.json()
}

test "one field is set, which many shorthands would reset" {
  shorthands = names().map(name => in_order("set_{name}", [name, "level"], omitted: :reset))
  schema = Schema(flags(:keyword) + integers("level"), shorthands)
  expect contracted(schema, `{"level":1}`) == `{"level":1}`
}

// How a shorthand fills a flag of its own, and two fields that all of the shorthands have.
type Form = one_value | by_position | by_kind

fn Form.shorthand(self, own: Str, omitted: Omitted) -> Shorthand {
  name = own.trim_prefix("flag")
  match self {
    :one_value => positional(name, [[[own]], [[own, "label"], ["level"]]], omitted)
    :by_position => in_order(name, [own, "label", "level"], omitted: omitted)
    :by_kind =>
      any_order(name, [required([own]), optional(["label"]), optional(["level"])], omitted)
  }
}

test "many shorthands are contracted, in whichever way they share a few fields" {
  form = each(Form.all)
  omitted = each(Omitted.all)
  fields = flags(:keyword) + [field("label", :text, :text(""))] + integers("level")
  shorthands = names().map(name => form.shorthand(name, omitted))
  schema = Schema(fields, with_and_without_separator(shorthands))
  var rng = random.new(1)
  for changes in [0, 1, count / 2, count] {
    var record = random_flags(edit rng, :keyword, changes)
    _ = record.put("label", :text("x"))
    _ = record.put("level", json.from_int(1))
    check_round_trip(schema, record)
  }
}
