// Contracts records whose schemas have so many parts that a search of every combination would never
// finish.
import json
import shorthand { Field, Omitted, Schema, Shorthand, any_order, field, optional }
import ./helpers { contracted }

const count = 40

fn names() -> List<Text> { List.filled_by(count, at => "flag{at}") }

// Each flag takes two words of its own, the first of which is its default, and some shared ones.
fn flags(shared: fn(Int) -> List<Text>) -> List<Field> {
  List.filled_by(count, at => {
    own: List<Text> = ["off{at}", "on{at}"]
    field("flag{at}", :word(own + shared(at)), :text(own[0]))
  })
}

fn in_any_order(fields: [Text], omitted: Omitted = :keep) -> Shorthand {
  any_order("flags", fields.map(name => optional([name])), omitted)
}

test "one flag is set to a word that they all take" {
  schema = Schema(flags(_ => ["inherit"]), [in_any_order(names())])
  expect contracted(schema, `{"flag0":"inherit"}`) == `{"flag0":"inherit"}`
}
