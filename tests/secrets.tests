// Programs log errors, and a value may be a password.
import json { Tree }
import random
import shorthand { Error, Schema, any_order, field, positional, required }
import ./comparison { fault_of, schema_of }
import ./drawing { nested_model, random_model, random_source }
import ./helpers { contracted, contracted_over, expanded, expanded_over, tree }
import ./model { Content, Field, Model, Reason }

test "an ambiguous login gives its parts' positions" {
  login = any_order("login", [required(["user"]), required(["password"])])
  schema = Schema([field("user", :text), field("password", :text)], [login])
  written = `{"login":["ann","hunter2"]}`
  message = "login: ambiguous: could mean (user = part 1, password = part 2) "
    + "or (password = part 1, user = part 2)"
  expect expanded(schema, written) == message
  expect contracted(schema, written) == message
  expect schema.expand(tree(written)) fails Error {
    path: "login",
    problem: :ambiguous("user = part 1, password = part 2", "password = part 1, user = part 2"),
  }
}

test "a value that fits two patterns is given by its position" {
  login = positional("login", [[["user"]], [["token"]]])
  schema = Schema([field("user", :text), field("token", :text)], [login])
  expect expanded(schema, `{"login":"hunter2"}`)
    == "login: ambiguous: could mean (user = part 1) or (token = part 1)"
}

test "a refused text's error never has a piece of it" {
  login = any_order("login", [required(["user"]), required(["password"])]).separated_by(':')
  schema = Schema([field("user", :text), field("password", :text)], [login], bare: "login")
  (written, message): (Text, Text) = each(
    (
      `"ann:hunter2"`,
      "login: ambiguous: could mean (user = part 1, password = part 2) "
        + "or (password = part 1, user = part 2)",
    ),
    (`"ann:hunter:2"`, "login: expected [text, text] in any order"),
    (`"ann:hunter(2"`, "login: expected a text whose brackets pair up"),
  )

  expect expanded(schema, written) == message
  expect contracted(schema, written) == message
  expect expanded_over(schema, `{}`, written) == "(base).{message}"
  expect contracted_over(schema, `{}`, written) == "(base).{message}"
}

// Changes each text, number and Boolean, and leaves the names and the nesting as they are.
fn disguised(value: Tree, mask: Str) -> Tree {
  match value {
    :null => value
    :bool(_) | :text(_) => :text(mask + value.json())
    :number(_) => tree(mask + value.json())
    :list(items) => :list(items.map(item => disguised(item, mask)))
    :object(members) => json.from_members(
      List.filled_by(
        members.names.size,
        at => (members.names[at][..], disguised(members.values[at], mask)),
      )
    )
  }
}

// Each field takes the disguises of the values that it took.
fn disguised_model(model: Model, mask: Str) -> Model {
  fields = model.fields.map(declared => {
    content: Content = match declared.content {
      :plain(allowed) => :plain(allowed.map(value => disguised(tree(value), mask).json()))
      :section(inner) => :section(disguised_model(inner, mask))
      :optional_section(inner) => :optional_section(disguised_model(inner, mask))
      :list(inner) => :list(disguised_model(inner, mask))
      :map(inner) => :map(disguised_model(inner, mask))
      :merging_map(inner) => :merging_map(disguised_model(inner, mask))
    }

    default = declared.default.map(value => disguised(tree(value), mask).json())
    Field { name: declared.name, content, default }
  })

  Model { ..model, fields }
}

// Returns the error of each call that fails.
fn errors_in_disguise(model: Model, written: Tree, base: Tree, mask: Str) -> List<Error> {
  schema = schema_of(disguised_model(model, mask))
  record = disguised(written, mask)
  inherited = disguised(base, mask)
  var errors = List<Error>()
  _ = schema.expand(record) catch error { errors.push(error) }
  _ = schema.contract(record) catch error { errors.push(error) }
  _ = schema.expand_over(record, inherited) catch error { errors.push(error) }
  _ = schema.contract_over(record, inherited) catch error { errors.push(error) }
  _ = schema.contract_whole_over(record, inherited) catch error { errors.push(error) }
  errors
}

// An error's text is made from its data, so neither can hold a value if the data never changes.
test "an error is the same whichever values were written or inherited" {
  set_time_limit(120s)
  var reasons = List<Reason>()
  for seed in 0..4_000 {
    var rng = random.new(seed)
    model = if seed % 2 == 0 { random_model(edit rng) } else { nested_model(edit rng, depth: 2) }
    written = tree(random_source(edit rng, model))
    base = tree(random_source(edit rng, model))
    errors = errors_in_disguise(model, written, base, mask: "7")
    expect (seed, errors) == (seed, errors_in_disguise(model, written, base, mask: "888"))
    reasons += errors.map(error => fault_of(error).reason)
  }

  // The drawing has to keep reaching each of these.
  expect Reason.all.filter(reason => reasons.count(other => other == reason) < 10) == []
}
