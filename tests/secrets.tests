// Programs log errors, and a value may be a password.
import shorthand { Error, Schema, any_order, field, positional, required }
import ./helpers { contracted, expanded, tree }

test "an ambiguous login gives its parts' positions" {
  login = any_order("login", [required(["user"]), required(["password"])])
  schema = Schema([field("user", :text), field("password", :text)], [login])
  written = `{"login":["ann","hunter2"]}`
  message = "login: ambiguous: could mean (user = part 1, password = part 2) "
    + "or (password = part 1, user = part 2)"
  expect expanded(schema, written) == message
  expect contracted(schema, written) == message
  expect schema.expand(tree(written)) fails Error {
    path: "login",
    problem: :ambiguous("user = part 1, password = part 2", "password = part 1, user = part 2"),
  }
}

test "a value that fits two patterns is given by its position" {
  login = positional("login", [[["user"]], [["token"]]])
  schema = Schema([field("user", :text), field("token", :text)], [login])
  expect expanded(schema, `{"login":"hunter2"}`)
    == "login: ambiguous: could mean (user = part 1) or (token = part 1)"
}
