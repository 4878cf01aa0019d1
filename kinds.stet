part of shorthand

// The values that a field can hold. A shorthand's parts are recognized by these too.
pub type Kind =
  | anything
  | null
  | bool
  // A number that's written with no fraction or exponent, and fits in an Int.
  | integer
  | number
  | text
  // One of these exact texts.
  | word(List<Text>)
  | list(Kind)
  | either(List<Kind>)
  // A description for messages, such as "a color", and your own test.
  | custom(Text, fn(Tree) -> Bool)

pub fn Kind.accepts(self, value: Tree) -> Bool {
  match self {
    :anything => true
    :null => value is :null
    :bool => value is :bool(_)
    :integer => value is :number(number) and number.int() is not none
    :number => value is :number(_)
    :text => value is :text(_)
    :word(words) => value is :text(text) and words.has(text)
    :list(kind) => value is :list(items) and items.all(item => kind.accepts(item))
    :either(kinds) => kinds.any(kind => kind.accepts(value))
    :custom(_, passes) => passes(value)
  }
}

// About how many of a search's steps `accepts` takes, for a short value.
fn Kind.steps(self) -> Int {
  match self {
    :anything | :null | :bool | :integer | :number | :text => 3
    :word(words) => 3 + words.size / 3
    :list(kind) => kind.steps()
    :either(kinds) => 3 + kinds.sum(kind => kind.steps())
    :custom(_, _) => 10
  }
}

const most_words_spelled_out = 20

fn Kind.description(self) -> Text {
  match self {
    :anything => "anything"
    :null => "null"
    :bool => "true or false"
    :integer => "an integer"
    :number => "a number"
    :text => "text"
    :word(words) if words.size > most_words_spelled_out => "one of {words.size} words"
    :word(words) => words.map(word => json.quote(word)).join(" or ")
    :list(kind) => "a list (each item {kind.description()})"
    :either(kinds) => kinds.map(kind => kind.description()).join(" or ")
    :custom(description, _) => description
  }
}
