// A shorthand's parts are written in a list or, if it has a separator, in a text. The two differ in
// which values they can hold, what each costs, and which other parts it could be taken for.
part of shorthand

// Where a shorthand's value goes.
type Place =
  | member
  // A member, to which the plan may add more parts.
  | member_with_extras
  // It stands for the whole record.
  | bare

// Returns none if no text can hold these parts.
fn Rule.written_in(self, notation: Notation, parts: [read Tree?], place: Place) -> Tree? {
  match notation {
    :list => @as_list(parts, place)
    :text => @as_text(parts)
  }
}

fn Rule.as_text(self, parts: [read Tree?]) -> Tree? {
  separator = try @separator
  Tree.text(try pieces.join(values_in(parts), separator))
}

fn Rule.as_list(self, parts: [read Tree?], place: Place) -> Tree {
  values = values_in(parts)
  if values is [only] and not @needs_brackets(only, place) { only } else { :list(values) }
}

// A lone part keeps its brackets if it would be taken for something else without them, or if others
// may join it.
fn Rule.needs_brackets(self, lone: Tree, place: Place) -> Bool {
  lone is :list(_) or @splits(lone) or match place {
    :member => false
    :member_with_extras => true
    :bare => not is_bare_value(lone)
  }
}

fn Rule.splits(self, value: Tree) -> Bool { value is :text(_) and @separator is not none }

fn values_in(parts: [read Tree?]) -> List<Tree> { parts.filter_map(part => copy part) }

// Returns what a reader would find where the value was written, or none if it can't be.
fn Rule.token_for(self, notation: Notation, value: Tree) -> Token? {
  match notation {
    :list => Token { value }
    :text => piece_token(try pieces.join([value], try @separator))
  }
}

// Whether the part would get this very value from its piece of a text.
fn Rule.survives_text(self, schema: Schema, part: Part, value: Tree) -> Bool {
  @token_for(:text, value) is some(token) and part.value_of(schema, token) == value
}

// Includes a comma or a separator.
fn Rule.part_cost(self, notation: Notation, value: Tree) -> Size {
  if notation is :list { return length(value) + ",".size }
  separator = @separator else panic("only a shorthand with a separator is written as a text")
  piece_length(value) + piece_length(:text("{separator}"))
}

fn piece_length(value: Tree) -> Size {
  if value is :text(_) { length(value) - `""`.size } else { length(value) }
}

// Returns the parts as a text, if that means the same as their list and is no longer.
fn Rule.as_text_or_list(
  self,
  schema: Schema,
  parts: [read Tree?],
  place: Place,
  edit budget: Budget,
) -> Tree {
  listed = @as_list(parts, place)
  text = @as_text(parts) else return listed
  if length(text) > length(listed) { return listed }
  offered = @read_back(schema, parts, text, edit budget)
  if offered == @read_back(schema, parts, listed, edit budget) { text } else { listed }
}

// Returns what the parts offer when they're written as `written`, or none if that's refused.
fn Rule.read_back(
  self,
  schema: Schema,
  parts: [read Tree?],
  written: Tree,
  edit budget: Budget,
) -> Map<Text, Tree>? {
  count = parts.count(part => part is not none)
  total_weight = parts.sum(part => part.map(value => weight(value)) else 0)
  budget.spend(@steps_to_read(written, count, total_weight))
  some(@read(schema, written)) catch _ {
    if @form is :any_order(all) { budget.spend(steps_to_explain_refusal(all, count)) }
    none
  }
}
