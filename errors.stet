part of shorthand

// A mistake in a declaration. `name` is the field or the shorthand that has it.
pub data SchemaError { name: Text, mistake: Mistake }

pub type Mistake =
  | declared_twice
  | bad_default
  | cannot_be_bare
  | fills_nothing
  // Each of these holds the name of a field that the shorthand mentions.
  | unknown_field(Text)
  | fills_twice(Text)
  | fills_section(Text)
  | no_default_to_reset_to(Text)

SchemaError is Shown {
  fn text(self) -> Text {
    reason: Text = match @mistake {
      :declared_twice => "is declared twice"
      :bad_default => "has a default of the wrong kind"
      :cannot_be_bare => "can't be bare, as it isn't a shorthand, a plain field or a section list"
      :fills_nothing => "can never fill a field, or has a part that fills none"
      :unknown_field(name) => "fills {name}, which isn't a field"
      :fills_twice(name) => "fills {name} twice"
      :fills_section(name) => "fills {name}, which is a section"
      :no_default_to_reset_to(name) => "resets {name}, which has no default"
    }

    "{@name} {reason}"
  }
}

// The shorthand with this name was declared with a bracket as its separator. It isn't a case of
// `Mistake`, since a program that matches all of those would no longer build.
pub data SeparatorError { name: Text }

SeparatorError is Shown {
  fn text(self) -> Text { "{@name} can't have a bracket as its separator" }
}

// Why a record was refused. `path` says where, as in "services.web.ports[0]". It's empty for the
// record itself, and begins with "(base)" if the fault is in a layer's base.
//
// It holds names, but never a written or inherited value, since that could be a password.
pub data Error { path: Text, problem: Problem }

pub type Problem =
  | not_a_record
  | unknown_name
  | missing
  // Holds a description of the kind that the value should have been.
  | wrong_kind(Text)
  // Holds a description of the parts that the shorthand takes.
  | parts_do_not_fit(Text)
  // Holds two of the ways in which a shorthand's parts could be assigned, such as
  // "user = part 1, password = part 2".
  | ambiguous(Text, Text)
  // Holds the names of two shorthands that disagree about a field, where neither is narrower.
  | conflict(Text, Text)

Error is Shown {
  fn text(self) -> Text {
    reason: Text = match @problem {
      :not_a_record => "expected a record"
      :unknown_name => "no field or shorthand has this name"
      :missing => "a value is required"
      :wrong_kind(expected) | :parts_do_not_fit(expected) => "expected {expected}"
      :ambiguous(first, second) => "ambiguous: could mean ({first}) or ({second})"
      :conflict(first, second) => "{first} and {second} disagree, so write this field explicitly"
    }

    if @path.is_empty() { reason } else { "{@path}: {reason}" }
  }
}

// An error gets its path as it passes outward. A path that was built on the way in would be copied
// for every field, and a map's names can be any length.
fn Error.under(take self, outer: Str) -> Error {
  separator = if @path.is_empty() or @path.starts_with("[") { "" } else { "." }
  Error { path: "{outer}{separator}{@path}", problem: @problem }
}

// An unusual name is quoted, so that it can't pass for several names or for another line.
fn member_path(name: Str) -> Text {
  is_plain =
    not name.is_empty() and name.bytes.all(c => c.is_letter() or c.is_digit() or c is '_' | '-')
  if is_plain { return name }

  var quoted = ""
  for c in json.quote(name).chars {
    if can_disturb_line(c) { quoted.add("\\u{Int(c).hex(4)}") } else { quoted.push_char(c) }
  }

  quoted
}

// These are the controls, line breaks and marks of direction that JSON leaves as they are.
fn can_disturb_line(c: Char) -> Bool {
  Int(c) is 0x7f..=0x9f | 0x61c | 0x200e | 0x200f | 0x2028..=0x202e | 0x2066..=0x2069
}
