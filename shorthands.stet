part of shorthand

// A name that stands for several fields of a record. Its value is a list of parts, and a single
// part needs no brackets unless it's a list itself.
pub type Shorthand { name: Text, form: Form, omitted: Omitted, separator: Char? = none }

// What happens to a field that a shorthand covers when its part is left out. With :keep, the
// shorthand says nothing about it. With :reset, the shorthand gives it its default.
pub type Omitted = keep | reset

type Form = positional(List<List<Part>>) | any_order(List<Part>)

// A place for one value, which goes to each of these fields.
pub type Part { fields: List<Text>, is_required: Bool }

pub fn required(take fields: List<Text>) -> Part { Part { fields, is_required: true } }
pub fn optional(take fields: List<Text>) -> Part { Part { fields, is_required: false } }

// Each pattern lists, for each position, the fields that it fills. Patterns of the same length are
// told apart by the kinds of their fields. One that's listed twice counts once.
pub fn positional(
  name: Str,
  patterns: List<List<List<Text>>>,
  omitted: Omitted = :keep,
) -> Shorthand {
  distinct = Map.of(patterns, pattern => (pattern.map(fields => fields.sorted()), pattern))
  form = Form.positional(distinct.map((_, pattern) => pattern.map(fields => required(fields))))
  Shorthand { name, form, omitted }
}

// Takes a value for each field in turn. Those after the first `at_least` may be left out.
pub fn in_order(
  name: Str,
  fields: List<Text>,
  at_least: Size = 1,
  omitted: Omitted = :keep,
) -> Shorthand {
  var patterns = List<List<List<Text>>>()
  for count in at_least..=fields.size { patterns.push(fields[..count].map(filled => [filled])) }
  positional(name, patterns, omitted)
}

// Takes one to four values, as a margin does in CSS.
pub fn four_sides(name: Str, top: Str, right: Str, bottom: Str, left: Str) -> Shorthand {
  positional(name, [
    [[top, right, bottom, left]],
    [[top, bottom], [right, left]],
    [[top], [right, left], [bottom]],
    [[top], [right], [bottom], [left]],
  ])
}

// Takes its parts in any order, and recognizes each by the kind of its fields.
pub fn any_order(name: Str, take parts: List<Part>, omitted: Omitted = :keep) -> Shorthand {
  Shorthand { name, form: :any_order(parts), omitted }
}

// Lets the parts be written in one text, such as "8080:80". A space stands for any run of
// whitespace. A shorthand has just one separator, so this replaces any that it had.
pub fn Shorthand.separated_by(self, separator: Char) -> Shorthand fails SeparatorError {
  claim fails == (separator is '(' | ')' | '[' | ']')
  claim if succeeds { identical(result, Shorthand { ..self, separator }) }

  if separator is '(' | ')' | '[' | ']' { fail SeparatorError { name: @name } }
  Shorthand { ..self, separator }
}

fn Form.patterns(self) -> List<List<Part>> {
  match self {
    :positional(patterns) => patterns
    :any_order(parts) => [parts]
  }
}

fn Form.most_parts(self) -> Size {
  match self {
    :positional(patterns) => patterns.max_by(pattern => pattern.size)?.size else 0
    :any_order(parts) => parts.size
  }
}

// Returns the parts that can be written with no other.
fn Form.lone_parts(self) -> List<Part> {
  match self {
    :positional(patterns) => patterns.filter(pattern => pattern.size == 1).join([])
    :any_order(parts) => {
      required_count = parts.count(part => part.is_required)
      parts.filter(part => required_count == (if part.is_required { 1 } else { 0 }))
    }
  }
}

fn Form.can_omit(self, name: Str) -> Bool {
  claim result == not @always_fills(name)

  match self {
    :positional(patterns) => not patterns.all(parts => parts.any(part => part.fields.has(name)))
    :any_order(parts) => not parts.any(part => part.is_required and part.fields.has(name))
  }
}

// A shorthand that has been checked against its schema's fields.
type Rule {
  name: Text,
  form: Form,
  separator: Char?,
  covered: Set<Text>,
  // The default of each field that's reset if its part is left out.
  resets: Map<Text, Tree>,
  // The most steps that one of its fields takes to test a short value.
  test_steps: Int,
  // The names of the shorthands that this one beats.
  wider: List<Text> = [],
}
  claim match @form {
    :positional(patterns) => every pattern in patterns { fills_once(pattern) }
    :any_order(parts) => fills_once(parts)
  }

spec fn fills(parts: [Part], name: Str) -> Bool {
  any part in parts { part.fields.has(name) }
}

spec fn Form.covers(self, name: Str) -> Bool {
  match self {
    :positional(patterns) => any pattern in patterns { fills(pattern, name) }
    :any_order(parts) => fills(parts, name)
  }
}

spec fn Form.always_fills(self, name: Str) -> Bool {
  match self {
    :positional(patterns) => every pattern in patterns { fills(pattern, name) }
    :any_order(parts) => any part in parts { part.is_required and part.fields.has(name) }
  }
}

// Only a shorthand that's declared with :reset resets anything, and then to the field's default.
spec fn Rule.follows(self, declared: Shorthand, fields: Map<Text, Field>) -> Bool {
  identical(@form, declared.form) and @separator == declared.separator and every name: Text {
    @covered.has(name) == @form.covers(name)
      and if declared.omitted is :reset and @form.covers(name) and not @form.always_fills(name) {
        @resets.has(name) and @resets.get(name) == fields.get(name)?.default
      } else {
        not @resets.has(name)
      }
  }
}

spec fn has_rules(
  rules: Map<Text, Rule>,
  shorthands: [Shorthand],
  fields: Map<Text, Field>,
) -> Bool {
  rules.keys() == shorthands.map(declared => declared.name) and every declared in shorthands {
    rules.get(declared.name) is some(rule) and rule.follows(declared, fields)
  }
}

fn check_shorthands(shorthands: [Shorthand], fields: Map<Text, Field>) -> Map<Text, Rule> {
  claim if succeeds { has_rules(result, shorthands, fields) }

  var rules = Map<Text, Rule>()
  for at, declared in shorthands {
    invariant has_rules(rules, shorthands[..at], fields)

    name = declared.name
    if fields.has(name) or rules.has(name) { fail SchemaError { name, mistake: :declared_twice } }
    rules[name] = check_shorthand(declared, fields) catch mistake {
      fail SchemaError { name, mistake }
    }
  }

  for other in rules.values() {
    invariant has_rules(rules, shorthands, fields)

    for _, edit rule in rules {
      if rule.is_narrower_than(other) { rule.wider.push(other.name) }
    }
  }

  rules
}

fn check_shorthand(declared: Shorthand, fields: Map<Text, Field>) -> Rule fails Mistake {
  claim if succeeds { result.follows(declared, fields) }

  patterns = declared.form.patterns()
  var covered = Set<Text>()
  for at, pattern in patterns {
    invariant every name: Text {
      covered.has(name) == any done in 0..at { fills(patterns[done], name) }
    }

    covered.add_all(check_pattern(pattern, fields))
  }

  if covered.is_empty() { fail :fills_nothing }

  var resets = Map<Text, Tree>()
  for name in covered {
    if declared.omitted is :reset and declared.form.can_omit(name) {
      resets[name] = fields[name].default else fail :no_default_to_reset_to(name)
    }
  }

  test_steps = slowest_test(covered, fields)
  Rule {
    name: declared.name,
    form: declared.form,
    separator: declared.separator,
    covered,
    resets,
    test_steps,
  }
}

fn slowest_test(covered: Set<Text>, fields: Map<Text, Field>) -> Int {
  var steps = 0
  for name in covered {
    if fields[name].content is :value(kind) { steps = max(steps, kind.steps()) }
  }

  steps
}

// Returns the fields that the pattern fills.
fn check_pattern(pattern: [Part], fields: Map<Text, Field>) -> Set<Text> fails Mistake {
  claim if succeeds { fills_once(pattern) }
  claim if succeeds {
    every name: Text { result.has(name) == fills(pattern, name) }
  }

  var filled = Set<Text>()
  for at, part in pattern {
    invariant every name: Text {
      filled.has(name) == any done in 0..at { pattern[done].fields.has(name) }
    }

    if part.fields.is_empty() { fail :fills_nothing }
    spec earlier = filled
    for count, name in part.fields {
      invariant every other: Text {
        filled.has(other) == (earlier.has(other) or part.fields[..count].has(other))
      }

      invariant every done in 0..count { not earlier.has(part.fields[done]) }

      declared = fields.get(name) else fail :unknown_field(name)
      if declared.content is not :value(_) { fail :fills_section(name) }
      if filled.has(name) { fail :fills_twice(name) }
      filled.add(name)
    }
  }

  filled
}
