// Declares shorthands from generated arguments, most of which have a mistake.
import shorthand {
  Mistake, Omitted, Schema, SchemaError, Shorthand, any_order, field, four_sides, in_order,
  optional, positional, required, section,
}
import ./helpers { integers }

type Name = a | b | c | no_default | a_section | undeclared

fn texts(names: [Name]) -> List<Text> { names.map(name => "{name.name}") }

fn is_accepted(declared: Shorthand) -> Bool {
  fields = integers("a b c") + [field("no_default", :integer), section("a_section", Schema([]))]
  _ = Schema(fields, [declared]) catch _ { return false }
  true
}

fn are_distinct_plain_fields(names: [Name]) -> Bool {
  Set.of(names).size == names.size and not names.has(:a_section) and not names.has(:undeclared)
}

test "any call of in_order is accepted just if it makes sense" (
  names: List<Name>,
  omitted: Omitted,
) {
  at_least = each(0..=5)
  expect is_accepted(in_order("s", texts(names), at_least, omitted))
    == (max(at_least, 1) <= names.size
      and are_distinct_plain_fields(names)
      and not (omitted is :reset and names[at_least..].has(:no_default)))
}

test "any call of positional is accepted just if it makes sense" (
  patterns: List<List<List<Name>>>,
  omitted: Omitted,
) {
  declared = positional("s", patterns.map(parts => parts.map(names => texts(names))), omitted)
  filled = patterns.map(parts => parts.flat_map(names => names))
  given = filled.count(names => names.has(:no_default))
  expect is_accepted(declared)
    == (filled.any(names => not names.is_empty())
      and patterns.all(parts => not parts.has([]))
      and filled.all(names => are_distinct_plain_fields(names))
      and not (omitted is :reset and 0 < given < patterns.size))
}

test "any call of any_order is accepted just if it makes sense" (
  needed: List<List<Name>>,
  spare: List<List<Name>>,
  omitted: Omitted,
) {
  parts = needed.map(names => required(texts(names))) + spare.map(names => optional(texts(names)))
  expect is_accepted(any_order("s", parts, omitted))
    == (not parts.is_empty()
      and not (needed + spare).has([])
      and are_distinct_plain_fields((needed + spare).flat_map(names => names))
      and not (omitted is :reset and spare.any(names => names.has(:no_default))))
}

test "any call of four_sides is accepted just if it makes sense" (names: [Name; 4]) {
  expect is_accepted(four_sides("s", names[0].name, names[1].name, names[2].name, names[3].name))
    == are_distinct_plain_fields(names)
}

fn message(mistake: Mistake) -> Text { SchemaError { name: "s", mistake }.text() }

test message {
  :bad_default                 => "s has a default of the wrong kind"
  :fills_section("p")          => "s fills p, which is a section"
  :no_default_to_reset_to("a") => "s resets a, which has no default"
}

expect message(:cannot_be_bare)
  == "s can't be bare, as it isn't a shorthand, a plain field or a section list"
