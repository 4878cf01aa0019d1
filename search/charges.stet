// What listing a shorthand's writings takes from the budget, in steps of about 10 ns and items of
// about 30 bytes. The numbers are estimates, which test/tangled.sh checks against the real time and
// memory. They decide which records reach the limit, so changing one changes some answers.
part of shorthand

// A part is an optional pointer, which is about half of an item.
fn items_in_parts(count: Size) -> Int { count / 2 }

// A draft is a list of parts, and even an empty list takes some room.
fn items_in_draft(pattern: [Part]) -> Int {
  empty_list = 2
  empty_list + items_in_parts(pattern.size)
}

// A writing has a list of parts, and two sets that share out the fields that it gives a value. Each
// of those fields counts twice, since the planner gets a copy of the sets.
fn items_in_writing(part_count: Size, field_count: Size) -> Int {
  empty_writing = 15
  empty_writing + items_in_parts(part_count) + 2 * field_count
}

// Each of a part's values is compared with each field's, to drop repeats, and tested by its kind.
fn Rule.steps_to_find_values(self, part: Part, values: [read Tree]) -> Int {
  comparison_steps = 5
  values.sum(value => weight(value)) * part.fields.size * (@test_steps + comparison_steps)
}

// Each value is spelled, joined, split and parsed again, and all of those allocate.
fn steps_to_try_in_text(values: [read Tree]) -> Int {
  round_trip_steps = 100
  round_trip_steps * values.sum(value => weight(value))
}

// Values that weigh this much in all are tested by the kind of every field that's covered.
fn Rule.steps_to_test(self, total_weight: Int) -> Int { total_weight * @covered.size * @test_steps }

// How long `read` takes to accept `count` values, which weigh this much in all.
fn Rule.steps_to_read(self, written: Tree, count: Size, total_weight: Int) -> Int {
  // Each value is copied to a token, and each field gets a copy of its own.
  copy_steps = 15
  tests = @steps_to_test(total_weight)
  steps = copy_steps * (total_weight + @covered.size) + match @form {
    // A field is tested with one of the values, in each pattern of the right length.
    :positional(patterns) =>
      patterns.size + patterns.count(pattern => pattern.size == count) * tests / max(count, 1)
    // Each field is tested with each value. Then placing each value scans the table of those
    // answers, at about ten cells to a step.
    :any_order(parts) => tests + count * count * parts.size / 10
  }

  // A text is also joined and split, and a piece may be tested both as a literal and as text.
  if @splits(written) { 2 * steps } else { steps }
}

// Finding out why `count` values in any order are refused takes a matching of all the parts, and
// then another for each value.
fn steps_to_explain_refusal(parts: [Part], count: Size) -> Int {
  (count + 1) * parts.size * parts.size
}
