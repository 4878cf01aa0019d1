// Lists the ways of writing a positional shorthand. A draft has a value for each part of a pattern,
// and becomes a writing if expansion would accept it.
part of shorthand

fn Writer.positional_writings(self, patterns: [List<Part>], edit budget: Budget) -> Writings {
  drafts = patterns.flat_map(pattern => {
    // Looking for a rival takes a step for each pattern.
    budget.spend(patterns.size)
    has_rival = patterns.count(other => other.size == pattern.size) > 1
    @positional_drafts(pattern, has_rival, edit budget)
  })

  Writings { list: drafts.filter_map(draft => @writing(copy draft, edit budget)) }
}

// Where another pattern has the same length, any part may be the one that tells them apart.
fn Writer.positional_drafts(
  self,
  pattern: [Part],
  has_rival: Bool,
  edit budget: Budget,
) -> List<List<read Tree?>> {
  var drafts: List<List<read Tree?>> = [[]]
  for part in pattern {
    var values = @values(part, edit budget)
    values.sort_by_int(value => @cost_alone(part, value))
    if not has_rival and not @is_contested(part) { values.truncate(1) }

    // Building a draft takes about a step for each of its items.
    size = drafts.size * values.size * items_in_draft(pattern)
    budget.spend(size)
    budget.check_room(size)
    drafts = drafts.flat_map(draft => values.map(value => draft + [some(value)]))
  }

  budget.keep(drafts.size * items_in_draft(pattern))
  drafts
}
