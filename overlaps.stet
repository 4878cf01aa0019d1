part of shorthand

// What one written shorthand would put in a field.
data Offer { rule: read Rule, value: Tree }

// A shorthand beats another if it covers only some of the other's fields.
fn Rule.is_narrower_than(self, other: Rule) -> Bool {
  @covered.size < other.covered.size and other.covered.has_all(@covered)
}

// Returns the value that the narrowest shorthands agree on, or none if there are no offers.
fn winning_offer(offers: [Offer]) -> Tree? fails Problem {
  unbeaten =
    offers.filter(offer => not offers.any(other => other.rule.is_narrower_than(offer.rule)))
  first = try unbeaten.first()
  if unbeaten.first_where(offer => offer.value != first.value) is some(rival) {
    fail :conflict(first.rule.name, rival.rule.name)
  }

  first.value
}
