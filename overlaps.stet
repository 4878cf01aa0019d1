part of shorthand

// What one written shorthand would put in a field.
data Offer { rule: read Rule, value: Tree }

// A shorthand beats another if it covers only some of the other's fields.
fn Rule.is_narrower_than(self, other: Rule) -> Bool {
  claim result == @covers_part_of(other) by { compare_subset(@covered, other.covered) }

  @covered.size < other.covered.size and other.covered.has_all(@covered)
}

spec fn is_narrowest(offers: [Offer], value: Tree) -> Bool {
  any offer in offers {
    offer.value == value and every other in offers { not other.rule.covers_part_of(offer.rule) }
  }
}

spec fn has_conflict(offers: [Offer]) -> Bool {
  opaque

  any a: Tree {
    any b: Tree {
      a != b and is_narrowest(offers, a) and is_narrowest(offers, b)
    }
  }
}

// Returns the value that the narrowest shorthands agree on, or none if there are no offers.
fn winning_offer(offers: [Offer]) -> Tree? fails Problem {
  claim fails == has_conflict(offers)
  claim if succeeds {
    if result is some(value) { is_narrowest(offers, value) } else { offers.is_empty() }
  }

  proof one_is_narrowest(offers)
  unbeaten =
    offers.filter(offer => not offers.any(other => other.rule.is_narrower_than(offer.rule)))
  first = try unbeaten.first()
  if unbeaten.first_where(offer => offer.value != first.value) is some(rival) {
    prove is_narrowest(offers, first.value) and is_narrowest(offers, rival.value)
    fail :conflict(first.rule.name, rival.rule.name)
  }

  first.value
}
