// Connects the offers that the code collects with what the specs say of a record's members.
part of shorthand

proof fn member_is_found(written: Tree, name: Str) {
  claim object_members(written).get(name) == written.member_named(name)
}

proof fn compare_subset(inner: Set<Text>, outer: Set<Text>) {
  claim if outer.has_all(inner) { (inner.size < outer.size) == not inner.has_all(outer) }

  if outer.has_all(inner) { pigeonhole(inner.keys(), name => name, outer.keys()) }
}

proof fn one_is_narrowest(offers: [Offer]) {
  claim offers.is_empty() or any offer in offers {
    every other in offers { not other.rule.covers_part_of(offer.rule) }
  }

  if offers.min_by(offer => offer.rule.covered.size) is some(least) {
    prove every other in offers { not other.rule.covers_part_of(least.rule) } by {
      compare_subset(other.rule.covered, least.rule.covered)
    }
  }
}

spec fn offers_for(offers: Map<Text, List<Offer>>, name: Str) -> [Offer] {
  offers.get(name) else []
}

spec fn is_listed(offers: [Offer], rule: Rule, value: Tree) -> Bool {
  opaque

  any offer in offers { identical(offer.rule, rule) and offer.value == value }
}

// These are all of the members' offers for the field.
spec fn Members.has_just(self, schema: Schema, name: Str, offers: [Offer]) -> Bool {
  every rule: Rule {
    every value: Tree {
      is_listed(offers, rule, value) == @offers(schema, rule, name, value)
    }
  }
}

proof fn offers_decide(schema: Schema, members: Members, name: Str, offers: [Offer]) {
  require members.has_just(schema, name, offers)

  claim members.has_offer(schema, name) == not offers.is_empty()
  claim members.disagree(schema, name) == has_conflict(offers)
  claim every value: Tree {
    members.is_unbeaten(schema, name, value) == is_narrowest(offers, value)
  }

  prove every offer in offers { members.offers(schema, offer.rule, name, offer.value) }

  // Without this, the claim about disagreement needs a long search.
  prove every value: Tree {
    members.is_unbeaten(schema, name, value) == is_narrowest(offers, value)
  }
}
