// What a record's writing has to achieve, and how its length is measured.
part of shorthand

// What a contraction has to achieve for one field.
data Goal {
  position: Size,
  value: read Tree,
  // Whether the field would have another value if nothing were written for it.
  is_changed: Bool,
  // The shortest way that was found to write the value explicitly.
  explicit: Tree,
  explicit_cost: Size,
}

fn Goal.is_met_by(self, offers: [Offer]) -> Bool {
  winner = winning_offer(offers) catch _ { return false }
  if winner is some(value) { value == @value } else { not @is_changed }
}

// Writes the chosen shorthands, and explicitly each field that they don't get right.
fn object_with(schema: Schema, goals: Map<Text, Goal>, chosen: Tree) -> Tree {
  offers = read_shorthands(schema, chosen) catch _ { panic("each writing has been read before") }

  // Each shorthand goes before the first field that it fills.
  var object = json.from_members([])
  for name, goal in goals {
    own_offers: [Offer] = offers.get(name) else []
    for offer in own_offers {
      if object.get(offer.rule.name) is none and chosen.get(offer.rule.name) is some(value) {
        _ = object.put(offer.rule.name, value)
      }
    }

    if not goal.is_met_by(own_offers) { _ = object.put(name, goal.explicit) }
  }

  object
}

// This is what "shortest" measures.
fn length(written: Tree) -> Size { written.json().size }

fn member_cost(name: Str, value: Tree) -> Size { json.quote(name).size + ":,".size + length(value) }
