// Lists the ways of writing a shorthand whose parts come in any order. It describes each part to
// drafting.stet, which finds the combinations that aren't ambiguous.
part of shorthand

fn Writer.any_order_writings(self, parts: [Part], edit budget: Budget) -> Writings {
  slots = List.filled_by(parts.size, at => @slot(parts, at, edit budget))
  extra_picks = @extra_picks(slots)
  var drafts = drafting.unambiguous_drafts(slots, extra_picks, edit budget), extras = List<Extra>()
  for part, pick in extra_picks {
    value = slots[part].picks[pick].value else panic("an extra has a value")
    right = Set.of(parts[part].fields.map(name => @goals[name].position))
    cost = @rule.part_cost(@notation, value)
    extras.push(Extra {
      part,
      value,
      options: [Option { cost, right, wrong: Set(), notation: @notation }],
    })

    // An extra is charged for a comma or a separator, which a first part doesn't need. So it also
    // starts a draft.
    drafts.push(List.filled_by(parts.size, at => if at == part { some(pick) } else { none }))
  }

  takes_extras = not extras.is_empty()
  list = drafts.filter_map(draft => {
    values = List.filled_by(parts.size, part => slots[part].picks[try draft[part]].value)
    @writing(values, edit budget, takes_extras)
  })

  Writings { list, extras }
}

// A contested part can be an extra if its value is right for all of its fields and fits no other
// part, since adding it to a writing then spoils nothing.
fn Writer.extra_picks(self, slots: [Slot]) -> Map<Size, Size> {
  var picks = Map<Size, Size>()
  for part, slot in slots {
    if slot.is_required or not slot.is_contested { continue }
    for at, pick in slot.picks {
      if pick.value is not none and pick.is_complete and pick.also_fits.is_empty() {
        picks[part] = at
      }
    }
  }

  // Without extras, the work doubles for each of these parts. With them, it doubles for each
  // shorthand that shares a field, from a higher start. The length is the same either way.
  is_slower = @rule.covered.any(
    name => picks.size <= 4 + @schema.rules.count((_, rule) => rule.covered.has(name))
  )
  if is_slower { Map() } else { picks }
}

// What could be written for the part `own`, when the parts come in any order.
fn Writer.slot(self, parts: [Part], own: Size, edit budget: Budget) -> Slot {
  part = parts[own]
  var values: List<read Tree?> = if part.is_required { [] } else { [none] }
  for value in @values(part, edit budget) {
    budget.spend(@rule.steps_to_test(weight(value)))  // This pays for `also_fits`.
    values.push(value)
  }

  var picks = values.map(value => Pick {
    value,
    cost: @cost_alone(part, value),
    is_complete: @explicit_cost(part, value) == 0,
    also_fits: @also_fits(parts, own, value),
  })

  // A value that fits no other part never adds a reading, so nothing dearer is worth trying.
  picks.sort_by_int(pick => pick.cost)
  clear = picks.find_where(pick => pick.value is not none and pick.also_fits.is_empty())
  is_contested = @is_contested(part)
  if clear is some(last) and not is_contested { picks.truncate(last + 1) }
  Slot { picks, is_required: part.is_required, is_contested }
}

// Returns the other parts that a pick for the part `own` could be taken for.
fn Writer.also_fits(self, parts: [Part], own: Size, pick: read Tree?) -> List<Size> {
  value = pick else return []
  token = @rule.token_for(@notation, value) else panic("each pick can be written")
  var others = List<Size>()
  for at, part in parts {
    if at != own and part.accepts_token(@schema, token) { others.push(at) }
  }

  others
}
