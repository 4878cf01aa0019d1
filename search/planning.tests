import random { Rng }

const field_count = 5

fn random_option(edit rng: Rng, fields: [Size]) -> Option {
  var option = Option { cost: rng.below(12), right: Set(), wrong: Set() }
  for field in fields {
    match rng.below(4) {
      0 => {}
      1 => option.wrong.add(field)
      else => option.right.add(field)
    }
  }

  option.takes_extras = rng.chance(0.6)
  option.notation = if rng.chance(0.5) { :list } else { :text }
  option
}

fn random_choices(edit rng: Rng) -> List<Choice> {
  all: List<Size> = List.filled_by(field_count, at => at)
  covers = List.filled_by(rng.below(6), _ => rng.sample(all, rng.between(1, field_count)))
  covers.map(fields => {
    var wider = List<Size>()
    for at, other in covers {
      if other.size > fields.size and fields.all(field => other.has(field)) { wider.push(at) }
    }

    Choice {
      fields,
      wider,
      options: List.filled_by(rng.below(3), _ => random_option(edit rng, fields)),
    }
  })
}

fn random_extra(edit rng: Rng, choices: [Choice]) -> Choice {
  owner = rng.below(choices.size)
  fields = rng.sample(choices[owner].fields, rng.between(1, choices[owner].fields.size))
  Choice {
    fields,
    wider: choices[owner].wider + [owner],
    options: rng.sample(Notation.all, rng.between(1, 2)).map(notation => Option {
      cost: rng.below(6),
      right: Set.of(fields),
      wrong: Set(),
      notation,
    }),
    extra_of: owner,
  }
}

// Whether the choice may be written with this option, given the picks for those before it.
fn is_allowed(choices: [Choice], picks: [Size?], choice: Size, option: Size) -> Bool {
  owner = choices[choice].extra_of else return true
  pick = picks[owner] else return false
  written = choices[owner].options[pick]
  written.takes_extras and written.notation == choices[choice].options[option].notation
}

fn total_cost(longhands: [Longhand], choices: [Choice], picks: [Size?]) -> Int {
  var written = Map<Size, Option>()
  for at, pick in picks {
    if pick is some(option) { written[at] = choices[at].options[option] }
  }

  var total = written.values().sum(option => Int(option.cost))
  for field, longhand in longhands {
    givers = written.filter((_, option) => option.right.has(field) or option.wrong.has(field))
    is_wrong = givers.any(
      (at, option) => option.wrong.has(field)
        and not givers.any((other, _) => choices[other].wider.has(at))
    )
    if is_wrong or (givers.is_empty() and longhand.is_changed) { total += longhand.cost }
  }

  total
}

fn least_cost(longhands: [Longhand], choices: [Choice], picks: List<Size?>) -> Int {
  if picks.size == choices.size { return total_cost(longhands, choices, picks) }
  var least = least_cost(longhands, choices, picks + [none])
  for option in 0..choices[picks.size].options.size {
    if not is_allowed(choices, picks, picks.size, option) { continue }
    least = min(least, least_cost(longhands, choices, picks + [some(option)]))
  }

  least
}

fn unlimited_plan(longhands: [Longhand], choices: [Choice]) -> List<Size?> {
  var budget = Budget { steps: Int.max_value(), items: Int.max_value() }
  cheapest(longhands, choices, edit budget)
}

test "no combination of options is cheaper than the plan" {
  var rng = random.new(1)
  for _ in 0..10_000 {
    longhands = List.filled_by(field_count, _ => Longhand {
      cost: rng.below(12),
      is_changed: rng.chance(0.7),
    })

    var choices = random_choices(edit rng)
    if not choices.is_empty() {
      choices += List.filled_by(rng.below(4), _ => random_extra(edit rng, choices))
    }

    picks = unlimited_plan(longhands, choices)
    for at, pick in picks {
      if pick is some(option) { expect is_allowed(choices, picks, at, option) }
    }

    expect total_cost(longhands, choices, picks) == least_cost(longhands, choices, [])
  }
}

test "a long chain of overlaps is planned without trying each combination" {
  longhands = List.filled(1_000, Longhand { cost: 5, is_changed: true })
  choices = List.filled_by(999, at => {
    fields: List<Size> = [at, at + 1]
    Choice { fields, wider: [], options: [Option { cost: 6, right: Set.of(fields), wrong: Set() }] }
  })

  expect total_cost(longhands, choices, unlimited_plan(longhands, choices)) == 500 * 6
}
