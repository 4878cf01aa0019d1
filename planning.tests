import random { Rng }

const field_count = 5

fn random_option(edit rng: Rng, fields: [Size]) -> Option {
  var option = Option { cost: rng.below(12), right: Set(), wrong: Set() }
  for field in fields {
    match rng.below(4) {
      0 => {}
      1 => option.wrong.add(field)
      else => option.right.add(field)
    }
  }

  option
}

fn random_choices(edit rng: Rng) -> List<Choice> {
  all: List<Size> = List.filled_by(field_count, at => at)
  covers = List.filled_by(rng.below(6), _ => rng.sample(all, rng.between(1, field_count)))
  covers.map(fields => {
    var wider = List<Size>()
    for at, other in covers {
      if other.size > fields.size and fields.all(field => other.has(field)) { wider.push(at) }
    }

    Choice {
      fields,
      wider,
      options: List.filled_by(rng.below(3), _ => random_option(edit rng, fields)),
    }
  })
}

fn total_cost(longhands: [Longhand], choices: [Choice], picks: [Size?]) -> Int {
  var written = Map<Size, Option>()
  for at, pick in picks {
    if pick is some(option) { written[at] = choices[at].options[option] }
  }

  var total = written.values().sum(option => Int(option.cost))
  for field, longhand in longhands {
    givers = written.filter((_, option) => option.right.has(field) or option.wrong.has(field))
    is_wrong = givers.any(
      (at, option) => option.wrong.has(field)
        and not givers.any((other, _) => choices[other].wider.has(at))
    )
    if is_wrong or (givers.is_empty() and longhand.is_changed) { total += longhand.cost }
  }

  total
}

fn least_cost(longhands: [Longhand], choices: [Choice], picks: List<Size?>) -> Int {
  if picks.size == choices.size { return total_cost(longhands, choices, picks) }
  var least = least_cost(longhands, choices, picks + [none])
  for option in 0..choices[picks.size].options.size {
    least = min(least, least_cost(longhands, choices, picks + [some(option)]))
  }

  least
}

test "no combination of options is cheaper than the plan" {
  var rng = random.new(1)
  for _ in 0..3_000 {
    longhands = List.filled_by(field_count, _ => Longhand {
      cost: rng.below(12),
      is_changed: rng.chance(0.7),
    })

    choices = random_choices(edit rng)
    expect total_cost(longhands, choices, cheapest(longhands, choices))
      == least_cost(longhands, choices, [])
  }
}

test "a long chain of overlaps is planned without trying each combination" {
  longhands = List.filled(1_000, Longhand { cost: 5, is_changed: true })
  choices = List.filled_by(999, at => {
    fields: List<Size> = [at, at + 1]
    Choice { fields, wider: [], options: [Option { cost: 6, right: Set.of(fields), wrong: Set() }] }
  })

  expect total_cost(longhands, choices, cheapest(longhands, choices)) == 500 * 6
}
