// Chooses which shorthands to write, and how, so that they and the explicit fields that are still
// needed cost the least. Fields and shorthands are known here only by their positions.
//
// This includes set cover, so no exact method is always fast. It decides one shorthand at a time,
// and keeps the cheapest plan for each set of wrong values that later shorthands could still mend.
// The work grows with how many overlapping choices are open at once.
import ./budget { Budget }

// `is_changed` says that the field is wrong unless something is written for it.
pub data Longhand { cost: Size, is_changed: Bool }

// How a shorthand's parts are put together. A part's cost depends on it.
pub type Notation = list | text

// One way to write a shorthand, with the fields to which it gives a right or a wrong value.
pub data Option {
  cost: Size,
  right: Set<Size>,
  wrong: Set<Size>,
  takes_extras: Bool = false,
  notation: Notation = :list,
}

// A shorthand, or an extra part that can be added to one. An extra gives no wrong values.
pub data Choice {
  fields: List<Size>,
  // The choices that this one beats, each of which covers all of its fields.
  wider: List<Size>,
  options: List<Option>,
  // An extra's own shorthand, which is in `wider`. It has to be written so that it takes extras,
  // and in the same notation.
  extra_of: Size? = none,
}

// Returns the option to write for each choice, or none to leave that shorthand out.
pub fn cheapest(longhands: [Longhand], choices: [Choice], edit budget: Budget) -> List<Size?> {
  steps = steps_for(longhands.size, choices)
  var plans = Map<State, Plan>(), history = List<List<Plan>>()
  plans[State { flaws: [], extras: [] }] = Plan { cost: 0, previous: 0, option: none }
  for step in steps {
    plans = advance(plans, step, choices[step.choice], longhands, edit budget)
    budget.keep(plans.size)
    history.push(plans.values())
  }

  // Every field is closed by now, so there's one plan left.
  var picks: List<Size?> = List.filled(choices.size, none), position = 0
  for at, step in reverse steps {
    plan = history[at][position]
    picks[step.choice] = plan.option
    position = plan.previous
  }

  picks
}

// A wrong value that nothing beats yet. It comes from a choice, or else from the field's fallback.
data Flaw { field: Size, source: Size? }

// What a plan leaves for later steps. `extras` has the undecided ones that may be written.
data State { flaws: List<Flaw>, extras: List<Opening> }

data Opening { extra: Size, notation: Notation }

// `previous` is the position of the plan that this extends, among those of the step before.
data Plan { cost: Int, previous: Size, option: Size? }

// A field is opened by the first step that covers it, and closed by the last.
data Step {
  choice: Size,
  opened: List<Size>,
  closed: Set<Size>,
  own_extras: List<Size>,
  // The source to blame for a wrong value in each field. Choices that the same others beat there
  // share one, or else each set of them would need a plan of its own.
  sources: Map<Size, Size>,
}

fn advance(
  plans: Map<State, Plan>,
  step: Step,
  choice: Choice,
  longhands: [Longhand],
  edit budget: Budget,
) -> Map<State, Plan> {
  new_flaws = step.opened
    .filter(field => longhands[field].is_changed)
    .map(field => Flaw { field, source: none })
  var next = Map<State, Plan>(), previous = 0
  for state, plan in plans {
    flaws = state.flaws + copy new_flaws
    extras = state.extras.filter(open => open.extra != step.choice)
    keep_if_cheapest(
      edit next,
      State { flaws, extras },
      Plan { cost: plan.cost, previous, option: none },
      step,
      longhands,
      edit budget,
    )
    for at, option in choice.options {
      notation = option.notation
      if choice.extra_of is none or state.extras.has(Opening { extra: step.choice, notation }) {
        budget.spend(flaws.size + option.wrong.size)
        left = State {
          flaws: flaws_after(flaws, option, step, choice.wider),
          extras: if option.takes_extras {
            copy extras + step.own_extras.map(extra => Opening { extra, notation })
          } else {
            copy extras
          },
        }

        extended = Plan { cost: plan.cost + option.cost, previous, option: at }
        keep_if_cheapest(edit next, left, extended, step, longhands, edit budget)
      }
    }

    previous += 1
  }

  next
}

fn flaws_after(flaws: [Flaw], option: Option, step: Step, wider: [Size]) -> List<Flaw> {
  var left = flaws.filter(flaw => {
    is_written = option.right.has(flaw.field) or option.wrong.has(flaw.field)
    not is_written or (flaw.source is some(other) and not wider.has(other))
  })

  for field in option.wrong { left.push(Flaw { field, source: step.sources[field] }) }
  left.sort_by(flaw => (flaw.field, flaw.source else -1))
  left.dedup()
  left
}

// First charges the plan for writing explicitly each flawed field that this step closes.
fn keep_if_cheapest(
  edit plans: Map<State, Plan>,
  take state: State,
  take plan: Plan,
  step: Step,
  longhands: [Longhand],
  edit budget: Budget,
) {
  // A plan has a fixed cost for its allocations and its entry, and the rest grows with its state.
  size = state.flaws.size + state.extras.size / 3
  budget.spend(20 + size)
  budget.check_room(plans.size * (5 + size))
  var explicit = Set<Size>()
  for flaw in state.flaws {
    if step.closed.has(flaw.field) { explicit.add(flaw.field) }
  }

  for field in explicit { plan.cost += longhands[field].cost }
  state.flaws.retain(flaw => not explicit.has(flaw.field))
  edit kept = plans.get_or_insert(state, plan)
  if plan.cost < kept.cost { kept = plan }
}

// A choice has to come after those that it beats, since only their flaws are remembered. Apart from
// that, this goes depth first through the overlaps, so that fields are closed soon.
fn decision_order(covering: [List<Size>], choices: [Choice]) -> List<Size> {
  var order = Set<Size>(), pending = List<Size>()
  for at in reverse 0..choices.size { pending.push(at) }
  while pending.pop() is some(at) {
    if order.has(at) { continue }
    if choices[at].wider.first_where(other => not order.has(other)) is some(other) {
      pending.extend([at, other])
      continue
    }

    order.add(at)
    for field in choices[at].fields { pending.extend(covering[field]) }
  }

  order.keys()
}

fn steps_for(field_count: Size, choices: [Choice]) -> List<Step> {
  var covering = List.filled(field_count, List<Size>())
  var extras = List.filled(choices.size, List<Size>())
  for at, choice in choices {
    for field in choice.fields { covering[field].push(at) }
    if choice.extra_of is some(owner) { extras[owner].push(at) }
  }

  var steps = List<Step>(), visits = List.filled(field_count, 0)
  var first_sources = Map<(Size, List<Size>), Size>()
  for choice in decision_order(covering, choices) {
    fields = choices[choice].fields
    for field in fields { visits[field] += 1 }
    steps.push(Step {
      choice,
      opened: fields.filter(field => visits[field] == 1),
      closed: Set.of(fields.filter(field => visits[field] == covering[field].size)),
      own_extras: extras[choice],
      sources: Map.of(fields, field => {
        narrower = covering[field].filter(other => choices[other].wider.has(choice))
        (field, first_sources.get_or_insert((field, narrower), choice))
      }),
    })
  }

  steps
}
