// Chooses what to write for each part of a shorthand whose parts come in any order, so that it can
// be read in just one way.
//
// A value can move to another part that it fits, if the value that's there moves on in turn. So a
// draft has a second reading just when such moves go around a cycle, or lead from an optional part
// to an empty one.
//
// This decides one part at a time, and keeps the cheapest draft for each set of moves that are left
// open. So the work grows with how many clashes are open at once, and not with how many there are.
import graph { Network }
import json { Tree }
import ./budget { Budget }

// What could be written for a part. With no value, the part is left out.
pub data Pick {
  value: read Tree?,
  cost: Int,
  // Whether none of the part's fields would have to be written explicitly.
  is_complete: Bool,
  // The other parts that the value fits.
  also_fits: List<Size>,
}

// A part. If it's contested, its picks' real costs aren't known yet, so each of them is kept.
pub data Slot { picks: List<Pick>, is_required: Bool, is_contested: Bool }

// Returns each draft that's worth considering, as the position of each part's pick. `extras` has a
// pick for each part that the caller will decide, whose value fits no other part. A draft has one
// of those only where it would be ambiguous without it, and otherwise has none for that part.
pub fn unambiguous_drafts(
  slots: [Slot],
  extras: Map<Size, Size>,
  edit budget: Budget,
) -> List<List<Size?>> {
  var drafts = Map<Outlook, Draft>()
  drafts[first_outlook(slots)] = Draft { cost: 0, picks: List.filled(slots.size, none) }
  for part in decision_order(slots) {
    if not extras.has(part) { drafts = advance(drafts, part, slots[part], edit budget) }
  }

  drafts.map((outlook, draft) => List.filled_by(slots.size, part => {
    if outlook.loose.undecided.has(part) { some(extras[part]) } else { draft.picks[part] }
  }))
}

// `picks` has the position of each decided part's pick.
data Draft { cost: Int, picks: List<Size?> }

// All that still matters about a draft, apart from its cost.
data Outlook {
  // Where the values in the decided optional parts lead.
  loose: Reach = Reach {},
  // Where each value that fits another part would lead, if its own part is still undecided.
  pending: List<Pending>,
  contested_picks: List<Size> = [],
  // Only a complete draft can be bare, and a blank one takes a byte more than it's charged for.
  is_complete: Bool = true,
  is_blank: Bool = true,
}

// Roughly how many items it holds, where a position is a quarter of one.
fn Outlook.size(self) -> Int {
  positions = @loose.undecided.size
    + @contested_picks.size
    + @pending.sum(other => other.reach.undecided.size)
  3 * @pending.size + positions / 4
}

data Pending { part: Size, pick: Size, reach: Reach }

// Where some moves lead, after passing through any decided parts that have values. The list is
// kept sorted, so that equal outlooks are found.
data Reach { undecided: List<Size> = [], has_empty_part: Bool = false }

fn Reach.add_all(edit self, other: Reach) {
  @undecided.extend(other.undecided)
  @undecided.sort()
  @undecided.dedup()
  if other.has_empty_part { @has_empty_part = true }
}

fn Reach.pass_through(edit self, part: Size, onward: Reach) {
  at = @undecided.find(part) else return
  _ = @undecided.remove(at)
  @add_all(onward)
}

fn first_outlook(slots: [Slot]) -> Outlook {
  var pending = List<Pending>()
  for part, slot in slots {
    for at, pick in slot.picks {
      if pick.also_fits.is_empty() { continue }
      pending.push(Pending { part, pick: at, reach: Reach { undecided: pick.also_fits.sorted() } })
    }
  }

  Outlook { pending }
}

fn advance(
  drafts: Map<Outlook, Draft>,
  part: Size,
  slot: Slot,
  edit budget: Budget,
) -> Map<Outlook, Draft> {
  var next = Map<Outlook, Draft>()
  for earlier, draft in drafts {
    for at, pick in slot.picks {
      // A try has a fixed cost for its allocations, and then copies and updates the outlook.
      budget.spend(20 + 3 * earlier.size())
      outlook = (copy earlier).after(part, slot, at) else continue

      // One that survives is hashed and stored, in an entry that takes 8 items before its lists.
      size = outlook.size() + draft.picks.size / 2
      budget.spend(size)
      budget.check_room(next.size * (8 + size))
      cost = draft.cost + pick.cost
      if next.get(outlook) is some(rival) and rival.cost <= cost { continue }
      var picks = copy draft.picks
      picks[part] = at
      next[outlook] = Draft { cost, picks }
    }
  }

  next
}

// Returns none if the pick makes the draft ambiguous, whatever is decided later.
fn Outlook.after(take self, part: Size, slot: Slot, at: Size) -> Outlook? {
  pick = slot.picks[at]
  onward = @pending.first_where(own => own.part == part and own.pick == at)?.reach
    else Reach { has_empty_part: pick.value is none }

  @loose.pass_through(part, onward)
  if pick.value is not none and not slot.is_required { @loose.add_all(onward) }
  if onward.undecided.has(part) or @loose.has_empty_part { return none }

  @pending.retain(other => other.part != part)
  for edit other in @pending { other.reach.pass_through(part, onward) }
  if slot.is_contested { @contested_picks.push(at) }
  if not pick.is_complete { @is_complete = false }
  if pick.value is not none { @is_blank = false }
  self
}

// Goes depth first through the clashes, so that each is closed soon. A part with just one pick goes
// before all of the others, as deciding it adds no drafts.
fn decision_order(slots: [Slot]) -> List<Size> {
  var edges = List<(Int, Int)>()
  for part, slot in slots {
    for pick in slot.picks { edges += pick.also_fits.map(other => (part, other)) }
  }

  network = Network.undirected(slots.size, edges) else panic("each edge joins two parts")
  order = network.graph.postorder(List.filled_by(slots.size, part => part))
  order.map(part => Size(part)).sorted_by(part => slots[part].picks.size > 1)
}
