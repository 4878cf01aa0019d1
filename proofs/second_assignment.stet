// Shows that if no move is forced while a value is still unplaced, an assignment isn't the only
// one.
//
// A chain is a list of different values, each of which fits the part that the next one has. It's
// extended at either end until it closes into a cycle, or leads from an optional part to an empty
// one. Moving each of its values along it then gives a second assignment.
part of assignment

spec fn Puzzle.is_chain(self, parts: [Size], chain: [Size]) -> Bool {
  chain.size > 0
    and @allows(parts)
    and (every value in chain { value < parts.size })
    and (every at in 0..chain.size {
      every other in 0..chain.size { other == at or chain[other] != chain[at] }
    })
    and every at in 0..chain.size {
      every next in 0..chain.size { next != at + 1 or @fits[chain[at]][parts[chain[next]]] }
    }
}

// Each value in the chain takes the next one's part, and the last takes `end`.
spec fn moved_part(parts: [Size], chain: [Size], end: Size, value: Int) -> Size {
  at = chain.find_where(other => other == value) else return parts.get(value) else end
  next = chain.get(at + 1) else return end
  parts.get(next) else end
}

proof fn move_along(puzzle: Puzzle, parts: List<Size>, chain: [Size], end: Size) {
  require puzzle.is_chain(parts, chain)
  require end < puzzle.is_required.size and puzzle.fits[chain[chain.size - 1]][end]
  require end != parts[chain[chain.size - 1]]
  require end == parts[chain[0]] or (not parts.has(end) and not puzzle.is_required[parts[chain[0]]])

  claim not puzzle.is_unambiguous()

  moved = range_list(0, parts.size).map(value => moved_part(parts, chain, end, value))
  prove moved[chain[chain.size - 1]] == end

  // No two values share a part, and each required part still has one.
  prove every value, part in moved {
    every other in 0..moved.size { other == value or moved[other] != part }
  }

  prove every value, part in parts {
    if puzzle.is_required[part] { moved.has(part) }
  } by {
    if chain.find_where(other => other == value) is some(at) {
      if at > 0 { prove moved[chain[at - 1]] == part }
    }
  }

  // So it's an assignment too, and it differs at the chain's last value.
  prove puzzle.allows(moved)
}

proof fn extend_chain(puzzle: Puzzle, placed: [Size?], parts: List<Size>, chain: [Size]) {
  require puzzle.is_chain(parts, chain), completes(parts, placed), puzzle.is_stuck(placed)
  require every value in chain { placed[value] is none }

  decreases parts.size - chain.size

  claim not puzzle.is_unambiguous()

  pigeonhole_in_range(chain, value => value, 0, parts.size)
  first = chain[0]
  last = chain[chain.size - 1]
  if puzzle.is_required[parts[first]] {
    // Another value could refill the part that the first one leaves.
    prove puzzle.is_open(placed, first, parts[first])
    prove every other in 0..parts.size {
      if other != first and puzzle.is_open(placed, other, parts[first]) {
        not puzzle.is_unambiguous()
      }
    } by {
      if chain.find_where(value => value == other) is some(at) {
        move_along(puzzle, parts, chain[..at + 1], parts[first])
      } else {
        extend_chain(puzzle, placed, parts, [other] + chain)
      }
    }
  } else {
    // The last value could leave for another part.
    prove puzzle.is_open(placed, last, parts[last])
    prove every end in 0..puzzle.is_required.size {
      if end != parts[last] and puzzle.is_open(placed, last, end) { not puzzle.is_unambiguous() }
    } by {
      if parts.find_where(part => part == end) is some(holder) {
        if chain.find_where(value => value == holder) is some(at) {
          move_along(puzzle, parts, chain[at..], end)
        } else {
          extend_chain(puzzle, placed, parts, chain + [holder])
        }
      } else {
        move_along(puzzle, parts, chain, end)
      }
    }
  }
}

proof fn stuck_is_ambiguous(puzzle: Puzzle, placed: [Size?], parts: List<Size>) {
  require puzzle.allows(parts), completes(parts, placed), puzzle.is_stuck(placed)

  claim if puzzle.is_unambiguous() {
    every value, part in placed { part == parts[value] }
  }

  if placed.find_where(part => part is none) is some(value) {
    extend_chain(puzzle, placed, parts, [value])
  }
}
