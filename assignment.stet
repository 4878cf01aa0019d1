// Decides which part each value of a shorthand belongs to, when they may come in any order. Each
// value needs a part of its own that it fits, and each required part needs a value.
//
// An assignment is a list of each value's part.
import graph { Network }

part proofs/second_assignment

// `fits[value][part]` says whether that value is of that part's kind.
pub data Puzzle { fits: List<List<Bool>>, is_required: List<Bool> }
  where fits.all(row => row.size == is_required.size)

pub type Outcome = impossible | one(List<Size>) | several(List<Size>, List<Size>)

pub spec fn Puzzle.allows(self, parts: [Size]) -> Bool {
  parts.size == @fits.size
    and (every value, part in parts { part < @is_required.size and @fits[value][part] })
    and (every value, part in parts {
      every other in 0..parts.size { other == value or parts[other] != part }
    })
    and every part, is_required in @is_required { not is_required or parts.has(part) }
}

pub spec fn Puzzle.is_unambiguous(self) -> Bool {
  every a: List<Size> {
    every b: List<Size> { not (@allows(a) and @allows(b)) or a == b }
  }
}

// The assignment puts each value that has been placed where it was placed.
spec fn completes(parts: [Size], placed: [Size?]) -> Bool {
  parts.size == placed.size and every value, part in placed { part is none or part == parts[value] }
}

// The value fits the part, and neither has been used.
spec fn Puzzle.is_open(self, placed: [Size?], value: Int, part: Int) -> Bool {
  0 <= value < @fits.size
    and value < placed.size
    and 0 <= part < @is_required.size
    and @fits[value][part]
    and placed[value] is none
    and not placed.has(part)
}

spec fn Puzzle.has_other_part(self, placed: [Size?], value: Int, part: Int) -> Bool {
  opaque
  any other in 0..@is_required.size { other != part and @is_open(placed, value, other) }
}

spec fn Puzzle.has_other_value(self, placed: [Size?], value: Int, part: Int) -> Bool {
  opaque
  any other in 0..@fits.size { other != value and @is_open(placed, other, part) }
}

// No move is forced.
spec fn Puzzle.is_stuck(self, placed: [Size?]) -> Bool {
  every value in 0..@fits.size {
    every part in 0..@is_required.size {
      if @is_open(placed, value, part) {
        @has_other_part(placed, value, part)
          and (not @is_required[part] or @has_other_value(placed, value, part))
      }
    }
  }
}

pub fn Puzzle.solve(self) -> Outcome {
  claim if result is :one(only) {
    every other: List<Size> {
      if @allows(other) { other == only }
    }
  }

  claim if result is :one(only) { @allows(only) }
  claim every only: List<Size> {
    if @allows(only) and @is_unambiguous() { result is :one(_) }
  }

  // A record can have any number of values, and the searches take more than linear time.
  if @fits.size > @is_required.size {
    prove every parts: List<Size> { not @allows(parts) } by {
      if @allows(parts) {
        pigeonhole_in_range(parts, part => part, 0, @is_required.size)
      }
    }

    return :impossible
  }

  if @deduce() is some(only) { return :one(only) }

  // The shorthand is refused either way, so the rest only finds out why.
  first = @find_assignment(none) else return :impossible
  for value, part in first {
    if @find_assignment(Move { value, part }) is some(second) { return :several(first, second) }
  }

  panic("an assignment that's the only one can always be deduced")
}

data Move { value: Size, part: Size }

// Makes only the moves that every assignment has to make, so if it finishes there's no other.
//
// It also finishes whenever there's just one, as proofs/second_assignment.stet shows.
fn Puzzle.deduce(self) -> List<Size>? {
  claim if result is some(only) { @allows(only) }
  claim if result is some(only) {
    every other: List<Size> {
      if @allows(other) { other == only }
    }
  }

  claim every only: List<Size> {
    if @allows(only) and @is_unambiguous() { result is not none }
  }

  var placed: List<Size?> = List.filled(@fits.size, none)
  var is_taken = List.filled(@is_required.size, false)
  while @forced_move(placed, is_taken) is some(move) {
    invariant every value, place in placed {
      if place is some(part) { part < @is_required.size and @fits[value][part] }
    }

    invariant every value, place in placed {
      every other in 0..placed.size { other == value or place is none or placed[other] != place }
    }

    invariant every other: List<Size> {
      if @allows(other) { completes(other, placed) }
    }

    decreases placed.count(part => part is none)

    placed[move.value] = move.part
    is_taken[move.part] = true
  }

  prove every only: List<Size> {
    if @allows(only) and @is_unambiguous() {
      every value, part in placed { part == only[value] }
    }
  } by {
    stuck_is_ambiguous(self, placed, only)
  }

  var parts = List<Size>()
  for part in placed { parts.push(try part) }
  for part, is_required in @is_required {
    if is_required and not parts.has(part) { return none }
  }

  parts
}

// Finds a value with only one part left, or a required part with only one value left. Searching
// `placed` for each part would be slow in a long shorthand, so `is_taken` marks the ones it has.
fn Puzzle.forced_move(self, placed: [Size?], is_taken: [Bool]) -> Move? {
  require placed.size == @fits.size and is_taken.size == @is_required.size
  proved require every part, taken in is_taken { taken == placed.has(part) }

  claim if result is some(move) {
    move.value < @fits.size
      and move.part < @is_required.size
      and @fits[move.value][move.part]
      and placed[move.value] is none
      and not placed.has(move.part)
  }

  claim if result is some(move) {
    every other: List<Size> {
      if @allows(other) and completes(other, placed) { other[move.value] == move.part }
    }
  }

  claim if result is none { @is_stuck(placed) }

  for value in 0..@fits.size {
    invariant every done in 0..value {
      every part in 0..@is_required.size {
        if @is_open(placed, done, part) { @has_other_part(placed, done, part) }
      }
    }

    if placed[value] is not none { continue }
    only = find_only(@is_required.size, part => @fits[value][part] and not is_taken[part])
    if only is some(part) { return Move { value, part } }
  }

  for part in 0..@is_required.size {
    if not @is_required[part] or is_taken[part] { continue }
    only = find_only(@fits.size, value => @fits[value][part] and placed[value] is none)
    if only is some(value) { return Move { value, part } }
  }

  none
}

// Returns none unless exactly one index matches.
fn find_only(count: Size, matches: pure fn(Size) -> Bool) -> Size? {
  claim if result is some(only) {
    only < count and every at in 0..count { matches(at) == (at == only) }
  }

  claim if result is none {
    every at in 0..count {
      if matches(at) {
        any other in 0..count { other != at and matches(other) }
      }
    }
  }

  var found: Size? = none
  for at in 0..count {
    invariant if found is some(only) { only < at }
    invariant every earlier in 0..at { matches(earlier) == (found == earlier) }

    if not matches(at) { continue }
    if found is not none { return none }
    found = at
  }

  found
}

// Looks for a perfect matching, after making up the number of values with blanks, which fit any
// part that isn't required.
fn Puzzle.find_assignment(self, forbidden: Move?) -> List<Size>? {
  require @fits.size <= @is_required.size

  count = @is_required.size
  var edges = List<(Int, Int)>()
  for value in 0..count {
    for part in 0..count {
      fits = if value < @fits.size { @fits[value][part] } else { not @is_required[part] }
      if fits and forbidden != Move { value, part } { edges.push((part, count + value)) }
    }
  }

  network = Network.undirected(2 * count, edges) else panic("each edge joins a part and a value")
  var parts = List<Size>()
  for partner in network.maximum_matching()[count..] { parts.push(Int(try partner)) }
  parts.truncate(@fits.size)
  parts
}
