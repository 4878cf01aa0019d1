import random

// Tries every way to give each value a part of its own.
fn every_assignment(puzzle: Puzzle) -> List<List<Size>> {
  var found: List<List<Size>> = [[]]
  for row in puzzle.fits {
    var longer = List<List<Size>>()
    for parts in found {
      for part, fits in row {
        if fits and not parts.has(part) { longer.push(parts + [part]) }
      }
    }

    found = longer
  }

  for part, is_required in puzzle.is_required {
    if is_required { found.retain(parts => parts.has(part)) }
  }

  found
}

fn bits(number: Int, from: Int, count: Size) -> List<Bool> {
  List.filled_by(count, at => ((number >> (from + at)) & 1) == 1)
}

fn check_puzzle(values: Size, parts: Size, number: Int) {
  puzzle = Puzzle {
    fits: List.filled_by(values, value => bits(number, (value + 1) * parts, parts)),
    is_required: bits(number, 0, parts),
  }

  expected = every_assignment(puzzle)
  match puzzle.solve() {
    :impossible => expect expected.is_empty()
    :one(only) => expect expected == [only]
    :several(first, second) =>
      expect first != second and expected.has(first) and expected.has(second)
  }
}

test "every puzzle of up to three values and four parts" {
  for values in 0..=3 {
    for parts in 0..=4 {
      for number in 0..(1 << ((values + 1) * parts)) { check_puzzle(values, parts, number) }
    }
  }
}

test "sparse puzzles of up to six values and six parts" {
  var rng = random.new(1)
  for _ in 0..20_000 {
    check_puzzle(rng.between(4, 6), rng.between(4, 6), rng.below(1 << 42) & rng.below(1 << 42))
  }
}

test "many values of one kind are refused without trying each order" {
  puzzle = Puzzle {
    fits: List.filled(40, List.filled(40, true)),
    is_required: List.filled(40, false),
  }

  expect puzzle.solve() is :several(_, _)

  one_short = List.filled(39, true) + [false]
  expect Puzzle { ..puzzle, fits: List.filled(40, one_short) }.solve() is :impossible
}
