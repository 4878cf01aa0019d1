// Two shorthands over the same 40 optional parts stay within the search's limit, whatever their
// separators, and whether a text can hold all of their values, a few, or none.
//
// To draw more of them, pass a count.
import json { Tree }
import random
import shorthand { Omitted, Schema, any_order, field, optional }
import /tests/helpers { one_of }

// In a text, these are shorter, as long, and impossible.
type Sort = word | number | unpaired

fn Sort.value(self, at: Int) -> Tree {
  match self {
    :word => :text("on{at}")
    :number => json.from_int(at)
    :unpaired => :text("on({at}")
  }
}

fn is_same(value: Tree, other: Tree) -> Bool { value == other }

fn is_within_limit(seed: Int) -> Bool {
  var rng = random.new(seed), fields = List<shorthand.Field>(), record = json.from_members([])
  (usual, unusual) = (Sort.all[seed % 3], Sort.all[seed / 3 % 3])
  unusual_count = one_of(edit rng, [1, 6, 7, 20])
  unusual_places = rng.sample(List.filled_by(40, at => at), unusual_count)
  chance = one_of(edit rng, [0.5, 0.9, 1.0, 1.0])
  for at in 0..40 {
    value = (if unusual_places.has(at) { unusual } else { usual }).value(at)
    fields.push(
      field(
        "flag{at}",
        :either([:word(["off{at}"]), :custom("on", is_same(_, value))]),
        :text("off{at}"),
      )
    )
    if rng.chance(chance) { _ = record.put("flag{at}", value) }
  }

  parts = List.filled_by(40, at => optional(["flag{at}"]))
  shorthands = ["flags", "f"].map(name => {
    omitted: Omitted = if rng.chance(0.8) { :reset } else { :keep }
    separators: List<Char> = [' ', ',', '×', '😀']
    any_order(name, copy parts, omitted).separated_by(one_of(edit rng, separators))
  })

  Schema(fields, shorthands, if rng.chance(0.2) { "f" } else { none })
    .contraction(record).is_shortest
}

fn main() -> u8 {
  var status: u8 = 0
  for seed in 0..(Env.args().first()?.to_int() else 18) {
    if not is_within_limit(seed) {
      Console.print("seed {seed}: the search reached its limit")
      status = 1
    }
  }

  status
}
