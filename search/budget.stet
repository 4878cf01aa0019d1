// Limits the work of one record's search. It counts steps and not time, so that the same call
// always stops at the same place.
//
// Whatever the search repeats has to be charged for its size, since one pass of a loop may handle
// one field or hundreds. test/tangled.sh checks that the charges keep up with the real cost, and
// stress/tangled.tests that a search at the limit does no more than its usual work.
import json { Tree }

// A step takes about 10 ns, and an item of a list, a set or a map takes about 30 bytes.
pub data Budget { steps: Int, items: Int }

pub const search_limit = Budget { steps: 200_000_000, items: 3_000_000 }

pub data LimitReached {}

pub fn Budget.spend(edit self, steps: Int) fails LimitReached {
  if steps > @steps { fail LimitReached {} }
  @steps -= steps
}

// Charges for items that are held until the search ends.
pub fn Budget.keep(edit self, items: Int) fails LimitReached {
  @check_room(items)
  @items -= items
}

// For items that are soon replaced, such as one round's candidates.
pub fn Budget.check_room(self, items: Int) fails LimitReached {
  if items > @items { fail LimitReached {} }
}

// A short value weighs 1, and a longer one as much as that many short ones.
pub fn weight(value: Tree) -> Int {
  1 + match value {
    :null | :bool(_) => 0
    :number(number) => number.source.size / 64
    :text(text) => text.size / 64
    :list(items) => items.sum(item => weight(item))
    :object(members) =>
      members.names.sum(name => 1 + name.size / 64) + members.values.sum(item => weight(item))
  }
}
