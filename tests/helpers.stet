// The helpers that programs in test/ and stress/ share with the tests. A program can't import a
// .tests file, but a test that imports this module also gets what's in helpers.tests.
import json
import random { Rng }
import shorthand { Field, Shorthand, field }

// An integer field for each word, whose default is 0.
pub fn integers(names: Str) -> List<Field> {
  names.words().map(name => field(name, :integer, json.from_int(0)))
}

pub fn separated(shorthands: [Shorthand], separator: Char?) -> List<Shorthand> {
  shorthands.map(declared => if separator is some(c) { declared.separated_by(c) } else { declared })
}

pub fn one_of<T: Owned + Copy>(edit rng: Rng, items: [T]) -> T { items[rng.below(items.size)] }
