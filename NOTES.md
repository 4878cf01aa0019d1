# Notes

## Open questions
- **What does "shortest" count?** For now, the bytes of the record as JSON with no spaces.
- **Which shorthands are "permitted" in a contraction?** For now, those in which each part is the real value of at least one field that it fills. A made-up filler that something else then overrides could save a few bytes, but would mislead a reader.
- **Which of two overlapping shorthands wins?** For now, the one that covers only some of the other's fields. If neither is inside the other and they disagree, the record is refused. CSS lets the later one win, but many tools reorder an object's members.
- **Is `[1, 1]` ambiguous where two parts in any order both take a number?** For now, yes, although both ways give the same record. Otherwise the line would work only until someone changed one number.

## Rules that must always hold
1. Expanding a contracted record gives back the same full record.
2. An explicit field beats a shorthand that covers it.
3. A shorthand whose parts could be assigned in two different ways is refused as ambiguous, and one that can be read in just one way is accepted.
4. No permitted way of writing a record is shorter than its contraction.
5. A part that I leave out is reset only if the shorthand was declared to reset it.
6. The order in which I write a record's members never changes what it means.
