# Notes

## Rules that must always hold
1. Saving a record keeps its meaning exactly, however often I do it, and whether or not the search's limit was reached. A contracted record expands to the same full record, a contracted layer means what it did over its base, and a whole record that I save over a base expands, over that base, to what it means alone. So the text `"80"` doesn't come back as a number, and a value that holds the separator doesn't come back in pieces.
2. An explicit field beats a shorthand that covers it.
3. A shorthand whose parts could be assigned in two different ways is refused as ambiguous, and one that can be read in just one way is accepted.
4. If I'm told that a contraction is the shortest, no permitted writing is shorter, with texts or without. Even if I'm not, it's never longer than the record written with explicit fields alone, leaving out those that it gets from the defaults or the base.
5. A part that I leave out is reset only if the shorthand was declared to reset it.
6. The order in which I write a record's members never changes what it means.
7. An error never shows a value that I wrote.
8. A text means exactly what the list of its pieces' values means, or is refused.
9. An entry of a merging map that my layer doesn't name is exactly as it was in the base.

## Other rules
- `[1, 1]` is ambiguous where two parts in any order both take a number, although both ways give the same record.
- A pattern that a shorthand lists twice counts once, so it isn't ambiguous with itself.
- A shorthand that's ambiguous or doesn't fit is refused even if explicit fields override all of it.
- A base has to expand by itself, so it can't leave a required field for its layer to give.
- A record with several faults is refused for just one. A fault in the base is reported first. An unknown name, or a shorthand that's ambiguous or doesn't fit, is reported before any fault in that record's fields or sections.
- In an error, each list of words is counted by itself and as it was declared, so an `:either` of two lists of 15 spells out all 30.
- An error describes a part by its fields' kinds, and gives each wording once, so two different lists of 600 words are just `one of 600 words`.
- Null is an ordinary value of a plain field, and never means "use the default".
- Plain values are compared as they're written, so 1 isn't 1.0, and the order of an object's members counts inside one.
- A map of sections keeps its names in the order that they were written, and the same sections in another order are another map.
- A separator's "one character" is one Unicode code point.
- A text's brackets have to pair up even if it has no separator in it, and a pair can't cross another, as in `([)]`.
- A contraction lists members in the order of the fields, with each shorthand before the first field that it fills or resets.
- A contraction lists a merging map's entries in the record's order, and then those that it removes, in the base's order.
- Which of several equally short writings a contraction returns isn't promised.
- A shorthand that's separated by a space, and has no parts, contracts to `""`, which is as short as `[]`.
- A record in which nothing changed contracts to `{}`, unless it can be written as one bare digit, which is shorter.
- A shorthand's brackets can nest a value one level deeper than it was, so a record that's at a JSON parser's depth limit may contract to one that's past it.
