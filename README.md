# shorthand

People who write configuration like to give one margin for four sides, or a bare name in place of a whole section. A program would rather read a record that has every field. This Stet package converts between the two.

You declare a record's fields and its shorthands in a *schema*. The schema can then *expand* what someone wrote into the full record, and *contract* a record to the shortest writing that means the same, for display or saving. Records are `json.Tree` values.

## A first example
In your project, run `stet add DIR config/shorthand`, where DIR is this folder. Then save this program as src/main.stet, and run it with `stet run src/main.stet`. Each line that prints has its output in a comment.

```stet
import json
import config/shorthand { Schema, field, four_sides }

fn main() {
  sides = ["top", "right", "bottom", "left"].map(side => field(side, :number, json.from_int(0)))
  schema = Schema(sides, [four_sides("margin", "top", "right", "bottom", "left")])

  full = schema.expand(json.parse(`{"left": 0, "margin": 8}`).tree())
  Console.print(full.json())  // {"top":8,"right":8,"bottom":8,"left":0}
  Console.print(schema.contract(full).json())  // {"margin":[8,8,8,0]}

  layer = json.parse(`{"top": 2}`).tree()
  Console.print(schema.expand_over(layer, full).json())  // {"top":2,"right":8,"bottom":8,"left":0}
}
```

The schema has four numbers, whose default is 0, and the shorthand `margin`, which fills them all. `left` stays 0 because it was written explicitly, by its own name.

The last call expands a *layer*, which is a record that says only what to change, such as a user's settings over a theme. It inherits the rest from another record, its *base*.

[demo/main.stet](demo/main.stet) adds a bare name, parts in any order and an error. Run it in this folder with `stet run demo/main.stet`.

## Expanding and contracting
| Call | Returns |
|-|-|
| `schema.expand(written)` | The full record, with its fields in the order declared |
| `schema.expand_over(layer, base)` | The full record, which inherits from `base` what the layer leaves out |
| `schema.contract(record)` | The shortest writing of any record that `expand` accepts |
| `schema.contract_over(layer, base)` | The shortest layer that means the same over `base` |
| `schema.contract_whole_over(record, base)` | The shortest layer that gives, over `base`, what [the record means alone](#saving-over-a-base) |

Whatever the order of the members, a field takes the first of these that there is:
1. Its explicit value.
2. What the narrowest shorthands give it or reset it to. One is narrower than another if it covers only some of the other's fields. If those that are left disagree, the record is refused.
3. Its value in the base.
4. Its default.

A shorthand whose parts could be assigned to its fields in two different ways is refused as ambiguous.

"Shortest" means the fewest bytes of JSON with no spaces, counting escapes. A contraction never makes up a value to save bytes, so each part that it writes is the real value of a field that the part fills.

The search for the shortest writing has [a limit](#the-searchs-limit). A call that reaches it still returns a writing that means the same, but there may be a shorter one. To learn whether that happened, call `contraction`, `contraction_over` or `contraction_whole_over` with the same arguments. Each returns a `Contraction`, which has the writing in `written`, and the answer in `is_shortest`.

## Declaring a schema
`Schema(fields, shorthands, bare)` fails with a `SchemaError` if a declaration has a mistake. Only `fields` is required.

| Field | Holds | If it's left out |
|-|-|-|
| `field(name, kind, default)` | A plain value | Its default. With none, it's required |
| `section(name, schema)` | A record | Its fields' defaults |
| `optional_section(name, schema)` | A record or null | `null` |
| `section_list(name, schema)` | A list of records | `[]` |
| `section_map(name, schema)` | Records under any names | `{}` |
| `merging_map(name, schema)` | The same, which a layer [changes entry by entry](#maps-that-merge) | `{}` |

A kind is `:anything`, `:null`, `:bool`, `:integer`, `:number`, `:text`, `:word(["a", "b"])`, `:list(kind)`, `:either(kinds)` or `:custom("a color", is_color)`.

| Shorthand | Is written as |
|-|-|
| `positional("gap", [[["row", "column"]], [["row"], ["column"]]])` | `4` or `[4, 8]`. Each pattern lists the fields that each position fills |
| `four_sides("margin", "top", "right", "bottom", "left")` | One to four values, as in CSS |
| `in_order("listen", ["port", "host"], at_least: 1)` | `80` or `[80, "example.org"]` |
| `any_order("border", [required(["style"]), optional(["width"])])` | `"solid"`, `[2, "solid"]` or `["solid", 2]`. Parts are recognized by their fields' kinds |

A shorthand's value is a list of parts, and a single part needs no brackets unless it's a list itself. A text is one part, unless the shorthand has [a separator](#parts-in-one-text). A shorthand fills plain fields of its own record.

A part that's left out says nothing about its fields. Pass `omitted: :reset` to have it give them their defaults instead.

With `bare: "name"`, any value but an object or null stands for `{"name": value}`. It can name a plain field, a section list or a shorthand.

## When a record is refused
A call that refuses a record fails with an `Error`, which has a `path` and a `problem`, and prints as `font.size: expected a number` or `size: ambiguous: could mean (width = part 1) or (height = part 1)`, where parts are counted from 1. An error never holds a written or inherited value. It does hold names: those of fields, shorthands, unknown members and a map's entries. A kind with more than 20 words is described by their count, as in `zone: expected one of 600 words`.

In a path, a name with anything but ASCII letters, digits, `_` and `-` is quoted as in JSON. So that it can't break or reverse a line of a log, U+007F to U+009F, U+061C, U+200E, U+200F, U+2028 to U+202E and U+2066 to U+2069 are escaped too, as in `services."a\u202eb".image`.

## Layers
A layer changes only the fields that it writes in a section. It replaces the whole of a list or a `section_map`.

### Maps that merge
In a `merging_map`, a layer's entries are matched with the base's by name:
- An entry that both have is merged, as a section is, whether it's written as an object or bare.
- An entry that only the base has is kept.
- An entry that only the layer has inherits nothing, so it needs its required fields.
- An entry written as `null` is removed. If the base has none of that name, it's refused, as in `services.dv: expected a record`.

The entries come in the base's order, with new ones after them in the order written. But if the layer names every one of the base's entries, counting those that it removes, they come in the layer's order.

This works at any depth. Where there's nothing to inherit, as with no base, or inside a list or a map that's replaced, a merging map behaves like any other map.

```stet
service = Schema([field("image", :text), field("replicas", :integer, json.from_int(1))], bare: "image")
schema = Schema([merging_map("services", service)])
base = json.parse(`{"services":{"db":"postgres","web":"nginx"}}`).tree()
```

| The layer's `services` | Expands to, and contracts from |
|-|-|
| `{"web":{"replicas":3}}` | `{"db":{"image":"postgres","replicas":1},"web":{"image":"nginx","replicas":3}}` |
| `{"db":null}` | `{"web":{"image":"nginx","replicas":1}}` |
| `{"web":{},"db":"mysql"}` | `{"web":{"image":"nginx","replicas":1},"db":{"image":"mysql","replicas":1}}` |

A contraction over a base names only the entries that were changed, added or removed, unless their order needs them all.

### Saving over a base
A record's shape can't tell whether it's a layer or the whole thing, so you say which by the call that you make.
- Use `contract_over` for **a layer**, which says only what to change, such as a user's file of overrides or a layer that you saved before. It accepts what `expand_over` does. What it leaves out is inherited, so saving it again never changes what it means.
- Use `contract_whole_over` for **a whole record**, which says all that there should be, such as a full record that your program has edited. It accepts what `expand` does. A field that it leaves out has its default, and an entry that it leaves out is removed.

With the schema and the base above:

| The record's `services` | Saved as a layer | Saved as a whole record |
|-|-|-|
| `{"web":"nginx","cache":"redis"}` | `{"cache":"redis"}` | `{"cache":"redis","db":null}` |
| `{"web":{"replicas":3}}` | `{"web":{"replicas":3}}` | Refused, as it has no `image` |

## Parts in one text
Give a shorthand of any form a separator, and its parts can also be written in one text.

```stet
image = in_order("image", ["name", "tag"]).separated_by(':')
schema = Schema([field("name", :text), field("tag", :text, :text("latest"))], [image], bare: "image")
```

| Written | Expands to, and contracts from |
|-|-|
| `"python:3.10"` | `{"name":"python","tag":"3.10"}` |
| `"redis"` | `{"name":"redis","tag":"latest"}` |
| `"redis:"` | `{"name":"redis","tag":""}` |
| `["host:5000/app"]` | `{"name":"host:5000/app","tag":"latest"}` |

A separator is any one character but a round or square bracket. For those, `separated_by` fails with a `SeparatorError`, which names the shorthand. A shorthand has just one separator, so it can't split `"8080:80/tcp"` at both `:` and `/`, and a second call replaces the first.

When such a shorthand's value is a text, as a member or bare, it's split into pieces, one for each part. A list's items and explicit fields are never split or converted.
- If the separator is a space, any run of spaces, tabs, line feeds and carriage returns separates, and those at the ends are ignored. A blank text has no parts.
- Any other separator separates each time that it appears. Nothing is trimmed, and a piece may be empty, so `""` is one empty piece.
- Nothing separates inside round or square brackets, which may nest, and which stay in the piece, as in `"solid rgb(1, 2, 3)"`. If they don't pair up, the problem is `:parts_do_not_fit`, which prints as `border: expected a text whose brackets pair up`. There's no quoting or escaping.
- A piece that's exactly a JSON number, `true`, `false` or `null` has that value for a part whose fields all accept it, and is otherwise text. So `80` is a number for a port and text for a tag. Numbers keep their spelling. A piece is never a list or an object.

From there, pieces follow the rules for parts. One that fits a part as a number and another as text can make the shorthand ambiguous. An error may give a piece's position, but never the piece. A text with too many pieces is refused in about the time and memory that it takes to accept one of its size.

A contraction writes a text, with one separator between pieces, only if it reads back in just one way, as the very values that it was made from. Otherwise it uses a list or explicit fields. Where the same parts are as short in a text as in a list, it writes the text.

## Limits
- A contraction leaves out defaults, so changing a default changes what a saved record means.
- The shortest layer can pin values that it only inherited, so a later change to the base won't reach them. With the first example's schema, over the base `{"margin":[1,2]}`, the layer `{"top":5,"bottom":5}` contracts to `{"margin":[5,2]}`, which fixes `left` and `right` at 2.
- A whole call has no limit on its time, because each section has a search of its own. A list of 100 filled 9 by 9 grids, with a shorthand for each row and column, is only 73 KB, but takes 15 seconds or more to contract.
- A schema can't refer to itself, and each use of one inside another is a copy. With three uses at each level, a schema took about 100 MB at 10 levels deep, and 1 GB at 12.
- A long value counts as many short ones, so it can bring a search to its limit. A text of 4 MB does under CSS's eight crossing border shorthands, and so can a part that holds a million items or so.

### Speed
For a given schema, each call's time grows in step with the size of the record and its base. A margin takes about 15 microseconds to contract, CSS's eight crossing border shorthands take about 15 ms when all twelve values differ, and two shorthands over the same 40 optional parts take 0.1 to 0.6 s when all are set. A shorthand with a separator is searched both as a list and as a text, so with separators these take up to three times as long.

### The search's limit
No exact search is quick for every schema, so the search for each record stops after 200 million steps, or when it needs room for over 3 million items. For up to 200 fields and 50 shorthands with short values, that's a few seconds and a few hundred megabytes at most, however they overlap. The worst of 6,000 drawn schemas took 3.6 s and 350 MB, and none of 1,100 with separators took more. Steps and items are counted, not measured, so the same call returns the same writing on any machine.

- Within the limit, a contraction is the shortest. The schemas above are within it, with separators or without, and so is a shorthand for each row and column of a 6 by 6 grid. A record that's near the limit with no separators may reach it with them. Parts whose kinds overlap can reach it much sooner: two shorthands over the same 12 flags and a label that takes any text do.
- At the limit, the call still succeeds. That record is written with explicit fields alone, leaving out those that it gets from the defaults or the base. A 9 by 9 grid with every cell set reaches it.
- Shorthands that are joined by shared fields, directly or through others, are a group. If all of a group's fields have the values that they'd get from the base or the defaults, it isn't searched. So however tangled it is, it can't slow a contraction or bring it to the limit. A group with even one changed field still can.
- Each section has a limit of its own. So a long list of ordinary sections never reaches it, and a section that does leaves the others as short as ever, though each such section takes its own time.
- `is_shortest` is true if neither the record nor any section in its writing reached the limit. If it's false, there may be a shorter writing.

A `:custom` kind's test is counted as a quick one, so a slow test makes the search take longer. Expansion has no such search.

## What's proved, checked and tested
What a record expands to, and whether it's refused, is proved, apart from the gaps that are listed below. That a contraction keeps a record's meaning is checked on every call. That it's the shortest is only tested.

**These are proved** of `expand` and `expand_over`, for members and bare values, with separators or without, and at any depth of sections, lists and maps:
- A field that's written explicitly has that value, whatever shorthands are beside it.
- A record is refused if a shorthand's parts can be assigned in two ways, or in none.
- A shorthand gives each field the value of its own part. A part that's left out gives its fields their defaults if the shorthand was declared with `:reset`, and otherwise nothing.
- A field that isn't written has what the narrowest shorthands give it, or else its value in the base, or else its default.
- A merging map keeps, merges, removes, orders and refuses entries as [its rules](#maps-that-merge) say. So an entry that the layer doesn't name is exactly as it was in the base.
- Any other map that's written has just the entries that were written, and they inherit nothing.
- A record is accepted exactly when it's an object or a bare value, each name is known, each shorthand has one reading, each explicit value fits, and each other field has one agreed value. The calls that contract refuse the same records and bases: a layer as `expand_over` does, and a whole record as `expand` does.
- A piece of a text is a number, a Boolean or null exactly when it spells one that its part accepts. Nothing but a shorthand's text is split or converted.
- If a shorthand accepts a text, it also accepts the list of its pieces' values, and both mean the same.

It's also proved that reordering the outermost record's members changes neither whether it's accepted nor what it means. For the members of a section, that's only tested. And in a schema with no merging map, a full record that's accepted both alone and as a layer is proved to mean the same either way.

The claims are on the calls in [shorthand.stet](shorthand.stet), and in [laws.stet](laws.stet) and [full_record_law.stet](full_record_law.stet). [expansion_specs.stet](expansion_specs.stet) and [reading_specs.stet](reading_specs.stet) define their terms.

**The proofs have these gaps:**
- They cover the calls that return a record or an error. That no call panics or runs forever is only tested.
- They say whether a record is refused, but not with which error. That an ambiguous one is refused as `ambiguous`, at the right path, is only tested.
- They rely on `Kind.accepts` to say which values a kind takes, which is only tested.
- They rely on [pieces.stet](pieces.stet) to find a text's pieces, up to one more than the shorthand can take, whether its brackets pair up, and what a piece spells, which is only tested.
- They start from a schema that `Schema(…)` accepted, and don't say which declarations it refuses. That, and the helpers that build declarations, such as `positional`, `four_sides`, `in_order`, `merging_map` and `section` with its default, are only tested.

**Every call that contracts checks** that its result expands to the same full record as the record that it was made from, whether or not the limit was reached. Over a base, that's what a layer means over that base, or what a whole record means alone. If a bug broke that, the call would panic and not return a wrong answer.

**These are only tested:**
- A full record expands to itself, and a contraction contracts to itself.
- A contraction passes the check above, is the shortest when it's reported to be, and is never longer than the explicit fields.
- Each part of a contraction is the real value of a field, a text is used wherever it's as short as a list, and members come in the order of the fields.
- An error has the right path, problem and wording, and never holds a value.
- The search's limit bounds its time and memory, and large records and schemas are quick.

Expansion and contraction are compared with an exhaustive model on thousands of small random schemas. Those have every kind, bare values, layers, separators, values that a text could split or confuse, and every sort of section up to three deep. Contraction is compared again under small limits, which stop its search at every stage. Splitting is compared on every text of up to five awkward characters.

That an error holds no value is tested by changing the values and expecting the same error, and for texts by examples. A path's quoting is tested on every character. Mistakes in shorthands are tested on generated declarations, and the time and memory at the limit on generated tangles of shorthands. For 14 of those that reach the limit, the work is also counted, in the same way on any machine, and a test fails if it grows by more than half. The rest is tested by examples.

## Working on the package
[shorthand.stet](shorthand.stet) has the public calls. Expansion starts in [expansion.stet](expansion.stet). Contraction starts in [contraction.stet](contraction.stet), which walks a record's sections and hands each to [search/shortest.stet](search/shortest.stet). The lemmas that the claims need are in proofs/, and [tests/README.md](tests/README.md) says where to find a test.

To check a change, run `stet prove --thorough` and then `stet test --thorough --scripts`.
