# shorthand

A Stet package that expands compact ways of writing a record into its full form, and contracts a record to the shortest writing that means the same. Records are `json.Tree` values.

Add it with `stet add DIR config/shorthand`, where DIR is this folder.

```stet
import json
import config/shorthand { Schema, field, four_sides }

fn main() {
  sides = ["top", "right", "bottom", "left"].map(side => field(side, :number, json.from_int(0)))
  schema = Schema(sides, [four_sides("margin", "top", "right", "bottom", "left")])

  full = schema.expand(json.parse(`{"left": 0, "margin": 8}`).tree())
  Console.print(full.json())  // {"top":8,"right":8,"bottom":8,"left":0}
  Console.print(schema.contract(full).json())  // {"margin":[8,8,8,0]}
}
```

[demo/main.stet](demo/main.stet) adds a bare name, parts in any order and a layer. Build it with `stet build demo/main.stet -o tmp/demo`.

## Declaring a schema
`Schema(fields, shorthands, bare)` fails with a `SchemaError` if a declaration has a mistake. Only `fields` is required.

| Field | Holds | If it's left out |
|-|-|-|
| `field(name, kind, default)` | A plain value | Its default. With none, it's required |
| `section(name, schema)` | A record | Its fields' defaults |
| `optional_section(name, schema)` | A record or null | `null` |
| `section_list(name, schema)` | A list of records | `[]` |
| `section_map(name, schema)` | Records under any names | `{}` |
| `merging_map(name, schema)` | The same, which a layer [changes entry by entry](#maps-that-merge) | `{}` |

A kind is `:anything`, `:null`, `:bool`, `:integer`, `:number`, `:text`, `:word(["a", "b"])`, `:list(kind)`, `:either(kinds)` or `:custom("a color", is_color)`.

| Shorthand | Is written as |
|-|-|
| `positional("gap", [[["row", "column"]], [["row"], ["column"]]])` | `4` or `[4, 8]`. Each pattern lists the fields that each position fills |
| `four_sides("margin", "top", "right", "bottom", "left")` | One to four values, as in CSS |
| `in_order("listen", ["port", "host"], at_least: 1)` | `80` or `[80, "example.org"]` |
| `any_order("border", [required(["style"]), optional(["width"])])` | `"solid"`, `[2, "solid"]` or `["solid", 2]`. Parts are recognized by their fields' kinds |

A shorthand's value is a list of parts, and a single part needs no brackets unless it's a list itself. A text is one part, unless the shorthand has [a separator](#parts-in-one-text). A shorthand fills plain fields of its own record.

A part that's left out says nothing about its fields. Pass `omitted: :reset` to have it give them their defaults instead.

With `bare: "name"`, any value but an object or null stands for `{"name": value}`. It can name a plain field, a section list or a shorthand.

## Parts in one text
A shorthand of any form can be given a separator. It has just one, so it can't split `"8080:80/tcp"` at both `:` and `/`, and a second call replaces the first.

```stet
image = in_order("image", ["name", "tag"]).separated_by(':')
schema = Schema([field("name", :text), field("tag", :text, :text("latest"))], [image], bare: "image")
```

| Written | Expands to, and contracts from |
|-|-|
| `"python:3.10"` | `{"name":"python","tag":"3.10"}` |
| `"redis"` | `{"name":"redis","tag":"latest"}` |
| `"redis:"` | `{"name":"redis","tag":""}` |
| `["host:5000/app"]` | `{"name":"host:5000/app","tag":"latest"}` |

A separator is any one character but a round or square bracket. For those, `separated_by` fails with a `SeparatorError`, which names the shorthand.

When such a shorthand's value is a text, as a member or bare, it's split into pieces, one for each part. A list's items and explicit fields are never split or converted.
- If the separator is a space, any run of spaces, tabs, line feeds and carriage returns separates, and those at the ends are ignored. A blank text has no parts.
- Any other separator separates each time that it appears. Nothing is trimmed, and a piece may be empty, so `""` is one empty piece.
- Nothing separates inside round or square brackets, which may nest, and which stay in the piece, as in `"solid rgb(1, 2, 3)"`. If they don't pair up, the problem is `:parts_do_not_fit`, which prints as `border: expected a text whose brackets pair up`. There's no quoting or escaping.
- A piece that's exactly a JSON number, `true`, `false` or `null` has that value for a part whose fields all accept it, and is otherwise text. So `80` is a number for a port and text for a tag. Numbers keep their spelling. A piece is never a list or an object.

From there, pieces follow the rules for parts. One that fits a part as a number and another as text can make the shorthand ambiguous. An error may give a piece's position, but never the piece. A text with too many pieces is refused in about the time and memory that it takes to accept one of its size.

A contraction writes a text, with one separator between pieces, only if it reads back in just one way, as the very values that it was made from. Otherwise it uses a list or explicit fields. Where the same parts are as short in a text as in a list, it writes the text.

## Expanding and contracting
| Call | Returns |
|-|-|
| `schema.expand(written)` | The full record, with its fields in the order declared |
| `schema.expand_over(written, base)` | The same, inheriting from `base`. Sections and [merging maps](#maps-that-merge) are merged, and lists and other maps are replaced |
| `schema.contract(record)` | The shortest writing of any record that `expand` accepts, within [the search's limit](#the-searchs-limit) |
| `schema.contract_over(layer, base)` | The shortest layer that means the same over `base`, within the same limit |
| `schema.contract_whole_over(record, base)` | The shortest layer that gives, over `base`, what [the record means alone](#saving-over-a-base), within the same limit |
| `contraction`, `contraction_over` and `contraction_whole_over`, with the same arguments | A `Contraction`, with the same writing in `written`, and `is_shortest` |

Each fails with an `Error`, which has a `path` and a `problem`, and prints as `font.size: expected a number` or `size: ambiguous: could mean (width = part 1) or (height = part 1)`, where parts are counted from 1. An error never holds a written or inherited value. It does hold names: those of fields, shorthands, unknown members and a map's entries. A kind with more than 20 words is described by their count, as in `zone: expected one of 600 words`.

In a path, a name with anything but ASCII letters, digits, `_` and `-` is quoted as in JSON. So that it can't break or reverse a line of a log, U+007F to U+009F, U+061C, U+200E, U+200F, U+2028 to U+202E and U+2066 to U+2069 are escaped too, as in `services."a\u202eb".image`.

Whatever the order of the members, a field takes the first of these that there is:
1. Its explicit value.
2. What the narrowest shorthands give it or reset it to. One is narrower than another if it covers only some of the other's fields. If those that are left disagree, the record is refused.
3. Its value in the base.
4. Its default.

"Shortest" is the fewest bytes of JSON with no spaces, escapes included, among the writings, with texts or without, in which each part is the real value of a field that it fills. A contraction leaves out defaults, so changing a default changes what a saved one means.

For a given schema, each call's time grows in step with the size of the record and its base. A margin takes about 15 microseconds to contract, CSS's eight crossing border shorthands take about 15 ms when all twelve values differ, and two shorthands over the same 40 optional parts take 0.1 to 0.6 s when all are set. A shorthand with a separator is searched both as a list and as a text, so with separators these take up to three times as long.

### Maps that merge
A layer replaces the whole of a `section_map`. In a `merging_map`, its entries are matched with the base's by name:
- An entry that both have is merged, as a section is, whether it's written as an object or bare.
- An entry that only the base has is kept.
- An entry that only the layer has inherits nothing, so it needs its required fields.
- An entry written as `null` is removed. If the base has none of that name, it's refused, as in `services.dv: expected a record`.

The entries come in the base's order, with new ones after them in the order written. But if the layer names every one of the base's entries, counting those that it removes, they come in the layer's order.

This works at any depth. Where there's nothing to inherit, as with no base, or inside a list or a map that's replaced, a merging map behaves like any other map.

```stet
service = Schema([field("image", :text), field("replicas", :integer, json.from_int(1))], bare: "image")
schema = Schema([merging_map("services", service)])
base = json.parse(`{"services":{"db":"postgres","web":"nginx"}}`).tree()
```

| The layer's `services` | Expands to, and contracts from |
|-|-|
| `{"web":{"replicas":3}}` | `{"db":{"image":"postgres","replicas":1},"web":{"image":"nginx","replicas":3}}` |
| `{"db":null}` | `{"web":{"image":"nginx","replicas":1}}` |
| `{"web":{},"db":"mysql"}` | `{"web":{"image":"nginx","replicas":1},"db":{"image":"mysql","replicas":1}}` |

A contraction over a base names only the entries that were changed, added or removed, unless their order needs them all.

### Saving over a base
A record's shape can't tell whether it's a layer or the whole thing, so you say which by the call that you make.
- Use `contract_over` for **a layer**, which says only what to change, such as a user's file of overrides or a layer that you saved before. It accepts what `expand_over` does. What it leaves out is inherited, so saving it again never changes what it means.
- Use `contract_whole_over` for **a whole record**, which says all that there should be, such as a full record that your program has edited. It accepts what `expand` does. A field that it leaves out has its default, and an entry that it leaves out is removed.

With the schema and the base above:

| The record's `services` | Saved as a layer | Saved as a whole record |
|-|-|-|
| `{"web":"nginx","cache":"redis"}` | `{"cache":"redis"}` | `{"cache":"redis","db":null}` |
| `{"web":{"replicas":3}}` | `{"web":{"replicas":3}}` | Refused, as it has no `image` |

### The search's limit
No exact search is quick for every schema, so the search for each record stops after 200 million steps, or when it needs room for over 3 million items. For up to 200 fields and 50 shorthands with short values, that's a few seconds and a few hundred megabytes at most, however they overlap. The worst of 6,000 drawn schemas took 3.6 s and 350 MB, and none of 1,100 with separators took more. Steps and items are counted, not measured, so the same call returns the same writing on any machine.

- Within the limit, a contraction is the shortest. The schemas above are within it, with separators or without, and so is a shorthand for each row and column of a 6 by 6 grid. A record that's near the limit with no separators may reach it with them. Parts whose kinds overlap can reach it much sooner: two shorthands over the same 12 flags and a label that takes any text do.
- At the limit, the call still succeeds. That record is written with explicit fields alone, leaving out those that it gets from the defaults or the base. A 9 by 9 grid with every cell set reaches it.
- Shorthands that are joined by shared fields, directly or through others, are a group. If all of a group's fields have the values that they'd get from the base or the defaults, it isn't searched. So however tangled it is, it can't slow a contraction or bring it to the limit. A group with even one changed field still can.
- Each section has a limit of its own. So a long list of ordinary sections never reaches it, and a section that does leaves the others as short as ever, though each such section takes its own time.
- `is_shortest` is true if neither the record nor any section in its writing reached the limit. If it's false, there may be a shorter writing.

A long value counts as many short ones, so a shorthand's part that holds a million items or so can reach the limit too, and with a separator, so can a text of some tens of megabytes. A `:custom` kind's test is counted as a quick one, so a slow test makes the search take longer. Expansion has no such search.

## What's proved, checked and tested
**Proved** of `expand` and `expand_over`, for members and bare values, with separators or without, and at any depth of sections, lists and maps:
- A field that's written explicitly has that value, whatever shorthands are beside it.
- A record is refused if a shorthand's parts can be assigned in two ways, or in none.
- A shorthand gives each field the value of its own part. A part that's left out gives its fields their defaults if the shorthand was declared with `:reset`, and otherwise nothing.
- A field that isn't written has what the narrowest shorthands give it, or else its value in the base, or else its default.
- A merging map keeps, merges, removes, orders and refuses entries as [its rules](#maps-that-merge) say. So an entry that the layer doesn't name is exactly as it was in the base.
- Any other map that's written has just the entries that were written, and they inherit nothing.
- A record is accepted exactly when it's an object or a bare value, each name is known, each shorthand has one reading, each explicit value fits, and each other field has one agreed value. The calls that contract refuse the same records and bases: a layer as `expand_over` does, and a whole record as `expand` does.
- A piece of a text is a number, a Boolean or null exactly when it spells one that its part accepts. Nothing but a shorthand's text is split or converted.
- If a shorthand accepts a text, it also accepts the list of its pieces' values, and both mean the same.

It's also proved that reordering the outermost record's members changes neither whether it's accepted nor what it means. For the members of a section, that's only tested. And in a schema with no merging map, a full record that's accepted both alone and as a layer is proved to mean the same either way.

[expansion_specs.stet](expansion_specs.stet) and [reading_specs.stet](reading_specs.stet) have the exact terms.

**Where the proofs stop:**
- They cover the calls that return a record or an error. That no call panics or runs forever is only tested.
- They say whether a record is refused, but not with which error. That an ambiguous one is refused as `ambiguous`, at the right path, is only tested.
- They rely on `Kind.accepts` to say which values a kind takes, which is only tested.
- They rely on [pieces.stet](pieces.stet) to find a text's pieces, up to one more than the shorthand can take, whether its brackets pair up, and what a piece spells, which is only tested.
- They start from a schema that `Schema(…)` accepted, and don't say which declarations it refuses. That, and the helpers that build declarations, such as `positional`, `four_sides`, `in_order`, `merging_map` and `section` with its default, are only tested.

**Checked on every call:** a contraction expands to the same full record as the record that it was made from, whether or not the limit was reached. Over a base, that's what a layer means over that base, or what a whole record means alone. If a bug broke that, the call would panic and not return a wrong answer.

**Only tested:**
- A full record expands to itself, and a contraction contracts to itself.
- A contraction passes the check above, is the shortest when it's reported to be, and is never longer than the explicit fields.
- Each part of a contraction is the real value of a field, a text is used wherever it's as short as a list, and members come in the order of the fields.
- An error has the right path, problem and wording, and never holds a value.
- The search's limit bounds its time and memory, and large records and schemas are quick.

Expansion and contraction are compared with an exhaustive model on thousands of small random schemas. Those have every kind, bare values, layers, separators, values that a text could split or confuse, and every sort of section up to three deep. Contraction is compared again under small limits, which stop its search at every stage. Splitting is compared on every text of up to five awkward characters.

That an error holds no value is tested by changing the values and expecting the same error, and for texts by examples. A path's quoting is tested on every character. Mistakes in shorthands are tested on generated declarations, and the time and memory at the limit on generated tangles of shorthands. For 14 of those that reach the limit, the work is also counted, in the same way on any machine, and a test fails if it grows by more than half. The rest is tested by examples.
