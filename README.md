# shorthand

A Stet package that expands compact ways of writing a record into its full form, and contracts a record to the shortest writing that means the same. Records are `json.Tree` values.

Add it with `stet add DIR config/shorthand`, where DIR is this folder.

```stet
import json
import config/shorthand { Schema, field, four_sides }

fn main() {
  sides = ["top", "right", "bottom", "left"].map(side => field(side, :number, json.from_int(0)))
  schema = Schema(sides, [four_sides("margin", "top", "right", "bottom", "left")])

  full = schema.expand(json.parse(`{"left": 0, "margin": 8}`).tree())
  Console.print(full.json())  // {"top":8,"right":8,"bottom":8,"left":0}
  Console.print(schema.contract(full).json())  // {"margin":[8,8,8,0]}
}
```

[demo/main.stet](demo/main.stet) adds a bare name, parts in any order and a layer. Build it with `stet build demo/main.stet -o tmp/demo`.

## Declaring a schema
`Schema(fields, shorthands, bare)` fails with a `SchemaError` if a declaration has a mistake. Only `fields` is required.

| Field | Holds | If it's left out |
|-|-|-|
| `field(name, kind, default)` | A plain value | Its default. With none, it's required |
| `section(name, schema)` | A record | Its fields' defaults |
| `optional_section(name, schema)` | A record or null | `null` |
| `section_list(name, schema)` | A list of records | `[]` |
| `section_map(name, schema)` | Records under any names | `{}` |

A kind is `:anything`, `:null`, `:bool`, `:integer`, `:number`, `:text`, `:word(["a", "b"])`, `:list(kind)`, `:either(kinds)` or `:custom("a color", is_color)`.

| Shorthand | Is written as |
|-|-|
| `positional("gap", [[["row", "column"]], [["row"], ["column"]]])` | `4` or `[4, 8]`. Each pattern lists the fields that each position fills |
| `four_sides("margin", "top", "right", "bottom", "left")` | One to four values, as in CSS |
| `in_order("listen", ["port", "host"], at_least: 1)` | `80` or `[80, "example.org"]` |
| `any_order("border", [required(["style"]), optional(["width"])])` | `"solid"`, `[2, "solid"]` or `["solid", 2]`. Parts are recognized by their fields' kinds |

A shorthand's value is a list of parts, and a single part needs no brackets unless it's a list itself. Text is never split at spaces. A shorthand fills plain fields of its own record.

A part that's left out says nothing about its fields. Pass `omitted: :reset` to have it give them their defaults instead.

With `bare: "name"`, any value but an object or null stands for `{"name": value}`. It can name a plain field, a section list or a shorthand.

## Expanding and contracting
| Call | Returns |
|-|-|
| `schema.expand(written)` | The full record, with its fields in the order declared |
| `schema.expand_over(written, base)` | The same, inheriting from `base`. Sections are merged, and lists and maps are replaced |
| `schema.contract(record)` | The shortest writing of any record that `expand` accepts |
| `schema.contract_over(record, base)` | The shortest layer that gives that record over `base` |

Each fails with an `Error`, which has a `path` and a `problem`, and prints as `font.size: expected a number` or `size: ambiguous: could mean (width = 1) or (height = 1)`.

Whatever the order of the members, a field takes the first of these that there is:
1. Its explicit value.
2. What the narrowest shorthands give it or reset it to. One is narrower than another if it covers only some of the other's fields. If those that are left disagree, the record is refused.
3. Its value in the base.
4. Its default.

"Shortest" is the fewest bytes of JSON with no spaces, among the writings in which each part is the real value of a field that it fills. A contraction leaves out defaults, so changing a default changes what a saved one means.

The search is exact. A margin takes about 20 microseconds, and CSS's eight crossing border shorthands take about 20 ms when all twelve values differ. The time is exponential in how many parts compete at once for the same fields or values: two shorthands over the same 11 optional parts take 0.6 s, and each further part multiplies that by four or more. Expansion has no such cost.

## What's proved, checked and tested
**Proved:**
- When a record expands, each plain field that was written explicitly has that value. This is proved of the function that expands every record and section. Putting a section's result into its parent is only tested.
- A positional shorthand is read only if exactly one pattern fits. One in any order is read only if there's no second way to assign its parts. Whether a value fits a part or a pattern, and that the refusal reaches the caller, are only tested.

**Checked on every call:** a contraction expands to the same full record. If a bug broke that, the call would panic and not return a wrong answer.

**Only tested:** that a contraction is the shortest, that a shorthand with one reading is accepted, resets, overlaps between shorthands, and that the order of members doesn't matter. Those are compared with an exhaustive model on thousands of small random schemas. Kinds, nested sections and messages are tested by examples.
