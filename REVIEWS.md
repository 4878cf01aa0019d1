# Reviews

## 2027-01-08, of 14bd754
The examples use the ticket's `services`, a merging map whose entries have `image` (required, may be bare), `replicas` (default 1) and `ports` (default `[]`). The base B is `{"services":{"db":"postgres","web":{"image":"nginx","replicas":2,"ports":[80]}}}`.

### Bug: saving a saved layer again deletes the base's entries
NOTES.md's open question admits this for a layer that "happens to write every field". But the package writes such layers itself, so no author has to, and nothing warns of the loss.

- **Input:** add `"cache":{"image":"redis","replicas":2,"ports":[6379]}` to B's full record, and `contract_over` it. That rightly gives the layer `{"services":{"cache":{"image":"redis","replicas":2,"ports":[6379]}}}`, which expands over B to all three services. Now `contract_over` that layer, over the same B.
- **Right answer:** the same layer. It names neither `db` nor `web`, so rule 11 in NOTES.md keeps both, and saving twice shouldn't change what a file means.
- **What it did:** it returned `{"services":{"cache":{"image":"redis","replicas":2,"ports":[6379]},"db":null,"web":null}}`, reported as the shortest. That expands to `cache` alone.

Other layers lose entries in the same way:
- `{"services":{"web":{"image":"caddy","replicas":3,"ports":[443]}}}` gains `"db":null`.
- `{"services":{}}` contracts to `{"services":{"db":null,"web":null}}`, though the ticket's case 3 has it mean B, which contracts to `{}`.
- Where `hosts` is the only field, and an entry has just `ip`, the layer `{"hosts":{"c":{"ip":"3"}}}` removes every host of the base.

Each of these is also a valid full record, so the owner has to answer the open question. Calling `expand_over` first, as README.md advises, gave the right layer.

### For the owner to decide
1. **The same guess can bring a removed entry back.** Take B's full record, remove `db`, and add `"cache":"redis"`. The bare entry makes it a layer, so `contract_over` gives `{"services":{"cache":"redis"}}`, and `db` stays. So it does for a full record that was saved before the schema gained a field: `{"services":{"web":{"image":"nginx","replicas":2}}}` contracts to `{}`.
2. **Two shorthands over the same optional parts reach the search's limit if one part takes any text.** The schema is `labeled_flags` in tests/limit.tests. With 39 flags on and a label, the contraction has 617 bytes where 278 would do, and 12 flags are enough (185 for 89). It's rightly not reported as the shortest, and an earlier ticket allowed it for 20 flags. But the same ticket asks that two shorthands over 40 optional parts stay within the limit, and README.md said so with no exception.
3. **A whole call has no limit, as each section has its own.** A list of 100 filled 9 by 9 grids, 73 KB, took 18 s to contract. That matters if a program saves records from strangers.
4. **Very long word lists stretch the limit's "few seconds".** With 200 fields of 3,000 words each, and 50 any-order shorthands that each have all the fields and require a different one, a contraction took 14 s. With 300 words it took 4 s. No real schema is likely to be like this.

### What was tried, and held
All of it went through a caller of the public functions, which isn't committed.
- About 220,000 random schemas were compared with a separate exhaustive model, written for this review. They had nested merging maps, bases, bare values, empty and odd names, and awkward separators and values. Each full record's contraction had the model's length and expanded back, and three altered writings of each got the model's record or were refused as there.
- On 25,000 schemas of 8 to 12 fields under overlapping shorthands, reordering the declarations never changed a shortest length, and dropping a shorthand never shortened it.
- CSS's borders stayed within the limit for 800 random records, half of them over a base. So did 40 flags under two shorthands, with shared defaults, resets and bases.
- Time grew about in step with size for merging maps of up to 320,000 entries (3 s), maps inside maps, and parts of up to 4 MB. Maps nested 80 deep and field names of 250 bytes were no trouble.
- Pieces that resemble numbers, the ends of an integer's range, and equal objects that were built in different ways all gave the right answers.

## 2027-01-08, a second review, of a84c417
This looked where the review above didn't. The code hasn't changed since, so that review's bug is still open.

### Bug: a small change over a base can take minutes to save, for fields that didn't change
The review above found that these flags reach the search's limit when they have to be written. If their shorthands reset, they reach it even when they're all inherited, and none is written.

- **Input:** a service has `flag0` to `flag11`, each the word `off` (the default) or its own `on0` to `on11`, `label`, a text with the default `""`, and `replicas`, an integer with the default 1. The any-order shorthands `flags` and `style` each have the flags and the label as optional parts, with `:reset`. `services` is a merging map. The base has 100 services (19 KB), each with every flag on and the label `"x"`. In its full record, set each `replicas` to 2, and call `contraction_over`.
- **Right answer:** `{"replicas":2}` for each service, at once. No shorthand covers `replicas`, so none could make that shorter. With `:keep` in place of `:reset`, the call takes 0.02 s and reports the same layer as the shortest.
- **What it did:** it took 344 s, and returned that layer with `is_shortest` false.

Swapping two services and changing nothing else took 347 s, to write `{}` for each. One service over itself takes about 2.5 s to give `{}`, which isn't reported as the shortest. A 9 by 9 grid whose rows and columns reset also reaches the limit over itself. README.md does say that each section at the limit takes its own time, but not that an unchanged one can reach it.

### For the owner to decide
1. **A saved layer can pin values that it only inherited.** Over `{"margin":[1,2]}`, the layer `{"top":5,"bottom":5}` contracts to `{"margin":[5,2]}`. If the base becomes `{"margin":[1,6]}`, the first gives `left` and `right` 6, and the saved one leaves them 2. Likewise, changing only the tag of `"nginx:1.25"` saves `"nginx:1.26"`, which pins the name. Both are the shortest, as asked. But the ticket's aim was layers that don't go stale when the base changes, and README.md warns only about changing a default.
2. **A schema that nests itself grows exponentially.** A schema can't refer to itself, so a tree is declared by wrapping a schema in a loop, and each use is a whole copy. A filter with `all` and `any` as section lists, and `not` as an optional section, took 100 MB to declare 10 deep, 900 MB at 12 and 2.8 GB at 13, before any record was read.
3. **Refusing a long text takes about 90 times its size in memory.** README.md's `image` shorthand, which has at most two parts, used 880 MB to refuse 10 MB of colons, and 2.6 GB for 30 MB. A shorthand of 40 parts in any order took 7 s to refuse 10 MB of commas. That matters if a program reads records from strangers.
4. **A record at the parser's depth limit can be saved, and then not read.** NOTES.md names this gap, and an earlier ticket allowed it. With `set` over `name` and `value` in order, a value of 99 nested lists parses, but its contraction is refused by `json.parse(…).tree()`. At 98 both are read.
5. **Errors aren't always fit to print.** An unknown name's line feed or escape is quoted, but U+0085, U+009B, U+2028 and U+202E pass through, so a name can break or reverse a line where those are obeyed. And an `in_order` shorthand of 10 parts, whose first takes one of 600 words, refuses a misspelled word with 125 KB of text, as it lists the words for each pattern.

### What was tried, and held
All of it went through a separate project that took the package by `stet add`, and isn't committed.
- The review above compared schemas of 8 or more fields only with themselves, reordered. Here 40,000 of 8 to 11 fields were compared with a new exhaustive model. Each had two long any-order shorthands and sometimes a third, with mixed separators, resets, required parts, shared values, bases and bare values. Every contraction had the model's length, and was reported as the shortest.
- The schemas that README.md says are within the limit stayed there when declared in other orders: the 6 by 6 grid with resets and bases, CSS's borders with `inherit` and `all`, and 40 parts that two shorthands list in different orders.
- With 63 CSS properties under 18 shorthands, including `font`, `animation` and `background`, each rule that was tried took at most 11 ms.
- Parts that hold 300,000 items or are nested 9,900 deep were contracted. Any-order shorthands of 200 parts were read, or refused as ambiguous, in under 0.1 s.
- README.md's three code samples build, and give the answers in its comments and tables.
