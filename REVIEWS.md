# Reviews

## 2027-01-08, of 14bd754
The examples use the ticket's `services`, a merging map whose entries have `image` (required, may be bare), `replicas` (default 1) and `ports` (default `[]`). The base B is `{"services":{"db":"postgres","web":{"image":"nginx","replicas":2,"ports":[80]}}}`.

### Bug: saving a saved layer again deletes the base's entries
NOTES.md's open question admits this for a layer that "happens to write every field". But the package writes such layers itself, so no author has to, and nothing warns of the loss.

- **Input:** add `"cache":{"image":"redis","replicas":2,"ports":[6379]}` to B's full record, and `contract_over` it. That rightly gives the layer `{"services":{"cache":{"image":"redis","replicas":2,"ports":[6379]}}}`, which expands over B to all three services. Now `contract_over` that layer, over the same B.
- **Right answer:** the same layer. It names neither `db` nor `web`, so rule 11 in NOTES.md keeps both, and saving twice shouldn't change what a file means.
- **What it did:** it returned `{"services":{"cache":{"image":"redis","replicas":2,"ports":[6379]},"db":null,"web":null}}`, reported as the shortest. That expands to `cache` alone.

Other layers lose entries in the same way:
- `{"services":{"web":{"image":"caddy","replicas":3,"ports":[443]}}}` gains `"db":null`.
- `{"services":{}}` contracts to `{"services":{"db":null,"web":null}}`, though the ticket's case 3 has it mean B, which contracts to `{}`.
- Where `hosts` is the only field, and an entry has just `ip`, the layer `{"hosts":{"c":{"ip":"3"}}}` removes every host of the base.

Each of these is also a valid full record, so the owner has to answer the open question. Calling `expand_over` first, as README.md advises, gave the right layer.

### For the owner to decide
1. **The same guess can bring a removed entry back.** Take B's full record, remove `db`, and add `"cache":"redis"`. The bare entry makes it a layer, so `contract_over` gives `{"services":{"cache":"redis"}}`, and `db` stays. So it does for a full record that was saved before the schema gained a field: `{"services":{"web":{"image":"nginx","replicas":2}}}` contracts to `{}`.
2. **Two shorthands over the same optional parts reach the search's limit if one part takes any text.** The schema is `labeled_flags` in tests/limit.tests. With 39 flags on and a label, the contraction has 617 bytes where 278 would do, and 12 flags are enough (185 for 89). It's rightly not reported as the shortest, and an earlier ticket allowed it for 20 flags. But the same ticket asks that two shorthands over 40 optional parts stay within the limit, and README.md said so with no exception.
3. **A whole call has no limit, as each section has its own.** A list of 100 filled 9 by 9 grids, 73 KB, took 18 s to contract. That matters if a program saves records from strangers.
4. **Very long word lists stretch the limit's "few seconds".** With 200 fields of 3,000 words each, and 50 any-order shorthands that each have all the fields and require a different one, a contraction took 14 s. With 300 words it took 4 s. No real schema is likely to be like this.

### What was tried, and held
All of it went through a caller of the public functions, which isn't committed.
- About 220,000 random schemas were compared with a separate exhaustive model, written for this review. They had nested merging maps, bases, bare values, empty and odd names, and awkward separators and values. Each full record's contraction had the model's length and expanded back, and three altered writings of each got the model's record or were refused as there.
- On 25,000 schemas of 8 to 12 fields under overlapping shorthands, reordering the declarations never changed a shortest length, and dropping a shorthand never shortened it.
- CSS's borders stayed within the limit for 800 random records, half of them over a base. So did 40 flags under two shorthands, with shared defaults, resets and bases.
- Time grew about in step with size for merging maps of up to 320,000 entries (3 s), maps inside maps, and parts of up to 4 MB. Maps nested 80 deep and field names of 250 bytes were no trouble.
- Pieces that resemble numbers, the ends of an integer's range, and equal objects that were built in different ways all gave the right answers.
