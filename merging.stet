// Expands and contracts a merging map over `base`, which is the same map in a full record.
part of shorthand

fn expand_entries(schema: Schema, written: Tree, base: Tree) -> Tree fails Error {
  claim succeeds == can_merge(schema, written, base)
  claim if succeeds { is_merge(schema, written, base, result) }

  if written is not :object(_) { fail Error { path: "", problem: :not_a_record } }
  names = merged_names(written, base)
  proof names_are_merged(written, base)
  var records = List<(Str, Tree)>()
  for at, name in names {
    invariant records.size == at and every done in 0..at {
      records[done].0 == names[done]
        and is_merged_entry(schema, written, base, names[done], records[done].1)
        and can_merge_entry(schema, written, base, names[done])
    }

    record = expand_entry(schema, written, base, name) catch error {
      fail error.under(member_path(name))
    }

    records.push((name, record))
  }

  json.from_members(records)
}

fn expand_entry(schema: Schema, written: Tree, base: Tree, name: Str) -> Tree fails Error {
  proved require not removes(written, base, name)

  claim succeeds == can_merge_entry(schema, written, base, name)
  claim if succeeds { is_merged_entry(schema, written, base, name, result) }

  inherited = base.get(name)
  prove identical(inherited, base.member_named(name))
  match written.get(name) {
    some(entry) => expand_record(schema, entry, inherited)
    none => inherited else panic("each name is the layer's or the base's")
  }
}

// A null that has nothing to remove keeps its name, so that expanding it refuses it.
fn merged_names(written: Tree, base: Tree) -> List<Text> {
  claim result == remaining_names(written, base)

  names: List<Text> = if names_only_in(base, written).is_empty() {
    entry_names(written)
  } else {
    entry_names(base) + names_only_in(written, base)
  }

  names.filter(name => written.get(name) is not some(:null) or base.get(name) is none)
}

fn contract_entries(schema: Schema, full: Tree, base: Tree, edit searches: Searches) -> Tree {
  // A layer can only give any other order by naming every entry, changed or not.
  kept = entry_names(base).filter(name => full.get(name) is not none)
  has_base_order = entry_names(full) == kept + names_only_in(full, base)

  var short = json.from_members([])
  for name in entry_names(full) {
    record = full.get(name) else panic("a map has an entry for each of its names")
    inherited = base.get(name)
    if has_base_order and inherited == record { continue }
    _ = short.put(name, contract_record(schema, record, inherited, edit searches))
  }

  for name in names_only_in(base, full) { _ = short.put(name, :null) }
  short
}

fn names_only_in(map: Tree, other: Tree) -> List<Text> {
  entry_names(map).filter(name => other.get(name) is none)
}

fn entry_names(map: Tree) -> [Text] {
  :object(entries) = map else panic("a map of sections is an object")
  entries.names
}
