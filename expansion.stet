part of shorthand

// `base` is a full record of the same schema. If it's none or null, nothing is inherited.
fn expand_record(schema: Schema, written: Tree, base: read Tree?) -> Tree fails Error {
  claim succeeds == is_acceptable(schema, written, base)
  claim if succeeds { is_expansion(schema, written, base, result) }

  if schema.bare is some(name) and is_bare_value(written) {
    expand_members(schema, json.from_members([(name, written)]), base)
  } else {
    expand_members(schema, written, base)
  }
}

// An object is always the record itself, and null always means that there's no record.
fn is_bare_value(written: Tree) -> Bool { written is not :object(_) | :null }

fn expand_members(schema: Schema, written: Tree, base: read Tree?) -> Tree fails Error {
  claim succeeds == (written is :object(_) and is_acceptable(schema, written, base))
  claim if succeeds { is_expansion(schema, written, base, result) }

  offers = read_shorthands(schema, written)
  spec given = object_members(written)
  names = schema.fields.keys()
  var members = List<(Str, Tree)>()
  for at, name in names {
    invariant members.size == at and every done in 0..at { members[done].0 == names[done] }
    invariant every done in 0..at {
      schema.fields[names[done]].holds(schema, names[done], given, base, members[done].1)
        and schema.fields[names[done]].is_settled(schema, names[done], given, base)
    }

    value = expand_field(schema, name, written, offers.get(name) else [], base) catch error {
      fail error.under(member_path(name))
    }

    members.push((name, value))
  }

  json.from_members(members)
}

fn expand_field(schema: Schema, name: Str, written: Tree, offers: [Offer], base: read Tree?) -> Tree
    fails Error {
  spec given = object_members(written)

  proved require schema.fields.has(name) and given.has_just(schema, name, offers)

  claim succeeds == schema.fields[name].is_settled(schema, name, given, base)
  claim if succeeds { schema.fields[name].holds(schema, name, given, base, result) }

  proof offers_decide(schema, given, name, offers)
  declared = schema.fields[name]
  inherited = base?.get(name)
  prove identical(inherited, base?.member_named(name))
  match written.get(name) {
    some(explicit) => expand_explicit(declared.content, explicit, inherited)
    none => implied_value(declared, offers, inherited)
  }
}

// Returns the offers for each field. A shorthand has to make sense even if all of its fields are
// overridden.
fn read_shorthands(schema: Schema, written: Tree) -> Map<Text, List<Offer>> fails Error {
  spec given = object_members(written)

  claim succeeds == (written is :object(_) and given.are_readable(schema))
  claim if succeeds {
    every name: Text { given.has_just(schema, name, offers_for(result, name)) }
  }

  :object(members) = written else fail Error { path: "", problem: :not_a_record }
  var offers = Map<Text, List<Offer>>()
  for at, name in members.names {
    invariant every done in 0..at { given.is_readable_at(done, schema) }
    invariant every covered: Text {
      every giver: Rule {
        every value: Tree {
          is_listed(offers_for(offers, covered), giver, value)
            == any done in 0..at { given.offers_at(done, schema, giver, covered, value) }
        }
      }
    }

    if schema.fields.has(name) { continue }
    rule = schema.rules.get(name)
      else fail Error { path: member_path(name), problem: :unknown_name }
    offered = rule.read(schema, members.values[at]) catch problem {
      fail Error { path: member_path(name), problem }
    }

    prove given.is_readable_at(at, schema)
    spec earlier = offers
    prove every covered: Text {
      every giver: Rule {
        every value: Tree {
          given.offers_at(at, schema, giver, covered, value)
            == (identical(giver, rule) and offered.get(covered) == value)
        }
      }
    }

    for covered, value in offered {
      invariant every other: Text {
        every giver: Rule {
          every gift: Tree {
            is_listed(offers_for(offers, other), giver, gift)
              == (is_listed(offers_for(earlier, other), giver, gift)
                or (identical(giver, rule) and offered.get(other) == gift and not _rest.has(other)))
          }
        }
      }

      offers.get_or_insert(covered, []).push(Offer { rule, value })
    }
  }

  offers
}

fn expand_explicit(content: Content, written: Tree, inherited: read Tree?) -> Tree fails Error {
  claim succeeds == content.admits(written, inherited)
  claim if succeeds { content.means(written, inherited, result) }

  match content {
    :value(kind) if kind.accepts(written) => written
    :value(kind) => fail Error { path: "", problem: :wrong_kind(kind.description()) }
    :optional_section(_) if written is :null => written
    :section(schema) | :optional_section(schema) => expand_record(schema, written, inherited)
    :section_list(schema) => expand_list(schema, written)
    :merging_map(schema) if inherited is some(base) => expand_entries(schema, written, base)
    :section_map(schema) | :merging_map(schema) => expand_map(schema, written)
  }
}

fn expand_list(schema: Schema, written: Tree) -> Tree fails Error {
  claim succeeds == Content.section_list(schema).admits(written, none)
  claim if succeeds { Content.section_list(schema).means(written, none, result) }

  :list(items) = written else fail Error { path: "", problem: :wrong_kind("a list") }
  var records = List<Tree>()
  for at, item in items {
    record = expand_record(schema, item, none) catch error { fail error.under("[{at}]") }
    records.push(record)
  }

  :list(records)
}

fn expand_map(schema: Schema, written: Tree) -> Tree fails Error {
  claim succeeds == Content.section_map(schema).admits(written, none)
  claim if succeeds { Content.section_map(schema).means(written, none, result) }

  :object(items) = written else fail Error { path: "", problem: :not_a_record }
  var records = List<(Str, Tree)>()
  for at, name in items.names {
    invariant records.size == at and every done in 0..at {
      records[done].0 == items.names[done]
        and is_expansion(schema, items.values[done], none, records[done].1)
    }

    record = expand_record(schema, items.values[at], none) catch error {
      fail error.under(member_path(name))
    }

    records.push((name, record))
  }

  json.from_members(records)
}

// What a field holds when it isn't written explicitly.
fn implied_value(declared: Field, offers: [Offer], inherited: read Tree?) -> Tree fails Error {
  offered = winning_offer(offers) catch problem { fail Error { path: "", problem } }
  offered else declared.fallback(inherited) else fail Error { path: "", problem: :missing }
}

// What a field holds when neither it nor a shorthand for it is written.
fn Field.fallback(self, inherited: read Tree?) -> Tree? {
  if inherited is some(value) { value } else { @default }
}
