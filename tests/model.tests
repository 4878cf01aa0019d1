// A slow, plain account of what a written record means and of how short it can be, which shares no
// code with the package. Values are JSON texts, and a plain field lists the ones that it allows.
import json
import ./helpers { tree }

pub type Content =
  | plain(List<Text>)
  | section(Model)
  | optional_section(Model)
  | list(Model)
  | map(Model)
  | merging_map(Model)

pub data Field { name: Text, content: Content, default: Text? }
pub data Part { fields: List<Text>, is_required: Bool }

// A shorthand in any order has one pattern.
pub data Shorthand {
  name: Text,
  patterns: List<List<Part>>,
  is_any_order: Bool,
  resets: Bool,
  separator: Char? = none,
}

pub data Model { fields: List<Field>, shorthands: List<Shorthand>, bare: Text? }

pub type Record = Map<Text, Text>
pub data Written { explicit: Record, shorthands: Map<Text, List<Text>> }

pub type Reason =
  | not_a_record
  | unknown_name
  | missing
  | wrong_kind
  | parts_do_not_fit
  | ambiguous
  | conflict

pub data Fault { path: Text, reason: Reason }

// The package may report any one of these.
pub data Refusal { faults: List<Fault> }

fn inside(path: Str, name: Str) -> Text {
  if path.is_empty() { name } else { "{path}.{name}" }
}

pub fn Shorthand.covered(self) -> Set<Text> {
  Set.of(@patterns.flat_map(pattern => pattern.flat_map(part => part.fields)))
}

// Every sequence of parts in which the shorthand can be written.
fn Shorthand.layouts(self) -> List<List<Part>> {
  if not @is_any_order { return @patterns }
  var layouts: List<List<Part>> = [[]]
  for part in @patterns[0] {
    var next: List<List<Part>> = if part.is_required { [] } else { layouts }
    for layout in layouts {
      for at in 0..=layout.size { next.push(layout[..at] + [part] + layout[at..]) }
    }

    layouts = next
  }

  layouts
}

fn Model.allows(self, name: Str, value: Str) -> Bool {
  @fields.any(
    field => field.name == name and field.content is :plain(allowed) and allowed.has(value)
  )
}

// Two readings differ only if some value goes to different fields.
fn Model.readings(self, shorthand: Shorthand, values: [Text]) -> List<Record> {
  var readings = Map<List<List<Text>>, Record>()
  for layout in shorthand.layouts() {
    if layout.size != values.size { continue }
    var reading = Record()
    for field in @fields {
      if shorthand.resets
          and shorthand.covered().has(field.name)
          and field.default is some(default) {
        reading[field.name] = default
      }
    }

    for at, part in layout {
      for name in part.fields { reading[name] = values[at] }
    }

    if reading.all((name, value) => @allows(name, value)) {
      readings[layout.map(part => part.fields.sorted())] = reading
    }
  }

  readings.values()
}

// Returns none unless taking out pairs of brackets, from the inside, leaves no others.
pub fn pieces_of(text: Str, separator: Char) -> List<Text>? {
  chars = text.char_list()
  var brackets = chars.filter(c => c is '(' | ')' | '[' | ']').map(c => "{c}").join("")
  for _ in chars { brackets = brackets.replace("()", "").replace("[]", "") }
  if not brackets.is_empty() { return none }

  separators: List<Char> = if separator == ' ' { [' ', '\t', '\n', '\r'] } else { [separator] }
  var pieces: List<Text> = [""]
  for at, c in chars {
    depth = chars[..at].count(b => b is '(' | '[') - chars[..at].count(b => b is ')' | ']')
    if depth == 0 and separators.has(c) {
      pieces.push("")
    } else {
      pieces[pieces.size - 1].push_char(c)
    }
  }

  pieces.filter(piece => separator != ' ' or piece != "")
}

fn Model.piece_value(self, part: Part, piece: Str) -> Text {
  parsed = json.parse(piece).tree() catch _ { return json.quote(piece) }
  is_literal = parsed is :number(_) | :bool(_) | :null and parsed.json() == piece
  if is_literal and part.fields.all(name => @allows(name, piece)) {
    piece
  } else {
    json.quote(piece)
  }
}

// The parts' values, in each of the ways that a shorthand's value can be read.
fn Model.meanings(self, shorthand: Shorthand, source: Str) -> List<List<Text>> {
  if shorthand.separator is some(separator) and json.unquote(source) is some(text) {
    pieces = pieces_of(text, separator) else return []
    return @piece_meanings(shorthand, pieces)
  }

  values = items_of(source) else [source]
  @readings(shorthand, values).map(_ => values)
}

fn Model.piece_meanings(self, shorthand: Shorthand, pieces: [Text]) -> List<List<Text>> {
  var meanings = Map<List<List<Text>>, List<Text>>()
  for layout in shorthand.layouts() {
    if layout.size != pieces.size { continue }
    var values = List<Text>()
    for at, part in layout {
      value = @piece_value(part, pieces[at])
      if not part.fields.all(name => @allows(name, value)) { break }
      values.push(value)
    }

    if values.size == pieces.size { meanings[layout.map(part => part.fields.sorted())] = values }
  }

  meanings.values()
}

// Sorts a record's members into fields and shorthands, each of which has just one reading.
fn Model.parse(self, source: Str, path: Str) -> Written fails Refusal {
  members: Record = if source.starts_with(`{`) {
    members_of(source)
  } else if @bare is some(bare) and source != "null" {
    Map.of_pairs([(bare, source)])
  } else {
    fail Refusal { faults: [Fault { path, reason: :not_a_record }] }
  }

  var written = Written { explicit: Record(), shorthands: Map() }, faults = List<Fault>()
  for name, value in members {
    here = inside(path, name)
    if @fields.any(field => field.name == name) {
      written.explicit[name] = value
    } else if @shorthands.first_where(shorthand => shorthand.name == name) is some(shorthand) {
      match @meanings(shorthand, value) {
        [] => faults.push(Fault { path: here, reason: :parts_do_not_fit })
        [only] => written.shorthands[name] = only
        else => faults.push(Fault { path: here, reason: :ambiguous })
      }
    } else {
      faults.push(Fault { path: here, reason: :unknown_name })
    }
  }

  if not faults.is_empty() { fail Refusal { faults } }
  written
}

// The values that compete for each field, unless it's written explicitly.
fn Model.implied(self, shorthands: Map<Text, List<Text>>, base: Record) -> Map<Text, List<Text>> {
  var given = List<(Set<Text>, Record)>()
  for shorthand in @shorthands {
    values = shorthands.get(shorthand.name) else continue
    [only] = @readings(shorthand, values) else panic("each list of parts is readable")
    given.push((shorthand.covered(), only))
  }

  Map.of(@fields, field => {
    givers = given.filter(giver => giver.1.has(field.name))
    narrowest = givers.filter(a => givers.all(b => a.0 == b.0 or not a.0.has_all(b.0)))
    var values = Set.of(narrowest.map(giver => giver.1[field.name])).keys()
    if values.is_empty() and (base.get(field.name) else field.default) is some(value) {
      values.push(value)
    }

    (field.name, values)
  })
}

pub fn Model.expand(self, source: Str, base: Record, path: Str = "") -> Text fails Refusal {
  written = @parse(source, path)
  implied = @implied(written.shorthands, base)
  var full = Record(), faults = List<Fault>()
  for field in @fields {
    here = inside(path, field.name)
    if written.explicit.get(field.name) is some(value) {
      full[field.name] = field.expand(value, base, here) catch refusal {
        faults.extend(refusal.faults)
        continue
      }

      continue
    }

    match implied[field.name] {
      [] => faults.push(Fault { path: here, reason: :missing })
      [agreed] => full[field.name] = agreed
      else => faults.push(Fault { path: here, reason: :conflict })
    }
  }

  if not faults.is_empty() { fail Refusal { faults } }
  object_of(full)
}

fn Field.inherited(self, base: Record) -> Record { members_of(base.get(@name) else "null") }

fn Field.expand(self, source: Str, base: Record, path: Str) -> Text fails Refusal {
  match @content {
    :plain(allowed) if allowed.has(source) => source
    :optional_section(_) if source == "null" => source
    :section(inner) | :optional_section(inner) => inner.expand(source, @inherited(base), path)
    :list(inner) if items_of(source) is some(items) =>
      list_of(List.filled_by(items.size, at => inner.expand(items[at], Record(), "{path}[{at}]")))
    :map(inner) if source.starts_with(`{`) => object_of(
      Map.of_pairs(
        members_of(source)
          .map((name, item) => (name, inner.expand(item, Record(), inside(path, name))))
      )
    )
    :merging_map(inner) if source.starts_with(`{`) =>
      inner.merge(members_of(source), @inherited(base), path)
    :plain(_) | :list(_) => fail Refusal { faults: [Fault { path, reason: :wrong_kind }] }
    :map(_) | :merging_map(_) => fail Refusal { faults: [Fault { path, reason: :not_a_record }] }
  }
}

// Makes each of a layer's changes in turn to the base's entries.
fn Model.merge(self, layer: Record, base: Record, path: Str) -> Text fails Refusal {
  var entries = copy base, faults = List<Fault>()
  for name, item in layer {
    if item == "null" and base.has(name) {
      entries.retain((other, _) => other != name)
    } else {
      inherited = members_of(base.get(name) else "null")
      entries[name] = @expand(item, inherited, inside(path, name)) catch refusal {
        faults.extend(refusal.faults)
        continue
      }
    }
  }

  if not faults.is_empty() { fail Refusal { faults } }
  order = if base.all((name, _) => layer.has(name)) { layer.keys() } else { entries.keys() }
  object_of(Map.of(order.filter(name => entries.has(name)), name => (name, entries[name])))
}

// Every readable list of parts in which each is the value of a field that it fills.
fn Model.part_lists(self, shorthand: Shorthand, full: Record) -> List<List<Text>> {
  var found = Set<List<Text>>()
  for layout in shorthand.layouts() {
    var lists: List<List<Text>> = [[]]
    for part in layout {
      fitting = part.fields
        .map(name => full[name])
        .filter(value => part.fields.all(name => @allows(name, value)))
      lists = lists.flat_map(list => fitting.map(value => list + [value]))
    }

    for list in lists {
      found.add(if shorthand.is_any_order { list.sorted() } else { list })
    }
  }

  found.keys().filter(values => @readings(shorthand, values).size == 1)
}

// The shortest way to write these parts that's read back as just them. A text wins a tie.
fn Model.best_value(self, shorthand: Shorthand, values: List<Text>, is_bare: Bool) -> Text {
  var forms: List<Text> = [value_of(values, is_bare), list_of(values)]
  separator = shorthand.separator else return forms[0]
  forms.insert(0, text_of(values, "{separator}"))
  forms.sort_by(form => form.size)
  forms.first_where(form => @meanings(shorthand, form) == [values])
    else panic("each list of parts is readable")
}

fn Field.shortest(self, value: Str, base: Record) -> Text {
  match @content {
    :plain(_) => value
    :optional_section(_) if value == "null" => value
    :section(inner) | :optional_section(inner) =>
      inner.shortest(members_of(value), @inherited(base))
    :list(inner) => {
      items = items_of(value) else panic("a full record has a list here")
      list_of(items.map(item => inner.shortest(members_of(item), Record())))
    }
    :map(inner) => object_of(
      Map.of_pairs(
        members_of(value).map((name, item) => (name, inner.shortest(members_of(item), Record())))
      )
    )
    :merging_map(inner) => inner.shortest_entries(members_of(value), @inherited(base))
  }
}

// Tries every choice of entries to name, in every order.
fn Model.shortest_entries(self, full: Record, base: Record) -> Text {
  var layers: List<List<(Text, Text)>> = [[]]
  for name in Set.of(full.keys() + base.keys()) {
    short: Text = match full.get(name) {
      some(item) => @shortest(members_of(item), members_of(base.get(name) else "null"))
      none => "null"
    }

    for layer in copy layers {
      for at in 0..=layer.size { layers.push(layer[..at] + [(name, short)] + layer[at..]) }
    }
  }

  layers
      .map(layer => Map.of_pairs(layer))
      .filter(layer => (@merge(layer, base, "") == object_of(full)) catch _ { false })
      .map(layer => object_of(layer))
      .min_by(layer => layer.size)
    else panic("a layer can give any map")
}

pub fn Model.shortest(self, full: Record, base: Record) -> Text {
  var combinations: List<Map<Text, List<Text>>> = [Map()]
  var best = Map<(Text, List<Text>), Text>(), best_bare = Map<List<Text>, Text>()
  for shorthand in @shorthands {
    lists = @part_lists(shorthand, full)
    for values in lists {
      best[(shorthand.name, values)] = @best_value(shorthand, values, is_bare: false)
      if @bare == shorthand.name {
        best_bare[values] = @best_value(shorthand, values, is_bare: true)
      }
    }

    for combination in copy combinations {
      for values in lists {
        var extended = copy combination
        extended[shorthand.name] = values
        combinations.push(extended)
      }
    }
  }

  longhands = Map.of(@fields, field => (field.name, field.shortest(full[field.name], base)))
  var writings = List<Text>()
  for shorthands in combinations {
    implied = @implied(shorthands, base)
    var explicit = copy longhands
    explicit.retain((name, _) => implied[name] != [full[name]])
    var members = copy explicit
    for name, values in shorthands { members[name] = best[(name, values)] }
    writings.push(object_of(members))
    if @bare is some(bare) and explicit.is_empty() and shorthands.keys() == [bare] {
      writings.push(best_bare[shorthands[bare]])
    }
  }

  if @bare is some(bare) and longhands.get(bare) is some(value) and not value.starts_with(`{`) {
    is_enough = (@expand(value, base) == object_of(full)) catch _ { false }
    if is_enough { writings.push(value) }
  }

  writings.min_by(writing => writing.size) else panic("a record can be written with no shorthands")
}

// The same fields, which can only be written explicitly, at any depth.
pub fn Model.without_shorthands(self) -> Model {
  fields = @fields.map(field => Field {
    ..field,
    content: match field.content {
      :plain(_) => field.content
      :section(inner) => :section(inner.without_shorthands())
      :optional_section(inner) => :optional_section(inner.without_shorthands())
      :list(inner) => :list(inner.without_shorthands())
      :map(inner) => :map(inner.without_shorthands())
      :merging_map(inner) => :merging_map(inner.without_shorthands())
    },
  })

  Model { fields, shorthands: [], bare: none }
}

// What's wrong with how a contraction is written, whatever its meaning and length.
pub fn Model.flaws(self, short: Str, full: Record) -> List<Text> {
  written = @parse(short, "")
  var flaws = List<Text>(), given = Map<Text, Record>()
  for shorthand in @shorthands {
    values = written.shorthands.get(shorthand.name) else continue
    parts = if shorthand.is_any_order { values.sorted() } else { values }
    if not @part_lists(shorthand, full).has(parts) {
      flaws.push("{shorthand.name} has a filler in {short}")
    }

    member = members_of(short).get(shorthand.name)
    if (member else short) != @best_value(shorthand, values, is_bare: member is none) {
      flaws.push("{shorthand.name} is in the wrong notation in {short}")
    }

    given[shorthand.name] = @readings(shorthand, values)[0]
  }

  // A shorthand goes just before the place of the first field that it fills or resets.
  places = members_of(short).keys().map(name => match given.get(name) {
    some(reading) => (@fields.find_where(field => reading.has(field.name)) else -1, 0)
    none => (@fields.find_where(field => field.name == name) else -1, 1)
  })

  if not places.is_sorted() { flaws.push("{short} is out of order") }
  for field in @fields {
    if written.explicit.get(field.name) is some(value) {
      flaws += field.flaws(value, full[field.name])
    }
  }

  flaws
}

fn Field.flaws(self, short: Str, full: Str) -> List<Text> fails Refusal {
  match @content {
    :plain(_) => []
    :optional_section(_) if short == "null" => []
    :section(inner) | :optional_section(inner) => inner.flaws(short, members_of(full))
    :list(inner) | :map(inner) => {
      shorts = items_of(short) else members_of(short).values()
      fulls = items_of(full) else members_of(full).values()
      var flaws = List<Text>()
      for at, item in shorts { flaws += inner.flaws(item, members_of(fulls[at])) }
      flaws
    }
    :merging_map(inner) => {
      var flaws = List<Text>()
      for name, item in members_of(short) {
        if item != "null" {
          flaws += inner.flaws(item, members_of(members_of(full)[name]))
        }
      }

      flaws
    }
  }
}

pub fn Written.json(self) -> Text {
  var members = copy @explicit
  for name, values in @shorthands { members[name] = value_of(values, is_bare: false) }
  object_of(members)
}

fn value_of(parts: [Text], is_bare: Bool) -> Text {
  if parts is [only]
      and not only.starts_with("[")
      and not (is_bare and (only == "null" or only.starts_with(`{`))) {
    return only
  }

  list_of(parts)
}

// Joins any values in a text, whether or not they would be read back.
pub fn text_of(values: [Text], separator: Str) -> Text {
  json.quote(values.map(value => json.unquote(value) else value).join(separator))
}

pub fn list_of(items: [Text]) -> Text { "[{items.join(",")}]" }

pub fn object_of(members: Record) -> Text {
  `{` + members.map((name, value) => "\"{name}\":{value}").join(",") + `}`
}

// Anything but an object has no members.
pub fn members_of(source: Str) -> Record {
  :object(members) = tree(source) else return Record()
  Map.of_pairs(
    List.filled_by(members.names.size, at => (members.names[at], members.values[at].json()))
  )
}

fn items_of(source: Str) -> List<Text>? {
  if tree(source) is :list(items) { items.map(item => item.json()) } else { none }
}
