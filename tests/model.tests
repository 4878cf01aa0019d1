// A slow, plain account of what a written record means and of how short it can be, which shares no
// code with the package. Values are JSON texts, and a field lists the ones that it allows.

pub data Field { name: Text, allowed: List<Text>, default: Text? }
pub data Part { fields: List<Text>, is_required: Bool }

// A shorthand in any order has one pattern.
pub data Shorthand { name: Text, patterns: List<List<Part>>, is_any_order: Bool, resets: Bool }
pub data Model { fields: List<Field>, shorthands: List<Shorthand>, bare: Text? }

pub type Record = Map<Text, Text>
pub data Written { explicit: Record, shorthands: Map<Text, List<Text>> }

pub fn Shorthand.covered(self) -> Set<Text> {
  Set.of(@patterns.flat_map(pattern => pattern.flat_map(part => part.fields)))
}

// Every sequence of parts in which the shorthand can be written.
fn Shorthand.layouts(self) -> List<List<Part>> {
  if not @is_any_order { return @patterns }
  var layouts: List<List<Part>> = [[]]
  for part in @patterns[0] {
    var next: List<List<Part>> = if part.is_required { [] } else { layouts }
    for layout in layouts {
      for at in 0..=layout.size { next.push(layout[..at] + [part] + layout[at..]) }
    }

    layouts = next
  }

  layouts
}

fn Model.allows(self, name: Str, value: Str) -> Bool {
  @fields.any(field => field.name == name and field.allowed.has(value))
}

fn Model.readings(self, shorthand: Shorthand, values: [Text]) -> List<Record> {
  var readings = List<Record>()
  for layout in shorthand.layouts() {
    if layout.size != values.size { continue }
    var reading = Record()
    for field in @fields {
      if shorthand.resets
          and shorthand.covered().has(field.name)
          and field.default is some(default) {
        reading[field.name] = default
      }
    }

    for at, part in layout {
      for name in part.fields { reading[name] = values[at] }
    }

    if reading.all((name, value) => @allows(name, value)) { readings.push(reading) }
  }

  readings
}

// The fields that have a value before explicit ones are added. It's none if a shorthand is refused.
fn Model.implied(self, shorthands: Map<Text, List<Text>>, base: Record) -> Record? {
  var given = List<(Set<Text>, Record)>()
  for shorthand in @shorthands {
    values = shorthands.get(shorthand.name) else continue
    [only] = @readings(shorthand, values) else return none
    given.push((shorthand.covered(), only))
  }

  var implied = Record()
  for field in @fields {
    givers = given.filter(giver => giver.1.has(field.name))
    narrowest = givers.filter(a => givers.all(b => a.0 == b.0 or not a.0.has_all(b.0)))
    match Set.of(narrowest.map(giver => giver.1[field.name])).keys() {
      [] => if (base.get(field.name) else field.default) is some(value) {
        implied[field.name] = value
      }
      [agreed] => implied[field.name] = agreed
      else => {}
    }
  }

  implied
}

pub fn Model.expand(self, written: Written, base: Record) -> Record? {
  var full = try @implied(written.shorthands, base)
  for name, value in written.explicit {
    if not @allows(name, value) { return none }
    full[name] = value
  }

  if full.size == @fields.size { full } else { none }
}

// Every readable list of parts in which each is the value of a field that it fills.
fn Model.part_lists(self, shorthand: Shorthand, full: Record) -> List<List<Text>> {
  var found = Set<List<Text>>()
  for layout in shorthand.layouts() {
    var lists: List<List<Text>> = [[]]
    for part in layout {
      fitting = part.fields
        .map(name => full[name])
        .filter(value => part.fields.all(name => @allows(name, value)))
      lists = lists.flat_map(list => fitting.map(value => list + [value]))
    }

    for list in lists {
      found.add(if shorthand.is_any_order { list.sorted() } else { list })
    }
  }

  found.keys().filter(values => @readings(shorthand, values).size == 1)
}

pub fn Model.shortest_length(self, full: Record, base: Record) -> Size {
  var combinations: List<Map<Text, List<Text>>> = [Map()]
  for shorthand in @shorthands {
    lists = @part_lists(shorthand, full)
    for combination in copy combinations {
      for values in lists {
        var extended = copy combination
        extended[shorthand.name] = values
        combinations.push(extended)
      }
    }
  }

  var shortest = object_of(full).size
  for shorthands in combinations {
    implied = @implied(shorthands, base) else panic("each list of parts is readable")
    var explicit = copy full
    explicit.retain((name, value) => implied.get(name) != value)
    shortest = min(shortest, Written { explicit, shorthands }.json().size)
    if @bare is some(bare) and explicit.is_empty() and shorthands.keys() == [bare] {
      shortest = min(shortest, value_of(shorthands[bare], is_bare: true).size)
    }
  }

  if @bare is some(bare) and full.get(bare) is some(value) and value != "null" {
    written = Written { explicit: Map.of_pairs([(bare, value)]), shorthands: Map() }
    if @expand(written, base) == full { shortest = min(shortest, value.size) }
  }

  shortest
}

pub fn Written.json(self) -> Text {
  var members = copy @explicit
  for name, values in @shorthands { members[name] = value_of(values, is_bare: false) }
  object_of(members)
}

fn value_of(parts: [Text], is_bare: Bool) -> Text {
  if parts is [only] and not only.starts_with("[") and not (is_bare and only == "null") {
    return only
  }

  "[{parts.join(",")}]"
}

pub fn object_of(members: Record) -> Text {
  `{` + members.map((name, value) => "\"{name}\":{value}").join(",") + `}`
}
