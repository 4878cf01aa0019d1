// However its shorthands overlap, a record of up to 200 fields and 50 shorthands is contracted in a
// few seconds and a few hundred megabytes. This draws such records, and fails if a contraction
// needs more, changes its record, or is longer than the explicit fields.
//
// Every fourth is also tried with a separator. To draw more of them, pass test/tangled.sh a count.
import json { Tree }
import random { Rng }
import shorthand {
  Kind, Omitted, Part, Schema, Shorthand, any_order, field, in_order, optional, positional,
  required,
}
import tasks
import /tests/helpers { one_of }

fn limits(time: Duration) -> tasks.Limits { tasks.Limits { cpu: :total(time), memory: 500 << 20 } }

const least_time = 8s

// A contraction may take this many times as long as the work below. That comes to `least_time` on a
// machine that does the work in 133 ms, so only a slower one is given more.
const times_reference_work = 60

// A slow machine gets longer, by the time that it takes for some work that isn't the package's.
fn a_few_seconds() -> Duration {
  start = Clock.monotonic()
  var counts = Map<List<Int>, Int>()
  for at in 0..5_000_000 { counts.increment(List.filled(8, at % 50_000)) }
  if counts.size != 50_000 { panic("the lists were miscounted") }
  max(least_time, (Clock.monotonic() - start) * times_reference_work)
}

// The last is in some of the values.
const separators: List<Char> = [' ', '→', '1']

// Which fields take the same values.
type Sharing = numbers | lists | own_words | keyword | catch_all | nested | long_word_lists

// The first is the field's default.
fn Sharing.values(self, at: Int) -> List<Tree> {
  own: List<Text> = ["off{at}", "on{at}"]
  words: List<Text> = match self {
    :numbers => return List.filled_by(4, number => json.from_int(number))
    :lists => return List.filled_by(4, size => Tree.list(List.filled(3 * size, json.from_int(1))))
    :own_words | :catch_all => own
    :keyword => own + ["inherit"]
    :nested => ["word000", "word{at.zero_pad(3)}"]
    :long_word_lists => own + ["word999"]
  }

  words.map(word => Tree.text(word))
}

fn Sharing.kind(self, at: Int) -> Kind {
  own = @values(at).filter_map(value => value.as_text().map(word => Text(word)))
  match self {
    :numbers => :integer
    :lists => :list(:integer)
    :catch_all if at % 20 == 0 => :text
    :own_words | :keyword | :catch_all => :word(own)
    :nested => :word(List.filled_by(at + 1, word => "word{word.zero_pad(3)}"))
    :long_word_lists => :word(List.filled_by(1_000, word => "word{word.zero_pad(3)}") + own)
  }
}

// Which fields a shorthand covers.
type Cover = whole | few | many | first_ones | neighbors

fn Cover.draw(self, edit rng: Rng, names: [Text]) -> List<Text> {
  match self {
    :whole => copy names
    :few => rng.sample(names, rng.between(2, 12))
    :many => rng.sample(names, rng.between(2, names.size))
    :first_ones => copy names[..rng.between(2, names.size)]
    :neighbors => copy names[rng.below(names.size - 1)..].first_items(12)
  }
}

type Form = in_order | positional | rival_patterns | optional_parts | required_parts | mixed_parts

// `width` is the number of fields that each part fills.
fn Form.draw(self, edit rng: Rng, name: Str, covered: List<Text>, width: Int) -> Shorthand {
  omitted: Omitted = if rng.chance(0.5) { :reset } else { :keep }
  groups = covered.chunks(width).map(group => copy group)
  parts: List<Part> = match self {
    :in_order => return in_order(name, covered, omitted: omitted)
    :positional => return positional(name, [[covered], groups], omitted)
    :rival_patterns => {
      patterns = List.filled_by(rng.between(2, 30), _ => rng.sample(groups, groups.size))
      return positional(name, patterns, omitted)
    }
    :optional_parts => groups.map(group => optional(group))
    :required_parts => groups.map(group => required(group))
    :mixed_parts =>
      groups.map(group => if rng.chance(0.1) { required(group) } else { optional(group) })
  }

  any_order(name, parts, omitted)
}

fn draw_schema(edit rng: Rng, names: [Text], sharing: Sharing, separator: Char?) -> Schema {
  fields =
    List.filled_by(names.size, at => field(names[at], sharing.kind(at), sharing.values(at)[0]))
  covers = rng.sample(Cover.all, rng.between(1, 2))
  forms = rng.sample(Form.all, rng.between(1, 2))
  width = one_of(edit rng, [1, 1, 1, 2, 5])
  shorthands = List.filled_by(one_of(edit rng, [1, 2, 10, 50, 50]), at => {
    covered = one_of(edit rng, covers).draw(edit rng, names)
    declared = one_of(edit rng, forms).draw(edit rng, "s{at}", covered, width)
    if separator is some(c) { declared.separated_by(c) } else { declared }
  })

  Schema(fields, shorthands, if rng.chance(0.2) { "s0" } else { none })
}

// Returns a full record, in which each field is changed with this chance.
fn draw_record(edit rng: Rng, names: [Text], sharing: Sharing, chance: F64) -> Tree {
  var record = json.from_members([])
  for at, name in names {
    values = sharing.values(at)
    _ = record.put(name, if rng.chance(chance) { one_of(edit rng, values[1..]) } else { values[0] })
  }

  record
}

data Tangle { names: List<Text>, schema: Schema, base: Tree, full: Tree }

fn draw_tangle(seed: Int, separator: Char?) -> Tangle {
  var rng = random.new(seed)
  names = List.filled_by(one_of(edit rng, [30, 80, 200, 200]), at => "field{at}")
  sharing = Sharing.all[seed % Sharing.all.size]
  schema = draw_schema(edit rng, names, sharing, separator)
  base = draw_record(edit rng, names, sharing, one_of(edit rng, [0.0, 0.5]))
  full = draw_record(edit rng, names, sharing, one_of(edit rng, [0.1, 0.5, 1.0]))
  Tangle { names, schema, base, full }
}

// Returns what's wrong with the contraction that this seed draws.
fn fault_at(seed: Int, separator: Char?, time: Duration) -> Text? {
  Tangle { names, schema, base, full } = draw_tangle(seed, separator)
  short = tasks.isolated(
    limits(time),
    () => schema.contract_over(full, base),
  ) catch tasks.StopReport(stop) {
    return "{stop}"
  }

  var explicit = copy full
  for name in names {
    if full.get(name) == base.get(name) { _ = explicit.remove(name) }
  }

  if schema.expand_over(short, base) != full { return "the record changed" }
  if short.json().size > explicit.json().size { return "it's longer than the explicit fields" }
  none
}

// The record has to be read too. Here each value fits every part before its own, so it can't be
// placed until all of those are taken, and 50 shorthands are written in that way.
fn fault_in_reading(time: Duration) -> Text? {
  names = List.filled_by(200, at => "field{at}")
  fields = List.filled_by(names.size, at => field(names[at], Sharing.nested.kind(at)))
  parts = names.reversed().map(name => required([name]))
  schema = Schema(fields, List.filled_by(50, at => any_order("s{at}", parts)))
  values = Tree.list(List.filled_by(names.size, at => Sharing.nested.values(at)[1]))
  var record = json.from_members([])
  for at in 0..50 { _ = record.put("s{at}", values) }
  _ = tasks.isolated(limits(time), () => schema.contract(record)) catch tasks.StopReport(stop) {
    return "{stop}"
  }

  none
}

fn main() -> u8 {
  count = Env.args().first()?.to_int() else 42
  time = a_few_seconds()
  var status: u8 = 0
  if fault_in_reading(time / 2) is some(fault) {
    Console.print("written with every shorthand: {fault}")
    status = 1
  }

  for seed in 0..count {
    if fault_at(seed, none, time) is some(fault) {
      Console.print("seed {seed}: {fault}")
      status = 1
    }

    if seed % 4 == 0 and fault_at(seed, separators[seed % separators.size], time) is some(fault) {
      Console.print("seed {seed}, with a separator: {fault}")
      status = 1
    }
  }

  status
}
