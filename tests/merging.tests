import shorthand {
  Schema, SchemaError, field, merging_map, optional_section, section, section_list, section_map,
}
import ./helpers {
  contracted, contracted_over, contracted_whole_over, expanded, expanded_over, integers, tree,
}

fn service() -> Schema {
  fields = [
    field("image", :text),
    field("replicas", :integer, tree("1")),
    field("ports", :list(:integer), tree("[]")),
  ]

  Schema(fields, bare: "image")
}

fn site() -> Schema { Schema([merging_map("services", service())]) }

fn services(entries: [Str]) -> Text { `{"services":{` + entries.join(",") + `}}` }

const base = `{"services":{"db":"postgres","web":{"image":"nginx","replicas":2,"ports":[80]}}}`

// The base's entries in full, and one of them with another replica.
const db = `"db":{"image":"postgres","replicas":1,"ports":[]}`
const web = `"web":{"image":"nginx","replicas":2,"ports":[80]}`
const scaled_web = `"web":{"image":"nginx","replicas":3,"ports":[80]}`

// An entry in full that the base lacks.
const cache = `"cache":{"image":"redis","replicas":2,"ports":[6379]}`

test "a layer changes one entry, and that's all that is saved" {
  layer = `{"services":{"web":{"replicas":3}}}`
  full = services([db, scaled_web])
  expect expanded_over(site(), layer, base) == full
  expect contracted_over(site(), full, base) == layer
  expect contracted_over(site(), layer, base) == layer
}

test "a bare entry is merged too, and a new one comes last" {
  full = services([
    db,
    `"web":{"image":"caddy","replicas":2,"ports":[80]}`,
    `"cache":{"image":"redis","replicas":1,"ports":[]}`,
  ])
  expect expanded_over(site(), `{"services":{"cache":"redis","web":"caddy"}}`, base) == full
  expect contracted_over(site(), full, base) == `{"services":{"web":"caddy","cache":"redis"}}`
}

test "a new entry needs its required fields" {
  expect expanded_over(site(), `{"services":{"cache":{"replicas":2}}}`, base)
    == "services.cache.image: a value is required"
}

test "a layer that names no entry keeps them all" {
  expect expanded_over(site(), each(`{}`, `{"services":{}}`), base) == services([db, web])
  expect contracted_over(site(), services([db, web]), base) == `{}`
}

test "null removes an entry, and is refused if there's none to remove" {
  layer = `{"services":{"db":null}}`
  expect expanded_over(site(), layer, base) == services([web])
  expect contracted_over(site(), layer, base) == layer
  expect expanded(site(), layer) == "services.db: expected a record"
  expect expanded_over(site(), `{}`, layer) == "(base).services.db: expected a record"
  expect expanded_over(site(), `{"services":{"dv":null}}`, base) == "services.dv: expected a record"
}

test "an entry that a full record lacks stays removed when it's saved" {
  (full, layer): (Text, Text) = each(
    (services([web]), `{"services":{"db":null}}`),
    (services([scaled_web]), `{"services":{"web":{"replicas":3},"db":null}}`),
    (services([]), `{"services":{"db":null,"web":null}}`),
  )

  expect contracted_whole_over(site(), full, base) == layer
  expect expanded_over(site(), layer, base) == full
}

test "a whole record is saved as what it means alone, however it's written" {
  (record, layer): (Text, Text) = each(
    (services([cache]), services([cache, `"db":null`, `"web":null`])),
    (services([web, `"cache":"redis"`]), `{"services":{"cache":"redis","db":null}}`),
    (services([`"web":{"ports":[80],"replicas":2,"image":"nginx"}`]), `{"services":{"db":null}}`),
    (
      services([`"web":{"image":"nginx","replicas":2}`]),
      `{"services":{"web":{"ports":[]},"db":null}}`,
    ),
    (`{}`, `{"services":{"db":null,"web":null}}`),
    (base, `{}`),
  )

  expect contracted_whole_over(site(), record, base) == layer
  expect expanded_over(site(), layer, base) == expanded(site(), record)
}

test "a whole record can't inherit a required field, or remove an entry by null" {
  expect contracted_whole_over(site(), `{"services":{"web":{"replicas":3}}}`, base)
    == "services.web.image: a value is required"
  expect contracted_whole_over(site(), `{"services":{"db":null}}`, base)
    == "services.db: expected a record"
}

test "a layer's contraction leaves out what it would inherit" {
  layer =
    each(`{"services":{"web":"caddy"}}`, `{"services":{"web":{"image":"caddy","replicas":2}}}`)
  expect contracted_over(site(), layer, base) == `{"services":{"web":"caddy"}}`
}

test "a saved layer that adds a service can be saved again" {
  saved = contracted_whole_over(site(), services([db, web, cache]), base)
  expect saved == services([cache])
  expect contracted_over(site(), saved, base) == saved
}

test "a layer keeps the entries that it doesn't name, even if it writes every field" {
  caddy = services([`"web":{"image":"caddy","replicas":3,"ports":[443]}`])
  (layer, short): (Text, Text) = each(
    (caddy, caddy),
    (services([]), `{}`),
    (services([web]), `{}`),
    (services([web, `"cache":"redis"`]), `{"services":{"cache":"redis"}}`),
    (services([`"web":{"image":"nginx","replicas":2}`]), `{}`),
  )

  expect contracted_over(site(), layer, base) == short
}

test "a fault in the base is reported before one in a layer or a whole record" {
  (record, bad_base) = (services([web.replace("2", "true")]), `{"services":{"db":{}}}`)
  message = "(base).services.db.image: a value is required"
  expect contracted_over(site(), record, bad_base) == message
  expect contracted_whole_over(site(), record, bad_base) == message
}

test "the map itself has to be an object, and can't be bare" {
  expect expanded_over(site(), each(`{"services":null}`, `{"services":[]}`), base)
    == "services: expected a record"
  expect Schema([merging_map("services", service())], bare: "services") fails SchemaError {
    name: "services",
    mistake: :cannot_be_bare,
  }
}

test "a layer that names every entry gives their order" {
  layer = `{"services":{"web":{"ports":[443]},"db":"mysql"}}`
  full = services([
    `"web":{"image":"nginx","replicas":2,"ports":[443]}`,
    `"db":{"image":"mysql","replicas":1,"ports":[]}`,
  ])
  expect expanded_over(site(), layer, base) == full
  expect contracted_over(site(), full, base) == layer
}

test "an entry that's removed counts as named" {
  layer = `{"services":{"cache":"redis","web":{},"db":null}}`
  expect expanded_over(site(), layer, base)
    == services([`"cache":{"image":"redis","replicas":1,"ports":[]}`, web])
  expect contracted_over(site(), layer, base) == layer
}

test "another order is saved by naming each unchanged entry as briefly as it can be" {
  expect contracted_over(site(), services([web, db]), base) == `{"services":{"web":{},"db":{}}}`

  counters = Schema([merging_map("m", Schema(integers("n"), bare: "n"))])
  expect contracted_over(counters, `{"m":{"b":100,"a":1}}`, `{"m":{"a":1,"b":100}}`)
    == `{"m":{"b":{},"a":1}}`
}

test "a merging map merges inside another" {
  schema = Schema([merging_map("sites", site())])
  both = `{"sites":{"eu":` + base + `,"us":` + base + `}}`
  layer = `{"sites":{"eu":{"services":{"web":{"replicas":3}}}}}`
  full = `{"sites":{"eu":` + services([db, scaled_web]) + `,"us":` + services([db, web]) + `}}`
  expect expanded_over(schema, layer, both) == full
  expect contracted_over(schema, full, both) == layer
}

test "a merging map merges inside a section" {
  schema = Schema([each(section("site", site()), optional_section("site", site()))])
  expect expanded_over(schema, `{"site":{"services":{"db":null}}}`, `{"site":` + base + `}`)
    == `{"site":` + services([web]) + `}`
}

test "with no base, a merging map is like any other" {
  expect expanded(site(), base) == services([db, web])
  expect contracted(site(), services([db, web])) == base
}

test "a merging map inherits nothing inside a list, or a map that's replaced" {
  schema = Schema([section_list("list", site()), section_map("map", site())])
  (shape, path): (Text, Text) =
    each((`{"list":[@],"map":{}}`, "list[0]"), (`{"list":[],"map":{"eu":@}}`, "map.eu"))
  inherited = shape.replace("@", base)
  expect expanded_over(schema, shape.replace("@", `{"services":{"web":"caddy"}}`), inherited)
    == shape.replace("@", services([`"web":{"image":"caddy","replicas":1,"ports":[]}`]))
  expect expanded_over(schema, shape.replace("@", `{"services":{"db":null}}`), inherited)
    == "{path}.services.db: expected a record"
}

test "a map that isn't declared to merge is replaced whole" {
  schema = Schema([section_map("services", service())])
  expect expanded_over(schema, `{"services":{"web":"caddy"}}`, base)
    == `{"services":{"web":{"image":"caddy","replicas":1,"ports":[]}}}`
  expect expanded_over(schema, `{"services":{"web":{"replicas":3}}}`, base)
    == "services.web.image: a value is required"
  expect expanded_over(schema, `{"services":{"db":null}}`, base) == "services.db: expected a record"
}
