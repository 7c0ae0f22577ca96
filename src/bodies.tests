// The JSON of requests, for tests that vary it.
import json

pub fn item(category: Str) -> Text {
  json.object().put("name", "Item").put("category", category).finish()
}

pub fn product(item: Str, supplier: Str, pack_size: Int, usable_units: Int) -> Text {
  json.object()
    .put("name", "Product")
    .put("item", item)
    .put("supplier", supplier)
    .put("pack_size", pack_size)
    .put("usable_units", usable_units)
    .finish()
}

// The usable units that a hospital needs of each product.
pub fn demand(units: [(Str, Int)]) -> Text {
  var figures = json.object()
  for (id, count) in units { figures = figures.put(id, count) }
  json.object().object("units", figures).finish()
}

// `percent` is JSON, so that a test can send one that isn't valid.
pub fn switch(hospitals: [Text], from: Str, to: Str, percent: Str? = none) -> Text {
  fields = json.object().texts("hospitals", hospitals).put("from", from).put("to", to)
  if percent is some(given) { fields.raw("percent", given).finish() } else { fields.finish() }
}

// One hospital's switch between two suppliers' gloves.
pub fn gloves(hospital: Str, from: Str, to: Str, percent: Str? = none) -> Text {
  switch([hospital], "{from}-glove", "{to}-glove", percent)
}

// The body of a trial or a sweep. `submitted` is the JSON of its demand.
pub fn proposal(switches: [Text], submitted: Str? = none, name: Str = "Trial") -> Text {
  fields = json.object().put("name", name).raw_list("switches", switches)
  if submitted is some(given) { fields.raw("demand", given).finish() } else { fields.finish() }
}
