// The JSON of requests, for tests that vary it.
import json

pub fn product(item: Str, supplier: Str, pack_size: Int, usable_units: Int) -> Text {
  json.object()
    .put("name", "Product")
    .put("item", item)
    .put("supplier", supplier)
    .put("pack_size", pack_size)
    .put("usable_units", usable_units)
    .finish()
}
