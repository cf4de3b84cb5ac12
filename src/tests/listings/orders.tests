// A page of orders, for the tests beside this file.
import json

pub const counts = "$.total counts $.data"

pub fn order_page(ids: [Int], next: Text?, total: Int = 5) -> Text {
  data = ids.map(id => "\{\"id\": {id}\}").join(", ")
  cursor = if next is some(text) { json.quote(text) } else { "null" }
  "\{\"data\": [{data}], \"total\": {total}, \"next\": {cursor}\}"
}
